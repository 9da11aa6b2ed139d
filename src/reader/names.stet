// Reads a name, and checks it against the cast and the room.
part of reader

// Whom a line may name: anyone, who then joins the cast, or only someone who is in the room.
type Whom = anyone | in_room

spec fn Reader.is_in_room(self, person: Person) -> Bool {
  @draft is some(open) and open.stage.room.has(person)
}

// Every name on every kind of line is read here.
fn Reader.read_name(edit self, text: Str, whom: Whom) -> Person {
  claim if succeeds and whom is :in_room { @is_in_room(result) }
  claim if fails Mistake(mistake) { mistake.place == old @place }

  name = spelling.with_plain_marks(text.trim())
  person =
    Person.of(name) else fail @mistake("\"{name}\" isn't a name: a comment needs a line of its own")
  objection: Text? = match whom {
    :anyone if Text(person).is_empty() => fail @mistake("a name is missing")
    :anyone => @cast.add(person, @place)
    :in_room => @absence(person)
  }

  // If a name looks just like one in the cast, any other message about it would seem to be wrong.
  if objection is some(message) { fail @mistake(@cast.twin_message(person) else message) }
  person
}

// The message for someone who isn't in the room.
fn Reader.absence(self, person: Person) -> Text? {
  if @scene().stage.room.has(person) { return none }
  exit = @last_exit(person) else return "\"{person}\" isn't present in this scene"
  "\"{person}\" left the room at {exit}"
}

fn Reader.last_exit(self, person: Person) -> Place? {
  Place { ..@place, line: try @scene().exits.get(person) }
}

// A name that's repeated counts once.
fn Reader.read_names_in_room(edit self, text: Str) -> List<Person> {
  claim if fails Mistake(mistake) { mistake.place == old @place }
  claim if succeeds {
    every person in result { @is_in_room(person) }
  }

  var people = Set<Person>()
  for name in text.split(',') { people.add(@read_name(name, :in_room)) }
  people.into_list()
}
