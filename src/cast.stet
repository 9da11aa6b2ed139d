// The names that have been read so far, of which no two could be taken for each other.
import ./rules
import ./spelling
import ./story { Person, Place }

// A name, and the first place where it was written.
data Member { person: Person, place: Place }

pub type Cast { members: Map<Text, Member> = Map() }  // by spelling.key
  claim every key, member in @members {
    spelling.key(Text(member.person)) returns _ and spelling.key(Text(member.person)) == key
  }

pub fn Cast.new() -> Cast { Cast {} }

// Adds a name if it's new. One that differs from another only in case, or in invisible characters,
// is taken for a slip, and then this returns the message for it.
pub fn Cast.add(edit self, person: Person, place: Place) -> Text? {
  first = @members.get_or_insert(spelling.key(Text(person)), Member { person, place })
  if first.person == person { none } else { misspelling(person, first) }
}

// The message for a name that looks just like one in the cast, but isn't it.
pub fn Cast.twin_message(self, person: Person) -> Text? {
  first = try @members.get(spelling.key(Text(person)))
  if not spelling.are_twins(Text(person), Text(first.person)) { return none }
  "{misspelling(person, first)}: an invisible character is the difference"
}

fn misspelling(person: Person, first: Member) -> Text {
  "\"{person}\" is spelled \"{first.person}\" at {first.place}"
}

pub fn Cast.people(self) -> List<Person> {
  claim rules.has_no_twin_names(result)

  people = @members.map((_, member) => member.person)
  prove every person in people {
    every other in people {
      person == other or rules.visible(Text(person)) != rules.visible(Text(other))
    }
  } by {
    if person != other { spelling.keys_rule_out_twins(Text(person), Text(other)) }
  }

  people
}
