// Reads story files into a World. README.md describes the format.
import ./calendar { Days }
import ./cast { Cast }
import ./date { Date }
import ./earshot { Stage }
import ./facts { Facts }
import ./rules
import ./spelling
import ./story { Act, Delivery, Event, Fact, Person, Place, Scene, World }
import ./text_file { decode, lines_of }

pub data StoryFile { name: Text, contents: List<u8> }

// The first line that couldn't be understood.
pub data Mistake { place: Place, message: Text }

pub Mistake is Shown {
  fn text(self) -> Text { "{@place}: {@message}" }
}

// A scene whose lines are still being read.
data Draft {
  date: Date,
  title: Text,
  place: Place,
  stage: Stage = Stage.new(),
  roll_call: Place? = none,         // its `present` line
  exits: Map<Person, Int> = Map(),  // the line where each person last left
}

type Reader {
  scenes: List<Scene> = [],
  facts: Facts = Facts.new(),
  cast: Cast = Cast.new(),
  place: Place = Place { file: "", line: 0 },
  book: Text = "",
  draft: Draft? = none,
}

spec fn Reader.is_in_room(self, person: Person) -> Bool {
  @draft is some(open) and open.stage.room.has(person)
}

// Whether the scene that begins at `start`, or one of its events, was written at `place`.
spec fn has_line(start: Place, events: [Event], place: Place) -> Bool {
  start.file == place.file
    and (start.line == place.line or any event in events { event.line == place.line })
}

spec fn is_kept(scenes: [Scene], draft: Draft?, place: Place) -> Bool {
  (any scene in scenes { has_line(scene.place, scene.events, place) })
    or (draft is some(open) and has_line(open.place, open.stage.events, place))
}

// Whether the line at `place` may be passed over, or sets something up, or else has been kept.
spec fn is_accounted_for(line: Str, scenes: [Scene], draft: Draft?, place: Place) -> Bool {
  line.is_empty() or line.starts_with("#") or match line.cut(' ').0 {
    "book" | "fact" | "present" => true
    "scene" | "enters" | "leaves" | "witnessed" | "told" | "sent" | "used" =>
      is_kept(scenes, draft, place)
    else => false
  }
}

// The same for each of a file's lines, which all have to be UTF-8.
spec fn are_accounted_for(name: Text, lines: [[u8]], scenes: [Scene], draft: Draft?) -> Bool {
  every index, bytes in lines {
    decode(bytes) is some(line)
      and is_accounted_for(line, scenes, draft, Place { file: name, line: index + 1 })
  }
}

pub fn read(files: [StoryFile]) -> World {
  // No scene or event is lost, and no line is passed over unless it's blank or a comment.
  claim if succeeds {
    every file in files {
      if lines_of(file.contents) returns lines {
        are_accounted_for(file.name, lines, result.scenes, none)
      }
    }
  }

  var reader = Reader {}
  for at, file in files {
    invariant every done in files[..at] {
      if lines_of(done.contents) returns lines {
        are_accounted_for(done.name, lines, reader.scenes, none)
      }
    }

    reader.read_file(file)
  }

  reader.check_facts_are_stated()
  World.new(reader.scenes, reader.facts.statements(), reader.cast.people())
}

// This waits for the last file, since one author may use a fact that another has stated.
fn Reader.check_facts_are_stated(self) {
  for scene in @scenes {
    for event in scene.events {
      if event.fact is some(fact) and not @facts.has(fact) {
        fail Mistake {
          place: Place { ..scene.place, line: event.line },
          message: "no file has a line \"fact {fact}, STATEMENT\"",
        }
      }
    }
  }
}

fn Reader.mistake(self, message: Str) -> Mistake { Mistake { place: @place, message } }

fn Reader.read_file(edit self, file: StoryFile) {
  proved require @draft is none
  claim if succeeds {
    @draft is none and are_accounted_for(file.name, lines_of(file.contents), @scenes, none)
  }

  claim if succeeds {
    every place: Place {
      if is_kept(old @scenes, none, place) { is_kept(@scenes, none, place) }
    }
  }

  @book = file.name
  @place = Place { file: file.name, line: 0 }
  lines = lines_of(file.contents)
  for index, bytes in lines {
    invariant are_accounted_for(file.name, lines[..index], @scenes, @draft)

    @place.line = index + 1
    line = decode(bytes) else fail @mistake("this line isn't UTF-8")
    if not line.is_empty() and not line.starts_with("#") { @read_line(line) }
  }

  @finish_scene()
}

spec fn Reader.is_in_one_file(self) -> Bool {
  if @draft is some(open) { open.place.file == @place.file }
}

fn Reader.read_line(edit self, line: Str) {
  proved require @is_in_one_file()
  claim if fails Mistake(mistake) { mistake.place == old @place }
  claim if succeeds {
    @place == old @place and @is_in_one_file() and is_accounted_for(line, @scenes, @draft, @place)
  }

  claim if succeeds {
    every place: Place {
      if is_kept(old @scenes, old @draft, place) { is_kept(@scenes, @draft, place) }
    }
  }

  (keyword, after) = line.cut(' ')
  rest = after else ""
  match keyword {
    "book" => @read_book(rest)
    "fact" => @read_fact(rest)
    "scene" => @read_scene(rest)
    "present" => @read_present(rest)
    "enters" => @read_enters(rest)
    "leaves" => @read_leaves(rest)
    "witnessed" => @read_witnessed(rest)
    "told" => @read_told(rest)
    "sent" => @read_sent(rest)
    "used" => @read_used(rest)
    else => fail @mistake(
      "a line begins with book, fact, scene, present, enters, leaves, witnessed, told, sent or used, not \"{keyword}\""
    )
  }
}

fn Reader.read_book(edit self, title: Str) {
  if title.is_empty() { fail @mistake("write: book TITLE") }
  @finish_scene()
  @book = title
}

fn Reader.read_fact(edit self, text: Str) {
  (label, statement) = cut_at_comma(text)
  if label.is_empty() or label.has(' ') or statement.is_empty() {
    fail @mistake("write: fact LABEL, STATEMENT (a label is one word)")
  }

  if @facts.add(Fact(label), statement, @place) is some(clash) { fail @mistake(clash) }
}

fn Reader.read_scene(edit self, text: Str) {
  (date_text, title) = cut_at_comma(text)
  if title.is_empty() { fail @mistake("write: scene DATE, TITLE") }
  when = @read_date(date_text)

  // A title is shown straight after its date, where this would pass for the scene's time.
  word = spelling.without_invisibles(title.cut(' ').0.cut(',').0)
  if when.time is none and date.parse_time(word) is not none {
    fail @mistake("a time goes before the comma, so write: scene {date_text} {word}, TITLE")
  }

  @finish_scene()
  @draft = Draft { date: when, title, place: @place }
}

fn Reader.finish_scene(edit self) {
  claim @draft is none and @place == old @place
  claim every place: Place {
    if is_kept(old @scenes, old @draft, place) { is_kept(@scenes, none, place) }
  }

  Draft { date, title, place, stage, .. } = @draft.take() else return
  (present, events) = stage.finish()
  @scenes.push(Scene.new(date, title, @book, place, present, events))
}

fn Reader.scene(self) -> edit Draft fails Mistake {
  @draft else fail @mistake("this line isn't in a scene")
}

fn Reader.read_present(edit self, names: Str) {
  has_begun = not @scene().stage.events.is_empty()

  // If this is the next scene's, its events would be shown to the people in this one.
  if @scene().roll_call is some(first) {
    advice = if has_begun { `, or use "enters" for a latecomer` } else { "" }
    fail @mistake(
      "this scene already has a \"present\" line, at {first}: a \"scene\" line may be missing, or else put the names on one line{advice}"
    )
  }

  if has_begun {
    fail @mistake("say who is present before anything happens, and use \"enters\" for a latecomer")
  }

  @scene().roll_call = @place
  for name in names.split(',') {
    person = @read_name(name, :anyone)
    @scene().stage.add_present(person)
  }
}

fn Reader.read_enters(edit self, names: Str) {
  claim if fails Mistake(mistake) { mistake.place == old @place }

  if names.is_empty() { fail @mistake("write: enters NAME, NAME") }
  var people = Set<Person>()
  for name in names.split(',') {
    person = @read_name(name, :anyone)
    if @scene().stage.room.has(person) {
      since = @last_exit(person).map(exit => ", having come back since leaving at {exit}")
      fail @mistake("\"{person}\" is already in the room{since else ""}")
    }

    people.add(person)
  }

  @add_event(none, :enters(people.into_list()))
}

fn Reader.read_leaves(edit self, names: Str) {
  if names.is_empty() { fail @mistake("write: leaves NAME, NAME") }
  people = @read_names_in_room(names)
  for person in people { @scene().exits[person] = @place.line }
  @add_event(none, :leaves(people))
}

fn Reader.last_exit(self, person: Person) -> Place? {
  Place { ..@place, line: try @scene().exits.get(person) }
}

fn Reader.read_witnessed(edit self, text: Str) {
  if not text.is_empty() and not text.has(' ') {
    if @scene().stage.room.is_empty() { fail @mistake("nobody is present to witness this") }
    return @add_event(Fact(text), :witnessed(none))
  }

  (fact, names) =
    cut_at_by(text) else fail @mistake("write: witnessed FACT, or witnessed FACT by NAME, NAME")
  witnesses = @read_names_in_room(names)
  @add_event(fact, :witnessed(witnesses))
}

fn Reader.read_told(edit self, text: Str) {
  usage = "write: told FACT by NAME, or told FACT by NAME, to NAME, NAME"
  (fact, rest) = cut_at_by(text) else fail @mistake(usage)
  (name, address) = rest.cut(',')
  teller = @read_name(name, :in_room)
  whispered = address else return @add_event(fact, :told(teller, none))
  hearers = @read_names_in_room(whispered.trim().strip_prefix("to ") else fail @mistake(usage))
  if hearers.has(teller) { fail @mistake("\"{teller}\" can't whisper to themselves") }
  @add_event(fact, :told(teller, hearers))
}

fn Reader.read_used(edit self, text: Str) {
  (fact, name) = cut_at_by(text) else fail @mistake("write: used FACT by NAME")
  speaker = @read_name(name, :in_room)
  @add_event(fact, :used(speaker))
}

const sent_usage =
  "write: sent FACT by NAME, to NAME, arrives DATE (or: takes N days, or: never arrives)"

fn Reader.read_sent(edit self, text: Str) {
  usage = @mistake(sent_usage)
  (fact, rest) = cut_at_by(text) else fail usage
  [writer_name, address, ending] = rest.split(',').map(part => part.trim()) else fail usage
  writer = @read_name(writer_name, :in_room)
  recipient = @read_name(address.strip_prefix("to ") else fail usage, :anyone)
  @add_event(fact, :sent(writer, recipient, @read_delivery(ending)))
}

fn Reader.read_delivery(self, text: Str) -> Delivery {
  if text == "never arrives" { return :lost }
  if text.strip_prefix("takes ") is some(length) { return :takes(@read_days(length)) }

  arrives = @read_date(text.strip_prefix("arrives ") else fail @mistake(sent_usage))
  if arrives.is_before(@scene().date) {
    fail @mistake("this letter arrives before it's sent, on {@scene().date}")
  }

  :arrives(arrives)
}

fn Reader.read_days(self, text: Str) -> Days {
  (number, some("day" | "days")) = text.cut(' ') else fail @mistake(sent_usage)
  if number.parse_digits(10) is some(count) and Days.of(count) is some(days) { return days }
  fail @mistake("a letter takes from 1 to 99 days, in digits, not \"{number}\"")
}

fn Reader.add_event(edit self, take fact: Fact?, take act: Act) {
  proved require every person: Person {
    if rules.takes_part(act, person) { @is_in_room(person) }
  }

  event = Event { fact, act, line: @place.line }
  @scene().stage.add_event(event)
}

fn Reader.read_date(self, text: Str) -> Date {
  date.parse(text) else fail @mistake("\"{text}\" isn't a date like 412-03-14 or 412-03-14 09:30")
}

// Whom a line may name: anyone, who then joins the cast, or only someone who is in the room.
type Whom = anyone | in_room

// Every name on every kind of line is read here.
fn Reader.read_name(edit self, text: Str, whom: Whom) -> Person {
  claim if succeeds and whom is :in_room { @is_in_room(result) }
  claim if fails Mistake(mistake) { mistake.place == old @place }

  name = spelling.with_plain_marks(text.trim())
  person =
    Person.of(name) else fail @mistake("\"{name}\" isn't a name: a comment needs a line of its own")
  objection: Text? = match whom {
    :anyone if Text(person).is_empty() => fail @mistake("a name is missing")
    :anyone => @cast.add(person, @place)
    :in_room => @absence(person)
  }

  // If a name looks just like one in the cast, any other message about it would seem to be wrong.
  if objection is some(message) { fail @mistake(@cast.twin_message(person) else message) }
  person
}

// The message for someone who isn't in the room.
fn Reader.absence(self, person: Person) -> Text? {
  if @scene().stage.room.has(person) { return none }
  exit = @last_exit(person) else return "\"{person}\" isn't present in this scene"
  "\"{person}\" left the room at {exit}"
}

// A name that's repeated counts once.
fn Reader.read_names_in_room(edit self, text: Str) -> List<Person> {
  claim if fails Mistake(mistake) { mistake.place == old @place }
  claim if succeeds {
    every person in result { @is_in_room(person) }
  }

  var people = Set<Person>()
  for name in text.split(',') { people.add(@read_name(name, :in_room)) }
  people.into_list()
}

// Without a comma, the second part is empty.
fn cut_at_comma(text: Str) -> (Str, Str) {
  (before, after) = text.cut(',')
  (before.trim(), (after else "").trim())
}

// Splits "FACT by REST".
fn cut_at_by(text: Str) -> (Fact, Str)? {
  (label, rest) = text.cut(' ')
  (Fact(label), try (try rest).strip_prefix("by "))
}
