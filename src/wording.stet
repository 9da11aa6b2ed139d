// Puts scenes and events into the editor's words.
import ./arrival
import ./date { Date }
import ./explanations { Explanation, Reason }
import ./story { Act, Fact, Person, Place, Point, Scene, World }

pub fn statement(world: World, fact: Fact) -> Str {
  world.statements.get(fact) else panic("the reader checks that every fact is stated")
}

fn names(people: [Person]) -> Text { people.map(person => Text(person)).join(", ") }

pub fn who_is_present(scene: Scene) -> Text {
  var groups = List<Text>()
  if not scene.present.is_empty() { groups.push("Present: {names(scene.present)}") }
  if not scene.latecomers.is_empty() { groups.push("Entering later: {names(scene.latecomers)}") }
  if groups.is_empty() { "Nobody is present." } else { groups.join(" · ") }
}

pub fn event(world: World, point: Point) -> Text {
  what = action(world.event(point).act, world.scenes[point.scene])
  if world.event(point).fact is some(fact) { "{what}: {statement(world, fact)}" } else { what }
}

fn action(act: Act, scene: Scene) -> Text {
  match act {
    :witnessed(witnesses) => witnessing(witnesses, scene)
    :told(by, none) => "{by} says aloud"
    :told(by, some(hearers)) => "{by} whispers to {names(hearers)}"
    :sent(by, to, :arrives(date)) => "{by} writes to {to} (arrives {date})"
    :sent(by, to, :takes(days)) => "{by} writes to {to} (takes {days.with_noun("day")})"
    :sent(by, to, :lost) => "{by} writes to {to} (never arrives)"
    :used(by) => "{by} uses"
    :enters(people) => doing(people, "enters", "enter")
    :leaves(people) => doing(people, "leaves", "leave")
  }
}

fn doing(people: [Person], singular: Str, plural: Str) -> Text {
  "{names(people)} {if people.size == 1 { singular } else { plural }}"
}

// If people come or go, "everyone present" could be taken for all who are listed above the scene.
fn witnessing(named: List<Person>?, scene: Scene) -> Text {
  if not scene.is_all_in_the_open and named is none { return "Everyone in the room witnesses" }
  witnesses = named else scene.present
  if scene.is_all_in_the_open and witnesses.size == scene.present.size and witnesses.size > 1 {
    return "Everyone present witnesses"
  }

  doing(witnesses, "witnesses", "witness")
}

// The date that the editor is given for news. What's seen or heard has its scene's date as written,
// even if a letter shows that the scene was over sooner.
fn shown_date(world: World, link: Point) -> Date {
  if not world.event(link).act.is_letter() { return world.scenes[link.scene].date }
  arrival.latest_date(world, link) else panic("a lost letter informs nobody")
}

// Words such as "5 days after 412-03-28", for a letter whose month may end before it comes.
fn days_after_sending(world: World, link: Point) -> Text? {
  days = try world.event(link).act.days_taken()
  sent = Date { ..world.scenes[link.scene].date, time: none }
  if shown_date(world, link).is_in_month_of(sent) { return none }
  "{days.with_noun("day")} after {sent}"
}

// When an event's news arrives, as in "on 412-03-14".
fn when(world: World, link: Point) -> Text {
  days_after_sending(world, link) else "on {shown_date(world, link)}"
}

// How and when an event informed someone, as in "heard it from Oda on 412-03-14".
pub fn how_learned(world: World, link: Point) -> Text {
  then = when(world, link)
  match world.event(link).act {
    :witnessed(_) => "witnessed it {then}"
    :told(by, none) => "heard it from {by} {then}"
    :told(by, some(_)) => "heard it in a whisper from {by} {then}"
    :sent(by, _, _) => "read it in a letter from {by} that arrived {then}"
    :used(_) | :enters(_) | :leaves(_) => panic("that informs nobody")
  }
}

// The scene of an event, and then where to find it in the files.
pub fn citation(world: World, point: Point) -> [Text; 2] {
  scene = world.scenes[point.scene]
  ["{scene.date} {scene.title}", "{scene.book} · {place(world, point)}"]
}

fn place(world: World, point: Point) -> Place {
  Place { ..world.scenes[point.scene].place, line: world.event(point).line }
}

// Part of an explanation, and the event that it's about, if any. It needs a citation if it doesn't
// say where that event is.
pub data Sentence { text: Text, link: Point? = none, needs_citation: Bool = false }

// All that the editor is told about a missing source, in order, on any screen.
pub fn explanation(world: World, person: Person, why: Explanation) -> List<Sentence> {
  var sentences = why.near_misses.map(found => Sentence {
    text: near_miss(world, person, found.reason, found.link),
    link: found.link,
    needs_citation: true,
  })

  if sentences.is_empty() {
    sentences.push(Sentence { text: "{person} never learns it, in any of these files." })
  }

  if why.first_miss is some(link) {
    sentences.push(Sentence { text: missed_line(world, person, link), link })
  }

  sentences
}

// Why the news at `link` doesn't count as this person's source.
fn near_miss(world: World, person: Person, reason: Reason, link: Point) -> Text {
  match reason {
    :unordered => "{person} {how_learned(world, link)}, but the dates don't show that it came first. {how_to_order(world, link)}"
    :uncounted => "The letter from {teller(world, link)} to {person} arrives {when(world, link)}, but the dates don't show how long the months are. Give its date with \"arrives\"."
    :on_the_road => {
      then = days_after_sending(world, link) else "{shown_date(world, link)}"
      "The letter from {teller(world, link)} to {person} doesn't arrive until {then}."
    }
    :hearsay => "{person} {how_learned(world, link)}, but {teller(world, link)} had no source."
    :unordered_hearsay => "{person} {how_learned(world, link)}, but {teller(world, link)} had no source, and the dates don't show that it came first."
    :lost_letter => "The letter from {teller(world, link)} to {person} never arrives."
    :later_in_scene => "{person} only learns it later in this scene."
    :sent_in_scene =>
      "The letter from {teller(world, link)} to {person} is only sent in this scene."
    :later => "Later news reaches {person} {when(world, link)}."
  }
}

// A letter that takes days has no time of day, so it needs a date before it can be given one.
fn how_to_order(world: World, link: Point) -> Str {
  if world.event(link).act.days_taken() is not none {
    `Write "arrives" for this letter, and add times that do.`
  } else {
    "Add times that do."
  }
}

fn teller(world: World, link: Point) -> Person {
  world.event(link).act.speaker() else panic("hearsay and letters come from someone")
}

// Where and how this person missed a fact.
fn missed_line(world: World, person: Person, link: Point) -> Text {
  how: Text = match world.event(link).act {
    :told(by, some(hearers)) => "{by} whispered it to {names(hearers)}"
    :told(by, none) => "{person} was out of the room when {by} said it"
    :witnessed(none) => "{person} was out of the room when it was witnessed"
    else => panic("nothing else can be missed")
  }

  "{how} in {world.scenes[link.scene].title}, at {place(world, link)}."
}
