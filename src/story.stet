// What the authors wrote: the scenes of all their books, in one timeline.
import unicode
import ./calendar { Calendar, Days }
import ./date { Date }
import ./rules
import ./spelling

// A character's name.
pub type Person = distinct Text where not spelling.has_note(Text(it))

// The one-word label by which scenes refer to a fact.
pub type Fact = distinct Text

// Where something was written.
pub data Place { file: Text, line: Int }

pub Place is Shown {
  fn text(self) -> Text { "{@file}:{@line}" }
}

// What a `sent` line says of the letter's arrival.
pub type Delivery = arrives(Date) | takes(Days) | lost

pub type Act =
  | witnessed(by: List<Person>?)         // With no names, everyone in the room sees it.
  | told(by: Person, to: List<Person>?)  // A whisper names who hears it. Otherwise it's said aloud.
  | sent(by: Person, to: Person, Delivery)
  | used(by: Person)  // They mention it or act on it, and nobody learns it from that.
  | enters(List<Person>)
  | leaves(List<Person>)

pub data Event { fact: Fact?, act: Act, line: Int }
  where (fact is none) == (act is :enters(_) | :leaves(_))

pub type Scene {
  pub readonly date: Date,
  // This is its date, unless that has no time and one of its letters arrives at a time that day.
  pub readonly over_by: Date,
  pub readonly title: Text,
  pub readonly book: Text,
  pub readonly place: Place,
  pub readonly present: List<Person>,     // in the room at the start
  pub readonly latecomers: List<Person>,  // everyone else who is ever in it, by first entrance
  pub readonly events: List<Event>,       // in the order that they happen
  pub readonly is_all_in_the_open: Bool,  // nobody enters, leaves or whispers
}
  where every event in events {
    if event.act is :sent(_, _, :arrives(arrives)) { not arrives.is_before(date) }
  }
  claim rules.is_end_of_scene(@over_by, @date, @events)
  claim rules.are_in_room_to_take_part(@present, @events)
  claim if @is_all_in_the_open { rules.is_all_in_the_open(@events) }
  claim every person: Person {
    @latecomers.has(person) == (rules.ever_enters(@events, person) and not @present.has(person))
  }

pub fn Scene.new(
  date: Date,
  take title: Text,
  take book: Text,
  take place: Place,
  take present: List<Person>,
  take events: List<Event>,
) -> Scene {
  proved require rules.are_in_room_to_take_part(present, events)

  var over_by = date
  for event in events {
    if event.act is :sent(_, _, :arrives(arrives)) and arrives.latest() < over_by.latest() {
      over_by = arrives
    }
  }

  latecomers = find_latecomers(present, events)
  is_all_in_the_open =
    not events.any(event => event.act is :enters(_) | :leaves(_) | :told(_, some(_)))

  // allow(slow-guard): it looks at each event just once.
  Scene { date, over_by, title, book, place, present, latecomers, events, is_all_in_the_open }
}

fn find_latecomers(present: [Person], events: [Event]) -> List<Person> {
  claim every person: Person {
    result.has(person) == (rules.ever_enters(events, person) and not present.has(person))
  }

  var entrants = Set<Person>()
  for at, event in events {
    invariant every person: Person {
      entrants.has(person) == rules.ever_enters(events[..at], person)
    }

    if event.act is :enters(people) { entrants.extend(people) }
  }

  if entrants.is_empty() { [] } else { entrants.difference(Set.of(present)).into_list() }
}

// Everyone who is in the room at any point.
pub fn Scene.people(self) -> List<Person> { @present + @latecomers }

pub fn Scene.features(self, person: Person) -> Bool {
  @present.has(person) or @latecomers.has(person)
}

// For the letters that take days, by when they're sent and how many: the latest they may arrive.
pub type Journeys = Map<(Date, Days), Date>

pub type World {
  pub readonly scenes: List<Scene>,
  pub readonly statements: Map<Fact, Text>,  // what each fact says
  pub readonly cast: List<Person>,           // everyone who is in a scene or is written to, by name
  pub readonly journeys: Journeys,
}
  // The scenes are in story order.
  claim every j in 0..@scenes.size {
    every i in 0..j { @scenes[i].date.earliest() <= @scenes[j].date.earliest() }
  }
  // No two statements have the same spelling.key, which also ignores case and the kind of marks.
  claim can_be_told_apart(@statements)
  // This is only about invisible characters, but it would catch a slip in that key.
  claim rules.has_no_twin_names(@cast) and rules.has_no_twin_statements(@statements)
  // Each letter that takes days has an arrival, which is counted by the dates in these scenes.
  claim rules.has_journeys(@scenes, @journeys)
  claim @journeys.is_empty() or any days: List<Date> {
    rules.lists_days(@scenes, days) and rules.are_counted(days, @journeys)
  }

// The screens show statements and not labels, so no two facts may say the same.
pub spec fn can_be_told_apart(statements: Map<Fact, Text>) -> Bool {
  every fact, statement in statements {
    every other, other_statement in statements {
      fact == other or spelling.key(statement) != spelling.key(other_statement)
    }
  }
}

pub fn World.new(
  take scenes: List<Scene>,
  take statements: Map<Fact, Text>,
  take cast: List<Person>,
) -> World {
  proved require can_be_told_apart(statements)
  proved require rules.has_no_twin_names(cast), rules.has_no_twin_statements(statements)
  claim is_permutation(result.scenes, old scenes)

  // The second sort is stable, so the first settles its ties, whatever order the files came in.
  scenes.sort_by(scene => (scene.book[..], scene.place.file[..], scene.place.line))
  scenes.sort_by(scene => (scene.date.earliest(), scene.date.time is not none))
  cast.sort_by(person => unicode.name_key(Text(person)))
  journeys = count_journeys(scenes)
  World { scenes, statements, cast, journeys }
}

// This needs all the scenes, since a date in any of them may show how long a month is.
fn count_journeys(scenes: [Scene]) -> Journeys {
  claim rules.has_journeys(scenes, result)
  claim result.is_empty() or any days: List<Date> {
    rules.lists_days(scenes, days) and rules.are_counted(days, result)
  }

  var journeys: Journeys = Map()
  if not scenes.any(scene => scene.events.any(event => event.act.days_taken() is not none)) {
    return journeys
  }

  known = Calendar.new(written_dates(scenes))
  for index, scene in scenes {
    for step, event in scene.events {
      invariant rules.has_journeys(scenes[..index], journeys)
        and rules.are_counted(known.days, journeys)
      invariant every done in scene.events[..step] {
        if done.act is :sent(_, _, :takes(days)) {
          journeys.get((scene.date, days)) is some(arrival)
            and rules.is_days_after(scene.date, days, arrival)
        }
      }

      if event.act.days_taken() is some(days) {
        journeys[(scene.date, days)] = known.latest_after(scene.date, days)
      }
    }
  }

  journeys
}

fn written_dates(scenes: [Scene]) -> List<Date> {
  claim every date: Date { result.has(date) == rules.is_written(scenes, date) }

  var dates = List<Date>()
  for index, scene in scenes {
    dates.push(scene.date)
    for step, event in scene.events {
      invariant every date: Date {
        dates.has(date)
          == (rules.is_written(scenes[..index], date)
            or date == scene.date
            or any done in scene.events[..step] {
              done.act is :sent(_, _, :arrives(arrives)) and arrives == date
            })
      }

      if event.act is :sent(_, _, :arrives(date)) { dates.push(date) }
    }
  }

  dates
}

// The instant just before one of a scene's events. It also stands for that event.
pub data Point { scene: Size, step: Size }

pub fn Point.entering(scene: Size) -> Point { Point { scene, step: 0 } }

pub fn World.event(self, point: Point) -> read Event { @scenes[point.scene].events[point.step] }

pub fn World.fact(self, point: Point) -> read Fact {
  @event(point).fact else panic("an entrance or an exit is no part of a fact's history")
}

// The person who has to know the fact already. A witness needs no source.
pub fn Act.speaker(self) -> Person? {
  match self {
    :witnessed(_) | :enters(_) | :leaves(_) => none
    :told(by, _) | :sent(by, _, _) | :used(by) => by
  }
}

pub fn Act.is_letter(self) -> Bool { self is :sent(_, _, _) }

// How long a letter is on the road, if its line gives that in place of a date.
pub fn Act.days_taken(self) -> Days? {
  if self is :sent(_, _, :takes(days)) { days } else { none }
}
