// The rules of who can know what, as the claims use them. They're stated apart from the code, and
// call none of it, so that one slip can't change both.
import unicode
import ./date { Date }
import ./explanations { NearMiss, Reason }
import ./story { Act, Event, Fact, Journeys, Person, Point, Scene, World }

const last_minute = 23 * 60 + 59

pub spec fn precedes(a: Date, b: Date) -> Bool {
  if a.year != b.year { return a.year < b.year }
  if a.month != b.month { return a.month < b.month }
  if a.day != b.day { return a.day < b.day }
  a.time is some(first) and b.time is some(second) and first < second
}

// Whether the last minute that `a` may stand for comes before that of `b`.
pub spec fn ends_sooner(a: Date, b: Date) -> Bool {
  if a.year != b.year { return a.year < b.year }
  if a.month != b.month { return a.month < b.month }
  if a.day != b.day { return a.day < b.day }
  (a.time else last_minute) < (b.time else last_minute)
}

// A scene is over by its own date, and by the time that any letter from it arrives. This says
// whether `end` is the soonest of those.
pub spec fn is_end_of_scene(end: Date, date: Date, events: [Event]) -> Bool {
  (end == date or any event in events {
    event.act is :sent(_, _, :arrives(arrives)) and arrives == end
  })
    and not ends_sooner(date, end)
    and every event in events {
      if event.act is :sent(_, _, :arrives(arrives)) { not ends_sooner(arrives, end) }
    }
}

pub spec fn is_day_of(day: Date, date: Date) -> Bool {
  day.year == date.year and day.month == date.month and day.day == date.day and day.time is none
}

// Whether these are days with no times, in order, and with none repeated.
pub spec fn are_in_order(days: [Date]) -> Bool {
  every j in 0..days.size {
    days[j].time is none and every i in 0..j { precedes(days[i], days[j]) }
  }
}

// Whether a scene or a letter's "arrives" has this date.
pub spec fn is_written(scenes: [Scene], date: Date) -> Bool {
  any scene in scenes {
    scene.date == date or any event in scene.events {
      event.act is :sent(_, _, :arrives(arrives)) and arrives == date
    }
  }
}

// Whether these are just the days that are written in the scenes, in order.
pub spec fn lists_days(scenes: [Scene], days: [Date]) -> Bool {
  are_in_order(days)
    and (every day in days {
      any date: Date { is_written(scenes, date) and is_day_of(day, date) }
    })
    and every date: Date {
      if is_written(scenes, date) {
        any day in days { is_day_of(day, date) }
      }
    }
}

// The fewest days that there can be from `a` to `b`. The month and year of `a` may end with it,
// those in between may have one day each, and there may be no year 0.
pub spec fn fewest_days(a: Date, b: Date) -> Int {
  if a.year == b.year and a.month == b.month { return b.day - a.day }
  if a.year == b.year { return b.month - a.month - 1 + max(b.day, 1) }
  years = b.year - a.year - (if a.year < 0 < b.year { 2 } else { 1 })
  years + max(b.month - 1, 0) + max(b.day, 1)
}

// The same from one written day to another, given all those in between.
pub spec fn days_shown(days: [Date], from: Size, to: Size) -> Int {
  decreases to

  if to <= from or to >= days.size { return 0 }
  days_shown(days, from, to - 1) + fewest_days(days[to - 1], days[to])
}

// Whether `arrival` is before just those days that are shown to be more than `count` after `sent`.
pub spec fn is_counted(days: [Date], sent: Date, count: Int, arrival: Date) -> Bool {
  every to in 0..days.size {
    every from in 0..to + 1 {
      if is_day_of(days[from], sent) {
        precedes(arrival, days[to]) == (days_shown(days, from, to) > count)
      }
    }
  }
}

// Whether `date` shows that the month of `sent` goes on for `count` more days.
pub spec fn shows_room(date: Date, sent: Date, count: Int) -> Bool {
  date.year == sent.year and date.month == sent.month and date.day >= sent.day + count
}

// Whether `arrival` stays in the month of `sent`, if one of these days shows that there's room.
pub spec fn keeps_to_month(days: [Date], sent: Date, count: Int, arrival: Date) -> Bool {
  every day in days {
    if shows_room(day, sent, count) { arrival.year == sent.year and arrival.month == sent.month }
  }
}

// Whether `arrival` has no time, and is `count` days after `sent` or else in a later month. It may
// also be the last day that can be written, which is before no scene.
pub spec fn is_days_after(sent: Date, count: Int, arrival: Date) -> Bool {
  most = Int.max_value()
  arrival.time is none
    and not precedes(arrival, sent)
    and if arrival.year == sent.year and arrival.month == sent.month {
      arrival.day == sent.day + count
        or (arrival.year == most
          and arrival.month == most
          and arrival.day == most
          and arrival.day < sent.day + count)
    }
}

// Whether every letter that takes days has an arrival, which is counted from its own scene.
pub spec fn has_journeys(scenes: [Scene], journeys: Journeys) -> Bool {
  every scene in scenes {
    every event in scene.events {
      if event.act is :sent(_, _, :takes(count)) {
        journeys.get((scene.date, count)) is some(arrival)
          and is_days_after(scene.date, count, arrival)
      }
    }
  }
}

// Whether those arrivals are all counted by these days.
pub spec fn are_counted(days: [Date], journeys: Journeys) -> Bool {
  every (sent, count), arrival in journeys {
    is_counted(days, sent, count, arrival) and keeps_to_month(days, sent, count, arrival)
  }
}

// Whether these days follow one another in some calendar. Its months and years may have any
// lengths, and begin at 0 or at 1, and it may have no year 0.
spec fn is_calendar(real: [Date]) -> Bool {
  every day in real { day.time is none } and every at in 1..real.size {
    (eve, day) = (real[at - 1], real[at])
    is_next_year = day.year == eve.year + 1 or (eve.year == -1 and day.year == 1)
    (day.year == eve.year and day.month == eve.month and day.day == eve.day + 1)
      or (day.year == eve.year and day.month == eve.month + 1 and 0 <= day.day <= 1)
      or (is_next_year and 0 <= day.month <= 1 and 0 <= day.day <= 1)
  }
}

// The characters of a text that can be seen.
pub spec fn visible(text: Str) -> [Int] {
  utf8_chars(text).filter(code => not unicode.is_default_ignorable_spec(code))
}

// Whether no two of these people differ only in invisible characters.
pub spec fn has_no_twin_names(cast: [Person]) -> Bool {
  every person in cast {
    every other in cast {
      person == other or visible(Text(person)) != visible(Text(other))
    }
  }
}

// The same for what facts say.
pub spec fn has_no_twin_statements(statements: Map<Fact, Text>) -> Bool {
  every fact, statement in statements {
    every other, other_statement in statements {
      fact == other or visible(statement) != visible(other_statement)
    }
  }
}

pub spec fn is_event(world: World, point: Point) -> Bool {
  point.scene < world.scenes.size and point.step < world.scenes[point.scene].events.size
}

pub spec fn is_witnessing(world: World, link: Point) -> Bool {
  is_event(world, link) and world.scenes[link.scene].events[link.step].act is :witnessed(_)
}

pub spec fn is_letter(world: World, link: Point) -> Bool {
  is_event(world, link) and world.scenes[link.scene].events[link.step].act is :sent(_, _, _)
}

// Whether this person tells, sends or uses the fact at `link`.
pub spec fn relies_on(world: World, link: Point, person: Person, fact: Fact) -> Bool {
  if not is_event(world, link) { return false }
  event = world.scenes[link.scene].events[link.step]
  event.fact == fact and match event.act {
    :witnessed(_) | :enters(_) | :leaves(_) => false
    :told(by, _) | :sent(by, _, _) | :used(by) => by == person
  }
}

pub spec fn is_in_room_after(act: Act, person: Person, was_in_room: Bool) -> Bool {
  if act is :enters(people) and people.has(person) { return true }
  if act is :leaves(people) and people.has(person) { return false }
  was_in_room
}

// Whether nobody enters, leaves or whispers.
pub spec fn is_all_in_the_open(events: [Event]) -> Bool {
  every event in events { event.act is not :enters(_) | :leaves(_) | :told(_, some(_)) }
}

// Whether this person is in the room once all these events have happened.
pub spec fn ends_in_room(present: [Person], events: [Event], person: Person) -> Bool {
  claim if is_all_in_the_open(events) { result == present.has(person) }

  last = events.last() else return present.has(person)
  is_in_room_after(last.act, person, ends_in_room(present, events[..events.size - 1], person))
}

pub spec fn is_in_room(world: World, point: Point, person: Person) -> Bool {
  if point.scene >= world.scenes.size { return false }
  scene = world.scenes[point.scene]
  point.step <= scene.events.size
    and ends_in_room(scene.present, scene.events[..point.step], person)
}

// Whether the line has this person witness, tell, send or use a fact, or be whispered to, by name.
pub spec fn takes_part(act: Act, person: Person) -> Bool {
  match act {
    :witnessed(some(witnesses)) => witnesses.has(person)
    :told(by, some(hearers)) => by == person or hearers.has(person)
    :told(by, none) | :sent(by, _, _) | :used(by) => by == person
    :witnessed(none) | :enters(_) | :leaves(_) => false
  }
}

// Whether everyone who takes part in one of these events is in the room for it.
pub spec fn are_in_room_to_take_part(present: [Person], events: [Event]) -> Bool {
  every step in 0..events.size {
    every person: Person {
      if takes_part(events[step].act, person) { ends_in_room(present, events[..step], person) }
    }
  }
}

pub spec fn reaches(act: Act, person: Person, is_there: Bool) -> Bool {
  match act {
    :witnessed(witnesses) => if witnesses is some(named) { named.has(person) } else { is_there }
    :told(teller, none) => person != teller and is_there
    :told(_, some(hearers)) => hearers.has(person)
    :sent(_, to, _) => person == to
    :used(_) | :enters(_) | :leaves(_) => false
  }
}

// Whether the event at `link` is meant to pass the fact to this person.
pub spec fn addresses(world: World, link: Point, person: Person, fact: Fact) -> Bool {
  if not is_event(world, link) { return false }
  event = world.scenes[link.scene].events[link.step]
  event.fact == fact and reaches(event.act, person, is_in_room(world, link, person))
}

// Whether this person is in the room at `link`, and is named if it's a whisper.
pub spec fn is_in_earshot(world: World, link: Point, person: Person) -> Bool {
  is_event(world, link)
    and is_in_room(world, link, person)
    and if world.scenes[link.scene].events[link.step].act is :told(_, some(hearers)) {
      hearers.has(person)
    }
}

// Whether the news at `link` gets there before `point`. This goes by dates, and by the order of
// lines within a scene. It never looks at books, or at the order of the scenes in the list.
pub spec fn is_in_time(world: World, link: Point, point: Point) -> Bool {
  if not is_event(world, link) or point.scene >= world.scenes.size { return false }
  now = world.scenes[point.scene].date
  if is_letter(world, link) {
    return arrival_of(world, link) is some(date) and precedes(date, now)
  }

  precedes(world.scenes[link.scene].over_by, now)
    or (link.scene == point.scene and link.step < point.step)
}

pub spec fn informs(world: World, link: Point, person: Person, fact: Fact, point: Point) -> Bool {
  addresses(world, link, person, fact) and is_in_time(world, link, point)
}

// Whether `earlier` informs the person who passes the fact on at `link`, before they do.
pub spec fn supplies(world: World, earlier: Point, link: Point) -> Bool {
  if not is_event(world, link) { return false }
  event = world.scenes[link.scene].events[link.step]
  fact = event.fact else return false
  match event.act {
    :witnessed(_) | :enters(_) | :leaves(_) => false
    :told(by, _) | :sent(by, _, _) | :used(by) => informs(world, earlier, by, fact, link)
  }
}

// Whether these events lead back from teller to teller, and end at a witness.
pub spec fn leads_to_witness(world: World, links: [Point]) -> Bool {
  links.size > 0
    and is_witnessing(world, links[links.size - 1])
    and every i in 1..links.size { supplies(world, links[i], links[i - 1]) }
}

// Whether these events bring the fact from a witness to this person by `point`.
pub spec fn is_chain(
  world: World,
  links: [Point],
  person: Person,
  fact: Fact,
  point: Point,
) -> Bool {
  leads_to_witness(world, links) and informs(world, links[0], person, fact, point)
}

pub spec fn is_listed_before(a: Point, b: Point) -> Bool {
  a.scene < b.scene or (a.scene == b.scene and a.step < b.step)
}

// Whether these events are in the timeline's order, with none repeated.
pub spec fn is_in_story_order(points: [Point]) -> Bool {
  every j in 0..points.size {
    every i in 0..j { is_listed_before(points[i], points[j]) }
  }
}

// Whether some chain leads back from this event to a witness, as `chains_are_grounded` shows.
pub spec fn is_grounded(world: World, link: Point) -> Bool {
  decreases (link.scene, link.step)

  is_witnessing(world, link) or any earlier: Point {
    is_listed_before(earlier, link)
      and supplies(world, earlier, link)
      and is_grounded(world, earlier)
  }
}

pub spec fn knows(world: World, person: Person, fact: Fact, point: Point) -> Bool {
  any link: Point {
    informs(world, link, person, fact, point) and is_grounded(world, link)
  }
}

// By when the news at `link` gets to those whom it addresses. A lost letter has no such date.
pub spec fn arrival_of(world: World, link: Point) -> Date? {
  if not is_event(world, link) { return none }
  scene = world.scenes[link.scene]
  :sent(_, _, delivery) = scene.events[link.step].act else return scene.over_by
  match delivery {
    :arrives(date) => date
    :takes(days) => world.journeys.get((scene.date, days))
    :lost => none
  }
}

// Whether the news at `a` ranks as having arrived before that at `b`. A date with no time counts
// as the end of its day, and in a tie a letter comes last. The timeline settles what's left.
pub spec fn arrives_sooner(world: World, a: Point, b: Point) -> Bool {
  first = arrival_of(world, a) else return false
  second = arrival_of(world, b) else return false
  if ends_sooner(first, second) { return true }
  if ends_sooner(second, first) { return false }
  if is_letter(world, a) != is_letter(world, b) { return is_letter(world, b) }
  is_listed_before(a, b)
}

// Whether `link` brings this person the fact from a witness by `point`, and nothing does so sooner.
pub spec fn is_first_source(
  world: World,
  link: Point,
  person: Person,
  fact: Fact,
  point: Point,
) -> Bool {
  informs(world, link, person, fact, point) and is_grounded(world, link) and every other: Point {
    if other != link and informs(world, other, person, fact, point) and is_grounded(world, other) {
      arrives_sooner(world, link, other)
    }
  }
}

// Whether `earlier` is the first source of the person who passes the fact on at `link`.
pub spec fn supplies_first(world: World, earlier: Point, link: Point) -> Bool {
  if not is_event(world, link) { return false }
  event = world.scenes[link.scene].events[link.step]
  fact = event.fact else return false
  match event.act {
    :witnessed(_) | :enters(_) | :leaves(_) => false
    :told(by, _) | :sent(by, _, _) | :used(by) => is_first_source(world, earlier, by, fact, link)
  }
}

// Whether this is the chain to show: the one that follows the first source at every step, or an
// empty one if the person doesn't know the fact.
pub spec fn is_trace(
  world: World,
  links: [Point],
  person: Person,
  fact: Fact,
  point: Point,
) -> Bool {
  if links.size == 0 { return not knows(world, person, fact, point) }
  is_chain(world, links, person, fact, point)
    and is_first_source(world, links[0], person, fact, point)
    and every i in 1..links.size { supplies_first(world, links[i], links[i - 1]) }
}

// Whether each teller in the chain is someone new: neither this person nor another of its tellers.
pub spec fn has_no_circle(world: World, links: [Point], person: Person, fact: Fact) -> Bool {
  every j in 0..links.size {
    not relies_on(world, links[j], person, fact) and every i in 0..j {
      every teller: Person {
        not (relies_on(world, links[i], teller, fact) and relies_on(world, links[j], teller, fact))
      }
    }
  }
}

pub spec fn fact_at(world: World, link: Point) -> Fact? {
  if is_event(world, link) { world.scenes[link.scene].events[link.step].fact } else { none }
}

// Whether this is the list to show of what the person knows by `point`: the first source of each
// such fact, once, with the latest to arrive at the top.
pub spec fn lists_knowledge(world: World, links: [Point], person: Person, point: Point) -> Bool {
  every link in links {
    fact_at(world, link) is some(fact) and is_first_source(world, link, person, fact, point)
  }
    and every fact: Fact {
      if knows(world, person, fact, point) {
        any link in links { fact_at(world, link) == fact }
      }
    }
    and every j in 0..links.size {
      every i in 0..j {
        fact_at(world, links[i]) != fact_at(world, links[j])
          and arrives_sooner(world, links[j], links[i])
      }
    }
}

// Whether the event, or its letter's arrival, is still to come at `now`.
pub spec fn is_in_future(world: World, link: Point, now: Date) -> Bool {
  if not is_event(world, link) { return true }
  if precedes(now, world.scenes[link.scene].date) { return true }
  :sent(_, _, delivery) = world.scenes[link.scene].events[link.step].act else return false
  match delivery {
    :arrives(date) => precedes(now, date)
    :takes(days) => {
      sent = world.scenes[link.scene].date
      now.year == sent.year and now.month == sent.month and now.day < sent.day + days
    }
    :lost => true
  }
}

// Whether the news at `link` may get there before `point`, for all that the files show.
pub spec fn may_be_in_time(world: World, link: Point, point: Point) -> Bool {
  if is_in_time(world, link, point) { return true }
  point.scene < world.scenes.size
    and link.scene != point.scene
    and not is_in_future(world, link, world.scenes[point.scene].over_by)
}

// Whether it would mislead to say that those whom `link` addresses never learn the fact. That's so
// if it ever brings it from a witness, or may bring it by `point` from anyone at all.
pub spec fn belies_never(world: World, link: Point, point: Point) -> Bool {
  (is_grounded(world, link) and arrival_of(world, link) is not none)
    or may_be_in_time(world, link, point)
}

// Whether this is truly why the event at `link` hasn't informed its audience by `point`.
pub spec fn is_true_reason(world: World, reason: Reason, link: Point, point: Point) -> Bool {
  if not is_event(world, link) or point.scene >= world.scenes.size { return false }
  if not is_grounded(world, link) {
    if is_in_time(world, link, point) { return reason is :hearsay }
    return reason is :unordered_hearsay
      and (is_true_of_dates(world, :unordered, link, point)
        or is_true_of_dates(world, :uncounted, link, point))
  }

  is_true_of_dates(world, reason, link, point)
}

// The same, whether or not the news has a source.
spec fn is_true_of_dates(world: World, reason: Reason, link: Point, point: Point) -> Bool {
  if not is_event(world, link) or point.scene >= world.scenes.size { return false }
  (now, end) = (world.scenes[point.scene].date, world.scenes[point.scene].over_by)
  is_future = precedes(end, world.scenes[link.scene].date)
  arrival = arrival_of(world, link) else return reason is :lost_letter and not is_future
  sent = world.scenes[link.scene].date
  is_uncounted = world.scenes[link.scene].events[link.step].act is :sent(_, _, :takes(_))
    and (sent.year != now.year or sent.month != now.month)
    and not precedes(arrival, now)
  is_on_road = is_letter(world, link) and precedes(end, arrival) and not is_uncounted
  is_unordered = not precedes(arrival, now) and not is_on_road and not is_uncounted
  match reason {
    :hearsay | :unordered_hearsay | :lost_letter => false
    :unordered => link.scene != point.scene and not is_future and is_unordered
    :uncounted => is_uncounted and not is_future
    :on_the_road => is_on_road and not is_future
    :later_in_scene =>
      link.scene == point.scene and not is_letter(world, link) and link.step >= point.step
    :sent_in_scene => link.scene == point.scene and is_letter(world, link) and is_unordered
    :later => is_future
  }
}

// Whether each near miss is about this person and fact, and gives a true reason. If there are none,
// the editor is told that the person never learns it, so then no news may belie that.
pub spec fn explains(
  world: World,
  near_misses: [NearMiss],
  person: Person,
  fact: Fact,
  point: Point,
) -> Bool {
  if near_misses.size == 0 {
    return every link: Point {
      if addresses(world, link, person, fact) { not belies_never(world, link, point) }
    }
  }

  every near_miss in near_misses {
    addresses(world, near_miss.link, person, fact)
      and is_true_reason(world, near_miss.reason, near_miss.link, point)
  }
}

pub spec fn ever_enters(events: [Event], person: Person) -> Bool {
  any event in events { event.act is :enters(people) and people.has(person) }
}

// Whether the character is in this scene. With no character, any scene will do.
pub spec fn features(world: World, scene: Size, character: Person?) -> Bool {
  if scene >= world.scenes.size { return false }
  person = character else return true
  world.scenes[scene].present.has(person) or ever_enters(world.scenes[scene].events, person)
}

// Whether this is a telling, or a witnessing with no names, that doesn't reach someone in its
// scene.
pub spec fn misses(world: World, link: Point, person: Person) -> Bool {
  fact = fact_at(world, link) else return false
  world.scenes[link.scene].events[link.step].act is :told(_, _) | :witnessed(none)
    and features(world, link.scene, person)
    and not addresses(world, link, person, fact)
    and not relies_on(world, link, person, fact)
}

// Whether this person missed the fact at `link`, where it came from a witness, before `point`.
pub spec fn is_missed_chance(
  world: World,
  link: Point,
  person: Person,
  fact: Fact,
  point: Point,
) -> Bool {
  misses(world, link, person)
    and fact_at(world, link) == fact
    and is_grounded(world, link)
    and is_in_time(world, link, point)
}

// Whether `first` is the first of those in the timeline, or is none because there isn't one.
pub spec fn is_first_miss(
  world: World,
  first: Point?,
  person: Person,
  fact: Fact,
  point: Point,
) -> Bool {
  (if first is some(link) { is_missed_chance(world, link, person, fact, point) })
    and every other: Point {
      if is_missed_chance(world, other, person, fact, point) {
        first is some(link) and not is_listed_before(other, link)
      }
    }
}

// Whether these are all the scenes that feature the character, once each and in order.
pub spec fn lists_scenes(world: World, scenes: [Size], character: Person?) -> Bool {
  every i in 1..scenes.size { scenes[i - 1] < scenes[i] }
    and every scene: Size { scenes.has(scene) == features(world, scene, character) }
}

// Whether these are all the character's uses with no source, once each and in order. With no
// character, that's everyone's.
pub spec fn lists_unsourced(world: World, points: [Point], character: Person?) -> Bool {
  is_in_story_order(points) and every point: Point {
    points.has(point)
      == (fact_at(world, point) is some(fact)
        and not is_grounded(world, point)
        and if character is some(person) { relies_on(world, point, person, fact) } else { true })
  }
}

// News only travels forward through the timeline.
pub proof fn news_moves_forward(world: World, link: Point, point: Point) {
  claim if is_in_time(world, link, point) { is_listed_before(link, point) }
}

// In a scene with no entrances, exits or whispers, everyone hears everything.
pub proof fn nothing_open_is_missed(world: World, link: Point, person: Person) {
  claim if misses(world, link, person) { not is_all_in_the_open(world.scenes[link.scene].events) }
}

pub proof fn chains_are_grounded(world: World, links: [Point]) {
  require leads_to_witness(world, links)
  claim is_grounded(world, links[0])

  if links.size > 1 {
    chains_are_grounded(world, links[1..])
    news_moves_forward(world, links[1], links[0])
  }
}

// What reaches a teller in time is ahead of what they pass on, wherever that goes.
proof fn news_keeps_ahead(world: World, earlier: Point, link: Point, point: Point) {
  require is_in_time(world, earlier, link), is_in_time(world, link, point)
  claim is_in_time(world, earlier, point) and arrives_sooner(world, earlier, link)
}

// So each link of a chain is in time wherever its first link is, and ranks ahead of that.
proof fn chains_keep_ahead(world: World, links: [Point], point: Point, at: Size) {
  require leads_to_witness(world, links), is_in_time(world, links[0], point), at < links.size
  claim is_in_time(world, links[at], point)
  claim at == 0 or arrives_sooner(world, links[at], links[0])
  decreases at

  if at > 0 {
    chains_keep_ahead(world, links, point, at - 1)
    news_keeps_ahead(world, links[at], links[at - 1], point)
  }
}

// If someone were in a chain twice, their earlier source would have been the first to reach them.
pub proof fn traces_have_no_circle(
  world: World,
  links: [Point],
  person: Person,
  fact: Fact,
  point: Point,
) {
  require links.size > 0, is_trace(world, links, person, fact, point)
  claim has_no_circle(world, links, person, fact)
  claim every link in links { is_in_time(world, link, point) }
  decreases links.size

  prove every at in 0..links.size {
    is_in_time(world, links[at], point) and (at == 0 or arrives_sooner(world, links[at], links[0]))
  } by {
    chains_keep_ahead(world, links, point, at)
  }

  prove every at in 0..links.size { not relies_on(world, links[at], person, fact) }

  if world.scenes[links[0].scene].events[links[0].step].act is :told(teller, _)
      | :sent(teller, _, _) {
    traces_have_no_circle(world, links[1..], teller, fact, links[0])
  }
}

// Each further day that's written is shown to be at least one day later.
pub proof fn days_add_up(days: [Date], from: Size, middle: Size, to: Size) {
  require are_in_order(days), from <= middle <= to < days.size
  claim days_shown(days, from, to) >= days_shown(days, from, middle) + to - middle
  decreases to

  if middle < to { days_add_up(days, from, middle, to - 1) }
}

// The harm: whatever the authors' calendar really is, a letter that takes days is never in time for
// a scene until they've all gone by. `sent` and `now` are the two scenes' places in that calendar.
pub proof fn no_letter_is_early(
  world: World,
  link: Point,
  point: Point,
  real: [Date],
  sent: Size,
  now: Size,
) {
  require is_calendar(real), is_in_time(world, link, point), sent < real.size, now < real.size
  require every date: Date {
    if is_written(world.scenes, date) {
      any day in real { is_day_of(day, date) }
    }
  }

  require is_day_of(real[sent], world.scenes[link.scene].date)
  require is_day_of(real[now], world.scenes[point.scene].date)
  claim if world.scenes[link.scene].events[link.step].act is :sent(_, _, :takes(count)) {
    now > sent + count
  }

  :sent(_, _, :takes(count)) = world.scenes[link.scene].events[link.step].act else return
  start = world.scenes[link.scene].date
  arrival = world.journeys.get((start, count)) else return
  prove every days: List<Date> {
    if lists_days(world.scenes, days) and are_counted(days, world.journeys) { now > sent + count }
  } by {
    if lists_days(world.scenes, days) and are_counted(days, world.journeys) {
      count_is_real(real, days, start, count, arrival, sent, now)
    }
  }
}

proof fn count_is_real(
  real: [Date],
  days: [Date],
  start: Date,
  count: Int,
  arrival: Date,
  sent: Size,
  now: Size,
) {
  require is_calendar(real), are_in_order(days), every day in days { real.has(day) }
  require sent < real.size, now < real.size, days.has(real[sent]), days.has(real[now])
  require is_day_of(real[sent], start), is_counted(days, start, count, arrival)
  require is_days_after(start, count, arrival), precedes(arrival, real[now])
  claim now > sent + count

  (from, to) = (days.find(real[sent]) else 0, days.find(real[now]) else 0)
  prove from <= to
  days_shown_are_real(real, days, from, to, sent, now)
}

proof fn days_shown_are_real(
  real: [Date],
  days: [Date],
  from: Size,
  to: Size,
  sent: Size,
  now: Size,
) {
  require is_calendar(real), are_in_order(days), every day in days { real.has(day) }
  require from <= to < days.size, real.get(sent) == days[from], real.get(now) == days[to]
  claim days_shown(days, from, to) <= now - sent
  decreases to

  if from == to {
    fewest_days_are_real(real, min(sent, now), max(sent, now))
  } else {
    before = real.find(days[to - 1]) else 0
    fewest_days_are_real(real, min(before, now), max(before, now))
    days_shown_are_real(real, days, from, to - 1, sent, before)
  }
}

proof fn fewest_days_are_real(real: [Date], from: Size, to: Size) {
  require is_calendar(real), from <= to < real.size
  claim fewest_days(real[from], real[to]) <= to - from
  claim from == to or precedes(real[from], real[to])
  decreases to

  if from < to { fewest_days_are_real(real, from, to - 1) }
}
