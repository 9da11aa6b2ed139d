// Draws small random worlds, and checks that they're varied enough to be worth testing on.
import random
import ../explanations { Reason }
import ./model { Model }
import ./sketches { Deed, Line, Sketch, When, facts, names }

// These put the numbers in a different order from their digits, and take in both ends of a day.
const years = [-1200, -20, -3, 0, 9, 10, 412, 10191]
const months_and_days = [0, 1, 2, 9, 10, 13, 40]
const minutes = [0, 1, 9 * 60 + 5, 9 * 60 + 59, 10 * 60, 23 * 60 + 58, 23 * 60 + 59]

// Most of these lead from one of those days to another, or to the day before it.
const journeys = [1, 1, 1, 2, 2, 3, 4, 7, 8, 12, 30, 99]

pub fn pick<T: Copy>(edit rng: random.Rng, items: [T]) -> T { items[rng.below(items.size)] }

// At least one of them, and more often a few than many.
fn some_of(edit rng: random.Rng, people: [Text]) -> List<Text> {
  rng.sample(people, 1 + rng.below(1 + rng.below(people.size)))
}

// One world's dates. It has only a few days, so that scenes and letters often share one, and each
// day is the last with one number changed, so that any of the three can decide their order.
fn random_calendar(edit rng: random.Rng) -> List<When> {
  var calendar = List<When>(), day = When { year: pick(edit rng, years), month: 2, day: 9 }
  times = rng.sample(minutes, 3)
  for _ in 0..rng.between(1, 8) {
    match rng.below(3) {
      0 => day.year = pick(edit rng, years)
      1 => day.month = pick(edit rng, months_and_days)
      else => day.day = pick(edit rng, months_and_days)
    }

    calendar.push(day)
    for minute in times { calendar.push(When { ..day, minute }) }
  }

  calendar
}

fn random_deed(edit rng: random.Rng, who: Str, room: [Text], arrivals: [When]) -> Deed {
  arrives: When? = if rng.below(5) == 0 { none } else { pick(edit rng, arrivals) }
  others = room.filter(name => name != who)
  match rng.below(12) {
    0 => :sees(rng.sample(room, rng.below(room.size + 1)))
    1 => :uses
    2 | 3 if not others.is_empty() => :whispers(some_of(edit rng, others))
    2..=6 => :says
    7 | 8 => :writes(pick(edit rng, names), none, pick(edit rng, journeys))
    else => :writes(pick(edit rng, names), arrives, none)
  }
}

fn random_move(edit rng: random.Rng, room: [Text]) -> Line {
  outside = names.filter(name => not room.has(name))
  is_entrance = room.is_empty() or (not outside.is_empty() and rng.below(2) == 0)
  deed: Deed = if is_entrance {
    :enters(some_of(edit rng, outside))
  } else {
    :leaves(some_of(edit rng, room))
  }

  Line { who: "", deed, fact: "" }
}

// In half of the scenes, nobody comes or goes.
fn random_sketch(edit rng: random.Rng, calendar: [When], topics: [Text]) -> Sketch {
  when = pick(edit rng, calendar)
  has_moves = rng.below(2) == 0
  is_empty = has_moves and rng.below(4) == 0
  present = rng.sample(names, if is_empty { 0 } else { pick(edit rng, [1, 1, 2, 2, 2, 2, 3, 4]) })
  arrivals = calendar.filter(date => not date.precedes(when))
  var sketch = Sketch { when, book: rng.below(3), file: rng.below(3), present, lines: [] }
  for step in 0..rng.below(if has_moves { 9 } else { 5 }) {
    room = names.filter(name => sketch.is_in_room(name, step))
    if room.is_empty() or (has_moves and rng.below(3) == 0) {
      sketch.lines.push(random_move(edit rng, room))
    } else {
      who = pick(edit rng, room)
      deed = random_deed(edit rng, who, room, arrivals)
      sketch.lines.push(Line { who, deed, fact: pick(edit rng, topics) })
    }
  }

  sketch
}

pub fn random_model(seed: Int) -> Model {
  var rng = random.new(seed)
  calendar = random_calendar(edit rng)
  topics = rng.sample(facts, 1 + rng.below(facts.size))
  Model.new(seed, List.filled_by(rng.below(16), _ => random_sketch(edit rng, calendar, topics)))
}

test "the random worlds have long chains, news that overtakes other news, and every reason" {
  var long_chains = 0, overtaken = 0, reasons = Set<Reason>()
  for seed in 0..1000 {
    model = random_model(seed)
    spots = model.spots()
    for to in spots {
      Line { who, fact, .. } = model.line(to)
      chain = model.chain(who, fact, to)
      sent_first = spots.first_where(spot => {
        model.line(spot).fact == fact
          and model.is_sound(spot.0, spot.1)
          and model.informs(spot, who, to)
      })

      if chain.size >= 3 { long_chains += 1 }
      if chain.first() != sent_first { overtaken += 1 }
      if not model.is_sound(to.0, to.1) {
        reasons.extend(model.near_misses(who, fact, to).map(near_miss => near_miss.0))
      }
    }
  }

  expect long_chains >= 20 and overtaken >= 20 and reasons.size == Reason.all.size
}

test "the random worlds have slips that come of missing a whisper, a telling and a witnessing" {
  var missed = List<Deed>()
  for seed in 0..1000 {
    model = random_model(seed)
    for to in model.spots().filter(spot => not model.is_sound(spot.0, spot.1)) {
      Line { who, fact, .. } = model.line(to)
      if model.first_miss(who, fact, to) is some(spot) { missed.push(model.line(spot).deed) }
    }
  }

  expect missed.count(deed => deed is :whispers(_)) >= 20
  expect missed.count(deed => deed is :says) >= 20 and missed.count(deed => deed is :sees(_)) >= 20
}

test "the random worlds have sources that take days, both within a month and past its end" {
  var dated = 0, undated = 0
  for seed in 0..1000 {
    model = random_model(seed)
    for to in model.spots() {
      Line { who, fact, .. } = model.line(to)
      for link in model.chain(who, fact, to) {
        :writes(_, _, some(days)) = model.line(link).deed else continue
        if model.has_days_left(model.sketches[link.0].when, days) {
          dated += 1
        } else {
          undated += 1
        }
      }
    }
  }

  expect dated >= 20 and undated >= 20
}
