// Checks the program against a slow model, on small random worlds. The model is written from the
// rules in NOTES.md. To find who knows what, it ignores the timeline, and just applies each event
// again until nothing changes.
import random
import ./helpers { world_of }
import ./knowledge { Knowledge }
import ./explanations { Reason }
import ./story { Fact, Person, Point, World }

pub const names: List<Text> = ["Ann", "Bo #2", "Mar-Ell", "MarEll", "'Ka-Dun-T'al"]
const apostrophes = ['\'', '\u{2019}', '\u{2018}', '\u{2bc}']
const hyphens = ['-', '\u{2010}', '\u{2011}', '\u{2013}']
const facts: List<Text> = ["heir", "poison", "tunnel"]

// These put the numbers in a different order from their digits, and take in both ends of a day.
const years = [-1200, -20, -3, 0, 9, 10, 412, 10191]
const months_and_days = [0, 1, 2, 9, 10, 13, 40]
const minutes = [0, 1, 9 * 60 + 5, 9 * 60 + 59, 10 * 60, 23 * 60 + 58, 23 * 60 + 59]

// Most of these lead from one of those days to another, or to the day before it.
const journeys = [1, 1, 1, 2, 2, 3, 4, 7, 8, 12, 30, 99]

pub data When { year: Int, month: Int, day: Int, minute: Int? = none }

// With no witnesses named, everyone in the room sees it. If a letter takes days, its arrival isn't
// written, and `count_days` works it out.
pub type Deed =
  | sees(witnesses: List<Text>)
  | says
  | whispers(to: List<Text>)
  | uses
  | writes(to: Text, arrives: When?, takes: Int?)
  | enters(List<Text>)
  | leaves(List<Text>)

// For an entrance or an exit, `who` and `fact` are empty.
pub data Line { who: Text, deed: Deed, fact: Text }

pub fn Line.is_move(self) -> Bool { @deed is :enters(_) | :leaves(_) }

pub fn Line.needs_source(self) -> Bool { not @is_move() and @deed is not :sees(_) }

pub data Sketch { when: When, book: Int, file: Int, present: List<Text>, lines: List<Line> }

// A scene's position in the model, and a line's in that scene.
pub type Spot = (Int, Int)

fn When.day_number(self) -> Int { @year * 10_000 + @month * 100 + @day }

fn When.precedes(self, other: When) -> Bool {
  if @day_number() != other.day_number() { return @day_number() < other.day_number() }
  @minute is some(mine) and other.minute is some(theirs) and mine < theirs
}

fn When.shares_month(self, other: When) -> Bool { (@year, @month) == (other.year, other.month) }

fn When.written(self) -> Text {
  minute = @minute else return "{@year}-{@month}-{@day}"
  "{@year}-{@month}-{@day} {minute / 60}:{(minute % 60).zero_pad(2)}"
}

pub fn pick<T: Copy>(edit rng: random.Rng, items: [T]) -> T { items[rng.below(items.size)] }

// At least one of them, and more often a few than many.
fn some_of(edit rng: random.Rng, people: [Text]) -> List<Text> {
  rng.sample(people, 1 + rng.below(1 + rng.below(people.size)))
}

// Text as someone may type it, with any kind of apostrophe or hyphen for each one.
pub fn retyped(edit rng: random.Rng, text: Str) -> Text {
  var typed = ""
  for c in text.chars {
    typed.push_char(match c {
      '\'' => pick(edit rng, apostrophes)
      '-' => pick(edit rng, hyphens)
      else => c
    })
  }

  typed
}

// One world's dates. It has only a few days, so that scenes and letters often share one, and each
// day is the last with one number changed, so that any of the three can decide their order.
fn random_calendar(edit rng: random.Rng) -> List<When> {
  var calendar = List<When>(), day = When { year: pick(edit rng, years), month: 2, day: 9 }
  times = rng.sample(minutes, 3)
  for _ in 0..rng.between(1, 8) {
    match rng.below(3) {
      0 => day.year = pick(edit rng, years)
      1 => day.month = pick(edit rng, months_and_days)
      else => day.day = pick(edit rng, months_and_days)
    }

    calendar.push(day)
    for minute in times { calendar.push(When { ..day, minute }) }
  }

  calendar
}

fn random_deed(edit rng: random.Rng, who: Str, room: [Text], arrivals: [When]) -> Deed {
  arrives: When? = if rng.below(5) == 0 { none } else { pick(edit rng, arrivals) }
  others = room.filter(name => name != who)
  match rng.below(12) {
    0 => :sees(rng.sample(room, rng.below(room.size + 1)))
    1 => :uses
    2 | 3 if not others.is_empty() => :whispers(some_of(edit rng, others))
    2..=6 => :says
    7 | 8 => :writes(pick(edit rng, names), none, pick(edit rng, journeys))
    else => :writes(pick(edit rng, names), arrives, none)
  }
}

fn random_move(edit rng: random.Rng, room: [Text]) -> Line {
  outside = names.filter(name => not room.has(name))
  is_entrance = room.is_empty() or (not outside.is_empty() and rng.below(2) == 0)
  deed: Deed = if is_entrance {
    :enters(some_of(edit rng, outside))
  } else {
    :leaves(some_of(edit rng, room))
  }

  Line { who: "", deed, fact: "" }
}

// In half of the scenes, nobody comes or goes.
fn random_sketch(edit rng: random.Rng, calendar: [When], topics: [Text]) -> Sketch {
  when = pick(edit rng, calendar)
  has_moves = rng.below(2) == 0
  is_empty = has_moves and rng.below(4) == 0
  present = rng.sample(names, if is_empty { 0 } else { pick(edit rng, [1, 1, 2, 2, 2, 2, 3, 4]) })
  arrivals = calendar.filter(date => not date.precedes(when))
  var sketch = Sketch { when, book: rng.below(3), file: rng.below(3), present, lines: [] }
  for step in 0..rng.below(if has_moves { 9 } else { 5 }) {
    room = names.filter(name => sketch.is_in_room(name, step))
    if room.is_empty() or (has_moves and rng.below(3) == 0) {
      sketch.lines.push(random_move(edit rng, room))
    } else {
      who = pick(edit rng, room)
      deed = random_deed(edit rng, who, room, arrivals)
      sketch.lines.push(Line { who, deed, fact: pick(edit rng, topics) })
    }
  }

  sketch
}

// Someone is in the room at a line if they've come in more often than they've gone out.
fn Sketch.is_in_room(self, person: Str, step: Int) -> Bool {
  entrances = @lines[..step].count(line => line.deed is :enters(people) and people.has(person))
  exits = @lines[..step].count(line => line.deed is :leaves(people) and people.has(person))
  @present.count(name => name == person) + entrances > exits
}

// Everyone who is ever in the room, in the order that they first are.
pub fn Sketch.people(self) -> List<Text> {
  var people = copy @present
  for line in @lines {
    :enters(entrants) = line.deed else continue
    for name in entrants { people.push_unique(name) }
  }

  people
}

// The scene is over by each of these.
fn Sketch.ends(self) -> List<When> {
  arrivals =
    @lines.filter_map(line => if line.deed is :writes(_, arrives, _) { arrives } else { none })
  List.filled(1, @when) + arrivals
}

fn Sketch.is_over_before(self, when: When) -> Bool { @ends().any(end => end.precedes(when)) }

// A scene's title is its position in the model.
fn Sketch.written(self, index: Int, edit rng: random.Rng) -> Text {
  var text = "book B{@book}\nscene {@when.written()}, {index}\n"
  if not @present.is_empty() {
    text.add("present {retyped(edit rng, @present.join(", "))}\n")
  }

  for Line { who: speaker, deed, fact } in @lines {
    who = retyped(edit rng, speaker)
    text.add(match deed {
      :sees([]) => "witnessed {fact}\n"
      :sees(witnesses) => "witnessed {fact} by {retyped(edit rng, witnesses.join(", "))}\n"
      :says => "told {fact} by {who}\n"
      :whispers(to) => "told {fact} by {who}, to {retyped(edit rng, to.join(", "))}\n"
      :enters(people) => "enters {retyped(edit rng, people.join(", "))}\n"
      :leaves(people) => "leaves {retyped(edit rng, people.join(", "))}\n"
      :uses => "used {fact} by {who}\n"
      :writes(to, _, some(days)) => {
        unit = pick(edit rng, ["day", "days"])
        "sent {fact} by {who}, to {retyped(edit rng, to)}, takes {days} {unit}\n"
      }
      :writes(to, arrives, none) => {
        arrival: Text = if arrives is some(when) {
          "arrives {when.written()}"
        } else {
          "never arrives"
        }

        "sent {fact} by {who}, to {retyped(edit rng, to)}, {arrival}\n"
      }
    })
  }

  text
}

// `known` has a scene, a line, a person and a fact, if they know it just before that line.
pub data Model { seed: Int, sketches: List<Sketch>, known: Set<(Int, Int, Text, Text)> = Set() }

pub fn random_model(seed: Int) -> Model {
  var rng = random.new(seed)
  calendar = random_calendar(edit rng)
  topics = rng.sample(facts, 1 + rng.below(facts.size))
  var model = Model {
    seed,
    sketches: List.filled_by(rng.below(16), _ => random_sketch(edit rng, calendar, topics)),
  }

  model.count_days()
  model.spread()
  model
}

// Every date that's written in the files.
fn Model.dates(self) -> List<When> {
  @sketches.flat_map(
    sketch => List.filled(1, sketch.when) + sketch.lines.filter_map(line => {
      if line.deed is :writes(_, arrives, none) { arrives } else { none }
    })
  )
}

// The months that a year must have, or the days that a month must, given those that are written.
fn numbers_shown(written: [Int]) -> List<Int> {
  highest = written.max() else return [1]
  List.filled_by(highest + 1, number => number).filter(number => number > 0 or written.has(0))
}

// Goes through the shortest calendar that has these dates, until so many days after `sent`.
fn latest_arrival(dates: [When], sent: When, days: Int) -> When {
  var later = List<When>(), year = sent.year
  while later.size < days {
    in_year = dates.filter(date => date.year == year)
    if year != 0 or not in_year.is_empty() {
      for month in numbers_shown(in_year.map(date => date.month)) {
        in_month = in_year.filter(date => date.month == month)
        for day in numbers_shown(in_month.map(date => date.day)) {
          if sent.precedes(When { year, month, day }) { later.push(When { year, month, day }) }
        }
      }
    }

    year += 1
  }

  later[days - 1]
}

fn Model.count_days(edit self) {
  dates = @dates()
  for edit sketch in @sketches {
    sent = sketch.when
    for edit line in sketch.lines {
      :writes(to, _, some(days)) = line.deed else continue
      line.deed = :writes(to, latest_arrival(dates, sent, days), days)
    }
  }
}

// Whether the files show that the month of `sent` goes on for so many more days.
pub fn Model.has_days_left(self, sent: When, days: Int) -> Bool {
  @dates().any(date => date.shares_month(sent) and date.day >= sent.day + days)
}

// The model's scenes, written out in three files.
pub fn Model.files(self) -> List<Text> {
  statements = facts.map(fact => "fact {fact}, Secret of the {fact}\n").join("")
  var files = List.filled(3, statements), rng = random.new(@seed)
  for index, sketch in @sketches { files[sketch.file].add(sketch.written(index, edit rng)) }
  files
}

pub fn Model.world(self) -> World { world_of(@files().map(file => file[..])) }

// Everyone who is in a scene or is written to.
pub fn Model.cast(self) -> List<Text> {
  names.filter(name => @sketches.any(sketch => {
    sketch.people().has(name)
      or sketch.lines.any(line => line.deed is :writes(to, _, _) and to == name)
  }))
}

pub fn Model.is_sound(self, scene: Int, step: Int) -> Bool {
  line = @sketches[scene].lines[step]
  not line.needs_source() or @known.has((scene, step, line.who, line.fact))
}

// Whether the line at `from` is meant to inform this person.
fn Model.addresses(self, from: Spot, person: Str) -> Bool {
  sketch = @sketches[from.0]
  match @line(from).deed {
    :sees([]) => sketch.is_in_room(person, from.1)
    :sees(witnesses) => witnesses.has(person)
    :says => sketch.is_in_room(person, from.1) and person != @line(from).who
    :whispers(to) => to.has(person)
    :uses | :enters(_) | :leaves(_) => false
    :writes(recipient, _, _) => person == recipient
  }
}

pub fn Model.misses(self, spot: Spot, person: Str) -> Bool {
  @sketches[spot.0].people().has(person)
    and not @addresses(spot, person)
    and match @line(spot).deed {
      :says | :whispers(_) => person != @line(spot).who
      :sees(witnesses) => witnesses.is_empty()
      else => false
    }
}

// Whether the line at `from` would have informed this person before the line at `to`.
fn Model.informs(self, from: Spot, person: Str, to: Spot) -> Bool {
  then = @sketches[to.0].when
  @addresses(from, person) and match @line(from).deed {
    :writes(_, arrives, _) => arrives is some(when) and when.precedes(then)
    else => @sketches[from.0].is_over_before(then) or (from.0 == to.0 and from.1 < to.1)
  }
}

fn Model.spread(edit self) {
  var points = List<Spot>()
  for scene, sketch in @sketches {
    for step in 0..=sketch.lines.size { points.push((scene, step)) }
  }

  loop {
    before = @known.size
    for (scene, step) in points {
      if step == @sketches[scene].lines.size or not @is_sound(scene, step) { continue }
      fact = @sketches[scene].lines[step].fact
      for name in names.filter(name => @addresses((scene, step), name)) {
        for later in points {
          if @informs((scene, step), name, later) { @known.add((later.0, later.1, name, fact)) }
        }
      }
    }

    if @known.size == before { return }
  }
}

// The scenes in the order that the editor sees them.
pub fn Model.timeline(self) -> List<Int> {
  List.filled_by(@sketches.size, index => index).sorted_by(index => {
    sketch = @sketches[index]
    (sketch.when.day_number(), sketch.when.minute else -1, sketch.book, sketch.file, index)
  })
}

pub fn Model.line(self, spot: Spot) -> read Line { @sketches[spot.0].lines[spot.1] }

// Every line, in the order of the timeline.
pub fn Model.spots(self) -> List<Spot> {
  @timeline().flat_map(scene => List.filled_by(@sketches[scene].lines.size, step => (scene, step)))
}

// When a line's news arrives, or for a lost letter when it's sent. No time means the end of the
// day, and a letter comes after a scene at the same date.
fn Model.rank(self, spot: Spot) -> (Int, Int, Bool) {
  sketch = @sketches[spot.0]
  dates: List<When> = match @line(spot).deed {
    :writes(_, arrives, _) => [arrives else sketch.when]
    else => sketch.ends()
  }

  is_letter = @line(spot).deed is :writes(_, _, _)
  dates.map(when => (when.day_number(), when.minute else 1439, is_letter)).sorted()[0]
}

// The first source of each fact that the person knows, with the latest to arrive at the top.
pub fn Model.sources(self, person: Str, to: Spot) -> List<Spot> {
  news = @spots().filter(spot => @is_sound(spot.0, spot.1) and @informs(spot, person, to))
  var firsts = List<Spot>()
  for spot in news.sorted_by(spot => @rank(spot)) {
    if not firsts.any(first => @line(first).fact == @line(spot).fact) { firsts.push(spot) }
  }

  firsts.reversed()
}

pub fn Model.chain(self, person: Str, fact: Str, to: Spot) -> List<Spot> {
  first = @sources(person, to).first_where(spot => @line(spot).fact == fact) else return []
  if @line(first).deed is :sees(_) { return [first] }
  List.filled(1, first) + @chain(@line(first).who, fact, first)
}

// Whether the line at `from` may have reached this person before the line at `to`, or else did.
fn Model.may_inform(self, from: Spot, person: Str, to: Spot) -> Bool {
  if from.0 == to.0 { return @informs(from, person, to) }
  (now, happens) = (@sketches[to.0], @sketches[from.0].when)
  @addresses(from, person) and not now.is_over_before(happens) and match @line(from).deed {
    // Its month may be long enough for it to come before the next.
    :writes(_, _, some(days)) =>
      not now.is_over_before(When { ..happens, day: happens.day + days, minute: none })
    :writes(_, arrives, none) => arrives is some(when) and not now.is_over_before(when)
    else => true
  }
}

// Whether what the editor is told for this reason is true of the line at `from`.
fn Model.fits(self, reason: Reason, from: Spot, person: Str, to: Spot) -> Bool {
  if not @is_sound(from.0, from.1) {
    if @informs(from, person, to) { return reason is :hearsay }
    return reason is :unordered_hearsay and @may_inform(from, person, to)
  }

  (now, happens) = (@sketches[to.0], @sketches[from.0].when)
  deed = @line(from).deed
  arrives: When? = if deed is :writes(_, date, _) { date } else { happens }
  is_unordered =
    arrives is some(when) and not @informs(from, person, to) and not now.is_over_before(when)
  has_happened = not now.is_over_before(happens)
  if has_happened and deed is :writes(_, _, some(_)) and not happens.shares_month(now.when) {
    return reason is :uncounted and @addresses(from, person) and not @informs(from, person, to)
  }

  @addresses(from, person) and match reason {
    // Times can put two scenes in order, but not a scene and what happens in it.
    :unordered => is_unordered and has_happened and from.0 != to.0
    :on_the_road => has_happened and arrives is some(when) and now.is_over_before(when)
    :hearsay | :unordered_hearsay | :uncounted => false
    :lost_letter => has_happened and arrives is none
    :later_in_scene => from.0 == to.0 and from.1 > to.1 and deed is not :writes(_, _, _)
    :sent_in_scene => from.0 == to.0 and is_unordered and deed is :writes(_, _, _)
    :later => not has_happened and arrives is not none
  }
}

// For each reason, the first news that it's true of. Hearsay that's in doubt gives way to any that
// surely came in time.
pub fn Model.near_misses(self, person: Str, fact: Str, to: Spot) -> List<(Reason, Spot)> {
  news = @spots().filter(spot => @line(spot).fact == fact).sorted_by(spot => @rank(spot))
  has_hearsay = news.any(spot => @fits(:hearsay, spot, person, to))
  Reason.all.filter_map(reason => {
    if reason is :unordered_hearsay and has_hearsay { return none }
    (reason, try news.first_where(spot => @fits(reason, spot, person, to)))
  })
}

// The first line where the person missed the fact, of those that could have been their source.
pub fn Model.first_miss(self, person: Str, fact: Str, to: Spot) -> Spot? {
  @spots().first_where(spot => {
    is_earlier = if spot.0 == to.0 {
      spot.1 < to.1
    } else {
      @sketches[spot.0].is_over_before(@sketches[to.0].when)
    }

    is_earlier and @line(spot).fact == fact and @misses(spot, person) and @is_sound(spot.0, spot.1)
  })
}

fn in_model(known: Knowledge, point: Point) -> Spot {
  (known.world.scenes[point.scene].title.to_int() else panic("a title is a number"), point.step)
}

// Each link has to inform the next in time, and the last has to be a witness's. Nobody may be in
// the chain twice, and all who are have to know the fact at `point`.
fn check_chain(model: Model, known: Knowledge, name: Str, fact: Str, point: Point) {
  chain = known.chain(Person(name), Fact(fact), point).map(link => in_model(known, link))
  var to = in_model(known, point), person = Text(name)
  expect chain.is_empty() != model.known.has((to.0, to.1, name, fact))
  expect chain == model.chain(name, fact, to)
  var listeners = Set<Text>()
  for index, link in chain {
    line = model.sketches[link.0].lines[link.1]
    expect listeners.add(person)
    expect known.source(Person(person), Fact(fact), point) is not none
    expect line.fact == fact and model.informs(link, person, to)
    expect (line.deed is :sees(_)) == (index == chain.size - 1)
    (to, person) = (link, line.who)
  }
}

fn check_person(model: Model, known: Knowledge, name: Str, point: Point) {
  (scene, step) = in_model(known, point)
  sources = known.sources_of(Person(name), point)
  expect sources.map(link => in_model(known, link)) == model.sources(name, (scene, step))
  listed = sources.map(link => Text(known.world.fact(link)))
  expect listed.sorted() == facts.filter(fact => model.known.has((scene, step, name, fact)))
  for fact in facts { check_chain(model, known, name, fact, point) }
}

fn check_near_misses(model: Model, known: Knowledge, point: Point) {
  to = in_model(known, point)
  Line { who, fact, .. } = model.line(to)
  explanation = explanations.explain(known, Person(who), Fact(fact), point)
  found = explanation.near_misses
  expect found.map(near_miss => (near_miss.reason, in_model(known, near_miss.link)))
    == model.near_misses(who, fact, to)
  expect explanation.first_miss.map(link => in_model(known, link))
    == model.first_miss(who, fact, to)

  // With no near misses, the editor is told that they never learn it.
  if found.is_empty() {
    expect not model.spots()
      .any(spot => model.line(spot).fact == fact and model.may_inform(spot, who, to))
    expect not model.spots().any(spot => {
      model.line(spot).fact == fact
        and model.is_sound(spot.0, spot.1)
        and model.addresses(spot, who)
        and model.line(spot).deed is not :writes(_, none, _)
    })
  }
}

fn check_world(seed: Int) {
  model = random_model(seed)
  known = Knowledge.new(model.world())
  expect known.world.scenes.map(scene => scene.title) == model.timeline().map(index => "{index}")
  expect known.world.cast.map(person => Text(person)) == model.cast().sorted()

  var unsourced = List<Point>()
  for scene in 0..model.sketches.size {
    size = known.world.scenes[scene].events.size
    for step in 0..=size {
      point = Point { scene, step }
      if step < size and not model.is_sound(in_model(known, point).0, step) {
        unsourced.push(point)
        check_near_misses(model, known, point)
      }

      for name in names { check_person(model, known, name, point) }
    }
  }

  expect known.unsourced.keys() == unsourced
}

test "knowledge, chains, uses with no source and their reasons agree with the model" {
  for seed in 0..1000 { check_world(seed) }
}

test "knowledge, chains, uses and reasons agree with the model, for any seed" (seed: u32) {
  check_world(seed)
}

test "the random worlds have long chains, news that overtakes other news, and every reason" {
  var long_chains = 0, overtaken = 0, reasons = Set<Reason>()
  for seed in 0..1000 {
    model = random_model(seed)
    spots = model.spots()
    for to in spots {
      Line { who, fact, .. } = model.line(to)
      chain = model.chain(who, fact, to)
      sent_first = spots.first_where(spot => {
        model.line(spot).fact == fact
          and model.is_sound(spot.0, spot.1)
          and model.informs(spot, who, to)
      })

      if chain.size >= 3 { long_chains += 1 }
      if chain.first() != sent_first { overtaken += 1 }
      if not model.is_sound(to.0, to.1) {
        reasons.extend(model.near_misses(who, fact, to).map(near_miss => near_miss.0))
      }
    }
  }

  expect long_chains >= 20 and overtaken >= 20 and reasons.size == Reason.all.size
}

test "the random worlds have slips that come of missing a whisper, a telling and a witnessing" {
  var missed = List<Deed>()
  for seed in 0..1000 {
    model = random_model(seed)
    for to in model.spots().filter(spot => not model.is_sound(spot.0, spot.1)) {
      Line { who, fact, .. } = model.line(to)
      if model.first_miss(who, fact, to) is some(spot) { missed.push(model.line(spot).deed) }
    }
  }

  expect missed.count(deed => deed is :whispers(_)) >= 20
  expect missed.count(deed => deed is :says) >= 20 and missed.count(deed => deed is :sees(_)) >= 20
}

test "the random worlds have sources that take days, both within a month and past its end" {
  var dated = 0, undated = 0
  for seed in 0..1000 {
    model = random_model(seed)
    for to in model.spots() {
      Line { who, fact, .. } = model.line(to)
      for link in model.chain(who, fact, to) {
        :writes(_, _, some(days)) = model.line(link).deed else continue
        if model.has_days_left(model.sketches[link.0].when, days) {
          dated += 1
        } else {
          undated += 1
        }
      }
    }
  }

  expect dated >= 20 and undated >= 20
}
