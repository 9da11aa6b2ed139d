// A slow model of who knows what, written from the rules in NOTES.md and README.md. It ignores the
// timeline, and just applies each event again until nothing changes. It calls none of the program.
import ../explanations { Reason }
import ./sketches { Line, Sketch, Spot, When, names }

// `known` has a scene, a line, a person and a fact, if they know it just before that line.
pub data Model { seed: Int, sketches: List<Sketch>, known: Set<(Int, Int, Text, Text)> = Set() }

pub fn Model.new(seed: Int, take sketches: List<Sketch>) -> Model {
  var model = Model { seed, sketches }
  model.count_days()
  model.spread()
  model
}

// Every date that's written in the files.
fn Model.dates(self) -> List<When> {
  @sketches.flat_map(
    sketch => List.filled(1, sketch.when) + sketch.lines.filter_map(line => {
      if line.deed is :writes(_, arrives, none) { arrives } else { none }
    })
  )
}

// The months that a year must have, or the days that a month must, given those that are written.
fn numbers_shown(written: [Int]) -> List<Int> {
  highest = written.max() else return [1]
  List.filled_by(highest + 1, number => number).filter(number => number > 0 or written.has(0))
}

// Goes through the shortest calendar that has these dates, until so many days after `sent`.
fn latest_arrival(dates: [When], sent: When, days: Int) -> When {
  var later = List<When>(), year = sent.year
  while later.size < days {
    in_year = dates.filter(date => date.year == year)
    if year != 0 or not in_year.is_empty() {
      for month in numbers_shown(in_year.map(date => date.month)) {
        in_month = in_year.filter(date => date.month == month)
        for day in numbers_shown(in_month.map(date => date.day)) {
          if sent.precedes(When { year, month, day }) { later.push(When { year, month, day }) }
        }
      }
    }

    year += 1
  }

  later[days - 1]
}

fn Model.count_days(edit self) {
  dates = @dates()
  for edit sketch in @sketches {
    sent = sketch.when
    for edit line in sketch.lines {
      :writes(to, _, some(days)) = line.deed else continue
      line.deed = :writes(to, latest_arrival(dates, sent, days), days)
    }
  }
}

// Whether the files show that the month of `sent` goes on for so many more days.
pub fn Model.has_days_left(self, sent: When, days: Int) -> Bool {
  @dates().any(date => date.shares_month(sent) and date.day >= sent.day + days)
}

// Everyone who is in a scene or is written to.
pub fn Model.cast(self) -> List<Text> {
  names.filter(name => @sketches.any(sketch => {
    sketch.people().has(name)
      or sketch.lines.any(line => line.deed is :writes(to, _, _) and to == name)
  }))
}

pub fn Model.is_sound(self, scene: Int, step: Int) -> Bool {
  line = @sketches[scene].lines[step]
  not line.needs_source() or @known.has((scene, step, line.who, line.fact))
}

// Whether the line at `from` is meant to inform this person.
pub fn Model.addresses(self, from: Spot, person: Str) -> Bool {
  sketch = @sketches[from.0]
  match @line(from).deed {
    :sees([]) => sketch.is_in_room(person, from.1)
    :sees(witnesses) => witnesses.has(person)
    :says => sketch.is_in_room(person, from.1) and person != @line(from).who
    :whispers(to) => to.has(person)
    :uses | :enters(_) | :leaves(_) => false
    :writes(recipient, _, _) => person == recipient
  }
}

pub fn Model.misses(self, spot: Spot, person: Str) -> Bool {
  @sketches[spot.0].people().has(person)
    and not @addresses(spot, person)
    and match @line(spot).deed {
      :says | :whispers(_) => person != @line(spot).who
      :sees(witnesses) => witnesses.is_empty()
      else => false
    }
}

// Whether the line at `from` would have informed this person before the line at `to`.
pub fn Model.informs(self, from: Spot, person: Str, to: Spot) -> Bool {
  then = @sketches[to.0].when
  @addresses(from, person) and match @line(from).deed {
    :writes(_, arrives, _) => arrives is some(when) and when.precedes(then)
    else => @sketches[from.0].is_over_before(then) or (from.0 == to.0 and from.1 < to.1)
  }
}

fn Model.spread(edit self) {
  var points = List<Spot>()
  for scene, sketch in @sketches {
    for step in 0..=sketch.lines.size { points.push((scene, step)) }
  }

  loop {
    before = @known.size
    for (scene, step) in points {
      if step == @sketches[scene].lines.size or not @is_sound(scene, step) { continue }
      fact = @sketches[scene].lines[step].fact
      for name in names.filter(name => @addresses((scene, step), name)) {
        for later in points {
          if @informs((scene, step), name, later) { @known.add((later.0, later.1, name, fact)) }
        }
      }
    }

    if @known.size == before { return }
  }
}

// The scenes in the order that the editor sees them.
pub fn Model.timeline(self) -> List<Int> {
  List.filled_by(@sketches.size, index => index).sorted_by(index => {
    sketch = @sketches[index]
    (sketch.when.day_number(), sketch.when.minute else -1, sketch.book, sketch.file, index)
  })
}

pub fn Model.line(self, spot: Spot) -> read Line { @sketches[spot.0].lines[spot.1] }

// Every line, in the order of the timeline.
pub fn Model.spots(self) -> List<Spot> {
  @timeline().flat_map(scene => List.filled_by(@sketches[scene].lines.size, step => (scene, step)))
}

// When a line's news arrives, or for a lost letter when it's sent. No time means the end of the
// day, and a letter comes after a scene at the same date.
fn Model.rank(self, spot: Spot) -> (Int, Int, Bool) {
  sketch = @sketches[spot.0]
  dates: List<When> = match @line(spot).deed {
    :writes(_, arrives, _) => [arrives else sketch.when]
    else => sketch.ends()
  }

  is_letter = @line(spot).deed is :writes(_, _, _)
  dates.map(when => (when.day_number(), when.minute else 1439, is_letter)).sorted()[0]
}

// The first source of each fact that the person knows, with the latest to arrive at the top.
pub fn Model.sources(self, person: Str, to: Spot) -> List<Spot> {
  news = @spots().filter(spot => @is_sound(spot.0, spot.1) and @informs(spot, person, to))
  var firsts = List<Spot>()
  for spot in news.sorted_by(spot => @rank(spot)) {
    if not firsts.any(first => @line(first).fact == @line(spot).fact) { firsts.push(spot) }
  }

  firsts.reversed()
}

pub fn Model.chain(self, person: Str, fact: Str, to: Spot) -> List<Spot> {
  first = @sources(person, to).first_where(spot => @line(spot).fact == fact) else return []
  if @line(first).deed is :sees(_) { return [first] }
  List.filled(1, first) + @chain(@line(first).who, fact, first)
}

// Whether the line at `from` may have reached this person before the line at `to`, or else did.
pub fn Model.may_inform(self, from: Spot, person: Str, to: Spot) -> Bool {
  if from.0 == to.0 { return @informs(from, person, to) }
  (now, happens) = (@sketches[to.0], @sketches[from.0].when)
  @addresses(from, person) and not now.is_over_before(happens) and match @line(from).deed {
    // Its month may be long enough for it to come before the next.
    :writes(_, _, some(days)) =>
      not now.is_over_before(When { ..happens, day: happens.day + days, minute: none })
    :writes(_, arrives, none) => arrives is some(when) and not now.is_over_before(when)
    else => true
  }
}

// Whether what the editor is told for this reason is true of the line at `from`.
fn Model.fits(self, reason: Reason, from: Spot, person: Str, to: Spot) -> Bool {
  if not @is_sound(from.0, from.1) {
    if @informs(from, person, to) { return reason is :hearsay }
    return reason is :unordered_hearsay and @may_inform(from, person, to)
  }

  (now, happens) = (@sketches[to.0], @sketches[from.0].when)
  deed = @line(from).deed
  arrives: When? = if deed is :writes(_, date, _) { date } else { happens }
  is_unordered =
    arrives is some(when) and not @informs(from, person, to) and not now.is_over_before(when)
  has_happened = not now.is_over_before(happens)
  if has_happened and deed is :writes(_, _, some(_)) and not happens.shares_month(now.when) {
    return reason is :uncounted and @addresses(from, person) and not @informs(from, person, to)
  }

  @addresses(from, person) and match reason {
    // Times can put two scenes in order, but not a scene and what happens in it.
    :unordered => is_unordered and has_happened and from.0 != to.0
    :on_the_road => has_happened and arrives is some(when) and now.is_over_before(when)
    :hearsay | :unordered_hearsay | :uncounted => false
    :lost_letter => has_happened and arrives is none
    :later_in_scene => from.0 == to.0 and from.1 > to.1 and deed is not :writes(_, _, _)
    :sent_in_scene => from.0 == to.0 and is_unordered and deed is :writes(_, _, _)
    :later => not has_happened and arrives is not none
  }
}

// For each reason, the first news that it's true of. Hearsay that's in doubt gives way to any that
// surely came in time.
pub fn Model.near_misses(self, person: Str, fact: Str, to: Spot) -> List<(Reason, Spot)> {
  news = @spots().filter(spot => @line(spot).fact == fact).sorted_by(spot => @rank(spot))
  has_hearsay = news.any(spot => @fits(:hearsay, spot, person, to))
  Reason.all.filter_map(reason => {
    if reason is :unordered_hearsay and has_hearsay { return none }
    (reason, try news.first_where(spot => @fits(reason, spot, person, to)))
  })
}

// The first line where the person missed the fact, of those that could have been their source.
pub fn Model.first_miss(self, person: Str, fact: Str, to: Spot) -> Spot? {
  @spots().first_where(spot => {
    is_earlier = if spot.0 == to.0 {
      spot.1 < to.1
    } else {
      @sketches[spot.0].is_over_before(@sketches[to.0].when)
    }

    is_earlier and @line(spot).fact == fact and @misses(spot, person) and @is_sound(spot.0, spot.1)
  })
}
