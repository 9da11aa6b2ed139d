// A small world's scenes, in the model's own types, which share nothing with the program's.

pub const names: List<Text> = ["Ann", "Bo #2", "Mar-Ell", "MarEll", "'Ka-Dun-T'al"]
pub const facts: List<Text> = ["heir", "poison", "tunnel"]

pub data When { year: Int, month: Int, day: Int, minute: Int? = none }

pub fn When.day_number(self) -> Int { @year * 10_000 + @month * 100 + @day }

pub fn When.precedes(self, other: When) -> Bool {
  if @day_number() != other.day_number() { return @day_number() < other.day_number() }
  @minute is some(mine) and other.minute is some(theirs) and mine < theirs
}

pub fn When.shares_month(self, other: When) -> Bool { (@year, @month) == (other.year, other.month) }

// With no witnesses named, everyone in the room sees it. If a letter takes days, its arrival isn't
// written, and the model works it out.
pub type Deed =
  | sees(witnesses: List<Text>)
  | says
  | whispers(to: List<Text>)
  | uses
  | writes(to: Text, arrives: When?, takes: Int?)
  | enters(List<Text>)
  | leaves(List<Text>)

// For an entrance or an exit, `who` and `fact` are empty.
pub data Line { who: Text, deed: Deed, fact: Text }

pub fn Line.is_move(self) -> Bool { @deed is :enters(_) | :leaves(_) }

pub fn Line.needs_source(self) -> Bool { not @is_move() and @deed is not :sees(_) }

pub data Sketch { when: When, book: Int, file: Int, present: List<Text>, lines: List<Line> }

// A scene's position in the model, and a line's in that scene.
pub type Spot = (Int, Int)

// Someone is in the room at a line if they've come in more often than they've gone out.
pub fn Sketch.is_in_room(self, person: Str, step: Int) -> Bool {
  entrances = @lines[..step].count(line => line.deed is :enters(people) and people.has(person))
  exits = @lines[..step].count(line => line.deed is :leaves(people) and people.has(person))
  @present.count(name => name == person) + entrances > exits
}

// Everyone who is ever in the room, in the order that they first are.
pub fn Sketch.people(self) -> List<Text> {
  var people = copy @present
  for line in @lines {
    :enters(entrants) = line.deed else continue
    for name in entrants { people.push_unique(name) }
  }

  people
}

// The scene is over by each of these.
pub fn Sketch.ends(self) -> List<When> {
  arrivals =
    @lines.filter_map(line => if line.deed is :writes(_, arrives, _) { arrives } else { none })
  List.filled(1, @when) + arrivals
}

pub fn Sketch.is_over_before(self, when: When) -> Bool { @ends().any(end => end.precedes(when)) }
