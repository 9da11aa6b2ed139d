// Checks the program against a slow model, on small random worlds. The model is written from the
// rules in NOTES.md. It never sorts, and just applies each event again until nothing changes.
import random
import ./helpers { world_of }
import ./knowledge { Knowledge }
import ./story { Fact, Person, Point }

const names: List<Text> = ["Ann", "Bo", "Cy", "Di"]
const facts: List<Text> = ["heir", "poison"]

// Hour 0 means that no time is given.
data When { day: Int, hour: Int }

type Deed = sees | says | uses | writes(to: Text, arrives: When?)

data Line { who: Text, deed: Deed, fact: Text }
data Sketch { when: When, present: List<Text>, lines: List<Line> }

fn When.precedes(self, other: When) -> Bool {
  @day < other.day or (@day == other.day and 0 < @hour < other.hour)
}

fn When.written(self) -> Text {
  if @hour == 0 { "1-1-{@day}" } else { "1-1-{@day} {@hour}:00" }
}

fn pick(edit rng: random.Rng, words: [Text]) -> Text { words[rng.below(words.size)] }

fn random_when(edit rng: random.Rng) -> When { When { day: rng.below(5), hour: rng.below(4) } }

fn random_sketch(edit rng: random.Rng) -> Sketch {
  when = random_when(edit rng)
  present = Set.of([pick(edit rng, names), pick(edit rng, names), pick(edit rng, names)]).keys()
  var lines = List<Line>()
  for _ in 0..rng.below(5) {
    arrives = random_when(edit rng)
    deed: Deed = match rng.below(8) {
      0 => :sees
      1 => :uses
      2..=4 => :says
      else => :writes(pick(edit rng, names), if arrives.precedes(when) { none } else { arrives })
    }

    lines.push(Line { who: pick(edit rng, present), deed, fact: pick(edit rng, facts) })
  }

  Sketch { when, present, lines }
}

// A scene's title is its position in the model.
fn Sketch.written(self, index: Int) -> Text {
  var text = "scene {@when.written()}, {index}\npresent {@present.join(", ")}\n"
  for Line { who, deed, fact } in @lines {
    text.add(match deed {
      :sees => "witnessed {fact} by {who}\n"
      :says => "told {fact} by {who}\n"
      :uses => "used {fact} by {who}\n"
      :writes(to, some(arrives)) => "sent {fact} by {who}, to {to}, arrives {arrives.written()}\n"
      :writes(to, none) => "sent {fact} by {who}, to {to}, never arrives\n"
    })
  }

  text
}

// `known` has a scene, a line, a person and a fact, if they know it just before that line.
data Model { sketches: List<Sketch>, known: Set<(Int, Int, Text, Text)> = Set() }

fn Model.is_sound(self, scene: Int, step: Int) -> Bool {
  line = @sketches[scene].lines[step]
  line.deed is :sees or @known.has((scene, step, line.who, line.fact))
}

// Whether the line at `from` would have informed this person before the line at `to`.
fn Model.informs(self, from: (Int, Int), person: Str, to: (Int, Int)) -> Bool {
  sketch = @sketches[from.0]
  line = sketch.lines[from.1]
  then = @sketches[to.0].when
  is_past = sketch.when.precedes(then) or (from.0 == to.0 and from.1 < to.1)
  match line.deed {
    :sees => person == line.who and is_past
    :says => sketch.present.has(person) and is_past
    :uses => false
    :writes(recipient, arrives) =>
      person == recipient and arrives is some(when) and when.precedes(then)
  }
}

fn Model.spread(edit self) {
  var points = List<(Int, Int)>()
  for scene, sketch in @sketches {
    for step in 0..=sketch.lines.size { points.push((scene, step)) }
  }

  loop {
    before = @known.size
    for (scene, step) in points {
      if step == @sketches[scene].lines.size or not @is_sound(scene, step) { continue }
      fact = @sketches[scene].lines[step].fact
      for later in points {
        for name in names {
          if @informs((scene, step), name, later) { @known.add((later.0, later.1, name, fact)) }
        }
      }
    }

    if @known.size == before { return }
  }
}

fn in_model(known: Knowledge, point: Point) -> (Int, Int) {
  (known.world.scenes[point.scene].title.to_int() else panic("a title is a number"), point.step)
}

// Each link has to inform the next in time, and the last has to be a witness's.
fn check_chain(model: Model, known: Knowledge, name: Str, fact: Str, point: Point) {
  chain = known.chain(Person(name), Fact(fact), point).map(link => in_model(known, link))
  var to = in_model(known, point), person = Text(name)
  expect chain.is_empty() != model.known.has((to.0, to.1, name, fact))
  for index, link in chain {
    line = model.sketches[link.0].lines[link.1]
    expect line.fact == fact and model.informs(link, person, to)
    expect (line.deed is :sees) == (index == chain.size - 1)
    (to, person) = (link, line.who)
  }
}

fn check_person(model: Model, known: Knowledge, name: Str, point: Point) {
  (scene, step) = in_model(known, point)
  listed = known.sources_of(Person(name), point).map(link => Text(known.world.event(link).fact))
  expect listed.sorted() == facts.filter(fact => model.known.has((scene, step, name, fact)))
  for fact in facts { check_chain(model, known, name, fact, point) }
}

fn check_world(seed: Int) {
  var rng = random.new(seed)
  var model = Model { sketches: List.filled_by(rng.below(10), _ => random_sketch(edit rng)) }
  model.spread()

  // The scenes are dealt at random into three books.
  var books: List<Text> =
    List.filled(3, "fact heir, Pip is the heir\nfact poison, The cup was poisoned\n")
  for index, sketch in model.sketches { books[rng.below(3)].add(sketch.written(index)) }
  known = Knowledge.new(world_of(books.map(book => book[..])))

  var unsourced = List<Point>()
  for scene in 0..model.sketches.size {
    size = known.world.scenes[scene].events.size
    for step in 0..=size {
      point = Point { scene, step }
      if step < size and not model.is_sound(in_model(known, point).0, step) {
        unsourced.push(point)
      }

      for name in names { check_person(model, known, name, point) }
    }
  }

  expect known.unsourced.keys() == unsourced
}

test "knowledge, chains and uses with no source agree with the model" {
  for seed in 0..1000 { check_world(seed) }
}

test "so do other random worlds" (seed: u32) { check_world(seed) }
