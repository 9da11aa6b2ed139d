// Checks who knows what, the chains and the explanations against the model, on random worlds.
import ../explanations
import ../knowledge { Knowledge }
import ../story { Fact, Person, Point }
import ./model { Model }
import ./random_worlds { random_model }
import ./sketches { Line, Spot, facts, names }
import ./story_files { world_of }

fn in_model(known: Knowledge, point: Point) -> Spot {
  (known.world.scenes[point.scene].title.to_int() else panic("a title is a number"), point.step)
}

// Each link has to inform the next in time, and the last has to be a witness's. Nobody may be in
// the chain twice, and all who are have to know the fact at `point`.
fn check_chain(model: Model, known: Knowledge, name: Str, fact: Str, point: Point) {
  chain = known.chain(Person(name), Fact(fact), point).map(link => in_model(known, link))
  var to = in_model(known, point), person = Text(name)
  expect chain.is_empty() != model.known.has((to.0, to.1, name, fact))
  expect chain == model.chain(name, fact, to)
  var listeners = Set<Text>()
  for index, link in chain {
    line = model.sketches[link.0].lines[link.1]
    expect listeners.add(person)
    expect known.source(Person(person), Fact(fact), point) is not none
    expect line.fact == fact and model.informs(link, person, to)
    expect (line.deed is :sees(_)) == (index == chain.size - 1)
    (to, person) = (link, line.who)
  }
}

fn check_person(model: Model, known: Knowledge, name: Str, point: Point) {
  (scene, step) = in_model(known, point)
  sources = known.sources_of(Person(name), point)
  expect sources.map(link => in_model(known, link)) == model.sources(name, (scene, step))
  listed = sources.map(link => Text(known.world.fact(link)))
  expect listed.sorted() == facts.filter(fact => model.known.has((scene, step, name, fact)))
  for fact in facts { check_chain(model, known, name, fact, point) }
}

fn check_near_misses(model: Model, known: Knowledge, point: Point) {
  to = in_model(known, point)
  Line { who, fact, .. } = model.line(to)
  explanation = explanations.explain(known, Person(who), Fact(fact), point)
  found = explanation.near_misses
  expect found.map(near_miss => (near_miss.reason, in_model(known, near_miss.link)))
    == model.near_misses(who, fact, to)
  expect explanation.first_miss.map(link => in_model(known, link))
    == model.first_miss(who, fact, to)

  // With no near misses, the editor is told that they never learn it.
  if found.is_empty() {
    expect not model.spots()
      .any(spot => model.line(spot).fact == fact and model.may_inform(spot, who, to))
    expect not model.spots().any(spot => {
      model.line(spot).fact == fact
        and model.is_sound(spot.0, spot.1)
        and model.addresses(spot, who)
        and model.line(spot).deed is not :writes(_, none, _)
    })
  }
}

fn check_world(seed: Int) {
  model = random_model(seed)
  known = Knowledge.new(world_of(model))
  expect known.world.scenes.map(scene => scene.title) == model.timeline().map(index => "{index}")
  expect known.world.cast.map(person => Text(person)) == model.cast().sorted()

  var unsourced = List<Point>()
  for scene in 0..model.sketches.size {
    size = known.world.scenes[scene].events.size
    for step in 0..=size {
      point = Point { scene, step }
      if step < size and not model.is_sound(in_model(known, point).0, step) {
        unsourced.push(point)
        check_near_misses(model, known, point)
      }

      for name in names { check_person(model, known, name, point) }
    }
  }

  expect known.unsourced.keys() == unsourced
}

test "knowledge, chains, uses with no source and their reasons agree with the model" {
  for seed in 0..1000 { check_world(seed) }
}

test "knowledge, chains, uses and reasons agree with the model, for any seed" (seed: u32) {
  check_world(seed)
}
