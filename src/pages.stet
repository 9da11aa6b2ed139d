// The pages that the editor opens from a list. Each works out its rows once, when it's opened.
import ./earshot
import ./knowledge { Knowledge }
import ./explanations { Explanation }
import ./rules
import ./story { Fact, Person, Point, World }

pub type Page = scene(ScenePage) | fact(FactPage)

// Whether the page has this world's answers for the person, scene and fact that it names.
pub spec fn Page.is_right(self, world: World) -> Bool {
  match self {
    :scene(page) => page.is_right(world)
    :fact(page) => page.is_right(world)
  }
}

// A scene, and what one person knows on entering it. They needn't be present.
pub type ScenePage {
  pub readonly scene: Size,
  pub readonly person: Person? = none,
  pub readonly sources: List<Point> = [],  // one for each fact that they know
  pub readonly missed: Set<Size> = Set(),  // the steps of this scene that they miss
  pub fact_row: Size = 0,
  pub event_row: Size = 0,
  pub is_on_events: Bool = false,  // which list has the focus when the page appears
}

pub spec fn ScenePage.is_right(self, world: World) -> Bool {
  if @scene >= world.scenes.size { return false }
  person = @person else return @sources.size == 0 and @missed.size == 0
  rules.lists_knowledge(world, @sources, person, Point { scene: @scene, step: 0 })
    and every step: Size {
      @missed.has(step) == rules.misses(world, Point { scene: @scene, step }, person)
    }
}

pub fn ScenePage.new(known: Knowledge, scene: Size, take person: Person?) -> ScenePage {
  require scene < known.world.scenes.size
  claim result.is_right(known.world) and result.scene == scene and result.person == old person

  var page = ScenePage { scene }
  page.look_at(known, person)
  page
}

// Opens a scene with one event selected, on whoever speaks or writes there, or else on a witness.
pub fn ScenePage.at_event(known: Knowledge, point: Point, witness: Person?) -> ScenePage {
  claim result.is_right(known.world)
    and result.scene == point.scene
    and result.event_row == point.step
  claim result.person == (known.world.event(point).act.speaker() else witness)

  page = ScenePage.new(known, point.scene, known.world.event(point).act.speaker() else witness)
  ScenePage { ..page, event_row: point.step, is_on_events: true }
}

pub fn ScenePage.look_at(edit self, known: Knowledge, take person: Person?) {
  require @scene < known.world.scenes.size
  claim @is_right(known.world) and @scene == old @scene and @person == old person

  if person is some(chosen) {
    @sources = known.sources_of(chosen, Point.entering(@scene))
    @missed = earshot.missed_steps(known.world, @scene, chosen)
  } else {
    @sources.clear()
    @missed.clear()
  }

  @person = person
  @fact_row = 0
}

// Moves to the next person in the scene if `step` is 1, or to the previous one if it's -1.
pub fn ScenePage.cycle_person(edit self, known: Knowledge, step: Int) {
  claim if (old self).is_right(known.world) { @is_right(known.world) and @scene == old @scene }

  people = known.world.scenes[@scene].people()
  if people.is_empty() { return }
  current = people.find_where(person => person == @person)
  @look_at(known, people[if current is some(at) { (at + step).floor_mod(people.size) } else { 0 }])
}

// How a fact reached one person by some point, or why it didn't.
pub type FactPage {
  pub readonly person: Person,
  pub readonly fact: Fact,
  pub readonly point: Point,
  pub readonly links: List<Point>,
  pub readonly explanation: Explanation?,  // just if there are no links
  pub row: Size = 0,
}

pub spec fn FactPage.is_right(self, world: World) -> Bool {
  rules.is_trace(world, @links, @person, @fact, @point)
    and (@explanation is none) == (@links.size > 0)
    and if @explanation is some(why) {
      rules.explains(world, why.near_misses, @person, @fact, @point)
        and rules.is_first_miss(world, why.first_miss, @person, @fact, @point)
    }
}

pub fn FactPage.new(
  known: Knowledge,
  take person: Person,
  take fact: Fact,
  point: Point,
) -> FactPage {
  claim result.is_right(known.world)
  claim result.person == old person and result.fact == old fact and result.point == point

  links = known.chain(person, fact, point)
  explanation = if links.is_empty() {
    explanations.explain(known, person, fact, point)
  } else {
    none
  }

  FactPage { person, fact, point, links, explanation }
}

// Traces the source of whoever tells, sends or uses a fact in this event, if anyone does.
pub fn FactPage.for_speaker(known: Knowledge, point: Point) -> FactPage? {
  claim (result is none)
    == (rules.is_witnessing(known.world, point) or rules.fact_at(known.world, point) is none)
  claim if result is some(page) {
    page.is_right(known.world)
      and page.point == point
      and rules.relies_on(known.world, point, page.person, page.fact)
  }

  speaker = try known.world.event(point).act.speaker()
  FactPage.new(known, speaker, known.world.fact(point), point)
}

// The person whom a link informed, who is the teller in the link above it.
pub fn FactPage.listener(self, known: Knowledge, row: Size) -> Person {
  claim if @is_right(known.world) and row < @links.size {
    rules.addresses(known.world, @links[row], result, @fact)
  }

  if row == 0 { return @person }
  known.world.event(@links[row - 1]).act.speaker()
    else panic("only a chain's last link is a witness's")
}
