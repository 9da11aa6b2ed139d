// The pages that the editor opens from a list. Each works out its rows once, when it's opened.
import ./knowledge { Knowledge }
import ./story { Person, Point }

pub type Page = scene(ScenePage)

// A scene, and what one person knows on entering it. They needn't be present.
pub type ScenePage {
  pub readonly scene: Size,
  pub readonly person: Person? = none,
  pub readonly sources: List<Point> = [],  // one for each fact that they know
  pub fact_row: Size = 0,
  pub event_row: Size,
}

pub fn ScenePage.new(known: Knowledge, point: Point, take person: Person?) -> ScenePage {
  var page = ScenePage { scene: point.scene, event_row: point.step }
  page.look_at(known, person)
  page
}

pub fn ScenePage.look_at(edit self, known: Knowledge, take person: Person?) {
  @sources = if person is some(chosen) {
    known.sources_of(chosen, Point.entering(@scene))
  } else {
    []
  }

  @person = person
  @fact_row = 0
}

// Moves to the next person who is present if `step` is 1, or to the previous one if it's -1.
pub fn ScenePage.cycle_person(edit self, known: Knowledge, step: Int) {
  present = known.world.scenes[@scene].present
  if present.is_empty() { return }
  current = present.find_where(person => person == @person)
  @look_at(
    known,
    present[if current is some(at) { (at + step).floor_mod(present.size) } else { 0 }],
  )
}
