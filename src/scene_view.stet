// An open scene: what one person knows on entering it, and what then happens.
import extra/term_ui as ui
import extra/tui { Run }
import ./knowledge { Knowledge }
import ./pages { FactPage, Page, ScenePage }
import ./story { Point }
import ./widgets { alarm, caution, muted, nothing, strong }
import ./wording

// Sets `next` if the editor opens another page.
pub fn show(known: Knowledge, edit page: ScenePage, edit next: Page?) {
  scene = known.world.scenes[page.scene]
  ui.column(padding: (2, 0), () => {
    ui.label("{scene.date}  {scene.title}", style: strong)
    ui.label("{scene.book} · {scene.place}", style: muted)
    ui.column(height: :at_most(3), () => ui.text(wording.who_is_present(scene)))
  })

  known_facts(known, edit page, edit next)
  events(known, edit page, edit next)
  ui.autofocus(if page.is_on_events or page.sources.is_empty() { "events" } else { "facts" })
  if not scene.people().is_empty() {
    if ui.is_pressed(:right, help: "next person") { page.cycle_person(known, 1) }
    if ui.is_pressed(:left) { page.cycle_person(known, -1) }
  }
}

fn known_facts(known: Knowledge, edit page: ScenePage, edit next: Page?) {
  person = page.person else return
  is_present = known.world.scenes[page.scene].features(person)
  title = if is_present {
    "What {person} knows on entering"
  } else {
    "What {person} knows by now (not present)"
  }

  ui.panel(title, padding: (1, 0), () => {
    if page.sources.is_empty() { return nothing("Nothing yet.") }
    page.fact_row = ui.list("facts", page.sources.size, page.fact_row, row => {
      link = page.sources[row]
      ui.text(wording.statement(known.world, known.world.fact(link)))
      ui.text("  {wording.how_learned(known.world, link)}", style: muted)
    })

    if ui.is_pressed(:enter, help: "trace") {
      fact = known.world.fact(page.sources[page.fact_row])
      next = :fact(FactPage.new(known, person, fact, Point.entering(page.scene)))
      page.is_on_events = false
    }
  })
}

fn events(known: Knowledge, edit page: ScenePage, edit next: Page?) {
  count = known.world.scenes[page.scene].events.size
  ui.panel("What happens", padding: (1, 0), () => {
    if count == 0 { return nothing("No facts come up.") }
    page.event_row = ui.list("events", count, page.event_row, step => {
      event_line(known, Point { scene: page.scene, step }, page.missed.has(step))
    })

    point = Point { scene: page.scene, step: page.event_row }
    if known.world.event(point).act.speaker() is not none and ui.is_pressed(:enter, help: "trace") {
      next = FactPage.for_speaker(known, point).map(traced => Page.fact(traced))
      page.is_on_events = true
    }
  })
}

fn event_line(known: Knowledge, point: Point, is_missed: Bool) {
  ui.styled_text([
    Run { text: if known.unsourced.has(point) { "NO SOURCE " } else { "" }, style: alarm },
    Run { text: if is_missed { "MISSED " } else { "" }, style: caution },
    Run { text: wording.event(known.world, point) },
  ])
}
