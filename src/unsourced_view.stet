// The list of uses that have no source.
import extra/term_ui as ui
import ./app { App }
import ./pages { FactPage }
import ./story { World }
import ./widgets { cite, date_cell, nothing }
import ./wording

pub fn show(edit app: App) {
  (title, all_clear) = if app.character is some(person) {
    ("Uses by {person} with no source", "{person} has a source for every use.")
  } else {
    (Text("Uses with no source"), Text("Every use has a source."))
  }

  ui.panel(title, padding: (1, 0), () => {
    if app.unsourced.is_empty() { return nothing(all_clear) }
    selected = ui.list("uses", app.unsourced.size, app.unsourced_row, row => use_row(app, row))
    if selected != app.unsourced_row { app.select_use(selected) }
    ui.separator()
    if app.selected_use is some(page) { explain(app.known.world, page) }
    if ui.is_pressed(:enter, help: "open its scene") { app.open_selected_use() }
  })
}

fn use_row(app: App, row: Size) {
  point = app.unsourced[row]
  ui.row(gap: 1, () => {
    date_cell(app.known.world.scenes[point.scene].date)
    ui.text(wording.event(app.known.world, point), width: :fill)
  })
}

fn explain(world: World, page: FactPage) {
  cite(world, page.point, "")
  why = page.explanation else panic("a listed use has no chain")
  for sentence in wording.explanation(world, page.person, why) { ui.text(sentence.text) }
}
