// The list of uses that have no source.
import extra/term_ui as ui
import ./app { App }
import ./widgets { muted, nothing }
import ./wording

pub fn show(edit app: App) {
  (title, all_clear) = if app.character is some(person) {
    ("Uses by {person} with no source", "{person} has a source for every use.")
  } else {
    (Text("Uses with no source"), Text("Every use has a source."))
  }

  ui.panel(title, padding: (1, 0), () => {
    if app.unsourced.is_empty() { return nothing(all_clear) }
    app.unsourced_row =
      ui.list("uses", app.unsourced.size, app.unsourced_row, row => use_row(app, row))
    ui.separator()
    ui.text(wording.citation(app.known.world, app.unsourced[app.unsourced_row]), style: muted)
    if ui.is_pressed(:enter, help: "open its scene") { app.open_selected_use() }
  })
}

fn use_row(app: App, row: Size) {
  point = app.unsourced[row]
  ui.row(gap: 1, () => {
    ui.label("{app.known.world.scenes[point.scene].date}", width: :fixed(16))
    ui.text(wording.event(app.known.world, point), width: :fill)
  })
}
