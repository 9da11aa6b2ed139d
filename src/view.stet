// What the screen shows, and what each key does.
import extra/term_ui as ui
import ./app { App }

const timeline_columns = [
  ui.TableColumn { title: "Date", width: :fixed(17) },
  ui.TableColumn { title: "Scene" },
  ui.TableColumn { title: "Book", width: :percent(25) },
]

// This runs again after every key, so change the state only inside a handler.
pub fn show(edit app: App) {
  ui.panel("Scenes in story order", () => {
    app.row = ui.table_list(
      "scenes",
      timeline_columns,
      app.world.scenes.size,
      app.row,
      (row, column) => {
        scene = app.world.scenes[row]
        ui.label(match column {
          0 => "{scene.date}"
          1 => scene.title
          else => scene.book
        })
      },
    )
  })

  if ui.is_pressed(:char('q'), help: "quit") { ui.quit() }
  ui.key_help()
}
