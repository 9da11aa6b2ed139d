// What the screen shows, and what each key does.
import extra/term_ui as ui
import extra/tui { Style }
import ./app { App, Picker }
import ./fact_view
import ./pages { Page }
import ./scene_view
import ./unsourced_view
import ./widgets { alarm, date_cell, muted, nothing, strong }
import ./wording

const notice_time = 2s

const timeline_columns = [
  ui.TableColumn { title: "Date", width: :fit },
  ui.TableColumn { title: "Scene" },
  ui.TableColumn { title: "Book", width: :percent(22) },
  ui.TableColumn { title: "No source", width: :fixed(9), align: :right },
]

// This runs again after every key, so change the state only inside a handler.
pub fn show(edit app: App) {
  title_bar(app)
  match app.home {
    _ if not app.opened.is_empty() => opened_page(edit app)
    :timeline => timeline(edit app)
    :unsourced => unsourced_view.show(edit app)
  }

  reload_status(edit app)
  shortcuts(edit app)
  ui.key_help()
  character_picker(edit app)
}

// The count is for the whole world, so that a filter can't make it look clean.
fn title_bar(app: App) {
  count = app.known.unsourced.size
  ui.row(padding: (1, 0), () => {
    ui.label("Who Knows What Yet", style: strong)
    ui.spacer()
    if count == 0 {
      ui.label("Every use has a source", style: Style { color: :green })
    } else {
      ui.label("{count.with_noun("use", "uses")} with no source", style: alarm)
    }
  })
}

fn reload_status(edit app: App) {
  match app.reload {
    :not_asked | :asked => {}
    :failed(message) => ui.text("Not reloaded: {message}", style: alarm)
    :done => {
      ui.label("Reloaded.", style: muted)
      if ui.after("reloaded", notice_time) { app.reload = :not_asked }
    }
  }
}

fn shortcuts(edit app: App) {
  if app.opened.last() is not some(:fact(_)) and ui.is_pressed(:char('c'), help: "character") {
    app.picker = Picker {}
  }

  if not app.is_on(:unsourced) and ui.is_pressed(:char('u'), help: "no source") {
    app.show_unsourced()
  }

  if not app.is_on(:timeline)
      and (ui.is_pressed(:escape, help: "back") or ui.is_pressed(:backspace)) {
    app.go_back()
  }

  // An open page has no room to list this key.
  if ui.is_pressed(:char('r'), help: if app.opened.is_empty() { "reload" } else { "" }) {
    app.reload = :asked
  }

  if ui.is_pressed(:char('q'), help: "quit") { ui.quit() }
}

fn opened_page(edit app: App) {
  var shown = app.take_page() else return
  var next: Page? = none
  ui.component("page {app.opened.size}", () => {
    match edit shown {
      :scene(page) => scene_view.show(app.known, edit page, edit next)
      :fact(page) => fact_view.show(app.known, edit page, edit next)
    }
  })

  app.open(shown)
  if next is some(page) { app.open(page) }
}

fn timeline(edit app: App) {
  ui.panel(timeline_title(app), padding: (1, 0), () => {
    if app.scenes.is_empty() { return nothing("There are no scenes to list.") }
    app.scene_row = ui.table_list(
      "scenes",
      timeline_columns,
      app.scenes.size,
      app.scene_row,
      (row, column) => { timeline_cell(app, app.scenes[row], column) },
    )
    ui.separator()
    ui.label(
      wording.who_is_present(app.known.world.scenes[app.scenes[app.scene_row]]),
      style: muted,
    )
    if ui.is_pressed(:enter, help: "open") { app.open_selected_scene() }
  })

  if app.character is not none {
    help = if app.shows_every_scene { "their scenes" } else { "all scenes" }
    if ui.is_pressed(:char('a'), help: help) { app.toggle_every_scene() }
  }
}

fn timeline_title(app: App) -> Text {
  person = app.character else return "Scenes in story order"
  if app.shows_every_scene { "All scenes, following {person}" } else { "Scenes with {person}" }
}

fn timeline_cell(app: App, index: Size, column: Size) {
  scene = app.known.world.scenes[index]
  style = Style { dim: app.character is some(person) and not scene.features(person) }
  match column {
    0 => date_cell(scene.date, style)
    1 => ui.label(scene.title, style: style)
    2 => ui.label(scene.book, style: style)
    else => {
      count = app.unsourced_count(index)
      ui.label(if count == 0 { "" } else { count.with_commas() }, style: alarm, align: :right)
    }
  }
}

fn character_picker(edit app: App) {
  var picker = app.picker else return
  ui.dialog("picker", "Choose a character", width: :fixed(40), height: :percent(70), () => {
    is_entered = ui.text_input("name", edit picker.typed, placeholder: "Type to narrow the list")
    if ui.has_changed("typed", picker.typed) { picker.row = 0 }
    choices = app.choices(picker.typed)
    ui.separator()
    if choices.is_empty() { ui.label("Nobody has that name.", style: muted) }
    picker.row = ui.list("names", choices.size, picker.row, takes_focus: false, item: row => {
      ui.label(if choices[row] is some(person) { "{person}" } else { "(everyone)" })
    })

    app.picker = picker
    if is_entered and not choices.is_empty() { app.choose(choices[picker.row]) }
    if ui.is_pressed(:escape, help: "cancel") { app.picker = none }
  })
}
