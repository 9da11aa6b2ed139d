// What the tests share for typing keys and reading the screen. A Session runs the view with no
// terminal.
import extra/term_ui as ui
import extra/tui { Frame }
import ./app { App }
import ./helpers { heir, world_of }
import ./view

pub const down = "\x1b[B"
pub const right = "\x1b[C"
pub const left = "\x1b[D"
pub const home = "\x1b[H"
pub const end = "\x1b[F"
pub const escape = "\x1b"

pub const salt_crown: Str = embed "../sample/salt-crown.story"
pub const low_water: Str = embed "../sample/low-water.story"

pub fn sample() -> App { App.new(world_of([salt_crown, low_water])) }

// The story begins at line 2 of a.story, below the fact `heir`.
pub fn app_of(story: Str) -> App { App.new(world_of([heir + story])) }

// A whisper, and people who come and go. Pip and Maren slip on lines 12 and 13.
pub const aside_at_feast = """
  scene 412-03-28, The feast
  present Corvin, Ysolde, Maren, Pip
  witnessed heir by Corvin
  told heir by Corvin, to Ysolde
  leaves Maren, Pip
  enters Oda
  told heir by Ysolde
  enters Maren
  scene 412-04-01, Next week
  present Pip, Maren, Ysolde, Oda
  used heir by Pip
  used heir by Maren
  used heir by Ysolde
  used heir by Oda
  """

pub fn render(edit session: ui.Session, edit app: App) -> Frame {
  session.render((edit provider) => with ui.View = edit provider { view.show(edit app) })
}

// What's drawn after each group of keys has been typed.
pub fn type_into(take app: App, groups: [Str]) -> Frame {
  var session = ui.Session.new((80, 24))
  for keys in groups {
    session.send_keys(keys)
    _ = render(edit session, edit app)
  }

  render(edit session, edit app)
}

// Makes each run of spaces and borders one space, so that tests can ignore the layout.
fn flatten(text: Str) -> Text { text.replace("│", " ").words().list().join(" ") }

// The whole screen after these keys, as one line.
pub fn screen(take app: App, groups: [Str]) -> Text { flatten(type_into(app, groups).text()) }

// Just its highlighted row.
pub fn selection(take app: App, groups: [Str]) -> Text {
  flatten(ui.highlighted_text(type_into(app, groups)))
}

// The rows of the picker, after these keys have been typed into it.
pub fn picker_rows(app: App, typed: Str) -> List<Text> {
  lines = type_into(app, ["c", typed]).text().lines().map(line => Text(line))
  top = lines.find_where(line => line.contains("Choose a character")) else panic("no picker")
  lines[top + 3..]
    .filter_map(line => Text((try line.split_text("│").get(2)).trim()))
    .filter(row => not row.is_empty())
}

// Checks that the list of uses and the page that traces one both explain it by just these
// sentences.
pub fn check_explanation(story: Str, row: Int, line: Int, sentences: [Str]) {
  expect screen(app_of(story), ["u", down.repeat(row)])
    .contains("a.story:{line} {sentences.join(" ")} ╰")
  page = type_into(app_of(story), ["u", down.repeat(row), "\r", "\r"]).text().lines()
  rows = page.filter(text => text.starts_with("│") and not text.starts_with("│  "))
  expect flatten(rows.join(" ")) == sentences.join(" ")
}
