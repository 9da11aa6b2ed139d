// A Session runs the view with no terminal.
import extra/tui { Frame }
import ./helpers { world_of }

const salt_crown: Str = embed "../sample/salt-crown.story"
const low_water: Str = embed "../sample/low-water.story"

const down = "\x1b[B"
const end = "\x1b[F"
const escape = "\x1b"

fn sample() -> App { App.new(world_of([salt_crown, low_water])) }

fn render(edit session: ui.Session, edit app: App) -> Frame {
  session.render((edit provider) => with ui.View = edit provider { show(edit app) })
}

fn type_into(take app: App, groups: [Str]) -> Frame {
  var session = ui.Session.new((80, 24))
  for keys in groups {
    session.send_keys(keys)
    _ = render(edit session, edit app)
  }

  render(edit session, edit app)
}

// Makes each run of spaces and borders one space, so that tests can ignore the layout.
fn flatten(text: Str) -> Text { text.replace("│", " ").words().list().join(" ") }

// The sample's screen, after each group of keys has been typed.
fn screen(groups: [Str]) -> Text { flatten(type_into(sample(), groups).text()) }

fn selection(groups: [Str]) -> Text { flatten(ui.highlighted_text(type_into(sample(), groups))) }

test "the timeline lists both books in story order" {
  expect selection([]) == "396-13-02 The night of the wreck Low Water"
  expect selection([down]) == "412-03-14 21:00 The midwife's confession The Salt Crown"
  expect screen([down]).contains("Present: Oda, Maren")
}

test "choosing a character lists only their scenes, until she asks for all" {
  filtered = screen(["c", "tam\r"])
  expect filtered.contains("Scenes with Old Tam") and filtered.contains("The smugglers' price")
  expect not filtered.contains("The crowning")
  expect screen(["c", "tam\r", "a"]).contains("The crowning")
  expect screen(["c", "tam\r", "c", "\r"]) == screen([])
}

test "the selection stays near its scene when the filter changes" {
  expect selection([down, "c", "maren\r"]).contains("The midwife's confession")
  expect selection([down, "c", "pip\r"]).contains("The regent's feast")
  expect selection([end, "c", "oda\r"]).contains("The midwife's confession")
}

test "the picker takes arrows, a name in full, and Esc" {
  expect screen(["c", down, down, "\r"]).contains("Scenes with Corvin")
  expect screen(["c", "q\r"]).contains("Nobody has that name.")
  expect screen(["c", "pip", escape]) == screen([])
  app = App.new(world_of(["scene 1-1-1, A\npresent Aunt Eve, Eve"]))
  expect type_into(app, ["c", "eve\r"]).text().contains("Scenes with Eve")
}

test "an empty world says so" {
  expect type_into(App.new(world_of([""])), ["c", "\r", "\r"]).text().contains("no scenes")
}

test "no keys or clicks crash a screen of any size" (choices: List<u8>, columns: u8, rows: u8) {
  var app = sample(), session = ui.Session.new((Int(columns), Int(rows)))
  _ = render(edit session, edit app)
  for choice in choices.first_items(60) {
    events = session.active_events()
    session.send_event(events[choice % events.size])
    _ = render(edit session, edit app)
  }
}
