// The timeline, the filter and reloads. Each of the other screens has its own tests.
import ./helpers { heir, world_of }
import ./screen_helpers {
  app_of, down, end, escape, low_water, render, salt_crown, sample, screen, selection, type_into,
}
import ./story { Person }

test "the timeline lists both books in story order" {
  expect selection(sample(), []) == "396-13-02 The night of the wreck Low Water"
  expect selection(sample(), [down]) == "412-03-14 21:00 The midwife's confession The Salt Crown"
  expect screen(sample(), [down]).contains("Present: Oda, Maren")
}

test "a long date is shown whole in both lists" {
  app = App.new(world_of(["fact f, F\nscene -1200-03-14 21:05, A\npresent Bo\nused f by Bo"]))
  (keys, row) = each(("", "-1200-03-14 21:05 A"), ("u", "-1200-03-14 21:05 Bo uses"))
  expect selection(app, [keys]).starts_with(row)
}

test "choosing a character lists only their scenes, until she asks for all" {
  filtered = screen(sample(), ["c", "tam\r"])
  expect filtered.contains("Scenes with Old Tam") and filtered.contains("The smugglers' price")
  expect not filtered.contains("The crowning")
  expect screen(sample(), ["c", "tam\r", "a"]).contains("The crowning")
  expect screen(sample(), ["c", "tam\r", "c", "\r"]) == screen(sample(), [])
}

test "the selection stays near its scene when the filter changes" {
  expect selection(sample(), [down, "c", "maren\r"]).contains("The midwife's confession")
  expect selection(sample(), [down, "c", "pip\r"]).contains("The regent's feast")
  expect selection(sample(), [end, "c", "oda\r"]).contains("The midwife's confession")
}

test "a new world keeps the filter, unless the character has gone" {
  var app = sample()
  app.choose(Person("Ysolde"))
  app.show_unsourced()
  app.open_selected_use()
  app.replace_world(world_of([salt_crown, low_water.replace("412-04-05,", "412-04-05 15:00,")]))
  mended = type_into(app, []).text()
  expect mended.contains("Ysolde has a source for every use.")
    and mended.contains("2 uses with no source")
  app.replace_world(world_of([""]))
  expect app.character is none and type_into(app, [escape]).text().contains("no scenes")
}

test "a reload keeps the selection's position, though a scene was added above it" {
  story = "scene 412-03-10, One\npresent Oda\nscene 412-03-12, Two\npresent Oda\n"
  var app = app_of(story), session = ui.Session.new((80, 24))
  session.send_keys(down)
  expect ui.highlighted_text(render(edit session, edit app)).contains("Two")
  app.replace_world(world_of([heir + story + "scene 412-03-01, Zero\npresent Oda"]))
  session.send_keys("\r")
  opened = render(edit session, edit app).text()
  expect opened.contains("412-03-10  One\n") and opened.contains("What Oda knows on entering")
}

test "an empty world says so" {
  expect type_into(App.new(world_of([""])), ["c", "\r", "\r"]).text().contains("no scenes")
}

test "no keys or clicks crash a screen of any size" (choices: List<u8>, columns: u8, rows: u8) {
  var app = sample(), session = ui.Session.new((Int(columns), Int(rows)))
  _ = render(edit session, edit app)
  for choice in choices.first_items(60) {
    events = session.active_events()
    session.send_event(events[choice % events.size])
    _ = render(edit session, edit app)
  }
}
