import ./app { App }
import ./helpers { world_of }
import ./screen_helpers {
  app_of, aside_at_feast, down, end, escape, left, picker_rows, right, sample, screen, selection,
  type_into,
}

test "a scene shows what the character knows on entering it, with the latest news first" {
  crowning = screen(sample(), ["c", "corvin\r", end, "\r"])
  expect crowning.contains("What Corvin knows on entering")
    and not crowning.contains("tunnel runs under the sea gate heard")
  expect crowning.contains(
    "The regent's cup was poisoned heard it from Ysolde on 412-04-05 09:00 "
      + "Pip is the drowned queen's son read it in a letter from Maren that arrived on 412-04-02"
  )
}

test "what's heard in a scene isn't known on entering it" {
  expect screen(sample(), [down, "\r"])
    .contains("Pip is the drowned queen's son witnessed it on 396-13-02")
  maren = screen(sample(), [down, "\r", each(left, right)])
  expect maren.contains("What Maren knows on entering") and maren.contains("Nothing yet.")
}

test "a scene can show someone who isn't in it, and Esc goes back to the same list" {
  absent = screen(sample(), [end, "\r", "c", "tam\r"])
  expect absent.contains("What Old Tam knows by now (not present)")
    and absent.contains("witnessed it")
  expect screen(sample(), [end, "\r", "c", "tam\r", escape]) == screen(sample(), [end])
  expect selection(sample(), [end, "\r", escape]).contains("The crowning")
}

test "a scene marks a use that comes before the letter" {
  feast = screen(sample(), ["c", "corvin\r", "\r"])
  expect feast.contains("Nothing yet.") and feast.contains("The Salt Crown · a.story:16")
  expect feast.contains(
    "Ysolde witnesses: The regent's cup was poisoned NO SOURCE Corvin uses: Pip"
  )
}

test "witnesses are named, unless they're everyone in the scene" {
  expect screen(sample(), ["\r"])
    .contains("Oda witnesses: Pip is the drowned queen's son Everyone present witnesses: A tunnel")
  app = App.new(world_of(["fact f, F\nscene 1-1-1, A\npresent Al, Bo, Cy\nwitnessed f by Al, Cy"]))
  expect type_into(app, ["\r"]).text().contains("Al, Cy witness: F")
}

test "entrances and exits are shown in their places, and have nothing to trace" {
  story = "fact f, F\nscene 1-1-1, A\npresent Al, Bo\nleaves Bo\nenters Cy, Di\nwitnessed f\n"
  app = App.new(world_of([story + "witnessed f by Al, Cy\nleaves Al, Cy\nenters Bo"]))
  scene = type_into(app, ["\r"]).text()
  expect screen(app, ["\r"]).contains(
    "Bo leaves Cy, Di enter Everyone in the room witnesses: F Al, Cy witness: F Al, Cy leave Bo enters"
  )
  expect type_into(app, ["\r", "\r"]).text() == scene
}

test "a latecomer is in the scene, after the others, and is marked as entering later" {
  people = "Present: Corvin, Ysolde, Maren, Pip · Entering later: Oda"
  timeline = screen(app_of(aside_at_feast), ["c", "oda\r"])
  expect timeline.contains("The feast") and timeline.contains("Next week")
  expect timeline.contains("{people} ╰")
    and screen(app_of(aside_at_feast), ["\r"]).contains("{people} ╭")
  for presses, name in ["Corvin", "Ysolde", "Maren", "Pip", "Oda", "Corvin"] {
    scene = screen(app_of(aside_at_feast), ["\r", right.repeat(presses)])
    expect scene.contains("What {name} knows on entering") and scene.contains("Nothing yet.")
  }

  expect screen(app_of(aside_at_feast), ["\r", left]).contains("What Oda knows on entering")
}

test "a scene with nobody in it can be opened" {
  app = App.new(world_of(["scene 1-1-1, A"]))
  expect type_into(app, ["\r", right, "\r", "c", "\r"]).text().contains("Nobody is present.")
}

test "what happens marks the lines that the chosen character missed" {
  (name, whisper, aloud) = each(
    ("Corvin", "", ""),
    ("Ysolde", "", ""),
    ("Maren", "MISSED ", "MISSED "),
    ("Pip", "MISSED ", "MISSED "),
    ("Oda", "MISSED ", ""),
  )
  secret = "Pip is the queen's son"
  expect screen(app_of(aside_at_feast), ["\r", "c", "{name}\r"]).contains(
    "╮ Corvin witnesses: {secret} {whisper}Corvin whispers to Ysolde: {secret} Maren, Pip leave "
      + "Oda enters {aloud}Ysolde says aloud: {secret} Maren enters ╰"
  )
}

test "nothing is marked for someone who is never in the scene" {
  story = aside_at_feast + "\nenters Cy"
  scene = screen(app_of(story), ["\r", left, "c", "cy\r"])
  expect scene.contains("What Cy knows by now (not present)") and not scene.contains("MISSED")
}

const tower = """
  scene 412-03-14, The tower
  enters T’Kal, Oda
  witnessed heir by T'Kal
  leaves Oda
  sent heir by T'Kal, to Oda, arrives 412-03-20
  leaves T'Kal
  scene 412-03-21, The gate
  present Bo
  enters Oda
  used heir by Oda
  """

test "a scene may begin empty, and a letter reaches someone who has left it" {
  expect screen(app_of(tower), []).contains("Every use has a source")
  expect picker_rows(app_of(tower), "") == ["(everyone)", "Bo", "Oda", "T'Kal"]
  opened = screen(app_of(tower), ["\r"])
  expect opened.contains("a.story:2 Entering later: T'Kal, Oda ╭ What T'Kal knows on entering")
  gate = screen(app_of(tower), [end, "\r", right])
  expect gate.contains("What Oda knows on entering") and gate.contains("in a letter from T'Kal")
}

test "a letter, or what named witnesses see, isn't missed" {
  scene = screen(app_of(tower), ["\r", right])
  expect scene.contains("What Oda knows on entering") and not scene.contains("MISSED")
}

test "a whisper is shown with its names, and a chain says that it was whispered" {
  story =
    "fact f, F\nscene 1-1-1, A\npresent Al, Bo, Cy\nwitnessed f by Al\ntold f by Al, to Cy, Bo"
  app = App.new(world_of([story + "\nused f by Bo"]))
  expect type_into(app, ["\r"]).text().contains("Al whispers to Cy, Bo: F")
  expect type_into(app, ["\r", end, "\r"]).text().contains("● Bo heard it in a whisper from Al on")
}
