import ./helpers { world_of }
import ./screen_helpers { down, end, escape, sample, screen, selection, type_into }

test "a separate list gathers the uses with no source, in story order" {
  expect screen(sample(), []).contains("4 uses with no source")
  expect screen(sample(), ["u"]).contains(
    "412-03-28 Corvin uses: Pip is the drowned queen's son "
      + "412-04-05 Ysolde says aloud: Pip is the drowned queen's son "
      + "412-04-11 Old Tam uses: Pip is the drowned queen's son "
      + "412-04-11 Brannoch uses: Pip is the drowned queen's son"
  )
  expect screen(sample(), ["u", escape]) == screen(sample(), [])
    and screen(sample(), [end, "\r", "\r", "u"]) == screen(sample(), ["u"])
}

test "the list of uses and the timeline's counts follow the filter" {
  expect screen(sample(), []).contains("The smugglers' price Low Water 2")
  expect screen(sample(), ["c", "tam\r"]).contains("The smugglers' price Low Water 1")
  tam = screen(sample(), ["u", end, "c", "tam\r"])
  expect tam.contains("Old Tam uses") and not tam.contains("Brannoch uses")
  expect screen(sample(), ["c", "oda\r", "u", "\r"]).contains("Oda has a source for every use.")
}

test "a use opens its scene on the speaker" {
  expect screen(sample(), ["u", end, "\r"]).contains("What Brannoch knows on entering")
  expect selection(sample(), ["u", end, "\r"]).starts_with("NO SOURCE Brannoch uses")
  expect screen(sample(), ["u", end, "\r", escape]) == screen(sample(), ["u", end])
}

test "the list of uses says why the selected one has no source" {
  expect screen(sample(), ["u"])
    .contains("a.story:20 The letter from Maren to Corvin doesn't arrive until 412-04-02.")
  expect screen(sample(), ["u", down])
    .contains("Ysolde heard it from Corvin on 412-04-05 09:00, but the dates don't show")
  expect screen(sample(), ["u", down, down])
    .contains("The letter from Maren to Old Tam never arrives.")
  expect screen(sample(), ["u", end])
    .contains("Brannoch heard it from Ysolde on 412-04-05, but Ysolde had no source.")
  app = App.new(world_of(["fact f, F\nscene 1-1-1, A\npresent Bo\nused f by Bo"]))
  expect type_into(app, ["u"]).text().contains("Bo never learns it")
}

test "the list of uses says so if the news only comes during the scene, or after it" {
  (more, sentence) = each(
    ("told f by Al", "Bo only learns it later in this scene."),
    ("sent f by Al, to Bo, arrives 1-1-1", "The letter from Al to Bo is only sent in this scene."),
    ("scene 1-1-2, B\npresent Al\nsent f by Al, to Bo, arrives 1-1-7", "reaches Bo on 1-01-07."),
  )
  story = "fact f, F\nscene 1-1-1, A\npresent Al, Bo\nwitnessed f by Al\nused f by Bo\n{more}"
  expect type_into(App.new(world_of([story])), ["u"]).text().contains(sentence)
}
