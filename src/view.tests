import ./helpers { heir, world_of }
import ./screen_helpers {
  app_of, check_explanation, down, end, escape, left, low_water, picker_rows, render, right,
  salt_crown, sample, screen, selection, type_into,
}
import ./story { Person }

test "the timeline lists both books in story order" {
  expect selection(sample(), []) == "396-13-02 The night of the wreck Low Water"
  expect selection(sample(), [down]) == "412-03-14 21:00 The midwife's confession The Salt Crown"
  expect screen(sample(), [down]).contains("Present: Oda, Maren")
}

test "a long date is shown whole in both lists" {
  app = App.new(world_of(["fact f, F\nscene -1200-03-14 21:05, A\npresent Bo\nused f by Bo"]))
  (keys, row) = each(("", "-1200-03-14 21:05 A"), ("u", "-1200-03-14 21:05 Bo uses"))
  expect selection(app, [keys]).starts_with(row)
}

test "choosing a character lists only their scenes, until she asks for all" {
  filtered = screen(sample(), ["c", "tam\r"])
  expect filtered.contains("Scenes with Old Tam") and filtered.contains("The smugglers' price")
  expect not filtered.contains("The crowning")
  expect screen(sample(), ["c", "tam\r", "a"]).contains("The crowning")
  expect screen(sample(), ["c", "tam\r", "c", "\r"]) == screen(sample(), [])
}

test "the selection stays near its scene when the filter changes" {
  expect selection(sample(), [down, "c", "maren\r"]).contains("The midwife's confession")
  expect selection(sample(), [down, "c", "pip\r"]).contains("The regent's feast")
  expect selection(sample(), [end, "c", "oda\r"]).contains("The midwife's confession")
}

test "the picker takes arrows, a name in full, and Esc" {
  expect screen(sample(), ["c", down, down, "\r"]).contains("Scenes with Corvin")
  expect screen(sample(), ["c", "q\r"]).contains("Nobody has that name.")
  expect screen(sample(), ["c", "pip", escape]) == screen(sample(), [])
  app = App.new(world_of(["scene 1-1-1, A\npresent Aunt Eve, Eve"]))
  expect type_into(app, ["c", "eve\r"]).text().contains("Scenes with Eve")
}

test "the picker finds a name that's typed as a file may write it" {
  typed = each("old  tam", "Old\u{a0}Tam", "Old T\u{ad}am")
  expect screen(sample(), ["c", "{typed}\r"]).contains("Scenes with Old Tam")
}

test "the picker sorts without regard to case, and puts an accented initial after Z" {
  app = app_of("scene 412-03-10, 24:00 and after\npresent Zed, Éowyn, Faramir, Eowyn, Işık, IŞIK")
  expect app.known.world.scenes[0].title == "24:00 and after"
  expect picker_rows(app, "") == ["(everyone)", "Eowyn", "Faramir", "IŞIK", "Işık", "Zed", "Éowyn"]
}

test "a name is one character whether its apostrophe is curled or plain" {
  confession = heir + """
    scene 412-03-14, The confession
    present Oda, T'Kal
    witnessed heir by Oda
    told heir by Oda
    """
  feast = "scene 412-04-01, The queen’s feast\npresent T’Kal\nused heir by T'Kal"
  app = App.new(world_of(each([confession[..], feast], [feast, confession[..]])))
  timeline = type_into(app, []).text()
  expect timeline.contains("Every use has a source") and timeline.contains("The queen’s feast")
  expect picker_rows(app, "") == ["(everyone)", "Oda", "T'Kal"]
  expect picker_rows(app, "t’k") == ["T'Kal"]
  expect screen(app, [end, "\r"]).contains("Pip is the queen's son heard it from Oda on 412-03-14")
  chain = type_into(app, [end, "\r", "\r"]).text()
  expect chain.contains("● T'Kal heard it from Oda") and chain.contains("◆ Oda witnessed it")
}

test "a name is one character whichever hyphen it has, and another with none" {
  story = heir + """
    scene 412-03-14, The letter
    present Oda
    witnessed heir
    sent heir by Oda, to Mar\u{2011}Ell, arrives 412-03-20
    scene 412-03-18, Too soon
    present Mar\u{2013}Ell
    used heir by Mar-Ell
    scene 412-04-01, In time
    present Mar-Ell, MarEll
    used heir by Mar-Ell
    used heir by MarEll
    """
  app = App.new(world_of([story]))
  uses = screen(app, ["u"])
  expect uses.contains("2 uses with no source")
  expect uses.contains("412-03-18 Mar-Ell uses: Pip is the queen's son 412-04-01 MarEll uses")
  expect uses.contains("The letter from Oda to Mar-Ell doesn't arrive until 412-03-20.")
  expect type_into(app, ["u", down]).text().contains("MarEll never learns it")
  expect picker_rows(app, "") == ["(everyone)", "Mar-Ell", "MarEll", "Oda"]
}

test "an invisible character at the start of a word doesn't make a second person" {
  unseen = each("\u{200c}", "\u{200d}", "\u{fe0f}", "\u{34f}")
  story = """
    scene 412-03-10, The desk
    present Corvin
    witnessed heir
    sent heir by Corvin, to Old {unseen}Tam, arrives 412-03-12
    scene 412-03-20, The gate
    present {unseen}Corvin, Old Tam
    used heir by {unseen}Corvin
    used heir by Old Tam
    """
  expect screen(app_of(story), []).contains("Every use has a source")
  expect picker_rows(app_of(story), "") == ["(everyone)", "Corvin", "Old Tam"]
}

test "a name with a joiner in it is kept, and the picker finds it with or without" {
  name = "Cor\u{200c}vin"
  story = """
    scene 412-03-10, The desk
    present {name}
    witnessed heir
    scene 412-03-20, The gate
    present {name}
    used heir by {name}
    """
  app = app_of(story)
  expect app.known.world.cast == [Person(name)]
    and app.choices(each(name, "corvin")) == [Person(name)]
  expect screen(app_of(story), []).contains("Every use has a source")
}

test "a numbered name, and a title or a statement with a #, are shown as written" {
  story = heir + """
    fact cell, Cell # 9 is empty
    scene 412-03-14, Letter #2 # draft
    present Oda, Guard #2
    witnessed cell
    used cell by Guard #2
    """
  scene = type_into(App.new(world_of([story])), ["\r"]).text()
  expect scene.contains("Every use has a source") and scene.contains("Letter #2 # draft")
  expect scene.contains("Guard #2 uses: Cell # 9 is empty")
}

test "a scene shows what the character knows on entering it, with the latest news first" {
  crowning = screen(sample(), ["c", "corvin\r", end, "\r"])
  expect crowning.contains("What Corvin knows on entering")
    and not crowning.contains("tunnel runs under the sea gate heard")
  expect crowning.contains(
    "The regent's cup was poisoned heard it from Ysolde on 412-04-05 09:00 "
      + "Pip is the drowned queen's son read it in a letter from Maren that arrived on 412-04-02"
  )
}

test "a scene marks a use that comes before the letter" {
  feast = screen(sample(), ["c", "corvin\r", "\r"])
  expect feast.contains("Nothing yet.") and feast.contains("The Salt Crown · a.story:16")
  expect feast.contains(
    "Ysolde witnesses: The regent's cup was poisoned NO SOURCE Corvin uses: Pip"
  )
}

test "witnesses are named, unless they're everyone in the scene" {
  expect screen(sample(), ["\r"])
    .contains("Oda witnesses: Pip is the drowned queen's son Everyone present witnesses: A tunnel")
  app = App.new(world_of(["fact f, F\nscene 1-1-1, A\npresent Al, Bo, Cy\nwitnessed f by Al, Cy"]))
  expect type_into(app, ["\r"]).text().contains("Al, Cy witness: F")
}

test "entrances and exits are shown in their places, and have nothing to trace" {
  story = "fact f, F\nscene 1-1-1, A\npresent Al, Bo\nleaves Bo\nenters Cy, Di\nwitnessed f\n"
  app = App.new(world_of([story + "witnessed f by Al, Cy\nleaves Al, Cy\nenters Bo"]))
  scene = type_into(app, ["\r"]).text()
  expect screen(app, ["\r"]).contains(
    "Bo leaves Cy, Di enter Everyone in the room witnesses: F Al, Cy witness: F Al, Cy leave Bo enters"
  )
  expect type_into(app, ["\r", "\r"]).text() == scene
}

const aside_at_feast = """
  scene 412-03-28, The feast
  present Corvin, Ysolde, Maren, Pip
  witnessed heir by Corvin
  told heir by Corvin, to Ysolde
  leaves Maren, Pip
  enters Oda
  told heir by Ysolde
  enters Maren
  scene 412-04-01, Next week
  present Pip, Maren, Ysolde, Oda
  used heir by Pip
  used heir by Maren
  used heir by Ysolde
  used heir by Oda
  """

test "a latecomer is in the scene, after the others, and is marked as entering later" {
  people = "Present: Corvin, Ysolde, Maren, Pip · Entering later: Oda"
  timeline = screen(app_of(aside_at_feast), ["c", "oda\r"])
  expect timeline.contains("The feast") and timeline.contains("Next week")
  expect timeline.contains("{people} ╰")
    and screen(app_of(aside_at_feast), ["\r"]).contains("{people} ╭")
  for presses, name in ["Corvin", "Ysolde", "Maren", "Pip", "Oda", "Corvin"] {
    scene = screen(app_of(aside_at_feast), ["\r", right.repeat(presses)])
    expect scene.contains("What {name} knows on entering") and scene.contains("Nothing yet.")
  }

  expect screen(app_of(aside_at_feast), ["\r", left]).contains("What Oda knows on entering")
}

test "what happens marks the lines that the chosen character missed" {
  (name, whisper, aloud) = each(
    ("Corvin", "", ""),
    ("Ysolde", "", ""),
    ("Maren", "MISSED ", "MISSED "),
    ("Pip", "MISSED ", "MISSED "),
    ("Oda", "MISSED ", ""),
  )
  secret = "Pip is the queen's son"
  expect screen(app_of(aside_at_feast), ["\r", "c", "{name}\r"]).contains(
    "╮ Corvin witnesses: {secret} {whisper}Corvin whispers to Ysolde: {secret} Maren, Pip leave "
      + "Oda enters {aloud}Ysolde says aloud: {secret} Maren enters ╰"
  )
}

test "nothing is marked for someone who is never in the scene" {
  story = aside_at_feast + "\nenters Cy"
  scene = screen(app_of(story), ["\r", left, "c", "cy\r"])
  expect scene.contains("What Cy knows by now (not present)") and not scene.contains("MISSED")
}

const tower = """
  scene 412-03-14, The tower
  enters T’Kal, Oda
  witnessed heir by T'Kal
  leaves Oda
  sent heir by T'Kal, to Oda, arrives 412-03-20
  leaves T'Kal
  scene 412-03-21, The gate
  present Bo
  enters Oda
  used heir by Oda
  """

test "a scene may begin empty, and a letter reaches someone who has left it" {
  expect screen(app_of(tower), []).contains("Every use has a source")
  expect picker_rows(app_of(tower), "") == ["(everyone)", "Bo", "Oda", "T'Kal"]
  opened = screen(app_of(tower), ["\r"])
  expect opened.contains("a.story:2 Entering later: T'Kal, Oda ╭ What T'Kal knows on entering")
  gate = screen(app_of(tower), [end, "\r", right])
  expect gate.contains("What Oda knows on entering") and gate.contains("in a letter from T'Kal")
}

test "a letter, or what named witnesses see, isn't missed" {
  scene = screen(app_of(tower), ["\r", right])
  expect scene.contains("What Oda knows on entering") and not scene.contains("MISSED")
}

test "a whisper is shown with its names, and a chain says that it was whispered" {
  story =
    "fact f, F\nscene 1-1-1, A\npresent Al, Bo, Cy\nwitnessed f by Al\ntold f by Al, to Cy, Bo"
  app = App.new(world_of([story + "\nused f by Bo"]))
  expect type_into(app, ["\r"]).text().contains("Al whispers to Cy, Bo: F")
  expect type_into(app, ["\r", end, "\r"]).text().contains("● Bo heard it in a whisper from Al on")
}

test "what's heard in a scene isn't known on entering it" {
  expect screen(sample(), [down, "\r"])
    .contains("Pip is the drowned queen's son witnessed it on 396-13-02")
  maren = screen(sample(), [down, "\r", each(left, right)])
  expect maren.contains("What Maren knows on entering") and maren.contains("Nothing yet.")
}

test "a scene can show someone who isn't in it, and Esc goes back to the same list" {
  absent = screen(sample(), [end, "\r", "c", "tam\r"])
  expect absent.contains("What Old Tam knows by now (not present)")
    and absent.contains("witnessed it")
  expect screen(sample(), [end, "\r", "c", "tam\r", escape]) == screen(sample(), [end])
  expect selection(sample(), [end, "\r", escape]).contains("The crowning")
}

test "a fact is followed back from teller to teller, to its witness" {
  chain = screen(sample(), ["c", "ysolde\r", end, "\r", "\r"])
  expect chain.contains("How it reached Ysolde")
  expect chain.contains(
    "● Ysolde heard it from Corvin on 412-04-05 09:00 "
      + "┊ 412-04-05 09:00 Council of the tides ┊ The Salt Crown · a.story:24 "
      + "● Corvin read it in a letter from Maren that arrived on 412-04-02 "
      + "┊ 412-03-20 A letter by candlelight ┊ The Salt Crown · a.story:13 "
      + "● Maren heard it from Oda on 412-03-14 21:00 "
      + "┊ 412-03-14 21:00 The midwife's confession ┊ The Salt Crown · a.story:9 "
      + "◆ Oda witnessed it on 396-13-02 "
      + "396-13-02 The night of the wreck Low Water · b.story:6"
  )
}

test "a link opens its scene on the teller, and Esc retraces each step" {
  letter = ["c", "ysolde\r", end, "\r", "\r", down, "\r"]
  expect screen(sample(), letter).contains("What Maren knows on entering")
  expect selection(sample(), letter).starts_with("Maren writes to Corvin (arrives 412-04-02)")
  expect selection(sample(), ["c", "ysolde\r", end, "\r", "\r", down, "\r", escape])
    .contains("Corvin read it")
  expect screen(sample(), ["c", "ysolde\r", end, "\r", "\r", end, "\r"])
    .contains("What Oda knows on entering")
}

test "an event traces its speaker's source, and keeps the focus on the way back" {
  expect screen(sample(), [end, "\r", "\t", "\r"]).contains("How it reached Ysolde")
  expect selection(sample(), [end, "\r", "\t", down, "\r", escape]).starts_with("Pip uses")
  expect screen(sample(), ["c", "corvin\r", "\r", down, "\r"]).contains("Corvin has no source")
}

test "a separate list gathers the uses with no source, in story order" {
  expect screen(sample(), []).contains("4 uses with no source")
  expect screen(sample(), ["u"]).contains(
    "412-03-28 Corvin uses: Pip is the drowned queen's son "
      + "412-04-05 Ysolde says aloud: Pip is the drowned queen's son "
      + "412-04-11 Old Tam uses: Pip is the drowned queen's son "
      + "412-04-11 Brannoch uses: Pip is the drowned queen's son"
  )
  expect screen(sample(), ["u", escape]) == screen(sample(), [])
    and screen(sample(), [end, "\r", "\r", "u"]) == screen(sample(), ["u"])
}

test "the list of uses and the timeline's counts follow the filter" {
  expect screen(sample(), []).contains("The smugglers' price Low Water 2")
  expect screen(sample(), ["c", "tam\r"]).contains("The smugglers' price Low Water 1")
  tam = screen(sample(), ["u", end, "c", "tam\r"])
  expect tam.contains("Old Tam uses") and not tam.contains("Brannoch uses")
  expect screen(sample(), ["c", "oda\r", "u", "\r"]).contains("Oda has a source for every use.")
}

test "a use opens its scene on the speaker" {
  expect screen(sample(), ["u", end, "\r"]).contains("What Brannoch knows on entering")
  expect selection(sample(), ["u", end, "\r"]).starts_with("NO SOURCE Brannoch uses")
  expect screen(sample(), ["u", end, "\r", escape]) == screen(sample(), ["u", end])
}

test "the list of uses says why the selected one has no source" {
  expect screen(sample(), ["u"])
    .contains("a.story:20 The letter from Maren to Corvin doesn't arrive until 412-04-02.")
  expect screen(sample(), ["u", down])
    .contains("Ysolde heard it from Corvin on 412-04-05 09:00, but the dates don't show")
  expect screen(sample(), ["u", down, down])
    .contains("The letter from Maren to Old Tam never arrives.")
  expect screen(sample(), ["u", end])
    .contains("Brannoch heard it from Ysolde on 412-04-05, but Ysolde had no source.")
  app = App.new(world_of(["fact f, F\nscene 1-1-1, A\npresent Bo\nused f by Bo"]))
  expect type_into(app, ["u"]).text().contains("Bo never learns it")
}

test "the list of uses says so if the news only comes during the scene, or after it" {
  (more, sentence) = each(
    ("told f by Al", "Bo only learns it later in this scene."),
    ("sent f by Al, to Bo, arrives 1-1-1", "The letter from Al to Bo is only sent in this scene."),
    ("scene 1-1-2, B\npresent Al\nsent f by Al, to Bo, arrives 1-1-7", "reaches Bo on 1-01-07."),
  )
  story = "fact f, F\nscene 1-1-1, A\npresent Al, Bo\nwitnessed f by Al\nused f by Bo\n{more}"
  expect type_into(App.new(world_of([story])), ["u"]).text().contains(sentence)
}

test "a slip is explained by the whisper that was missed" {
  expect screen(app_of(aside_at_feast), []).contains("2 uses with no source")
  (row, line, name) = each((0, 12, "Pip"), (1, 13, "Maren"))
  check_explanation(aside_at_feast, row, line, [
    "{name} never learns it, in any of these files.",
    "Corvin whispered it to Ysolde in The feast, at a.story:5.",
  ])
  opened = type_into(app_of(aside_at_feast), ["u", "\r", "\r", "\r"])
  expect ui.highlighted_text(opened).contains("Corvin whispers to Ysolde")
}

test "someone who came in for the telling is traced through the whisper" {
  expect screen(app_of(aside_at_feast), [end, "\r", end, "\r"]).contains(
    "╮ ● Oda heard it from Ysolde on 412-03-28 ┊ 412-03-28 The feast ┊ a.story · a.story:8 "
      + "● Ysolde heard it in a whisper from Corvin on 412-03-28 "
      + "┊ 412-03-28 The feast ┊ a.story · a.story:5 "
      + "◆ Corvin witnessed it on 412-03-28 412-03-28 The feast a.story · a.story:4 ╰"
  )
}

test "a slip is explained by what was seen while they were out of the room" {
  cellar = """
    scene 412-03-14, The cellar
    present Oda, Bo
    leaves Bo
    witnessed heir
    told heir by Oda
    enters Bo
    used heir by Bo
    told heir by Oda
    used heir by Bo
    """
  expect screen(app_of(cellar), []).contains(" 1 use with no source")
  check_explanation(cellar, 0, 8, [
    "Bo only learns it later in this scene.",
    "Bo was out of the room when it was witnessed in The cellar, at a.story:5.",
  ])
  expect screen(app_of(cellar), ["\r", end, "\r"])
    .contains("a.story:9 ◆ Oda witnessed it on 412-03-14 412-03-14 The cellar a.story · a.story:5")
}

test "a whisper with no source is marked as missed, but explains no slip" {
  rumor = """
    scene 412-03-14, A rumor
    present Oda, Bo, Cy
    told heir by Oda, to Bo, Bo
    used heir by Bo
    used heir by Cy
    """
  expect screen(app_of(rumor), []).contains("3 uses with no source")
  check_explanation(rumor, 0, 4, ["Oda never learns it, in any of these files."])
  check_explanation(rumor, 1, 5, [
    "Bo heard it in a whisper from Oda on 412-03-14, but Oda had no source.",
  ])
  check_explanation(rumor, 2, 6, ["Cy never learns it, in any of these files."])
  expect screen(app_of(rumor), ["\r", left]).contains("NO SOURCE MISSED Oda whispers to Bo: Pip")
}

test "a miss only explains a slip if the dates put it first" {
  (date, more) = each(
    ("412-03-15", List<Str>()),
    ("412-03-14", []),
    ("412-03-13", ["Oda whispered it to Cy in Aside, at a.story:8."]),
  )
  story = """
    scene 412-03-14, Early
    present Bo
    used heir by Bo
    scene {date}, Aside
    present Oda, Cy, Bo
    witnessed heir by Oda
    told heir by Oda, to Cy
    """
  expect screen(app_of(story), []).contains(" 1 use with no source")
  never_learns: List<Str> = ["Bo never learns it, in any of these files."]
  check_explanation(story, 0, 4, never_learns + more)
}

fn three_scenes(times: [Str; 3], telling: Str) -> Text {
  """
    scene 412-03-10{times[0]}, One
    present Oda
    witnessed heir
    scene 412-03-10{times[1]}, Two
    present Oda, Bo
    {telling}
    scene 412-03-10{times[2]}, Three
    present Bo
    used heir by Bo
    """
}

const in_doubt = "but Oda had no source, and the dates don't show that it came first."

test "someone who may have been told in time isn't said never to learn it" {
  (telling, how) = each(
    ("told heir by Oda", "heard it from Oda"),
    ("told heir by Oda, to Bo", "heard it in a whisper from Oda"),
  )
  story = three_scenes(["", "", ""], telling)
  expect screen(app_of(story), []).contains("2 uses with no source")
  check_explanation(story, 0, 7, [
    "Oda witnessed it on 412-03-10, but the dates don't show that it came first. Add times that do.",
  ])
  check_explanation(story, 1, 10, ["Bo {how} on 412-03-10, {in_doubt}"])
  expect screen(app_of(three_scenes([" 09:00", " 10:00", " 11:00"], telling)), [])
    .contains("Every use has a source")
}

test "someone who may have had a letter with no source in time isn't said never to learn it" {
  letter = "Bo read it in a letter from Oda that arrived"
  (ending, date, sentence) = each(
    ("arrives 412-03-10", "412-03-10", "{letter} on 412-03-10, {in_doubt}"),
    ("arrives 412-03-09", "412-03-10", "{letter} on 412-03-09, but Oda had no source."),
    ("arrives 412-03-11", "412-03-10", Text("Bo never learns it, in any of these files.")),
    ("takes 2 days", "412-03-10", "{letter} on 412-03-10, {in_doubt}"),
    ("takes 3 days", "412-03-10", Text("Bo never learns it, in any of these files.")),
    ("takes 3 days", "412-04-01", "{letter} 3 days after 412-03-08, {in_doubt}"),
  )
  story = """
    scene 412-03-08, The desk
    present Oda
    sent heir by Oda, to Bo, {ending}
    scene {date}, The gate
    present Bo
    used heir by Bo
    """
  expect screen(app_of(story), []).contains("2 uses with no source")
  check_explanation(story, 0, 4, ["Oda never learns it, in any of these files."])
  check_explanation(story, 1, 7, [sentence])
}

test "a letter with no source is in doubt at the very minute, or until its days have surely passed" {
  letter = "Bo read it in a letter from Oda that arrived"
  noon = "412-03-10 12:00"
  (ending, date, sentence) = each(
    ("arrives 412-03-10 11:59", noon, "{letter} on 412-03-10 11:59, but Oda had no source."),
    ("arrives 412-03-10 12:00", noon, "{letter} on 412-03-10 12:00, {in_doubt}"),
    ("arrives 412-03-10 12:01", noon, Text("Bo never learns it, in any of these files.")),
    ("takes 3 days", "412-04-03", "{letter} 3 days after 412-03-08, {in_doubt}"),
    ("takes 3 days", "412-04-04", "{letter} 3 days after 412-03-08, but Oda had no source."),
  )
  story = """
    scene 412-03-08, The desk
    present Oda
    sent heir by Oda, to Bo, {ending}
    scene {date}, The gate
    present Bo
    used heir by Bo
    """
  expect screen(app_of(story), []).contains("2 uses with no source")
  check_explanation(story, 0, 4, ["Oda never learns it, in any of these files."])
  check_explanation(story, 1, 7, [sentence])
}

test "near misses come before the missed line, and only they are cited on the fact's page" {
  story = """
    scene 412-03-01, The birth
    present Oda, Maren, Bo
    witnessed heir by Oda, Maren
    told heir by Oda, to Maren
    sent heir by Oda, to Bo, never arrives
    sent heir by Maren, to Bo, arrives 412-03-20
    scene 412-03-10, The gate
    present Bo
    used heir by Bo
    """
  on_the_road = "The letter from Maren to Bo doesn't arrive until 412-03-20."
  lost = "The letter from Oda to Bo never arrives."
  missed = "Oda whispered it to Maren in The birth, at a.story:5."
  expect screen(app_of(story), []).contains(" 1 use with no source")
  check_explanation(story, 0, 10, [on_the_road, lost, missed])
  birth = "412-03-01 The birth a.story ·"
  page = screen(app_of(story), ["u", "\r", "\r"])
  expect page.contains("Bo has no source")
  expect page.contains("╮ {on_the_road} {birth} a.story:7 {lost} {birth} a.story:6 {missed} ╰")
}

test "news with no source that surely came in time is given in place of any that may have" {
  story = three_scenes(["", "", ""], "told heir by Oda")
    .replace("present Bo\n", "present Bo, Cy\ntold heir by Cy\n")
  check_explanation(story, 2, 11, ["Bo heard it from Cy on 412-03-10, but Cy had no source."])
}

// Maren writes to Corvin on line 5. He uses the fact on each of the other dates, at lines 8, 11 and
// so on.
fn letter_story(sent: Str, ending: Str, used: [Str]) -> Text {
  desk = """
    scene {sent}, The desk
    present Maren
    witnessed heir
    sent heir by Maren, to Corvin, {ending}
    """
  desk + used.map(date => "\nscene {date}, The gate\npresent Corvin\nused heir by Corvin").join("")
}

const mid_month: List<Str> = ["412-03-14", "412-03-15 23:00", "412-03-16"]
const late_in_month = "412-03-28 06:00"

test "a letter arrives its days after its scene, and with no time of day" {
  date = each("412-03-10", "412-03-10 06:00")
  story = letter_story(date, "takes 5 days", mid_month)
  expect screen(app_of(story), []).contains("2 uses with no source")
  check_explanation(story, 0, 8, [
    "The letter from Maren to Corvin doesn't arrive until 412-03-15.",
  ])
  check_explanation(story, 1, 11, [
    "Corvin read it in a letter from Maren that arrived on 412-03-15,",
    `but the dates don't show that it came first. Write "arrives" for this letter, and add times that do.`,
  ])
  expect screen(app_of(story), [end, "\r", "\r"]).contains(
    "╮ ● Corvin read it in a letter from Maren that arrived on 412-03-15 "
      + "┊ {date} The desk ┊ a.story · a.story:5 "
      + "◆ Maren witnessed it on {date} {date} The desk a.story · a.story:4 ╰"
  )
  expect screen(app_of(story), ["\r"]).contains("Maren writes to Corvin (takes 5 days): Pip")
}

test "times alone aren't advised for a letter that takes days, since it can't be given one" {
  (ending, advice) = each(
    ("takes 5 days", `Write "arrives" for this letter, and add times that do.`),
    ("arrives 412-03-15", "Add times that do."),
  )
  (sent, used) = ("412-03-10 09:00", "412-03-15 23:59")
  check_explanation(letter_story(sent, ending, [used]), 0, 8, [
    "Corvin read it in a letter from Maren that arrived on 412-03-15,",
    "but the dates don't show that it came first. {advice}",
  ])
  mended = letter_story(sent, "arrives 412-03-15 18:00", [used])
  expect screen(app_of(mended), []).contains("Every use has a source")
}

// Does just what the explanation says, to a story whose news and use are both on 412-03-15.
fn follow_advice(story: Str, explanation: Str) -> Text {
  var mended = Text(story)
  if explanation.contains(`Write "arrives"`) {
    expect story.contains("takes")
    mended = mended.replace("takes 5 days", "arrives 412-03-15")
  }

  expect explanation.lower_ascii().contains("add times that do.")
  mended.lines()
    .map(line => {
      if line.ends_with("Desk") { return "{line[.."scene 412-03-15".size]} 00:00, Desk" }
      if line.ends_with("Gate") { return Text("scene 412-03-15 23:59, Gate") }
      if line.cut_text("arrives") is (start, some(_)) {
        "{start}arrives 412-03-15 00:01"
      } else {
        Text(line)
      }
    })
    .join("\n")
}

test "whatever news the dates leave in doubt, following the advice gives the use its source" {
  (day, news) = each(
    (15, "witnessed heir"),
    (15, "told heir by Maren"),
    (15, "told heir by Maren, to Corvin"),
    (15, "sent heir by Maren, to Corvin, arrives 412-03-15"),
    (10, "sent heir by Maren, to Corvin, arrives 412-03-15"),
    (10, "sent heir by Maren, to Corvin, arrives 412-03-15 12:00"),
    (10, "sent heir by Maren, to Corvin, takes 5 days"),
  )
  story = """
    scene 412-03-{day}{each("", " 12:00")}, Desk
    present Maren, Corvin
    witnessed heir by Maren
    {news}
    scene 412-03-15{each("", " 12:00")}, Gate
    present Corvin
    used heir by Corvin
    """
  mended = follow_advice(story, screen(app_of(story), ["u"]))
  expect screen(app_of(mended), []).contains("Every use has a source")
}

test "moving a scene moves its letter" {
  var app = app_of(letter_story("412-03-10", "takes 5 days", mid_month))
  app.replace_world(world_of([heir + letter_story("412-03-08", "takes 5 days", mid_month)]))
  expect type_into(app, []).text().contains("Every use has a source")
  app.replace_world(world_of([heir + letter_story("412-03-11", "takes 5 days", mid_month)]))
  expect type_into(app, []).text().contains("3 uses with no source")
}

test "a letter that takes days can overtake another, and be passed on" {
  story = """
    scene 412-03-10, The desk
    present Maren
    witnessed heir
    sent heir by Maren, to Corvin, arrives 412-03-16
    sent heir by Maren, to Corvin, takes 2 day
    scene 412-03-13, The road
    present Corvin
    sent heir by Corvin, to Oda, takes 1 days
    scene 412-03-20, The gate
    present Oda
    used heir by Oda
    """
  expect screen(app_of(story), []).contains("Every use has a source")
  expect screen(app_of(story), [end, "\r", "\r"]).contains(
    "╮ ● Oda read it in a letter from Corvin that arrived on 412-03-14 "
      + "┊ 412-03-13 The road ┊ a.story · a.story:9 "
      + "● Corvin read it in a letter from Maren that arrived on 412-03-12 "
      + "┊ 412-03-10 The desk ┊ a.story · a.story:6 "
      + "◆ Maren witnessed it on 412-03-10 412-03-10 The desk a.story · a.story:4 ╰"
  )
  expect screen(app_of(story), ["\r"]).contains("Maren writes to Corvin (takes 2 days)")
  expect screen(app_of(story), [down, "\r"]).contains("Corvin writes to Oda (takes 1 day)")
}

test "a letter that takes days needs a source too" {
  story = """
    scene 412-03-10, The desk
    present Maren
    sent heir by Maren, to Corvin, takes 2 days
    scene 412-03-13, The road
    present Corvin
    used heir by Corvin
    """
  uses = screen(app_of(story), ["u"])
  expect uses.contains("2 uses with no source")
    and uses.contains("412-03-10 Maren writes to Corvin (takes 2 days): Pip")
  check_explanation(story, 0, 4, ["Maren never learns it, in any of these files."])
  check_explanation(story, 1, 7, [
    "Corvin read it in a letter from Maren that arrived on 412-03-12, but Maren had no source.",
  ])
}

test "a letter isn't given a date that its month may not have" {
  check_explanation(letter_story(late_in_month, "takes 5 days", ["412-03-30"]), 0, 8, [
    "The letter from Maren to Corvin doesn't arrive until 5 days after 412-03-28.",
  ])
  check_explanation(letter_story(late_in_month, "takes 5 days", ["412-03-01"]), 0, 8, [
    "Later news reaches Corvin 5 days after 412-03-28.",
  ])
  expect screen(app_of(letter_story(late_in_month, "takes 5 days", ["412-04-06"])), [
    end,
    "\r",
    "\r",
  ]).contains("● Corvin read it in a letter from Maren that arrived 5 days after 412-03-28 ┊")
}

test "a slip is explained by the months' unknown lengths" {
  date = each("412-04-01", "412-04-05 12:00", "413-01-01")
  check_explanation(letter_story(late_in_month, "takes 5 days", [date]), 0, 8, [
    "The letter from Maren to Corvin arrives 5 days after 412-03-28,",
    `but the dates don't show how long the months are. Give its date with "arrives".`,
  ])
}

test "after a month's end, a letter is in time only if it would be in any calendar" {
  (date, more, is_in_time) = each(
    ("412-04-01", "", false),
    ("413-01-01", "", false),
    ("412-04-05 23:59", "", false),
    ("412-04-06", "", true),
    ("412-04-03", "scene 412-03-30, Eve", false),
    ("412-04-04", "scene 412-03-30, Eve", true),
    ("412-04-01", "scene 412-03-32, Eve", false),
    ("412-04-01", "scene 412-03-33, Eve", true),
    (
      "412-04-01",
      "scene 1-1-1, A\npresent Al\nwitnessed heir\nsent heir by Al, to Bo, arrives 412-03-33",
      true,
    ),
  )
  app = App.new(world_of([heir + letter_story(late_in_month, "takes 5 days", [date]), more]))
  expect type_into(app, [])
    .text()
    .contains(if is_in_time { "Every use has a source" } else { "1 use with no source" })
}

test "hearsay can be followed back to the scene where it began" {
  expect screen(sample(), ["u", end, "\r", "\r"]).contains("Brannoch has no source")
  expect selection(sample(), ["u", end, "\r", "\r", "\r"])
    .starts_with("NO SOURCE Ysolde says aloud")
}

test "a new world keeps the filter, unless the character has gone" {
  var app = sample()
  app.choose(Person("Ysolde"))
  app.show_unsourced()
  app.open_selected_use()
  app.replace_world(world_of([salt_crown, low_water.replace("412-04-05,", "412-04-05 15:00,")]))
  mended = type_into(app, []).text()
  expect mended.contains("Ysolde has a source for every use.")
    and mended.contains("2 uses with no source")
  app.replace_world(world_of([""]))
  expect app.character is none and type_into(app, [escape]).text().contains("no scenes")
}

test "a reload keeps the selection's position, though a scene was added above it" {
  story = "scene 412-03-10, One\npresent Oda\nscene 412-03-12, Two\npresent Oda\n"
  var app = app_of(story), session = ui.Session.new((80, 24))
  session.send_keys(down)
  expect ui.highlighted_text(render(edit session, edit app)).contains("Two")
  app.replace_world(world_of([heir + story + "scene 412-03-01, Zero\npresent Oda"]))
  session.send_keys("\r")
  opened = render(edit session, edit app).text()
  expect opened.contains("412-03-10  One\n") and opened.contains("What Oda knows on entering")
}

test "a scene with nobody in it can be opened" {
  app = App.new(world_of(["scene 1-1-1, A"]))
  expect type_into(app, ["\r", right, "\r", "c", "\r"]).text().contains("Nobody is present.")
}

test "an empty world says so" {
  expect type_into(App.new(world_of([""])), ["c", "\r", "\r"]).text().contains("no scenes")
}

test "no keys or clicks crash a screen of any size" (choices: List<u8>, columns: u8, rows: u8) {
  var app = sample(), session = ui.Session.new((Int(columns), Int(rows)))
  _ = render(edit session, edit app)
  for choice in choices.first_items(60) {
    events = session.active_events()
    session.send_event(events[choice % events.size])
    _ = render(edit session, edit app)
  }
}
