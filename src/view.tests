import ./helpers { heir, world_of }
import ./screen_helpers {
  app_of, aside_at_feast, check_explanation, down, end, escape, left, low_water, picker_rows,
  render, salt_crown, sample, screen, selection, type_into,
}
import ./story { Person }

test "the timeline lists both books in story order" {
  expect selection(sample(), []) == "396-13-02 The night of the wreck Low Water"
  expect selection(sample(), [down]) == "412-03-14 21:00 The midwife's confession The Salt Crown"
  expect screen(sample(), [down]).contains("Present: Oda, Maren")
}

test "a long date is shown whole in both lists" {
  app = App.new(world_of(["fact f, F\nscene -1200-03-14 21:05, A\npresent Bo\nused f by Bo"]))
  (keys, row) = each(("", "-1200-03-14 21:05 A"), ("u", "-1200-03-14 21:05 Bo uses"))
  expect selection(app, [keys]).starts_with(row)
}

test "choosing a character lists only their scenes, until she asks for all" {
  filtered = screen(sample(), ["c", "tam\r"])
  expect filtered.contains("Scenes with Old Tam") and filtered.contains("The smugglers' price")
  expect not filtered.contains("The crowning")
  expect screen(sample(), ["c", "tam\r", "a"]).contains("The crowning")
  expect screen(sample(), ["c", "tam\r", "c", "\r"]) == screen(sample(), [])
}

test "the selection stays near its scene when the filter changes" {
  expect selection(sample(), [down, "c", "maren\r"]).contains("The midwife's confession")
  expect selection(sample(), [down, "c", "pip\r"]).contains("The regent's feast")
  expect selection(sample(), [end, "c", "oda\r"]).contains("The midwife's confession")
}

test "a name is one character whether its apostrophe is curled or plain" {
  confession = heir + """
    scene 412-03-14, The confession
    present Oda, T'Kal
    witnessed heir by Oda
    told heir by Oda
    """
  feast = "scene 412-04-01, The queen’s feast\npresent T’Kal\nused heir by T'Kal"
  app = App.new(world_of(each([confession[..], feast], [feast, confession[..]])))
  timeline = type_into(app, []).text()
  expect timeline.contains("Every use has a source") and timeline.contains("The queen’s feast")
  expect picker_rows(app, "") == ["(everyone)", "Oda", "T'Kal"]
  expect picker_rows(app, "t’k") == ["T'Kal"]
  expect screen(app, [end, "\r"]).contains("Pip is the queen's son heard it from Oda on 412-03-14")
  chain = type_into(app, [end, "\r", "\r"]).text()
  expect chain.contains("● T'Kal heard it from Oda") and chain.contains("◆ Oda witnessed it")
}

test "a name is one character whichever hyphen it has, and another with none" {
  story = heir + """
    scene 412-03-14, The letter
    present Oda
    witnessed heir
    sent heir by Oda, to Mar\u{2011}Ell, arrives 412-03-20
    scene 412-03-18, Too soon
    present Mar\u{2013}Ell
    used heir by Mar-Ell
    scene 412-04-01, In time
    present Mar-Ell, MarEll
    used heir by Mar-Ell
    used heir by MarEll
    """
  app = App.new(world_of([story]))
  uses = screen(app, ["u"])
  expect uses.contains("2 uses with no source")
  expect uses.contains("412-03-18 Mar-Ell uses: Pip is the queen's son 412-04-01 MarEll uses")
  expect uses.contains("The letter from Oda to Mar-Ell doesn't arrive until 412-03-20.")
  expect type_into(app, ["u", down]).text().contains("MarEll never learns it")
  expect picker_rows(app, "") == ["(everyone)", "Mar-Ell", "MarEll", "Oda"]
}

test "an invisible character at the start of a word doesn't make a second person" {
  unseen = each("\u{200c}", "\u{200d}", "\u{fe0f}", "\u{34f}")
  story = """
    scene 412-03-10, The desk
    present Corvin
    witnessed heir
    sent heir by Corvin, to Old {unseen}Tam, arrives 412-03-12
    scene 412-03-20, The gate
    present {unseen}Corvin, Old Tam
    used heir by {unseen}Corvin
    used heir by Old Tam
    """
  expect screen(app_of(story), []).contains("Every use has a source")
  expect picker_rows(app_of(story), "") == ["(everyone)", "Corvin", "Old Tam"]
}

test "a name with a joiner in it is kept, and the picker finds it with or without" {
  name = "Cor\u{200c}vin"
  story = """
    scene 412-03-10, The desk
    present {name}
    witnessed heir
    scene 412-03-20, The gate
    present {name}
    used heir by {name}
    """
  app = app_of(story)
  expect app.known.world.cast == [Person(name)]
    and app.choices(each(name, "corvin")) == [Person(name)]
  expect screen(app_of(story), []).contains("Every use has a source")
}

test "a numbered name, and a title or a statement with a #, are shown as written" {
  story = heir + """
    fact cell, Cell # 9 is empty
    scene 412-03-14, Letter #2 # draft
    present Oda, Guard #2
    witnessed cell
    used cell by Guard #2
    """
  scene = type_into(App.new(world_of([story])), ["\r"]).text()
  expect scene.contains("Every use has a source") and scene.contains("Letter #2 # draft")
  expect scene.contains("Guard #2 uses: Cell # 9 is empty")
}

test "a slip is explained by the whisper that was missed" {
  expect screen(app_of(aside_at_feast), []).contains("2 uses with no source")
  (row, line, name) = each((0, 12, "Pip"), (1, 13, "Maren"))
  check_explanation(aside_at_feast, row, line, [
    "{name} never learns it, in any of these files.",
    "Corvin whispered it to Ysolde in The feast, at a.story:5.",
  ])
  opened = type_into(app_of(aside_at_feast), ["u", "\r", "\r", "\r"])
  expect ui.highlighted_text(opened).contains("Corvin whispers to Ysolde")
}

test "a slip is explained by what was seen while they were out of the room" {
  cellar = """
    scene 412-03-14, The cellar
    present Oda, Bo
    leaves Bo
    witnessed heir
    told heir by Oda
    enters Bo
    used heir by Bo
    told heir by Oda
    used heir by Bo
    """
  expect screen(app_of(cellar), []).contains(" 1 use with no source")
  check_explanation(cellar, 0, 8, [
    "Bo only learns it later in this scene.",
    "Bo was out of the room when it was witnessed in The cellar, at a.story:5.",
  ])
  expect screen(app_of(cellar), ["\r", end, "\r"])
    .contains("a.story:9 ◆ Oda witnessed it on 412-03-14 412-03-14 The cellar a.story · a.story:5")
}

test "a whisper with no source is marked as missed, but explains no slip" {
  rumor = """
    scene 412-03-14, A rumor
    present Oda, Bo, Cy
    told heir by Oda, to Bo, Bo
    used heir by Bo
    used heir by Cy
    """
  expect screen(app_of(rumor), []).contains("3 uses with no source")
  check_explanation(rumor, 0, 4, ["Oda never learns it, in any of these files."])
  check_explanation(rumor, 1, 5, [
    "Bo heard it in a whisper from Oda on 412-03-14, but Oda had no source.",
  ])
  check_explanation(rumor, 2, 6, ["Cy never learns it, in any of these files."])
  expect screen(app_of(rumor), ["\r", left]).contains("NO SOURCE MISSED Oda whispers to Bo: Pip")
}

test "a miss only explains a slip if the dates put it first" {
  (date, more) = each(
    ("412-03-15", List<Str>()),
    ("412-03-14", []),
    ("412-03-13", ["Oda whispered it to Cy in Aside, at a.story:8."]),
  )
  story = """
    scene 412-03-14, Early
    present Bo
    used heir by Bo
    scene {date}, Aside
    present Oda, Cy, Bo
    witnessed heir by Oda
    told heir by Oda, to Cy
    """
  expect screen(app_of(story), []).contains(" 1 use with no source")
  never_learns: List<Str> = ["Bo never learns it, in any of these files."]
  check_explanation(story, 0, 4, never_learns + more)
}

fn three_scenes(times: [Str; 3], telling: Str) -> Text {
  """
    scene 412-03-10{times[0]}, One
    present Oda
    witnessed heir
    scene 412-03-10{times[1]}, Two
    present Oda, Bo
    {telling}
    scene 412-03-10{times[2]}, Three
    present Bo
    used heir by Bo
    """
}

const in_doubt = "but Oda had no source, and the dates don't show that it came first."

test "someone who may have been told in time isn't said never to learn it" {
  (telling, how) = each(
    ("told heir by Oda", "heard it from Oda"),
    ("told heir by Oda, to Bo", "heard it in a whisper from Oda"),
  )
  story = three_scenes(["", "", ""], telling)
  expect screen(app_of(story), []).contains("2 uses with no source")
  check_explanation(story, 0, 7, [
    "Oda witnessed it on 412-03-10, but the dates don't show that it came first. Add times that do.",
  ])
  check_explanation(story, 1, 10, ["Bo {how} on 412-03-10, {in_doubt}"])
  expect screen(app_of(three_scenes([" 09:00", " 10:00", " 11:00"], telling)), [])
    .contains("Every use has a source")
}

test "someone who may have had a letter with no source in time isn't said never to learn it" {
  letter = "Bo read it in a letter from Oda that arrived"
  (ending, date, sentence) = each(
    ("arrives 412-03-10", "412-03-10", "{letter} on 412-03-10, {in_doubt}"),
    ("arrives 412-03-09", "412-03-10", "{letter} on 412-03-09, but Oda had no source."),
    ("arrives 412-03-11", "412-03-10", Text("Bo never learns it, in any of these files.")),
    ("takes 2 days", "412-03-10", "{letter} on 412-03-10, {in_doubt}"),
    ("takes 3 days", "412-03-10", Text("Bo never learns it, in any of these files.")),
    ("takes 3 days", "412-04-01", "{letter} 3 days after 412-03-08, {in_doubt}"),
  )
  story = """
    scene 412-03-08, The desk
    present Oda
    sent heir by Oda, to Bo, {ending}
    scene {date}, The gate
    present Bo
    used heir by Bo
    """
  expect screen(app_of(story), []).contains("2 uses with no source")
  check_explanation(story, 0, 4, ["Oda never learns it, in any of these files."])
  check_explanation(story, 1, 7, [sentence])
}

test "a letter with no source is in doubt at the very minute, or until its days have surely passed" {
  letter = "Bo read it in a letter from Oda that arrived"
  noon = "412-03-10 12:00"
  (ending, date, sentence) = each(
    ("arrives 412-03-10 11:59", noon, "{letter} on 412-03-10 11:59, but Oda had no source."),
    ("arrives 412-03-10 12:00", noon, "{letter} on 412-03-10 12:00, {in_doubt}"),
    ("arrives 412-03-10 12:01", noon, Text("Bo never learns it, in any of these files.")),
    ("takes 3 days", "412-04-03", "{letter} 3 days after 412-03-08, {in_doubt}"),
    ("takes 3 days", "412-04-04", "{letter} 3 days after 412-03-08, but Oda had no source."),
  )
  story = """
    scene 412-03-08, The desk
    present Oda
    sent heir by Oda, to Bo, {ending}
    scene {date}, The gate
    present Bo
    used heir by Bo
    """
  expect screen(app_of(story), []).contains("2 uses with no source")
  check_explanation(story, 0, 4, ["Oda never learns it, in any of these files."])
  check_explanation(story, 1, 7, [sentence])
}

test "near misses come before the missed line, and only they are cited on the fact's page" {
  story = """
    scene 412-03-01, The birth
    present Oda, Maren, Bo
    witnessed heir by Oda, Maren
    told heir by Oda, to Maren
    sent heir by Oda, to Bo, never arrives
    sent heir by Maren, to Bo, arrives 412-03-20
    scene 412-03-10, The gate
    present Bo
    used heir by Bo
    """
  on_the_road = "The letter from Maren to Bo doesn't arrive until 412-03-20."
  lost = "The letter from Oda to Bo never arrives."
  missed = "Oda whispered it to Maren in The birth, at a.story:5."
  expect screen(app_of(story), []).contains(" 1 use with no source")
  check_explanation(story, 0, 10, [on_the_road, lost, missed])
  birth = "412-03-01 The birth a.story ·"
  page = screen(app_of(story), ["u", "\r", "\r"])
  expect page.contains("Bo has no source")
  expect page.contains("╮ {on_the_road} {birth} a.story:7 {lost} {birth} a.story:6 {missed} ╰")
}

test "news with no source that surely came in time is given in place of any that may have" {
  story = three_scenes(["", "", ""], "told heir by Oda")
    .replace("present Bo\n", "present Bo, Cy\ntold heir by Cy\n")
  check_explanation(story, 2, 11, ["Bo heard it from Cy on 412-03-10, but Cy had no source."])
}

// Maren writes to Corvin on line 5. He uses the fact on each of the other dates, at lines 8, 11 and
// so on.
fn letter_story(sent: Str, ending: Str, used: [Str]) -> Text {
  desk = """
    scene {sent}, The desk
    present Maren
    witnessed heir
    sent heir by Maren, to Corvin, {ending}
    """
  desk + used.map(date => "\nscene {date}, The gate\npresent Corvin\nused heir by Corvin").join("")
}

const mid_month: List<Str> = ["412-03-14", "412-03-15 23:00", "412-03-16"]
const late_in_month = "412-03-28 06:00"

test "a letter arrives its days after its scene, and with no time of day" {
  date = each("412-03-10", "412-03-10 06:00")
  story = letter_story(date, "takes 5 days", mid_month)
  expect screen(app_of(story), []).contains("2 uses with no source")
  check_explanation(story, 0, 8, [
    "The letter from Maren to Corvin doesn't arrive until 412-03-15.",
  ])
  check_explanation(story, 1, 11, [
    "Corvin read it in a letter from Maren that arrived on 412-03-15,",
    `but the dates don't show that it came first. Write "arrives" for this letter, and add times that do.`,
  ])
  expect screen(app_of(story), [end, "\r", "\r"]).contains(
    "╮ ● Corvin read it in a letter from Maren that arrived on 412-03-15 "
      + "┊ {date} The desk ┊ a.story · a.story:5 "
      + "◆ Maren witnessed it on {date} {date} The desk a.story · a.story:4 ╰"
  )
  expect screen(app_of(story), ["\r"]).contains("Maren writes to Corvin (takes 5 days): Pip")
}

test "times alone aren't advised for a letter that takes days, since it can't be given one" {
  (ending, advice) = each(
    ("takes 5 days", `Write "arrives" for this letter, and add times that do.`),
    ("arrives 412-03-15", "Add times that do."),
  )
  (sent, used) = ("412-03-10 09:00", "412-03-15 23:59")
  check_explanation(letter_story(sent, ending, [used]), 0, 8, [
    "Corvin read it in a letter from Maren that arrived on 412-03-15,",
    "but the dates don't show that it came first. {advice}",
  ])
  mended = letter_story(sent, "arrives 412-03-15 18:00", [used])
  expect screen(app_of(mended), []).contains("Every use has a source")
}

// Does just what the explanation says, to a story whose news and use are both on 412-03-15.
fn follow_advice(story: Str, explanation: Str) -> Text {
  var mended = Text(story)
  if explanation.contains(`Write "arrives"`) {
    expect story.contains("takes")
    mended = mended.replace("takes 5 days", "arrives 412-03-15")
  }

  expect explanation.lower_ascii().contains("add times that do.")
  mended.lines()
    .map(line => {
      if line.ends_with("Desk") { return "{line[.."scene 412-03-15".size]} 00:00, Desk" }
      if line.ends_with("Gate") { return Text("scene 412-03-15 23:59, Gate") }
      if line.cut_text("arrives") is (start, some(_)) {
        "{start}arrives 412-03-15 00:01"
      } else {
        Text(line)
      }
    })
    .join("\n")
}

test "whatever news the dates leave in doubt, following the advice gives the use its source" {
  (day, news) = each(
    (15, "witnessed heir"),
    (15, "told heir by Maren"),
    (15, "told heir by Maren, to Corvin"),
    (15, "sent heir by Maren, to Corvin, arrives 412-03-15"),
    (10, "sent heir by Maren, to Corvin, arrives 412-03-15"),
    (10, "sent heir by Maren, to Corvin, arrives 412-03-15 12:00"),
    (10, "sent heir by Maren, to Corvin, takes 5 days"),
  )
  story = """
    scene 412-03-{day}{each("", " 12:00")}, Desk
    present Maren, Corvin
    witnessed heir by Maren
    {news}
    scene 412-03-15{each("", " 12:00")}, Gate
    present Corvin
    used heir by Corvin
    """
  mended = follow_advice(story, screen(app_of(story), ["u"]))
  expect screen(app_of(mended), []).contains("Every use has a source")
}

test "moving a scene moves its letter" {
  var app = app_of(letter_story("412-03-10", "takes 5 days", mid_month))
  app.replace_world(world_of([heir + letter_story("412-03-08", "takes 5 days", mid_month)]))
  expect type_into(app, []).text().contains("Every use has a source")
  app.replace_world(world_of([heir + letter_story("412-03-11", "takes 5 days", mid_month)]))
  expect type_into(app, []).text().contains("3 uses with no source")
}

test "a letter that takes days can overtake another, and be passed on" {
  story = """
    scene 412-03-10, The desk
    present Maren
    witnessed heir
    sent heir by Maren, to Corvin, arrives 412-03-16
    sent heir by Maren, to Corvin, takes 2 day
    scene 412-03-13, The road
    present Corvin
    sent heir by Corvin, to Oda, takes 1 days
    scene 412-03-20, The gate
    present Oda
    used heir by Oda
    """
  expect screen(app_of(story), []).contains("Every use has a source")
  expect screen(app_of(story), [end, "\r", "\r"]).contains(
    "╮ ● Oda read it in a letter from Corvin that arrived on 412-03-14 "
      + "┊ 412-03-13 The road ┊ a.story · a.story:9 "
      + "● Corvin read it in a letter from Maren that arrived on 412-03-12 "
      + "┊ 412-03-10 The desk ┊ a.story · a.story:6 "
      + "◆ Maren witnessed it on 412-03-10 412-03-10 The desk a.story · a.story:4 ╰"
  )
  expect screen(app_of(story), ["\r"]).contains("Maren writes to Corvin (takes 2 days)")
  expect screen(app_of(story), [down, "\r"]).contains("Corvin writes to Oda (takes 1 day)")
}

test "a letter that takes days needs a source too" {
  story = """
    scene 412-03-10, The desk
    present Maren
    sent heir by Maren, to Corvin, takes 2 days
    scene 412-03-13, The road
    present Corvin
    used heir by Corvin
    """
  uses = screen(app_of(story), ["u"])
  expect uses.contains("2 uses with no source")
    and uses.contains("412-03-10 Maren writes to Corvin (takes 2 days): Pip")
  check_explanation(story, 0, 4, ["Maren never learns it, in any of these files."])
  check_explanation(story, 1, 7, [
    "Corvin read it in a letter from Maren that arrived on 412-03-12, but Maren had no source.",
  ])
}

test "a letter isn't given a date that its month may not have" {
  check_explanation(letter_story(late_in_month, "takes 5 days", ["412-03-30"]), 0, 8, [
    "The letter from Maren to Corvin doesn't arrive until 5 days after 412-03-28.",
  ])
  check_explanation(letter_story(late_in_month, "takes 5 days", ["412-03-01"]), 0, 8, [
    "Later news reaches Corvin 5 days after 412-03-28.",
  ])
  expect screen(app_of(letter_story(late_in_month, "takes 5 days", ["412-04-06"])), [
    end,
    "\r",
    "\r",
  ]).contains("● Corvin read it in a letter from Maren that arrived 5 days after 412-03-28 ┊")
}

test "a slip is explained by the months' unknown lengths" {
  date = each("412-04-01", "412-04-05 12:00", "413-01-01")
  check_explanation(letter_story(late_in_month, "takes 5 days", [date]), 0, 8, [
    "The letter from Maren to Corvin arrives 5 days after 412-03-28,",
    `but the dates don't show how long the months are. Give its date with "arrives".`,
  ])
}

test "after a month's end, a letter is in time only if it would be in any calendar" {
  (date, more, is_in_time) = each(
    ("412-04-01", "", false),
    ("413-01-01", "", false),
    ("412-04-05 23:59", "", false),
    ("412-04-06", "", true),
    ("412-04-03", "scene 412-03-30, Eve", false),
    ("412-04-04", "scene 412-03-30, Eve", true),
    ("412-04-01", "scene 412-03-32, Eve", false),
    ("412-04-01", "scene 412-03-33, Eve", true),
    (
      "412-04-01",
      "scene 1-1-1, A\npresent Al\nwitnessed heir\nsent heir by Al, to Bo, arrives 412-03-33",
      true,
    ),
  )
  app = App.new(world_of([heir + letter_story(late_in_month, "takes 5 days", [date]), more]))
  expect type_into(app, [])
    .text()
    .contains(if is_in_time { "Every use has a source" } else { "1 use with no source" })
}

test "a new world keeps the filter, unless the character has gone" {
  var app = sample()
  app.choose(Person("Ysolde"))
  app.show_unsourced()
  app.open_selected_use()
  app.replace_world(world_of([salt_crown, low_water.replace("412-04-05,", "412-04-05 15:00,")]))
  mended = type_into(app, []).text()
  expect mended.contains("Ysolde has a source for every use.")
    and mended.contains("2 uses with no source")
  app.replace_world(world_of([""]))
  expect app.character is none and type_into(app, [escape]).text().contains("no scenes")
}

test "a reload keeps the selection's position, though a scene was added above it" {
  story = "scene 412-03-10, One\npresent Oda\nscene 412-03-12, Two\npresent Oda\n"
  var app = app_of(story), session = ui.Session.new((80, 24))
  session.send_keys(down)
  expect ui.highlighted_text(render(edit session, edit app)).contains("Two")
  app.replace_world(world_of([heir + story + "scene 412-03-01, Zero\npresent Oda"]))
  session.send_keys("\r")
  opened = render(edit session, edit app).text()
  expect opened.contains("412-03-10  One\n") and opened.contains("What Oda knows on entering")
}

test "an empty world says so" {
  expect type_into(App.new(world_of([""])), ["c", "\r", "\r"]).text().contains("no scenes")
}

test "no keys or clicks crash a screen of any size" (choices: List<u8>, columns: u8, rows: u8) {
  var app = sample(), session = ui.Session.new((Int(columns), Int(rows)))
  _ = render(edit session, edit app)
  for choice in choices.first_items(60) {
    events = session.active_events()
    session.send_event(events[choice % events.size])
    _ = render(edit session, edit app)
  }
}
