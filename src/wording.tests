// How a missing source is explained, in the list of uses and on the page that traces one.
import extra/term_ui as ui
import ./screen_helpers { app_of, aside_at_feast, check_explanation, end, left, screen, type_into }

test "a slip is explained by the whisper that was missed" {
  expect screen(app_of(aside_at_feast), []).contains("2 uses with no source")
  (row, line, name) = each((0, 12, "Pip"), (1, 13, "Maren"))
  check_explanation(aside_at_feast, row, line, [
    "{name} never learns it, in any of these files.",
    "Corvin whispered it to Ysolde in The feast, at a.story:5.",
  ])
  opened = type_into(app_of(aside_at_feast), ["u", "\r", "\r", "\r"])
  expect ui.highlighted_text(opened).contains("Corvin whispers to Ysolde")
}

test "a slip is explained by what was seen while they were out of the room" {
  cellar = """
    scene 412-03-14, The cellar
    present Oda, Bo
    leaves Bo
    witnessed heir
    told heir by Oda
    enters Bo
    used heir by Bo
    told heir by Oda
    used heir by Bo
    """
  expect screen(app_of(cellar), []).contains(" 1 use with no source")
  check_explanation(cellar, 0, 8, [
    "Bo only learns it later in this scene.",
    "Bo was out of the room when it was witnessed in The cellar, at a.story:5.",
  ])
  expect screen(app_of(cellar), ["\r", end, "\r"])
    .contains("a.story:9 ◆ Oda witnessed it on 412-03-14 412-03-14 The cellar a.story · a.story:5")
}

test "a whisper with no source is marked as missed, but explains no slip" {
  rumor = """
    scene 412-03-14, A rumor
    present Oda, Bo, Cy
    told heir by Oda, to Bo, Bo
    used heir by Bo
    used heir by Cy
    """
  expect screen(app_of(rumor), []).contains("3 uses with no source")
  check_explanation(rumor, 0, 4, ["Oda never learns it, in any of these files."])
  check_explanation(rumor, 1, 5, [
    "Bo heard it in a whisper from Oda on 412-03-14, but Oda had no source.",
  ])
  check_explanation(rumor, 2, 6, ["Cy never learns it, in any of these files."])
  expect screen(app_of(rumor), ["\r", left]).contains("NO SOURCE MISSED Oda whispers to Bo: Pip")
}

test "a miss only explains a slip if the dates put it first" {
  (date, more) = each(
    ("412-03-15", List<Str>()),
    ("412-03-14", []),
    ("412-03-13", ["Oda whispered it to Cy in Aside, at a.story:8."]),
  )
  story = """
    scene 412-03-14, Early
    present Bo
    used heir by Bo
    scene {date}, Aside
    present Oda, Cy, Bo
    witnessed heir by Oda
    told heir by Oda, to Cy
    """
  expect screen(app_of(story), []).contains(" 1 use with no source")
  never_learns: List<Str> = ["Bo never learns it, in any of these files."]
  check_explanation(story, 0, 4, never_learns + more)
}

test "near misses come before the missed line, and only they are cited on the fact's page" {
  story = """
    scene 412-03-01, The birth
    present Oda, Maren, Bo
    witnessed heir by Oda, Maren
    told heir by Oda, to Maren
    sent heir by Oda, to Bo, never arrives
    sent heir by Maren, to Bo, arrives 412-03-20
    scene 412-03-10, The gate
    present Bo
    used heir by Bo
    """
  on_the_road = "The letter from Maren to Bo doesn't arrive until 412-03-20."
  lost = "The letter from Oda to Bo never arrives."
  missed = "Oda whispered it to Maren in The birth, at a.story:5."
  expect screen(app_of(story), []).contains(" 1 use with no source")
  check_explanation(story, 0, 10, [on_the_road, lost, missed])
  birth = "412-03-01 The birth a.story ·"
  page = screen(app_of(story), ["u", "\r", "\r"])
  expect page.contains("Bo has no source")
  expect page.contains("╮ {on_the_road} {birth} a.story:7 {lost} {birth} a.story:6 {missed} ╰")
}

fn three_scenes(times: [Str; 3], telling: Str) -> Text {
  """
    scene 412-03-10{times[0]}, One
    present Oda
    witnessed heir
    scene 412-03-10{times[1]}, Two
    present Oda, Bo
    {telling}
    scene 412-03-10{times[2]}, Three
    present Bo
    used heir by Bo
    """
}

const in_doubt = "but Oda had no source, and the dates don't show that it came first."

test "someone who may have been told in time isn't said never to learn it" {
  (telling, how) = each(
    ("told heir by Oda", "heard it from Oda"),
    ("told heir by Oda, to Bo", "heard it in a whisper from Oda"),
  )
  story = three_scenes(["", "", ""], telling)
  expect screen(app_of(story), []).contains("2 uses with no source")
  check_explanation(story, 0, 7, [
    "Oda witnessed it on 412-03-10, but the dates don't show that it came first. Add times that do.",
  ])
  check_explanation(story, 1, 10, ["Bo {how} on 412-03-10, {in_doubt}"])
  expect screen(app_of(three_scenes([" 09:00", " 10:00", " 11:00"], telling)), [])
    .contains("Every use has a source")
}

test "someone who may have had a letter with no source in time isn't said never to learn it" {
  letter = "Bo read it in a letter from Oda that arrived"
  (ending, date, sentence) = each(
    ("arrives 412-03-10", "412-03-10", "{letter} on 412-03-10, {in_doubt}"),
    ("arrives 412-03-09", "412-03-10", "{letter} on 412-03-09, but Oda had no source."),
    ("arrives 412-03-11", "412-03-10", Text("Bo never learns it, in any of these files.")),
    ("takes 2 days", "412-03-10", "{letter} on 412-03-10, {in_doubt}"),
    ("takes 3 days", "412-03-10", Text("Bo never learns it, in any of these files.")),
    ("takes 3 days", "412-04-01", "{letter} 3 days after 412-03-08, {in_doubt}"),
  )
  story = """
    scene 412-03-08, The desk
    present Oda
    sent heir by Oda, to Bo, {ending}
    scene {date}, The gate
    present Bo
    used heir by Bo
    """
  expect screen(app_of(story), []).contains("2 uses with no source")
  check_explanation(story, 0, 4, ["Oda never learns it, in any of these files."])
  check_explanation(story, 1, 7, [sentence])
}

test "a letter with no source is in doubt at the very minute, or until its days have surely passed" {
  letter = "Bo read it in a letter from Oda that arrived"
  noon = "412-03-10 12:00"
  (ending, date, sentence) = each(
    ("arrives 412-03-10 11:59", noon, "{letter} on 412-03-10 11:59, but Oda had no source."),
    ("arrives 412-03-10 12:00", noon, "{letter} on 412-03-10 12:00, {in_doubt}"),
    ("arrives 412-03-10 12:01", noon, Text("Bo never learns it, in any of these files.")),
    ("takes 3 days", "412-04-03", "{letter} 3 days after 412-03-08, {in_doubt}"),
    ("takes 3 days", "412-04-04", "{letter} 3 days after 412-03-08, but Oda had no source."),
  )
  story = """
    scene 412-03-08, The desk
    present Oda
    sent heir by Oda, to Bo, {ending}
    scene {date}, The gate
    present Bo
    used heir by Bo
    """
  expect screen(app_of(story), []).contains("2 uses with no source")
  check_explanation(story, 0, 4, ["Oda never learns it, in any of these files."])
  check_explanation(story, 1, 7, [sentence])
}

test "news with no source that surely came in time is given in place of any that may have" {
  story = three_scenes(["", "", ""], "told heir by Oda")
    .replace("present Bo\n", "present Bo, Cy\ntold heir by Cy\n")
  check_explanation(story, 2, 11, ["Bo heard it from Cy on 412-03-10, but Cy had no source."])
}

// Does just what the explanation says, to a story whose news and use are both on 412-03-15.
fn follow_advice(story: Str, explanation: Str) -> Text {
  var mended = Text(story)
  if explanation.contains(`Write "arrives"`) {
    expect story.contains("takes")
    mended = mended.replace("takes 5 days", "arrives 412-03-15")
  }

  expect explanation.lower_ascii().contains("add times that do.")
  mended.lines()
    .map(line => {
      if line.ends_with("Desk") { return "{line[.."scene 412-03-15".size]} 00:00, Desk" }
      if line.ends_with("Gate") { return Text("scene 412-03-15 23:59, Gate") }
      if line.cut_text("arrives") is (start, some(_)) {
        "{start}arrives 412-03-15 00:01"
      } else {
        Text(line)
      }
    })
    .join("\n")
}

test "whatever news the dates leave in doubt, following the advice gives the use its source" {
  (day, news) = each(
    (15, "witnessed heir"),
    (15, "told heir by Maren"),
    (15, "told heir by Maren, to Corvin"),
    (15, "sent heir by Maren, to Corvin, arrives 412-03-15"),
    (10, "sent heir by Maren, to Corvin, arrives 412-03-15"),
    (10, "sent heir by Maren, to Corvin, arrives 412-03-15 12:00"),
    (10, "sent heir by Maren, to Corvin, takes 5 days"),
  )
  story = """
    scene 412-03-{day}{each("", " 12:00")}, Desk
    present Maren, Corvin
    witnessed heir by Maren
    {news}
    scene 412-03-15{each("", " 12:00")}, Gate
    present Corvin
    used heir by Corvin
    """
  mended = follow_advice(story, screen(app_of(story), ["u"]))
  expect screen(app_of(mended), []).contains("Every use has a source")
}
