// Letters that take days, as the screens show and explain them.
import ./app { App }
import ./helpers { heir, world_of }
import ./screen_helpers { app_of, check_explanation, down, end, screen, type_into }

// Maren writes to Corvin on line 5. He uses the fact on each of the other dates, at lines 8, 11 and
// so on.
fn letter_story(sent: Str, ending: Str, used: [Str]) -> Text {
  desk = """
    scene {sent}, The desk
    present Maren
    witnessed heir
    sent heir by Maren, to Corvin, {ending}
    """
  desk + used.map(date => "\nscene {date}, The gate\npresent Corvin\nused heir by Corvin").join("")
}

const mid_month: List<Str> = ["412-03-14", "412-03-15 23:00", "412-03-16"]
const late_in_month = "412-03-28 06:00"

test "a letter arrives its days after its scene, and with no time of day" {
  date = each("412-03-10", "412-03-10 06:00")
  story = letter_story(date, "takes 5 days", mid_month)
  expect screen(app_of(story), []).contains("2 uses with no source")
  check_explanation(story, 0, 8, [
    "The letter from Maren to Corvin doesn't arrive until 412-03-15.",
  ])
  check_explanation(story, 1, 11, [
    "Corvin read it in a letter from Maren that arrived on 412-03-15,",
    `but the dates don't show that it came first. Write "arrives" for this letter, and add times that do.`,
  ])
  expect screen(app_of(story), [end, "\r", "\r"]).contains(
    "╮ ● Corvin read it in a letter from Maren that arrived on 412-03-15 "
      + "┊ {date} The desk ┊ a.story · a.story:5 "
      + "◆ Maren witnessed it on {date} {date} The desk a.story · a.story:4 ╰"
  )
  expect screen(app_of(story), ["\r"]).contains("Maren writes to Corvin (takes 5 days): Pip")
}

test "times alone aren't advised for a letter that takes days, since it can't be given one" {
  (ending, advice) = each(
    ("takes 5 days", `Write "arrives" for this letter, and add times that do.`),
    ("arrives 412-03-15", "Add times that do."),
  )
  (sent, used) = ("412-03-10 09:00", "412-03-15 23:59")
  check_explanation(letter_story(sent, ending, [used]), 0, 8, [
    "Corvin read it in a letter from Maren that arrived on 412-03-15,",
    "but the dates don't show that it came first. {advice}",
  ])
  mended = letter_story(sent, "arrives 412-03-15 18:00", [used])
  expect screen(app_of(mended), []).contains("Every use has a source")
}

test "moving a scene moves its letter" {
  var app = app_of(letter_story("412-03-10", "takes 5 days", mid_month))
  app.replace_world(world_of([heir + letter_story("412-03-08", "takes 5 days", mid_month)]))
  expect type_into(app, []).text().contains("Every use has a source")
  app.replace_world(world_of([heir + letter_story("412-03-11", "takes 5 days", mid_month)]))
  expect type_into(app, []).text().contains("3 uses with no source")
}

test "a letter that takes days can overtake another, and be passed on" {
  story = """
    scene 412-03-10, The desk
    present Maren
    witnessed heir
    sent heir by Maren, to Corvin, arrives 412-03-16
    sent heir by Maren, to Corvin, takes 2 day
    scene 412-03-13, The road
    present Corvin
    sent heir by Corvin, to Oda, takes 1 days
    scene 412-03-20, The gate
    present Oda
    used heir by Oda
    """
  expect screen(app_of(story), []).contains("Every use has a source")
  expect screen(app_of(story), [end, "\r", "\r"]).contains(
    "╮ ● Oda read it in a letter from Corvin that arrived on 412-03-14 "
      + "┊ 412-03-13 The road ┊ a.story · a.story:9 "
      + "● Corvin read it in a letter from Maren that arrived on 412-03-12 "
      + "┊ 412-03-10 The desk ┊ a.story · a.story:6 "
      + "◆ Maren witnessed it on 412-03-10 412-03-10 The desk a.story · a.story:4 ╰"
  )
  expect screen(app_of(story), ["\r"]).contains("Maren writes to Corvin (takes 2 days)")
  expect screen(app_of(story), [down, "\r"]).contains("Corvin writes to Oda (takes 1 day)")
}

test "a letter that takes days needs a source too" {
  story = """
    scene 412-03-10, The desk
    present Maren
    sent heir by Maren, to Corvin, takes 2 days
    scene 412-03-13, The road
    present Corvin
    used heir by Corvin
    """
  uses = screen(app_of(story), ["u"])
  expect uses.contains("2 uses with no source")
    and uses.contains("412-03-10 Maren writes to Corvin (takes 2 days): Pip")
  check_explanation(story, 0, 4, ["Maren never learns it, in any of these files."])
  check_explanation(story, 1, 7, [
    "Corvin read it in a letter from Maren that arrived on 412-03-12, but Maren had no source.",
  ])
}

test "a letter isn't given a date that its month may not have" {
  check_explanation(letter_story(late_in_month, "takes 5 days", ["412-03-30"]), 0, 8, [
    "The letter from Maren to Corvin doesn't arrive until 5 days after 412-03-28.",
  ])
  check_explanation(letter_story(late_in_month, "takes 5 days", ["412-03-01"]), 0, 8, [
    "Later news reaches Corvin 5 days after 412-03-28.",
  ])
  expect screen(app_of(letter_story(late_in_month, "takes 5 days", ["412-04-06"])), [
    end,
    "\r",
    "\r",
  ]).contains("● Corvin read it in a letter from Maren that arrived 5 days after 412-03-28 ┊")
}

test "a slip is explained by the months' unknown lengths" {
  date = each("412-04-01", "412-04-05 12:00", "413-01-01")
  check_explanation(letter_story(late_in_month, "takes 5 days", [date]), 0, 8, [
    "The letter from Maren to Corvin arrives 5 days after 412-03-28,",
    `but the dates don't show how long the months are. Give its date with "arrives".`,
  ])
}

test "after a month's end, a letter is in time only if it would be in any calendar" {
  (date, more, is_in_time) = each(
    ("412-04-01", "", false),
    ("413-01-01", "", false),
    ("412-04-05 23:59", "", false),
    ("412-04-06", "", true),
    ("412-04-03", "scene 412-03-30, Eve", false),
    ("412-04-04", "scene 412-03-30, Eve", true),
    ("412-04-01", "scene 412-03-32, Eve", false),
    ("412-04-01", "scene 412-03-33, Eve", true),
    (
      "412-04-01",
      "scene 1-1-1, A\npresent Al\nwitnessed heir\nsent heir by Al, to Bo, arrives 412-03-33",
      true,
    ),
  )
  app = App.new(world_of([heir + letter_story(late_in_month, "takes 5 days", [date]), more]))
  expect type_into(app, [])
    .text()
    .contains(if is_in_time { "Every use has a source" } else { "1 use with no source" })
}
