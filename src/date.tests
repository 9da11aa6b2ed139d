fn is_before(first: Str, second: Str) -> Bool {
  (parse(first) else panic("not a date")).is_before(parse(second) else panic("not a date"))
}

test "dates compare as numbers, in any calendar" {
  expect is_before("99-12-30", "100-1-1") and is_before("412-9-40", "412-13-1")
  expect is_before("-20-1-1", "-3-1-1") and is_before("-3-1-1", "-3-1-2")
  expect is_before("412-3-14 9:59", "412-3-14 10:00") and is_before("412-3-14 23:59", "412-3-15")
  expect not is_before("100-1-1", "99-12-30")
}

test "a day with no time is neither before nor after anything else on that day" {
  other = each("412-3-14", "412-3-14 00:00", "412-3-14 12:00", "412-3-14 23:59")
  expect not is_before("412-3-14", other) and not is_before(other, "412-3-14")
}

test "what isn't a date is refused" {
  text = each(
    "",
    "412",
    "412-3",
    "412-3-14-1",
    "--4-3-14",
    "412-+3-14",
    "412-3-x",
    "412-3-14 9",
    "412-3-14 9:5",
    "412-3-14 24:00",
    "412-3-14 9:60",
    "412-3-14 9:30 pm",
    "9223372036854775808-1-1",
  )
  expect parse(text) is none
}

test "a date reads back as it's shown" (year: i32, month: u8, day: u8, time: MinuteOfDay?) {
  date = Date { year, month, day, time }
  expect parse("{date}") == date
}
