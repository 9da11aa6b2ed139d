import random

fn date_of(text: Str) -> Date { date.parse(text) else panic("not a date") }

// The latest that `count` days after `start` may be, if the files also have the other dates.
fn after(start: Str, count: Days, others: [Str]) -> Text {
  dates = others.map(text => date_of(text)) + [date_of(start)]
  "{Calendar.new(dates).latest_after(date_of(start), count)}"
}

test "days are counted within a month that's shown to be long enough" {
  expect after(each("412-3-10", "412-3-10 6:00"), 5, [each("412-3-15 9:00", "412-3-16")])
    == "412-03-15"
  expect after("412-3-28", 5, ["412-4-1", "412-3-40", "412-3-30", "412-3-30"]) == "412-03-33"
  expect after("412-3-1", 99, ["412-3-100"]) == "412-03-100"
}

test "a month that isn't shown to be long enough may end with the last day that's given for it" {
  expect after("412-3-28", 5, ["412-4-20"]) == "412-04-05"
  expect after("412-3-28", 5, ["412-4-20", "412-3-30"]) == "412-04-03"
  expect after("412-3-28", 5, ["412-4-20", "411-3-40", "412-2-40"]) == "412-04-05"
  expect after("412-12-28", 5, ["412-13-2", "413-1-9"]) == "413-01-03"
}

test "a month or a year with no dates has at least a day" {
  expect after("412-3-28", 3, ["412-9-1"]) == "412-06-01"
  expect after("412-3-28", 4, ["415-2-9"]) == "415-02-01"
  expect after("412-3-28", 2, []) == "414-01-01"
}

test "a day, month or year 0 is only counted if a date has it" {
  expect after("412-3-28", 2, ["412-4-9", "412-4-0"]) == "412-04-01"
  expect after("412-3-28", 3, ["413-1-9", "413-0-2"]) == "413-01-01"
  expect after("-1-3-28", 2, ["1-1-9"]) == "1-01-02"
  expect after("-1-3-28", 2, ["1-1-9", "0-1-1"]) == "1-01-01"
}

test "the largest dates don't overflow" {
  most = Int.max_value()
  expect after("1-1-{most}", 2, ["1-2-9"]) == "1-02-02"
  expect after("1-{most}-{most}", 1, []) == "2-01-01"
  expect after("{most}-{most}-{most - 1}", 99, []) == "{most}-{most}-{most}"
  expect after("-{most}-1-1", 1, ["{most}-1-1"]) == "-{most - 1}-01-01"
}

// Every day of a made-up calendar, with months and years of uneven lengths.
fn random_days(edit rng: random.Rng) -> List<Date> {
  (first_month, first_day, has_year_0) = (rng.below(2), rng.below(2), rng.below(2) == 0)
  var days = List<Date>()
  for year in -3..4 {
    if year == 0 and not has_year_0 { continue }
    for month in first_month..first_month + 1 + rng.below(4) {
      for day in first_day..first_day + 1 + rng.below(9) { days.push(Date { year, month, day }) }
    }
  }

  days
}

test "no letter is early in the authors' own calendar, whatever that is" (seed: u32) {
  var rng = random.new(seed)
  days = random_days(edit rng)
  written = rng.sample(days, 1 + rng.below(days.size))
  (partial, whole) = (Calendar.new(written), Calendar.new(days))
  for sent, start in days {
    if not written.has(start) { continue }
    count = 1 + rng.below(if rng.below(4) == 0 { 99 } else { 9 })
    latest = partial.latest_after(start, count)
    for now, day in days {
      if written.has(day) and latest.is_before(day) { expect sent + count < now }
    }

    // Nor is any late, once every day has been written.
    if days.get(sent + count) is some(arrives) {
      expect whole.latest_after(start, count) == arrives
    }
  }
}
