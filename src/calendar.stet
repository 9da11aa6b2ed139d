// Counts days in a calendar that isn't declared. All that's known of it is that the dates in the
// files exist, so a month is at least as long as they show, and may be any amount longer.
import ./date { Date }

// How long a letter may take.
pub type Days = Int where 1 <= it <= 99

// The days that the files give, in order, each once and with no time.
pub type Calendar { pub readonly days: List<Date> }

// No date can be written that's later than this.
const last_day = Date { year: Int.max_value(), month: Int.max_value(), day: Int.max_value() }

pub fn Calendar.new(dates: [Date]) -> Calendar {
  var days = dates.map(date => Date { ..date, time: none })
  days.sort_by(day => day.earliest())
  days.dedup()
  Calendar { days }
}

// The latest date that may be `count` days after `start`. It's the very date if every month and
// year is as short as it can be, and so it's certain if it's in the same month as `start`.
pub fn Calendar.latest_after(self, start: Date, count: Days) -> Date {
  var day = Date { ..start, time: none }
  var next = @days.partition_point(known => not day.is_before(known))
  for _ in 0..count {
    if day == last_day { break }
    goal = @days.get(next) else last_day
    day = step(day, goal)
    if day == goal { next += 1 }
  }

  day
}

// The next day that there has to be, if `goal` is the next that the files give. A calendar may
// count from 0 or from 1, so it only has to have a 0 where `goal` does.
fn step(from: Date, goal: Date) -> Date {
  if from.is_in_month_of(goal) { return Date { ..from, day: from.day + 1 } }
  var year = from.year, month = min(goal.month, 1)
  if year == goal.year {
    month = from.month + 1
  } else {
    year += if year == -1 and goal.year != 0 { 2 } else { 1 }
    if year < goal.year { return Date { year, month: 1, day: 1 } }
  }

  Date { year, month, day: if month < goal.month { 1 } else { min(goal.day, 1) } }
}
