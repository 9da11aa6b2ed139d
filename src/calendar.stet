// Counts days in a calendar that isn't declared. All that's known of it is that the dates in the
// files exist, so a month is at least as long as they show, and may be any amount longer.
import ./date { Date }
import ./rules { days_shown, fewest_days, is_day_of, precedes }

// How long a letter may take.
pub type Days = Int where 1 <= it <= 99

// The days that the files give, in order, each once and with no time.
pub type Calendar { pub readonly days: List<Date> }
  claim rules.are_in_order(@days)

// No date can be written that's later than this.
const last_day = Date { year: Int.max_value(), month: Int.max_value(), day: Int.max_value() }

pub fn Calendar.new(dates: [Date]) -> Calendar {
  claim every day in result.days {
    any date in dates { is_day_of(day, date) }
  }

  claim every date in dates {
    any day in result.days { is_day_of(day, date) }
  }

  var days = dates.map(date => Date { ..date, time: none })
  days.sort_by(day => day.earliest())
  days.dedup()
  Calendar { days }
}

// The latest date that may be `count` days after `start`. It's the very date if every month and
// year is as short as it can be, and so it's certain if it's in the same month as `start`.
pub fn Calendar.latest_after(self, start: Date, count: Days) -> Date {
  claim rules.is_days_after(start, count, result)
  claim rules.is_counted(@days, start, count, result)
  claim rules.keeps_to_month(@days, start, count, result)

  var day = Date { ..start, time: none }
  var next = @days.partition_point(known => not day.is_before(known))
  spec first = next  // If the files give `start`, it's just before this.
  for done in 0..count {
    invariant rules.is_days_after(start, done, day) and first <= next <= @days.size
    invariant every at in 0..@days.size { precedes(day, @days[at]) == (at >= next) }
    invariant if first > 0 and is_day_of(@days[first - 1], start) {
      days_shown(@days, first - 1, next - 1) <= done
        and if next < @days.size {
          days_shown(@days, first - 1, next) == done + fewest_days(day, @days[next])
        }
    }

    if day == last_day { break }
    day = step(day, @days.get(next) else last_day)
    if next < @days.size and day == @days[next] { next += 1 }
  }

  prove every to in 0..@days.size {
    if 0 < first <= to + 1 and is_day_of(@days[first - 1], start) {
      (to >= next) == (days_shown(@days, first - 1, to) > count)
    }
  } by {
    if 0 < first <= to + 1 and to < next { rules.days_add_up(@days, first - 1, to, next - 1) }
  }

  day
}

// The next day that there has to be, if `goal` is the next that the files give. A calendar may
// count from 0 or from 1, so it only has to have a 0 where `goal` does.
fn step(from: Date, goal: Date) -> Date {
  proved require from.time is none, goal.time is none, precedes(from, goal)
  claim result.time is none and precedes(from, result) and not precedes(goal, result)
  claim fewest_days(result, goal) == fewest_days(from, goal) - 1

  if from.is_in_month_of(goal) { return Date { ..from, day: from.day + 1 } }
  var year = from.year, month = min(goal.month, 1)
  if year == goal.year {
    month = from.month + 1
  } else {
    year += if year == -1 and goal.year != 0 { 2 } else { 1 }
    if year < goal.year { return Date { year, month: 1, day: 1 } }
  }

  Date { year, month, day: if month < goal.month { 1 } else { min(goal.day, 1) } }
}
