// Why counting days by the files never makes a letter early in the real calendar.
part of rules

// Whether these days follow one another in some calendar. Its months and years may have any
// lengths, and begin at 0 or at 1, and it may have no year 0.
spec fn is_calendar(real: [Date]) -> Bool {
  every day in real { day.time is none } and every at in 1..real.size {
    (eve, day) = (real[at - 1], real[at])
    is_next_year = day.year == eve.year + 1 or (eve.year == -1 and day.year == 1)
    (day.year == eve.year and day.month == eve.month and day.day == eve.day + 1)
      or (day.year == eve.year and day.month == eve.month + 1 and 0 <= day.day <= 1)
      or (is_next_year and 0 <= day.month <= 1 and 0 <= day.day <= 1)
  }
}

// The harm: whatever the authors' calendar really is, a letter that takes days is never in time for
// a scene until they've all gone by. `sent` and `now` are the two scenes' places in that calendar.
pub proof fn no_letter_is_early(
  world: World,
  link: Point,
  point: Point,
  real: [Date],
  sent: Size,
  now: Size,
) {
  require is_calendar(real), is_in_time(world, link, point), sent < real.size, now < real.size
  require every date: Date {
    if is_written(world.scenes, date) {
      any day in real { is_day_of(day, date) }
    }
  }

  require is_day_of(real[sent], world.scenes[link.scene].date)
  require is_day_of(real[now], world.scenes[point.scene].date)
  claim if world.scenes[link.scene].events[link.step].act is :sent(_, _, :takes(count)) {
    now > sent + count
  }

  :sent(_, _, :takes(count)) = world.scenes[link.scene].events[link.step].act else return
  start = world.scenes[link.scene].date
  arrival = world.journeys.get((start, count)) else return
  prove every days: List<Date> {
    if lists_days(world.scenes, days) and are_counted(days, world.journeys) { now > sent + count }
  } by {
    if lists_days(world.scenes, days) and are_counted(days, world.journeys) {
      count_is_real(real, days, start, count, arrival, sent, now)
    }
  }
}

// Each further day that's written is shown to be at least one day later.
pub proof fn days_add_up(days: [Date], from: Size, middle: Size, to: Size) {
  require are_in_order(days), from <= middle <= to < days.size
  claim days_shown(days, from, to) >= days_shown(days, from, middle) + to - middle
  decreases to

  if middle < to { days_add_up(days, from, middle, to - 1) }
}

proof fn count_is_real(
  real: [Date],
  days: [Date],
  start: Date,
  count: Int,
  arrival: Date,
  sent: Size,
  now: Size,
) {
  require is_calendar(real), are_in_order(days), every day in days { real.has(day) }
  require sent < real.size, now < real.size, days.has(real[sent]), days.has(real[now])
  require is_day_of(real[sent], start), is_counted(days, start, count, arrival)
  require is_days_after(start, count, arrival), precedes(arrival, real[now])
  claim now > sent + count

  (from, to) = (days.find(real[sent]) else 0, days.find(real[now]) else 0)
  prove from <= to
  days_shown_are_real(real, days, from, to, sent, now)
}

proof fn days_shown_are_real(
  real: [Date],
  days: [Date],
  from: Size,
  to: Size,
  sent: Size,
  now: Size,
) {
  require is_calendar(real), are_in_order(days), every day in days { real.has(day) }
  require from <= to < days.size, real.get(sent) == days[from], real.get(now) == days[to]
  claim days_shown(days, from, to) <= now - sent
  decreases to

  if from == to {
    fewest_days_are_real(real, min(sent, now), max(sent, now))
  } else {
    before = real.find(days[to - 1]) else 0
    fewest_days_are_real(real, min(before, now), max(before, now))
    days_shown_are_real(real, days, from, to - 1, sent, before)
  }
}

proof fn fewest_days_are_real(real: [Date], from: Size, to: Size) {
  require is_calendar(real), from <= to < real.size
  claim fewest_days(real[from], real[to]) <= to - from
  claim from == to or precedes(real[from], real[to])
  decreases to

  if from < to { fewest_days_are_real(real, from, to - 1) }
}
