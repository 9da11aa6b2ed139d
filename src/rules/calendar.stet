// How a letter's days are counted, in a calendar that the files only partly show.
part of rules

pub spec fn is_day_of(day: Date, date: Date) -> Bool {
  day.year == date.year and day.month == date.month and day.day == date.day and day.time is none
}

// Whether these are days with no times, in order, and with none repeated.
pub spec fn are_in_order(days: [Date]) -> Bool {
  every j in 0..days.size {
    days[j].time is none and every i in 0..j { precedes(days[i], days[j]) }
  }
}

// Whether a scene or a letter's "arrives" has this date.
pub spec fn is_written(scenes: [Scene], date: Date) -> Bool {
  any scene in scenes {
    scene.date == date or any event in scene.events {
      event.act is :sent(_, _, :arrives(arrives)) and arrives == date
    }
  }
}

// Whether these are just the days that are written in the scenes, in order.
pub spec fn lists_days(scenes: [Scene], days: [Date]) -> Bool {
  are_in_order(days)
    and (every day in days {
      any date: Date { is_written(scenes, date) and is_day_of(day, date) }
    })
    and every date: Date {
      if is_written(scenes, date) {
        any day in days { is_day_of(day, date) }
      }
    }
}

// The fewest days that there can be from `a` to `b`. The month and year of `a` may end with it,
// those in between may have one day each, and there may be no year 0.
pub spec fn fewest_days(a: Date, b: Date) -> Int {
  if a.year == b.year and a.month == b.month { return b.day - a.day }
  if a.year == b.year { return b.month - a.month - 1 + max(b.day, 1) }
  years = b.year - a.year - (if a.year < 0 < b.year { 2 } else { 1 })
  years + max(b.month - 1, 0) + max(b.day, 1)
}

// The same from one written day to another, given all those in between.
pub spec fn days_shown(days: [Date], from: Size, to: Size) -> Int {
  decreases to

  if to <= from or to >= days.size { return 0 }
  days_shown(days, from, to - 1) + fewest_days(days[to - 1], days[to])
}

// Whether `arrival` is before just those days that are shown to be more than `count` after `sent`.
pub spec fn is_counted(days: [Date], sent: Date, count: Int, arrival: Date) -> Bool {
  every to in 0..days.size {
    every from in 0..to + 1 {
      if is_day_of(days[from], sent) {
        precedes(arrival, days[to]) == (days_shown(days, from, to) > count)
      }
    }
  }
}

// Whether `date` shows that the month of `sent` goes on for `count` more days.
pub spec fn shows_room(date: Date, sent: Date, count: Int) -> Bool {
  date.year == sent.year and date.month == sent.month and date.day >= sent.day + count
}

// Whether `arrival` stays in the month of `sent`, if one of these days shows that there's room.
pub spec fn keeps_to_month(days: [Date], sent: Date, count: Int, arrival: Date) -> Bool {
  every day in days {
    if shows_room(day, sent, count) { arrival.year == sent.year and arrival.month == sent.month }
  }
}

// Whether `arrival` has no time, and is `count` days after `sent` or else in a later month. It may
// also be the last day that can be written, which is before no scene.
pub spec fn is_days_after(sent: Date, count: Int, arrival: Date) -> Bool {
  most = Int.max_value()
  arrival.time is none
    and not precedes(arrival, sent)
    and if arrival.year == sent.year and arrival.month == sent.month {
      arrival.day == sent.day + count
        or (arrival.year == most
          and arrival.month == most
          and arrival.day == most
          and arrival.day < sent.day + count)
    }
}

// Whether every letter that takes days has an arrival, which is counted from its own scene.
pub spec fn has_journeys(scenes: [Scene], journeys: Journeys) -> Bool {
  every scene in scenes {
    every event in scene.events {
      if event.act is :sent(_, _, :takes(count)) {
        journeys.get((scene.date, count)) is some(arrival)
          and is_days_after(scene.date, count, arrival)
      }
    }
  }
}

// Whether those arrivals are all counted by these days.
pub spec fn are_counted(days: [Date], journeys: Journeys) -> Bool {
  every (sent, count), arrival in journeys {
    is_counted(days, sent, count, arrival) and keeps_to_month(days, sent, count, arrival)
  }
}
