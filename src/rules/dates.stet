// Which of two dates comes first, and when a scene is over.
part of rules

const last_minute = 23 * 60 + 59

pub spec fn precedes(a: Date, b: Date) -> Bool {
  if a.year != b.year { return a.year < b.year }
  if a.month != b.month { return a.month < b.month }
  if a.day != b.day { return a.day < b.day }
  a.time is some(first) and b.time is some(second) and first < second
}

// Whether the last minute that `a` may stand for comes before that of `b`.
pub spec fn ends_sooner(a: Date, b: Date) -> Bool {
  if a.year != b.year { return a.year < b.year }
  if a.month != b.month { return a.month < b.month }
  if a.day != b.day { return a.day < b.day }
  (a.time else last_minute) < (b.time else last_minute)
}

// A scene is over by its own date, and by the time that any letter from it arrives. This says
// whether `end` is the soonest of those.
pub spec fn is_end_of_scene(end: Date, date: Date, events: [Event]) -> Bool {
  (end == date or any event in events {
    event.act is :sent(_, _, :arrives(arrives)) and arrives == end
  })
    and not ends_sooner(date, end)
    and every event in events {
      if event.act is :sent(_, _, :arrives(arrives)) { not ends_sooner(arrives, end) }
    }
}
