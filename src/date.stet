// Dates in the story's own calendar. Its months and days can run as high as the authors like, so
// dates are only compared here. calendar.stet counts days, as far as the files allow.

const minutes_in_day = 24 * 60

pub type MinuteOfDay = Int where 0 <= it < minutes_in_day

// A date with no time stands for some unknown time on that day.
pub data Date { year: Int, month: Int, day: Int, time: MinuteOfDay? = none }

// Whether this is certain to come before `other`. Two dates can each fail to come before the other.
pub fn Date.is_before(self, other: Date) -> Bool { @latest() < other.earliest() }

pub fn Date.is_in_month_of(self, other: Date) -> Bool {
  @year == other.year and @month == other.month
}

// A key that sorts dates by the first minute that they may stand for.
pub fn Date.earliest(self) -> (Int, Int, Int, Int) { (@year, @month, @day, @time else 0) }

// A key that sorts dates by the last minute that they may stand for.
pub fn Date.latest(self) -> (Int, Int, Int, Int) {
  (@year, @month, @day, @time else minutes_in_day - 1)
}

pub Date is Shown {
  fn text(self) -> Text {
    day = "{@year}-{@month.zero_pad(2)}-{@day.zero_pad(2)}"
    time = @time else return day
    "{day} {(time / 60).zero_pad(2)}:{(time % 60).zero_pad(2)}"
  }
}

// Reads a date such as "412-03-14", "412-03-14 09:30" or "-20-1-1".
pub fn parse(text: Str) -> Date? {
  (day_text, time_text) = text.cut(' ')
  [year, month, day] = day_text.trim_prefix("-").split('-').list() else return none
  sign = if day_text.starts_with("-") { -1 } else { 1 }
  date = Date { year: sign * (try number(year)), month: try number(month), day: try number(day) }
  time = time_text else return date
  Date { ..date, time: try parse_time(time) }
}

// Reads a time such as "09:30" or "9:30".
pub fn parse_time(text: Str) -> MinuteOfDay? {
  (hour_text, some(minute_text)) = text.cut(':') else return none
  hour = try number(hour_text)
  minute = try number(minute_text)
  if hour >= 24 or minute >= 60 or minute_text.size != 2 { return none }
  MinuteOfDay.of(hour * 60 + minute)
}

fn number(text: Str) -> Int? { Int.of(try text.parse_digits(10)) }
