// Converts between the dates that people read and write and the records' hours. A text is read as a
// `Time`, and `Calendar.hour_of` turns that into one of the hours. Times have no zone.
import time
import ./span { Span, hours_a_day, ms_a_day, ms_an_hour }

// A time as it's written, in milliseconds since 1970.
pub type Time = Int

// The records' hour 0 is midnight on their first day.
pub data Calendar { first_day: time.Date }

// Reads a time such as "2026-10-12 14:35". A date alone is its midnight.
pub fn parse_time(text: Str) -> Time? {
  spaced = text.replace("T", " ")
  (day, clock) = spaced.cut(' ')
  date = try time.Date.parse(day)
  time_of_day = try time.TimeOfDay.parse(clock else "00:00")
  Int(date.day_number()) * ms_a_day + time_of_day.ms_since_midnight()
}

pub fn parse_time_on_the_hour(text: Str) -> Time? {
  written = try parse_time(text)
  if written % ms_an_hour == 0 { written } else { none }
}

pub fn Calendar.hour_of(self, written: Time) -> Int {
  // A time that's on the hour is that hour, and any other counts as the next.
  claim 0 <= (@first_day.day_number() * 24 + result) * 3_600_000 - written < 3_600_000

  written.ceil_div(ms_an_hour) - Int(@first_day.day_number()) * hours_a_day
}

// Dates end with the year 9999.
pub fn Calendar.has_date(self, hour: Int) -> Bool {
  @first_day.plus_days(hour.floor_div(hours_a_day)) is not none
}

pub fn Calendar.date(self, hour: Int) -> time.Date {
  @first_day.plus_days(hour.floor_div(hours_a_day)) else panic("every hour came from a date")
}

// As in "12 Oct".
pub fn Calendar.day(self, hour: Int) -> Text {
  date = @date(hour)
  "{date.day} {time.month_names[date.month - 1].first_bytes(3)}"
}

// As in "12 Oct 2026".
pub fn Calendar.full_day(self, hour: Int) -> Text { "{@day(hour)} {@date(hour).year}" }

// As in "12 Oct 2026 14:00".
pub fn Calendar.moment(self, hour: Int) -> Text { "{@full_day(hour)} {clock_time(hour)}" }

// As in "12 Oct – 18 Oct 2026".
pub fn Calendar.days(self, span: Span) -> Text {
  (first, last) = (@date(span.from), @date(span.until - 1))
  ending = "{@day(span.until - 1)} {last.year}"
  if first == last { return ending }
  year = if first.year == last.year { "" } else { " {first.year}" }
  "{@day(span.from)}{year} – {ending}"
}

pub fn clock_time(hour: Int) -> Text { "{hour.floor_mod(hours_a_day).zero_pad(2)}:00" }

// As in "2026-10-12 14:00", which `parse_time` reads.
pub fn Calendar.timestamp(self, hour: Int) -> Text { "{@date(hour)} {clock_time(hour)}" }
