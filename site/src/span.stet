// Time is counted in whole hours, from midnight on the first day of the readings.

pub const hours_a_day = 24
pub const ms_an_hour = 3_600_000
pub const ms_a_day = hours_a_day * ms_an_hour

// The hours from `from` up to `until`, which is left out.
pub data Span { from: Int, until: Int } where from < until

pub fn Span.hours(self) -> Int { @until - @from }

pub fn Span.has(self, hour: Int) -> Bool { @from <= hour < @until }

pub fn Span.overlaps(self, other: Span) -> Bool {
  // Spans that only meet don't overlap, so an object can arrive in the hour that it left.
  claim result == (max(@from, other.from) < min(@until, other.until))

  @from < other.until and other.from < @until
}

// Returns the hours that are in both spans.
pub fn Span.shared_with(self, other: Span) -> Span? {
  claim every hour: Int {
    (result is some(shared) and shared.from <= hour < shared.until)
      == (@from <= hour < @until and other.from <= hour < other.until)
  }

  if not @overlaps(other) { return none }
  Span { from: max(@from, other.from), until: min(@until, other.until) }
}
