// Time is counted in whole hours, from midnight on the first day of the readings.

pub const hours_a_day = 24

// The hours from `from` up to `until`, which is left out.
pub data Span { from: Int, until: Int } where from < until

pub fn Span.hours(self) -> Int { @until - @from }

pub fn Span.has(self, hour: Int) -> Bool { @from <= hour < @until }

pub fn Span.overlaps(self, other: Span) -> Bool { @from < other.until and other.from < @until }

// Returns the hours that are in both spans.
pub fn Span.shared_with(self, other: Span) -> Span? {
  if not @overlaps(other) { return none }
  Span { from: max(@from, other.from), until: min(@until, other.until) }
}
