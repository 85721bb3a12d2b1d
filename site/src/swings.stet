// Finds the sudden swings in an object's record.
//
// A swing is a change of more than the material's limit within 24 measured hours, and it lasts for
// as long as each reading carries it further. The clock stops while nothing is measured, since
// there's no evidence that a change during a gap was gentle.
import ./museum { Humidity }
import ./span { Span }
import ./splice { Felt }

const swing_window = 24

// One measured hour of a record.
pub data Sample { hour: Size, room: Size, humidity: Humidity }

// The positions of the two readings that a swing runs between.
data Leap { from: Size, to: Size }

// A swing happens in one room while it's watched, across a move, or across a gap in the record.
pub type Cause = room | move | gap

pub data Swing { start: Sample, end: Sample, cause: Cause }

pub fn Swing.span(self) -> Span { Span { from: @start.hour, until: @end.hour + 1 } }

pub fn Swing.change(self) -> Int { @end.humidity - @start.humidity }

pub fn find_swings(record: [Felt], limit: Humidity) -> List<Swing> {
  samples = samples_of(record)
  leaps = find_leaps(samples.map(sample => sample.humidity), limit)
  leaps.map(leap => swing_through(samples[leap.from..=leap.to]))
}

fn samples_of(record: [Felt]) -> List<Sample> {
  var samples = List<Sample>()
  for hour, felt in record {
    if felt is :measured(room, humidity) { samples.push(Sample { hour, room, humidity }) }
  }

  samples
}

fn swing_through(samples: [Sample]) -> Swing {
  (start, end) = (samples[0], samples[samples.size - 1])
  has_moved = samples.any(sample => sample.room != start.room)
  has_gap = end.hour - start.hour >= samples.size
  Swing { start, end, cause: if has_moved { :move } else if has_gap { :gap } else { :room } }
}

spec fn is_sudden(levels: [Humidity], from: Int, to: Int, limit: Int) -> Bool {
  0 <= from < to < levels.size and to - from <= 24 and (levels[to] - levels[from]).abs() > limit
}

// Whether there's no sudden change among the readings from `since` up to `until`.
spec fn is_calm(levels: [Humidity], since: Int, until: Int, limit: Int) -> Bool {
  every to in since..until {
    every from in since..to { not is_sudden(levels, from, to, limit) }
  }
}

spec fn rises(levels: [Humidity], from: Int, to: Int) -> Bool {
  0 <= from < to < levels.size and levels[from] < levels[to]
}

spec fn falls(levels: [Humidity], from: Int, to: Int) -> Bool {
  0 <= from < to < levels.size and levels[from] > levels[to]
}

// Whether the reading after `at` goes on the way that the humidity has gone since `from`.
spec fn carries_on(levels: [Humidity], from: Int, at: Int) -> Bool {
  (rises(levels, from, at) and rises(levels, at, at + 1))
    or (falls(levels, from, at) and falls(levels, at, at + 1))
}

// The first swing after `since` is noticed at the first reading that completes a sudden change. It
// starts at the latest reading from which that change is sudden, and each later one carries it on.
spec fn is_first_leap(leap: Leap, levels: [Humidity], since: Int, limit: Int) -> Bool {
  any noticed in leap.from..=leap.to {
    since <= leap.from
      and is_calm(levels, since, noticed, limit)
      and is_sudden(levels, leap.from, noticed, limit)
      and (every later in leap.from + 1..noticed { not is_sudden(levels, later, noticed, limit) })
      and (every at in noticed..leap.to { carries_on(levels, leap.from, at) })
  }
}

// Where the search goes on from, after this many swings.
spec fn end_after(leaps: [Leap], count: Int) -> Int {
  if 0 < count <= leaps.size { leaps[count - 1].to } else { 0 }
}

// Each swing is the first since the one before, none stops early, and there's none after the last.
spec fn are_leaps_of(leaps: [Leap], levels: [Humidity], limit: Int) -> Bool {
  (every i, leap in leaps { is_first_leap(leap, levels, end_after(leaps, i), limit) })
    and (every leap in leaps { not carries_on(levels, leap.from, leap.to) })
    and is_calm(levels, end_after(leaps, leaps.size), levels.size, limit)
}

fn find_leaps(levels: [Humidity], limit: Humidity) -> List<Leap> {
  claim are_leaps_of(result, levels, limit)

  // Every swing begins with a sudden change, and no change is charged twice.
  claim every leap in result {
    any to in 0..=leap.to { is_sudden(levels, leap.from, to, limit) }
  }

  claim every leap in result { (levels[leap.to] - levels[leap.from]).abs() > limit }
  claim every i in 1..result.size { result[i - 1].to <= result[i].from }

  // No swing stops partway through an unbroken rise or fall, whose rest could be charged again.
  claim every leap in result { not carries_on(levels, leap.to - 1, leap.to) }

  // No sudden change goes unnoticed.
  claim every to in 0..levels.size {
    every from in 0..to {
      if is_sudden(levels, from, to, limit) {
        any leap in result { leap.from < to and from < leap.to }
      }
    }
  }

  var leaps = List<Leap>()
  for now in 0..levels.size {
    invariant every i, leap in leaps { is_first_leap(leap, levels, end_after(leaps, i), limit) }
    invariant every leap in leaps { leap.to < now }
    invariant every leap in leaps {
      leap.to + 1 == now or not carries_on(levels, leap.from, leap.to)
    }

    invariant is_calm(levels, end_after(leaps, leaps.size), now, limit)

    if leaps.last() is some(last) and goes_further(levels, last, now) {
      leaps[leaps.size - 1].to = now
      continue
    }

    earliest = max(leaps.last()?.to else 0, now - swing_window)
    if swing_start(levels, earliest, now, limit) is some(from) {
      leaps.push(Leap { from, to: now })
    }
  }

  leaps
}

// Whether the reading at `now` comes straight after a swing, and carries it further.
fn goes_further(levels: [Humidity], leap: Leap, now: Size) -> Bool {
  (start, end) = (levels[leap.from], levels[leap.to])
  now == leap.to + 1 and (start < end < levels[now] or start > end > levels[now])
}

// Returns the latest reading since `earliest` that's more than the limit from the one at `now`.
fn swing_start(levels: [Humidity], earliest: Size, now: Size, limit: Humidity) -> Size? {
  for at in reverse earliest..now {
    if (levels[now] - levels[at]).abs() > limit { return at }
  }

  none
}

// A series of readings has just one list of swings, so the claims leave no choice of count.
pub proof fn leaps_are_settled(one: [Leap], other: [Leap], levels: [Humidity], limit: Int) {
  require are_leaps_of(one, levels, limit) and are_leaps_of(other, levels, limit)

  claim one == other

  first_leaps_agree(one, other, levels, limit, min(one.size, other.size))
}

proof fn first_leaps_agree(one: [Leap], other: [Leap], levels: [Humidity], limit: Int, count: Int) {
  require are_leaps_of(one, levels, limit) and are_leaps_of(other, levels, limit)
  require 0 <= count <= min(one.size, other.size)

  claim every i in 0..count { one[i] == other[i] }

  if count > 0 { first_leaps_agree(one, other, levels, limit, count - 1) }
}
