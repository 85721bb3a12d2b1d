// Finds the sudden swings in an object's record.
//
// A leap is a change of more than the material's limit within 24 measured hours, and it lasts for
// as long as each reading carries it further. The clock stops while nothing is measured, since
// there's no evidence that a change during a gap was gentle.
//
// A swing is a leap, or several that are joined because they go the same way with at most 24 hours
// between them. There the clock never stops, so that a long silence can't make one swing of two.
//
// So the work has four stages:
// 1. `find_leaps` finds the leaps in the series of readings, from which unknown hours are left out.
// 2. `find_dated_leaps` gives them their hours back.
// 3. `find_joined_leaps` joins those that belong to one swing.
// 4. `find_swings` gives each its cause.
import ./history { Stay }
import ./museum { Humidity }
import ./span { Span }
import ./splice { Felt }

part proofs/swings

const swing_window = 24
const longest_pause = 24

// One measured hour of a record.
pub data Sample { hour: Size, room: Size, humidity: Humidity }

// A leap, by the positions of its first and last readings in the series.
data Leap { from: Size, to: Size }

// A leap, or several that are joined, by its first and last readings, which know their hours.
data DatedLeap { start: Sample, end: Sample }

// A swing happens in one room while it's watched, across a move, or across a gap in the record.
pub type Cause = room | move | gap

pub data Swing { start: Sample, end: Sample, cause: Cause }

pub fn Swing.span(self) -> Span { Span { from: @start.hour, until: @end.hour + 1 } }

pub fn Swing.change(self) -> Int { @end.humidity - @start.humidity }

// `short_stays` are those with no hours, which the record can't show.
pub fn find_swings(record: [Felt], limit: Humidity, short_stays: [Stay] = []) -> List<Swing> {
  claim are_swings_of(result, record, limit, short_stays)

  // No object is charged with a change that its material allows, or twice with the same one.
  claim every swing in result {
    swing.start.hour < swing.end.hour and swing.change().abs() > limit
  }

  claim every i in 1..result.size { result[i - 1].end.hour <= result[i].start.hour }

  // No rise or fall is charged again for pausing, unless the pause is longer than a day.
  claim every i in 1..result.size {
    (result[i - 1].change() > 0) != (result[i].change() > 0)
      or result[i].start.hour - result[i - 1].end.hour > 24
  }

  // No silence or trip can hide a sudden change, however long it lasts.
  claim covers_sudden_changes(result, record, limit)

  find_joined_leaps(record, limit)
    .map(whole => swing_between(record, short_stays, whole.start, whole.end))
}

fn find_joined_leaps(record: [Felt], limit: Humidity) -> List<DatedLeap> {
  claim any leaps: List<DatedLeap> {
    are_dated_leaps_of(leaps, record, limit) and are_joined_from(result, leaps, leaps.size)
  }

  claim every whole in result { is_from(whole.start, record) and is_from(whole.end, record) }
  claim every whole in result { change_of(whole).abs() > limit }
  claim are_in_order(result)
  claim every i in 0..result.size { begins_swing(result, i) }
  claim cover_sudden_hours(result, record, limit)

  leaps = find_dated_leaps(record, limit)
  var joined = List<DatedLeap>()
  for i, leap in leaps {
    invariant (i == 0) == joined.is_empty() and are_joined_from(joined, leaps, i)
    invariant if joined.last() is some(whole) {
      whole.end == leaps[i - 1].end and whole.is_rise() == leaps[i - 1].is_rise()
    }

    if i > 0 and leap.resumes(leaps[i - 1]) {
      joined[joined.size - 1].end = leap.end
    } else {
      joined.push(leap)
    }
  }

  proof joining_covers_as_much(leaps, joined, record, limit)
  joined
}

fn find_dated_leaps(record: [Felt], limit: Humidity) -> List<DatedLeap> {
  claim are_dated_leaps_of(result, record, limit)
  claim every leap in result { change_of(leap).abs() > limit }
  claim are_in_order(result) and resumptions_go_further(result)
  claim cover_sudden_hours(result, record, limit)

  samples = samples_of(record)
  leaps = find_leaps(samples.map(sample => sample.humidity), limit)
  proof leaps_cover_sudden_hours(record, samples, leaps, limit)
  leaps.map(leap => DatedLeap { start: samples[leap.from], end: samples[leap.to] })
}

fn DatedLeap.resumes(self, earlier: DatedLeap) -> Bool {
  @is_rise() == earlier.is_rise() and @start.hour - earlier.end.hour <= longest_pause
}

fn DatedLeap.is_rise(self) -> Bool { @start.humidity < @end.humidity }

fn samples_of(record: [Felt]) -> List<Sample> {
  claim result.map(sample => sample.humidity) == levels_of(record)
  claim are_samples_of(result, record)

  var samples = List<Sample>()
  for hour, felt in record {
    if felt is :measured(room, humidity) { samples.push(Sample { hour, room, humidity }) }
  }

  samples
}

// An hour of a trip may hide a room that the object was in, but a trip always has two rooms.
fn swing_between(record: [Felt], short_stays: [Stay], start: Sample, end: Sample) -> Swing {
  hours = record[start.hour..=end.hour]
  has_moved = hours.any(felt => felt is not :unplaced and felt.room() != start.room)
    or short_stays.any(stay => start.hour < stay.from <= end.hour and stay.room != start.room)
  has_gap = hours.any(felt => felt.humidity() is none)
  Swing { start, end, cause: if has_moved { :move } else if has_gap { :gap } else { :room } }
}

fn find_leaps(levels: [Humidity], limit: Humidity) -> List<Leap> {
  claim are_leaps_of(result, levels, limit)

  // Every leap begins with a sudden change, and no change is charged twice.
  claim every leap in result {
    any to in 0..=leap.to { is_sudden(levels, leap.from, to, limit) }
  }

  claim every leap in result { (levels[leap.to] - levels[leap.from]).abs() > limit }
  claim every i in 1..result.size { result[i - 1].to <= result[i].from }

  // No leap stops partway through an unbroken rise or fall, whose rest could be charged again.
  claim every leap in result { not carries_on(levels, leap.to - 1, leap.to) }

  // No sudden change goes unnoticed.
  claim every to in 0..levels.size {
    every from in 0..to {
      if is_sudden(levels, from, to, limit) {
        any leap in result { leap.from < to and from < leap.to }
      }
    }
  }

  var leaps = List<Leap>()
  for now in 0..levels.size {
    invariant every i, leap in leaps { is_first_leap(leap, levels, end_after(leaps, i), limit) }
    invariant every leap in leaps { leap.to < now }
    invariant every leap in leaps {
      leap.to + 1 == now or not carries_on(levels, leap.from, leap.to)
    }

    invariant is_calm(levels, end_after(leaps, leaps.size), now, limit)

    if leaps.last() is some(last) and goes_further(levels, last, now) {
      leaps[leaps.size - 1].to = now
      continue
    }

    earliest = max(leaps.last()?.to else 0, now - swing_window)
    if leap_start(levels, earliest, now, limit) is some(from) { leaps.push(Leap { from, to: now }) }
  }

  leaps
}

// Whether the reading at `now` comes straight after a leap, and carries it further.
fn goes_further(levels: [Humidity], leap: Leap, now: Size) -> Bool {
  (start, end) = (levels[leap.from], levels[leap.to])
  now == leap.to + 1 and (start < end < levels[now] or start > end > levels[now])
}

// Returns the latest reading since `earliest` that's more than the limit from the one at `now`.
fn leap_start(levels: [Humidity], earliest: Size, now: Size, limit: Humidity) -> Size? {
  for at in reverse earliest..now {
    if (levels[now] - levels[at]).abs() > limit { return at }
  }

  none
}

// The rest of this file states the rule for the claims. It shares no code with the search.

// The swings are the record's leaps, joined, and name their causes truly.
pub spec fn are_swings_of(
  swings: [Swing],
  record: [Felt],
  limit: Int,
  short_stays: [Stay],
) -> Bool {
  (every swing in swings { is_from(swing.start, record) and is_from(swing.end, record) })
    and (any leaps: List<DatedLeap> {
      are_dated_leaps_of(leaps, record, limit)
        and are_joined_from(swings.map(ends_of), leaps, leaps.size)
    })
    and every swing in swings {
      swing.cause == cause_between(record, short_stays, swing.start, swing.end)
    }
}

// A record has just one list of swings, so the rule leaves no choice of how many to count.
pub proof fn swings_are_settled(
  one: [Swing],
  other: [Swing],
  record: [Felt],
  limit: Int,
  short_stays: [Stay],
) {
  require are_swings_of(one, record, limit, short_stays)
    and are_swings_of(other, record, limit, short_stays)

  claim one == other

  prove every these: List<DatedLeap> {
    every those: List<DatedLeap> {
      if are_dated_leaps_of(these, record, limit) and are_dated_leaps_of(those, record, limit) {
        these == those
      }
    }
  } by {
    leaps_are_settled(
      these.map(leap => leap_of(leap, record)),
      those.map(leap => leap_of(leap, record)),
      levels_of(record),
      limit,
    )
  }
}

spec fn ends_of(swing: Swing) -> DatedLeap { DatedLeap { start: swing.start, end: swing.end } }

// The leaps run between the record's own readings, and follow the rule for the series of all
// those readings.
spec fn are_dated_leaps_of(leaps: [DatedLeap], record: [Felt], limit: Int) -> Bool {
  (every leap in leaps { is_from(leap.start, record) and is_from(leap.end, record) })
    and are_leaps_of(leaps.map(leap => leap_of(leap, record)), levels_of(record), limit)
}

// Among the first `count` leaps, each of `joined` runs from one that begins a swing to the one
// before the next such, or to the last.
spec fn are_joined_from(joined: [DatedLeap], leaps: [DatedLeap], count: Size) -> Bool {
  firsts = range_list(0, count).filter(at => begins_swing(leaps, at))
  joined.size == firsts.size and every i, whole in joined {
    whole.start == leaps[firsts[i]].start
      and whole.end == leaps[(firsts.get(i + 1) else count) - 1].end
  }
}

spec fn begins_swing(leaps: [DatedLeap], at: Int) -> Bool {
  not (0 < at < leaps.size
    and (change_of(leaps[at - 1]) > 0) == (change_of(leaps[at]) > 0)
    and leaps[at].start.hour - leaps[at - 1].end.hour <= 24)
}

spec fn change_of(leap: DatedLeap) -> Int { leap.end.humidity - leap.start.humidity }

spec fn levels_of(record: [Felt]) -> [Humidity] { record.filter_map(felt => felt.humidity()) }

// How many hours were measured before this one, which is its position in the series of readings.
spec fn position_of(record: [Felt], hour: Size) -> Size {
  record[..min(hour, record.size)].count(felt => felt is :measured(_, _))
}

pub spec fn is_from(sample: Sample, record: [Felt]) -> Bool {
  sample.hour < record.size and record[sample.hour] == :measured(sample.room, sample.humidity)
}

spec fn leap_of(leap: DatedLeap, record: [Felt]) -> Leap {
  Leap { from: position_of(record, leap.start.hour), to: position_of(record, leap.end.hour) }
}

spec fn cause_between(record: [Felt], short_stays: [Stay], start: Sample, end: Sample) -> Cause {
  has_moved = any hour in start.hour..=end.hour {
    record.get(hour) is some(:traveling)
      or (record.get(hour) is some(:measured(room, _) | :silent(room)) and room != start.room)
  }

  has_popped_out = any stay in short_stays {
    start.hour < stay.from <= end.hour and stay.room != start.room
  }

  has_gap = any hour in start.hour..=end.hour { record.get(hour) is not some(:measured(_, _)) }
  if has_moved or has_popped_out { :move } else if has_gap { :gap } else { :room }
}

pub spec fn covers_sudden_changes(swings: [Swing], record: [Felt], limit: Int) -> Bool {
  every to in 0..record.size {
    every from in 0..to {
      if is_sudden_in(record, from, to, limit) {
        any swing in swings { swing.start.hour < to and from < swing.end.hour }
      }
    }
  }
}

pub spec fn is_sudden_in(record: [Felt], from: Int, to: Int, limit: Int) -> Bool {
  0 <= from < to < record.size
    and record[from] is :measured(_, before)
    and record[to] is :measured(_, after)
    and (after - before).abs() > limit
    and record[from..to].count(felt => felt is :measured(_, _)) <= 24
}

spec fn is_sudden(levels: [Humidity], from: Int, to: Int, limit: Int) -> Bool {
  0 <= from < to < levels.size and to - from <= 24 and (levels[to] - levels[from]).abs() > limit
}

// Whether there's no sudden change among the readings from `since` up to `until`.
spec fn is_calm(levels: [Humidity], since: Int, until: Int, limit: Int) -> Bool {
  every to in since..until {
    every from in since..to { not is_sudden(levels, from, to, limit) }
  }
}

spec fn rises(levels: [Humidity], from: Int, to: Int) -> Bool {
  0 <= from < to < levels.size and levels[from] < levels[to]
}

spec fn falls(levels: [Humidity], from: Int, to: Int) -> Bool {
  0 <= from < to < levels.size and levels[from] > levels[to]
}

// Whether the reading after `at` goes on the way that the humidity has gone since `from`.
spec fn carries_on(levels: [Humidity], from: Int, at: Int) -> Bool {
  (rises(levels, from, at) and rises(levels, at, at + 1))
    or (falls(levels, from, at) and falls(levels, at, at + 1))
}

// The first leap after `since` is noticed at the first reading that completes a sudden change. It
// starts at the latest reading from which that change is sudden, and each later one carries it on.
spec fn is_first_leap(leap: Leap, levels: [Humidity], since: Int, limit: Int) -> Bool {
  any noticed in leap.from..=leap.to {
    since <= leap.from
      and is_calm(levels, since, noticed, limit)
      and is_sudden(levels, leap.from, noticed, limit)
      and (every later in leap.from + 1..noticed { not is_sudden(levels, later, noticed, limit) })
      and (every at in noticed..leap.to { carries_on(levels, leap.from, at) })
  }
}

// Where the search goes on from, after this many leaps.
spec fn end_after(leaps: [Leap], count: Int) -> Int {
  if 0 < count <= leaps.size { leaps[count - 1].to } else { 0 }
}

// Each leap is the first since the one before, none stops early, and there's none after the last.
spec fn are_leaps_of(leaps: [Leap], levels: [Humidity], limit: Int) -> Bool {
  (every i, leap in leaps { is_first_leap(leap, levels, end_after(leaps, i), limit) })
    and (every leap in leaps { not carries_on(levels, leap.from, leap.to) })
    and is_calm(levels, end_after(leaps, leaps.size), levels.size, limit)
}
