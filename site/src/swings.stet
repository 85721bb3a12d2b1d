// Finds the sudden swings in an object's record.
//
// A leap is a change of more than the material's limit within 24 measured hours, and it lasts for
// as long as each reading carries it further. The clock stops while nothing is measured, since
// there's no evidence that a change during a gap was gentle.
//
// A swing is a leap, or a chain of leaps that go the same way with at most 24 hours between them.
// There the clock never stops, so that a long silence can't make one swing of two.
import ./history { Stay }
import ./museum { Humidity }
import ./span { Span }
import ./splice { Felt }

part proofs/swings

const swing_window = 24
const longest_pause = 24

// One measured hour of a record.
pub data Sample { hour: Size, room: Size, humidity: Humidity }

// The positions of the two readings that a leap runs between.
data Leap { from: Size, to: Size }

// A leap, or a chain of them, by its first and last readings, which know their hours.
data Surge { start: Sample, end: Sample }

// A swing happens in one room while it's watched, across a move, or across a gap in the record.
pub type Cause = room | move | gap

pub data Swing { start: Sample, end: Sample, cause: Cause }

pub fn Swing.span(self) -> Span { Span { from: @start.hour, until: @end.hour + 1 } }

pub fn Swing.change(self) -> Int { @end.humidity - @start.humidity }

// `short_stays` are those with no hours, which the record can't show.
pub fn find_swings(record: [Felt], limit: Humidity, short_stays: [Stay] = []) -> List<Swing> {
  claim are_swings_of(result, record, limit, short_stays)

  // No object is charged with a change that its material allows, or twice with the same one.
  claim every swing in result {
    swing.start.hour < swing.end.hour and swing.change().abs() > limit
  }

  claim every i in 1..result.size { result[i - 1].end.hour <= result[i].start.hour }

  // No rise or fall is charged again for pausing, unless the pause is longer than a day.
  claim every i in 1..result.size {
    (result[i - 1].change() > 0) != (result[i].change() > 0)
      or result[i].start.hour - result[i - 1].end.hour > 24
  }

  // No silence or trip can hide a sudden change, however long it lasts.
  claim covers_sudden_changes(result, record, limit)

  find_chains(record, limit)
    .map(chain => swing_between(record, short_stays, chain.start, chain.end))
}

fn find_chains(record: [Felt], limit: Humidity) -> List<Surge> {
  claim any surges: List<Surge> {
    are_surges_of(surges, record, limit) and are_chains_of(result, surges, surges.size)
  }

  claim every chain in result { is_from(chain.start, record) and is_from(chain.end, record) }
  claim every chain in result { change_of(chain).abs() > limit }
  claim are_in_order(result)
  claim every i in 0..result.size { begins_chain(result, i) }
  claim cover_sudden_hours(result, record, limit)

  surges = find_surges(record, limit)
  var chains = List<Surge>()
  for i, surge in surges {
    invariant (i == 0) == chains.is_empty() and are_chains_of(chains, surges, i)
    invariant if chains.last() is some(chain) {
      chain.end == surges[i - 1].end and chain.is_rise() == surges[i - 1].is_rise()
    }

    if i > 0 and surge.resumes(surges[i - 1]) {
      chains[chains.size - 1].end = surge.end
    } else {
      chains.push(surge)
    }
  }

  proof chains_cover_as_much(surges, chains, record, limit)
  chains
}

fn find_surges(record: [Felt], limit: Humidity) -> List<Surge> {
  claim are_surges_of(result, record, limit)
  claim every surge in result { change_of(surge).abs() > limit }
  claim are_in_order(result) and resumptions_go_further(result)
  claim cover_sudden_hours(result, record, limit)

  samples = samples_of(record)
  leaps = find_leaps(samples.map(sample => sample.humidity), limit)
  proof leaps_cover_sudden_hours(record, samples, leaps, limit)
  leaps.map(leap => Surge { start: samples[leap.from], end: samples[leap.to] })
}

fn Surge.resumes(self, earlier: Surge) -> Bool {
  @is_rise() == earlier.is_rise() and @start.hour - earlier.end.hour <= longest_pause
}

fn Surge.is_rise(self) -> Bool { @start.humidity < @end.humidity }

fn samples_of(record: [Felt]) -> List<Sample> {
  claim result.map(sample => sample.humidity) == levels_of(record)
  claim are_samples_of(result, record)

  var samples = List<Sample>()
  for hour, felt in record {
    if felt is :measured(room, humidity) { samples.push(Sample { hour, room, humidity }) }
  }

  samples
}

// An hour of a trip may hide a room that the object was in, but a trip always has two rooms.
fn swing_between(record: [Felt], short_stays: [Stay], start: Sample, end: Sample) -> Swing {
  hours = record[start.hour..=end.hour]
  has_moved = hours.any(felt => felt is not :unplaced and felt.room() != start.room)
    or short_stays.any(stay => start.hour < stay.from <= end.hour and stay.room != start.room)
  has_gap = hours.any(felt => felt.humidity() is none)
  Swing { start, end, cause: if has_moved { :move } else if has_gap { :gap } else { :room } }
}

fn find_leaps(levels: [Humidity], limit: Humidity) -> List<Leap> {
  claim are_leaps_of(result, levels, limit)

  // Every leap begins with a sudden change, and no change is charged twice.
  claim every leap in result {
    any to in 0..=leap.to { is_sudden(levels, leap.from, to, limit) }
  }

  claim every leap in result { (levels[leap.to] - levels[leap.from]).abs() > limit }
  claim every i in 1..result.size { result[i - 1].to <= result[i].from }

  // No leap stops partway through an unbroken rise or fall, whose rest could be charged again.
  claim every leap in result { not carries_on(levels, leap.to - 1, leap.to) }

  // No sudden change goes unnoticed.
  claim every to in 0..levels.size {
    every from in 0..to {
      if is_sudden(levels, from, to, limit) {
        any leap in result { leap.from < to and from < leap.to }
      }
    }
  }

  var leaps = List<Leap>()
  for now in 0..levels.size {
    invariant every i, leap in leaps { is_first_leap(leap, levels, end_after(leaps, i), limit) }
    invariant every leap in leaps { leap.to < now }
    invariant every leap in leaps {
      leap.to + 1 == now or not carries_on(levels, leap.from, leap.to)
    }

    invariant is_calm(levels, end_after(leaps, leaps.size), now, limit)

    if leaps.last() is some(last) and goes_further(levels, last, now) {
      leaps[leaps.size - 1].to = now
      continue
    }

    earliest = max(leaps.last()?.to else 0, now - swing_window)
    if leap_start(levels, earliest, now, limit) is some(from) { leaps.push(Leap { from, to: now }) }
  }

  leaps
}

// Whether the reading at `now` comes straight after a leap, and carries it further.
fn goes_further(levels: [Humidity], leap: Leap, now: Size) -> Bool {
  (start, end) = (levels[leap.from], levels[leap.to])
  now == leap.to + 1 and (start < end < levels[now] or start > end > levels[now])
}

// Returns the latest reading since `earliest` that's more than the limit from the one at `now`.
fn leap_start(levels: [Humidity], earliest: Size, now: Size, limit: Humidity) -> Size? {
  for at in reverse earliest..now {
    if (levels[now] - levels[at]).abs() > limit { return at }
  }

  none
}

// The rest of this file states the rule for the claims. It shares no code with the search.

// The swings are the record's leaps, joined, and name their causes truly.
pub spec fn are_swings_of(
  swings: [Swing],
  record: [Felt],
  limit: Int,
  short_stays: [Stay],
) -> Bool {
  (every swing in swings { is_from(swing.start, record) and is_from(swing.end, record) })
    and (any surges: List<Surge> {
      are_surges_of(surges, record, limit)
        and are_chains_of(swings.map(surge_of), surges, surges.size)
    })
    and every swing in swings {
      swing.cause == cause_between(record, short_stays, swing.start, swing.end)
    }
}

// A record has just one list of swings, so the rule leaves no choice of how many to count.
pub proof fn swings_are_settled(
  one: [Swing],
  other: [Swing],
  record: [Felt],
  limit: Int,
  short_stays: [Stay],
) {
  require are_swings_of(one, record, limit, short_stays)
    and are_swings_of(other, record, limit, short_stays)

  claim one == other

  prove every these: List<Surge> {
    every those: List<Surge> {
      if are_surges_of(these, record, limit) and are_surges_of(those, record, limit) {
        these == those
      }
    }
  } by {
    leaps_are_settled(
      these.map(surge => leap_of(surge, record)),
      those.map(surge => leap_of(surge, record)),
      levels_of(record),
      limit,
    )
  }
}

spec fn surge_of(swing: Swing) -> Surge { Surge { start: swing.start, end: swing.end } }

// The surges run between the record's own readings, and follow the rule for the series of all
// those readings.
spec fn are_surges_of(surges: [Surge], record: [Felt], limit: Int) -> Bool {
  (every surge in surges { is_from(surge.start, record) and is_from(surge.end, record) })
    and are_leaps_of(surges.map(surge => leap_of(surge, record)), levels_of(record), limit)
}

// Among the first `count` surges, each chain runs from one that begins a chain to the one before
// the next such, or to the last.
spec fn are_chains_of(chains: [Surge], surges: [Surge], count: Size) -> Bool {
  firsts = range_list(0, count).filter(at => begins_chain(surges, at))
  chains.size == firsts.size and every i, chain in chains {
    chain.start == surges[firsts[i]].start
      and chain.end == surges[(firsts.get(i + 1) else count) - 1].end
  }
}

spec fn begins_chain(surges: [Surge], at: Int) -> Bool {
  not (0 < at < surges.size
    and (change_of(surges[at - 1]) > 0) == (change_of(surges[at]) > 0)
    and surges[at].start.hour - surges[at - 1].end.hour <= 24)
}

spec fn change_of(surge: Surge) -> Int { surge.end.humidity - surge.start.humidity }

spec fn levels_of(record: [Felt]) -> [Humidity] { record.filter_map(felt => felt.humidity()) }

// How many hours were measured before this one, which is its position in the series of readings.
spec fn position_of(record: [Felt], hour: Size) -> Size {
  record[..min(hour, record.size)].count(felt => felt is :measured(_, _))
}

pub spec fn is_from(sample: Sample, record: [Felt]) -> Bool {
  sample.hour < record.size and record[sample.hour] == :measured(sample.room, sample.humidity)
}

spec fn leap_of(surge: Surge, record: [Felt]) -> Leap {
  Leap { from: position_of(record, surge.start.hour), to: position_of(record, surge.end.hour) }
}

spec fn cause_between(record: [Felt], short_stays: [Stay], start: Sample, end: Sample) -> Cause {
  has_moved = any hour in start.hour..=end.hour {
    record.get(hour) is some(:traveling)
      or (record.get(hour) is some(:measured(room, _) | :silent(room)) and room != start.room)
  }

  has_popped_out = any stay in short_stays {
    start.hour < stay.from <= end.hour and stay.room != start.room
  }

  has_gap = any hour in start.hour..=end.hour { record.get(hour) is not some(:measured(_, _)) }
  if has_moved or has_popped_out { :move } else if has_gap { :gap } else { :room }
}

pub spec fn covers_sudden_changes(swings: [Swing], record: [Felt], limit: Int) -> Bool {
  every to in 0..record.size {
    every from in 0..to {
      if is_sudden_in(record, from, to, limit) {
        any swing in swings { swing.start.hour < to and from < swing.end.hour }
      }
    }
  }
}

pub spec fn is_sudden_in(record: [Felt], from: Int, to: Int, limit: Int) -> Bool {
  0 <= from < to < record.size
    and record[from] is :measured(_, before)
    and record[to] is :measured(_, after)
    and (after - before).abs() > limit
    and record[from..to].count(felt => felt is :measured(_, _)) <= 24
}

spec fn is_sudden(levels: [Humidity], from: Int, to: Int, limit: Int) -> Bool {
  0 <= from < to < levels.size and to - from <= 24 and (levels[to] - levels[from]).abs() > limit
}

// Whether there's no sudden change among the readings from `since` up to `until`.
spec fn is_calm(levels: [Humidity], since: Int, until: Int, limit: Int) -> Bool {
  every to in since..until {
    every from in since..to { not is_sudden(levels, from, to, limit) }
  }
}

spec fn rises(levels: [Humidity], from: Int, to: Int) -> Bool {
  0 <= from < to < levels.size and levels[from] < levels[to]
}

spec fn falls(levels: [Humidity], from: Int, to: Int) -> Bool {
  0 <= from < to < levels.size and levels[from] > levels[to]
}

// Whether the reading after `at` goes on the way that the humidity has gone since `from`.
spec fn carries_on(levels: [Humidity], from: Int, at: Int) -> Bool {
  (rises(levels, from, at) and rises(levels, at, at + 1))
    or (falls(levels, from, at) and falls(levels, at, at + 1))
}

// The first leap after `since` is noticed at the first reading that completes a sudden change. It
// starts at the latest reading from which that change is sudden, and each later one carries it on.
spec fn is_first_leap(leap: Leap, levels: [Humidity], since: Int, limit: Int) -> Bool {
  any noticed in leap.from..=leap.to {
    since <= leap.from
      and is_calm(levels, since, noticed, limit)
      and is_sudden(levels, leap.from, noticed, limit)
      and (every later in leap.from + 1..noticed { not is_sudden(levels, later, noticed, limit) })
      and (every at in noticed..leap.to { carries_on(levels, leap.from, at) })
  }
}

// Where the search goes on from, after this many leaps.
spec fn end_after(leaps: [Leap], count: Int) -> Int {
  if 0 < count <= leaps.size { leaps[count - 1].to } else { 0 }
}

// Each leap is the first since the one before, none stops early, and there's none after the last.
spec fn are_leaps_of(leaps: [Leap], levels: [Humidity], limit: Int) -> Bool {
  (every i, leap in leaps { is_first_leap(leap, levels, end_after(leaps, i), limit) })
    and (every leap in leaps { not carries_on(levels, leap.from, leap.to) })
    and is_calm(levels, end_after(leaps, leaps.size), levels.size, limit)
}
