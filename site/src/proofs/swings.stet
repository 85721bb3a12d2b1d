part of swings

// The samples are all of the record's measured hours, in order.
spec fn are_samples_of(samples: [Sample], record: [Felt]) -> Bool {
  (every i, sample in samples {
    is_from(sample, record) and position_of(record, sample.hour) == i
  })
    and (every j in 0..samples.size {
      every i in 0..j { samples[j].hour - samples[i].hour >= j - i }
    })
    and every hour, felt in record {
      if felt is :measured(_, _) {
        position_of(record, hour) < samples.size and samples[position_of(record, hour)].hour == hour
      }
    }
}

spec fn are_in_order(leaps: [DatedLeap]) -> Bool {
  (every leap in leaps { leap.start.hour < leap.end.hour })
    and every i in 1..leaps.size { leaps[i - 1].end.hour <= leaps[i].start.hour }
}

// A short pause gives back no more than the limit, or that would be a leap of its own, and the
// next leap gains more than the limit. That's why joining can't make a swing too small.
spec fn resumptions_go_further(leaps: [DatedLeap]) -> Bool {
  every i in 1..leaps.size {
    begins_swing(leaps, i)
      or (change_of(leaps[i]) > 0) == (leaps[i].end.humidity > leaps[i - 1].end.humidity)
  }
}

spec fn lie_within(leaps: [DatedLeap], joined: [DatedLeap]) -> Bool {
  every leap in leaps {
    any whole in joined {
      whole.start.hour <= leap.start.hour and leap.end.hour <= whole.end.hour
    }
  }
}

spec fn cover_sudden_hours(leaps: [DatedLeap], record: [Felt], limit: Int) -> Bool {
  every to in 0..record.size {
    every from in 0..to {
      if is_sudden_in(record, from, to, limit) {
        any leap in leaps { leap.start.hour < to and from < leap.end.hour }
      }
    }
  }
}

proof fn joining_covers_as_much(
  leaps: [DatedLeap],
  joined: [DatedLeap],
  record: [Felt],
  limit: Int,
) {
  require cover_sudden_hours(leaps, record, limit) and lie_within(leaps, joined)

  claim cover_sudden_hours(joined, record, limit)
}

// A sudden change between two hours is also one between their positions in the series.
proof fn leaps_cover_sudden_hours(record: [Felt], samples: [Sample], leaps: [Leap], limit: Int) {
  require are_samples_of(samples, record)
  require every leap in leaps { leap.from < leap.to < samples.size }
  require every to in 0..samples.size {
    every from in 0..to {
      if is_sudden(samples.map(sample => sample.humidity), from, to, limit) {
        any leap in leaps { leap.from < to and from < leap.to }
      }
    }
  }

  claim every to in 0..record.size {
    every from in 0..to {
      if is_sudden_in(record, from, to, limit) {
        any leap in leaps {
          samples[leap.from].hour < to and from < samples[leap.to].hour
        }
      }
    }
  } by {
    spec first = position_of(record, from)
    spec last = position_of(record, to)
    prove is_sudden(samples.map(sample => sample.humidity), first, last, limit)
  }
}

proof fn leaps_are_settled(one: [Leap], other: [Leap], levels: [Humidity], limit: Int) {
  require are_leaps_of(one, levels, limit) and are_leaps_of(other, levels, limit)

  claim one == other

  first_leaps_agree(one, other, levels, limit, min(one.size, other.size))
}

proof fn first_leaps_agree(one: [Leap], other: [Leap], levels: [Humidity], limit: Int, count: Int) {
  require are_leaps_of(one, levels, limit) and are_leaps_of(other, levels, limit)
  require 0 <= count <= min(one.size, other.size)

  claim every i in 0..count { one[i] == other[i] }

  if count > 0 { first_leaps_agree(one, other, levels, limit, count - 1) }
}
