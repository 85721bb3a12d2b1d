// Judges each hour of an object's record against the limits for its material, and adds them up.
import ./museum { Humidity, Limits }
import ./splice { Felt }

pub type Verdict = within | damp | dry | unknown

// A reading that's exactly on a limit is within it.
pub fn judge(reading: Humidity?, limits: Limits) -> Verdict {
  claim (result is :unknown) == (reading is none)
  claim (result is :damp) == (reading is some(level) and level > limits.high)
  claim (result is :dry) == (reading is some(level) and level < limits.low)

  humidity = reading else return :unknown
  if humidity > limits.high { :damp } else if humidity < limits.low { :dry } else { :within }
}

// How far a limit was passed is counted in steps of 5%, which is this many tenths.
pub const step_size = 50

pub fn steps_in(excess: Size) -> Size {
  // Part of a step counts as a whole one.
  claim (result - 1) * 50 < excess <= result * 50

  excess.ceil_div(step_size)
}

// Numbers of hours. `steps` adds up how far each hour outside the limits passed them.
pub data Tally { within: Size, damp: Size, dry: Size, unknown: Size, steps: Int }

pub fn Tally.outside(self) -> Int { @damp + @dry }

pub fn Tally.plus(self, other: Tally) -> Tally {
  Tally {
    within: @within + other.within,
    damp: @damp + other.damp,
    dry: @dry + other.dry,
    unknown: @unknown + other.unknown,
    steps: @steps + other.steps,
  }
}

pub fn tally(record: [Felt], limits: Limits) -> Tally {
  // The hours divide exactly into within limits, outside limits and unknown.
  claim result.within + result.outside() + result.unknown == record.size

  // An hour is safe only if it was measured, and every hour that wasn't is unknown.
  claim result.within
    == record.count(it => it is :measured(_, h) and limits.low <= h <= limits.high)
  claim result.unknown == record.count(it => it is :silent(_) | :traveling | :unplaced)
  claim result.damp == record.count(it => it is :measured(_, h) and h > limits.high)
  claim result.dry == record.count(it => it is :measured(_, h) and h < limits.low)

  // An hour outside the limits counts once for each 5%, or part of 5%, and so at least once.
  claim result.steps == record.sum(felt => steps_outside(felt, limits))
  claim result.steps >= result.outside()

  var hours = Tally { within: 0, damp: 0, dry: 0, unknown: 0, steps: 0 }
  for felt in record {
    match felt {
      :measured(_, humidity) if humidity > limits.high => {
        hours.damp += 1
        hours.steps += steps_in(humidity - limits.high)
      }
      :measured(_, humidity) if humidity < limits.low => {
        hours.dry += 1
        hours.steps += steps_in(limits.low - humidity)
      }
      :measured(_, _) => hours.within += 1
      :silent(_) | :traveling | :unplaced => hours.unknown += 1
    }
  }

  hours
}

pub spec fn steps_outside(felt: Felt, limits: Limits) -> Int {
  match felt {
    :measured(_, h) if h > limits.high => (h - limits.high + 49) / 50
    :measured(_, h) if h < limits.low => (limits.low - h + 49) / 50
    else => 0
  }
}
