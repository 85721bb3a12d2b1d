// Judges each hour of an object's record against the limits for its material, and adds them up.
import ./museum { Humidity, Limits }
import ./splice { Felt }

pub type Verdict = within | damp | dry | unknown

// A reading that's exactly on a limit is within it.
pub fn judge(reading: Humidity?, limits: Limits) -> Verdict {
  claim (result is :unknown) == (reading is none)
  claim (result is :damp) == (reading is some(level) and level > limits.high)
  claim (result is :dry) == (reading is some(level) and level < limits.low)

  humidity = reading else return :unknown
  if humidity > limits.high { :damp } else if humidity < limits.low { :dry } else { :within }
}

// Numbers of hours.
pub data Tally { within: Size, damp: Size, dry: Size, unknown: Size }

pub fn Tally.outside(self) -> Int { @damp + @dry }

pub fn tally(record: [Felt], limits: Limits) -> Tally {
  // The hours divide exactly into within limits, outside limits and unknown.
  claim result.within + result.outside() + result.unknown == record.size

  // An hour is safe only if it was measured, and every hour that wasn't is unknown.
  claim result.within
    == record.count(it => it is :measured(_, h) and limits.low <= h <= limits.high)
  claim result.unknown == record.count(it => it is :silent(_) | :traveling | :unplaced)
  claim result.damp == record.count(it => it is :measured(_, h) and h > limits.high)
  claim result.dry == record.count(it => it is :measured(_, h) and h < limits.low)

  var hours = Tally { within: 0, damp: 0, dry: 0, unknown: 0 }
  for felt in record {
    match judge(felt.humidity(), limits) {
      :within => hours.within += 1
      :damp => hours.damp += 1
      :dry => hours.dry += 1
      :unknown => hours.unknown += 1
    }
  }

  hours
}
