// Gives an object points for what it went through in a period, less what an inspection has cleared.
import ./exposure { Tally, steps_in, steps_outside, tally }
import ./inspections { Inspections }
import ./life { Life, touches }
import ./museum { Limits }
import ./span { Span }
import ./splice { Felt }
import ./swings { Swing, is_sudden_in }

part proofs/scoring

// No weight can be zero, or the ranking could treat an unknown hour as a safe one.
pub type Weight = Int where 1 <= it <= 999, "Enter a whole number from 1 to 999."

// The points for each step of an hour outside the limits, for an unknown hour, and for each step
// of a swing.
pub data Weights { outside: Weight = 2, unknown: Weight = 1, swing: Weight = 48 }

// Some hours and swings, and the points for them.
pub data Charge { hours: Tally, swings: Size, swing_steps: Int, points: Int }

fn Charge.new(record: [Felt], swings: [Swing], limits: Limits, weights: Weights) -> Charge {
  proved require every swing in swings { swing.change().abs() > limits.swing }

  claim result.hours == tally(record, limits)
  claim result.points == points_for(record, swings, limits, weights)

  // No swing is free, and nor is any hour but one that was measured within the limits.
  claim result.points >= if swings.is_empty() { 0 } else { Int(weights.swing) }
  claim if result.points <= 0 {
    every felt in record { felt is :measured(_, h) and limits.low <= h <= limits.high }
  }

  hours = tally(record, limits)
  swing_steps = swings.sum(swing => Int(steps_in(swing.change().abs() - limits.swing)))
  prove swing_steps == swings.sum(swing => steps_past(swing, limits))
  points =
    hours.steps * weights.outside + hours.unknown * weights.unknown + swing_steps * weights.swing
  Charge { hours, swings: swings.size, swing_steps, points }
}

// What one object went through in a period, and what that costs it.
pub data Score {
  object: Size,
  // These count the whole period, whether or not the object was inspected.
  period_hours: Tally,
  period_swings: Size,
  inspected: Int?,
  // The hours and swings that the inspection leaves, and the points for all the others.
  charge: Charge,
  cleared: Int,
}

pub fn Score.points(self) -> Int { @charge.points }

// `inspected` is the hour of the object's latest inspection, if it has one.
pub fn score(life: Life, period: Span, weights: Weights, inspected: Int? = none) -> Score {
  spec felt_hours = life.record[period.from..period.until]
  spec touching = life.swings.filter(swing => touches(swing, period))

  // An inspection clears just the hours before it, and the swings whose last hour is before it.
  claim result.cleared == points_for(
    felt_hours[..hours_before(inspected, period)],
    touching.filter(swing => is_before(swing.end.hour, inspected)),
    life.limits,
    weights,
  )

  claim result.points() == points_for(
    felt_hours[hours_before(inspected, period)..],
    touching.filter(swing => not is_before(swing.end.hour, inspected)),
    life.limits,
    weights,
  )

  // No point is lost or made up by an inspection.
  claim result.points() + result.cleared == points_for(felt_hours, touching, life.limits, weights)
  claim result.points() >= 0 and result.cleared >= 0
  claim if inspected is none { result.cleared == 0 }

  claim result.period_hours.within + result.period_hours.outside() + result.period_hours.unknown
    == period.until - period.from

  // The hours and the swings that are counted are this life's, in this period, inspected or not.
  claim result.object == life.object and result.inspected == inspected
  claim result.period_hours == tally(life.record[period.from..period.until], life.limits)
  claim result.period_swings == life.swings.count(swing => touches(swing, period))

  // A sudden change within the period is always counted, and is never free unless the object was
  // inspected after it began.
  claim every to in period.from..period.until {
    every from in period.from..to {
      if is_sudden_in(life.record, from, to, life.limits.swing) {
        result.period_swings > 0
          and (is_before(from, inspected) or result.points() >= weights.swing)
      }
    }
  }

  // An object gets a clean score only if every hour since its inspection was measured, and was
  // within its limits.
  claim if result.points() <= 0 {
    every hour in period.from..period.until {
      is_before(hour, inspected)
        or (life.record[hour] is :measured(_, humidity)
          and life.limits.low <= humidity <= life.limits.high)
    }
  }

  // No swing ends before the records begin, so hour 0 is as good as no inspection.
  since = inspected else 0
  split = since.clamp(period.from, period.until)
  swings = life.swings_in(period)
  ended = swings.filter(swing => swing.end.hour < since)
  unended = swings.filter(swing => swing.end.hour >= since)
  earlier = Charge(life.record[period.from..split], ended, life.limits, weights)
  later = Charge(life.record[split..period.until], unended, life.limits, weights)
  proof inspection_divides(life, period, weights, inspected)
  Score {
    object: life.object,
    period_hours: earlier.hours.plus(later.hours),
    period_swings: swings.size,
    inspected,
    charge: later,
    cleared: earlier.points,
  }
}

pub fn scores_of(
  lives: [Life],
  inspections: Inspections,
  period: Span,
  weights: Weights,
) -> List<Score> {
  // Each object is scored by its own latest inspection, and by no other object's.
  claim result.size == lives.size
  claim every position, life in lives {
    result[position] == score(life, period, weights, inspected: inspections.latest(life.object))
  }

  lives.map(life => score(life, period, weights, inspected: inspections.latest(life.object)))
}

// The rest of this file is for the claims alone.

spec fn points_for(hours: [Felt], swings: [Swing], limits: Limits, weights: Weights) -> Int {
  hours.sum(felt => steps_outside(felt, limits)) * weights.outside
    + hours.count(felt => felt is :silent(_) | :traveling | :unplaced) * weights.unknown
    + swings.sum(swing => steps_past(swing, limits)) * weights.swing
}

spec fn steps_past(swing: Swing, limits: Limits) -> Int {
  ((swing.end.humidity - swing.start.humidity).abs() - limits.swing + 49) / 50
}

// How many of the period's hours are before an inspection.
spec fn hours_before(inspected: Int?, period: Span) -> Int {
  if inspected is some(time) { max(0, min(time, period.until) - period.from) } else { 0 }
}

spec fn is_before(hour: Int, inspected: Int?) -> Bool { inspected is some(time) and hour < time }
