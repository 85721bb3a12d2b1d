part of scoring

// The points before an inspection and those after it add up to the whole.
proof fn points_divide(
  hours: [Felt],
  split: Int,
  swings: [Swing],
  inspected: Int?,
  limits: Limits,
  weights: Weights,
) {
  require 0 <= split <= hours.size

  spec ended = swings.filter(swing => is_before(swing.end.hour, inspected))
  spec unended = swings.filter(swing => not is_before(swing.end.hour, inspected))
  claim points_for(hours[..split], ended, limits, weights)
      + points_for(hours[split..], unended, limits, weights)
    == points_for(hours, swings, limits, weights)

  proof filter_sum(
    swings,
    swing => is_before(swing.end.hour, inspected),
    swing => steps_past(swing, limits),
  )
}
