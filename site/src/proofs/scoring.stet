part of scoring

// `score` divides the hours and the swings just where its claims do, and so loses no points.
proof fn inspection_divides(life: Life, period: Span, weights: Weights, inspected: Int?) {
  require 0 <= period.from and period.until <= life.record.size

  spec since = inspected else 0
  spec split = since.clamp(period.from, period.until)
  spec before = hours_before(inspected, period)
  spec hours = life.record[period.from..period.until]
  spec swings = life.swings.filter(swing => touches(swing, period))
  spec ended = swings.filter(swing => is_before(swing.end.hour, inspected))
  spec unended = swings.filter(swing => not is_before(swing.end.hour, inspected))
  claim swings.filter(swing => swing.end.hour < since) == ended
  claim swings.filter(swing => swing.end.hour >= since) == unended
  claim life.record[period.from..split] == hours[..before]
  claim life.record[split..period.until] == hours[before..]
  claim points_for(hours[..before], ended, life.limits, weights)
      + points_for(hours[before..], unended, life.limits, weights)
    == points_for(hours, swings, life.limits, weights)

  proof filter_sum(
    swings,
    swing => is_before(swing.end.hour, inspected),
    swing => steps_past(swing, life.limits),
  )
}
