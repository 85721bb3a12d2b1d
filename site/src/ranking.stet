// Ranks the objects for inspection, by what they went through in a period.
import ./exposure { Tally, Verdict, judge, tally }
import ./museum { Limits }
import ./span { Span }
import ./splice { Felt }
import ./swings { Swing, find_swings }

// All that one object lived through. `object` is its position in the museum's objects.
pub data Life { object: Size, limits: Limits, record: List<Felt>, swings: List<Swing> }

pub fn Life.new(object: Size, take record: List<Felt>, limits: Limits) -> Life {
  Life { object, limits, swings: find_swings(record, limits.swing), record }
}

pub fn Life.verdicts(self) -> List<Verdict> { @record.map(felt => judge(felt.humidity(), @limits)) }

// A swing counts in any period that it touches, so the edge of a period can't hide one.
pub fn Life.swings_in(self, period: Span) -> List<Swing> {
  @swings.filter(swing => swing.span().overlaps(period))
}

// No weight can be zero, or the ranking could treat an unknown hour as a safe one.
pub type Weight = Int where 1 <= it <= 999, "Enter a whole number from 1 to 999."

// The points for an hour outside the limits, for an unknown hour, and for a swing.
pub data Weights { outside: Weight = 2, unknown: Weight = 1, swing: Weight = 48 }

pub data Score { object: Size, hours: Tally, swings: Size, points: Int }

pub fn score(life: Life, period: Span, weights: Weights) -> Score {
  claim result.points
    == result.hours.outside() * weights.outside
      + result.hours.unknown * weights.unknown
      + result.swings * weights.swing

  claim result.hours.within + result.hours.outside() + result.hours.unknown
    == period.until - period.from

  // An object gets a clean score only if every hour was measured, and was within its limits.
  claim if result.points <= 0 {
    every felt in life.record[period.from..period.until] {
      felt is :measured(_, humidity) and life.limits.low <= humidity <= life.limits.high
    }
  }

  hours = tally(life.record[period.from..period.until], life.limits)
  swings = life.swings_in(period).size
  points =
    hours.outside() * weights.outside + hours.unknown * weights.unknown + swings * weights.swing
  Score { object: life.object, hours, swings, points }
}

// Puts the most urgent first. Objects that tie stay in the museum's order.
pub fn rank(scores: [Score]) -> List<Score> {
  claim is_permutation(result, scores)
  claim every i in 1..result.size { result[i - 1].points >= result[i].points }

  scores.sorted_by(it => -it.points)
}
