import ./life { Life }
import ./museum { Limits }
import ./scoring { Weights, score }
import ./span { Span }

const wood = Limits { low: 450, high: 600, swing: 100 }

test "an object that nobody measured ranks above those that were safe, and ties keep their order" {
  lives = [
    Life(0, [:measured(0, 500)], wood),
    Life(1, [:traveling], wood),
    Life(2, [:measured(0, 450)], wood),
  ]
  scores = lives.map(life => score(life, Span { from: 0, until: 1 }, Weights {}))
  expect rank(scores).map(it => it.object) == [1, 0, 2]
}
