import ./museum { Humidity }

const wood = Limits { low: 450, high: 600, swing: 100 }

// It starts out safe, is moved to a damp room for two hours, and then that room's sensor stops.
fn mask() -> Life {
  Life(0, [:measured(0, 500), :measured(1, 650), :measured(1, 650), :silent(1)], wood)
}

test "the points add up hours outside, unknown hours and swings" {
  weights = Weights { outside: 10, unknown: 1, swing: 100 }
  expect score(mask(), Span { from: 0, until: 4 }, weights).points() == 121
}

test "a period has only its own hours, and the swings that touch it" {
  expect score(mask(), Span { from: 0, until: 1 }, Weights {}).points() == 48
  expect score(mask(), Span { from: 1, until: 2 }, Weights {}).points() == 50
  expect score(mask(), Span { from: 2, until: 4 }, Weights {}).points() == 3
}

test "a joined swing counts in a period that has only its pause" {
  levels: List<Humidity> = [450, 560, 560, 560, 670]
  life = Life(0, levels.map(it => Felt.measured(0, it)), wood)
  expect score(life, Span { from: 2, until: 3 }, Weights {}).period_swings == 1
}

test "every swing in a period is counted, however many there are, by the material's own limit" {
  record = List.filled_by(100, hour => Felt.measured(0, if hour % 2 == 0 { 460 } else { 570 }))
  expect score(Life(0, record, wood), Span { from: 0, until: 100 }, Weights {}).period_swings == 99
  expect score(Life(0, record, wood), Span { from: 24, until: 48 }, Weights {}).period_swings == 25
  sturdy = Limits { ..wood, swing: 110 }
  expect score(Life(0, record, sturdy), Span { from: 0, until: 100 }, Weights {}).points() == 0
}

test "a swing that hadn't ended scores in full, even in a period whose hours are all cleared" {
  first_hour = score(mask(), Span { from: 0, until: 1 }, Weights {}, inspected: 1)
  expect first_hour.points() == 48 and first_hour.cleared == 0
}
