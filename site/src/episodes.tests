import ./museum { Humidity, Limits }

test "a spell goes on through a move, and is known by its worst reading" {
  record: List<Felt> = [:measured(0, 610), :measured(1, 705), :measured(1, 300), :measured(1, 440)]
  life = Life(0, record, Limits { low: 450, high: 600, swing: 100 })
  found = spells(life, Span { from: 0, until: 4 })
  expect found.map(it => it.summary) == ["Too damp, up to 70.5%", "Too dry, down to 30%"]
  expect found[0].rooms == [0, 1] and found[1].rooms == [1]
}

test "a spell's worst reading is found in its middle, and only among the period's hours" {
  levels: List<Humidity> = [610, 700, 620, 440, 300, 430]
  life = Life(0, levels.map(it => Felt.measured(0, it)), Limits { low: 450, high: 600, swing: 100 })
  expect spells(life, Span { from: 0, until: 6 }).map(it => it.summary)
    == ["Too damp, up to 70%", "Too dry, down to 30%"]
  expect spells(life, Span { from: 2, until: 4 }).map(it => it.summary)
    == ["Too damp, up to 62%", "Too dry, down to 44%"]
}
