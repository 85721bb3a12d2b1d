import ./museum { Limits }

test "a spell goes on through a move, and is known by its worst reading" {
  record: List<Felt> = [:measured(0, 610), :measured(1, 705), :measured(1, 300), :measured(1, 440)]
  life = Life(0, record, Limits { low: 450, high: 600, swing: 100 })
  found = spells(life, Span { from: 0, until: 4 })
  expect found.map(it => it.summary) == ["Too damp, up to 70.5%", "Too dry, down to 30%"]
  expect found[0].rooms == [0, 1] and found[1].rooms == [1]
}
