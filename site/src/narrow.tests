fn hours_of(pattern: Str) -> List<Bool> { pattern.bytes.map(it => it == '#') }

test "a run needs a dot if little of it is in the days shown, and a lone hour always does" {
  runs = hours_of("#.##.###.#")
  expect dots_in(runs, Span { from: 0, until: 400 }) == hours_of("#.##.....#")
  expect dots_in(runs, Span { from: 3, until: 9 }) == hours_of("...#......")
}

test "hatching runs on through readings only where they're too narrow to see" {
  silent = hours_of("##.#..#")
  expect cover(silent, Span { from: 0, until: 500 }).size == 3
  expect cover(silent, Span { from: 0, until: 501 })
    == [Span { from: 0, until: 4 }, Span { from: 6, until: 7 }]
}

test "a ribbon's bars keep the records' hours, and like hours come together within a part" {
  verdicts = List.filled_by(2010, hour => if hour == 12 { Verdict.damp } else { :within })
  expect bars_in(verdicts, Span { from: 10, until: 14 }).map(bar => bar.span.from) == [10, 12, 13]
  expect bars_in(verdicts, Span { from: 10, until: 2010 }) == [
    Run { span: Span { from: 10, until: 13 }, value: :within },
    Run { span: Span { from: 13, until: 14 }, value: :damp },
    Run { span: Span { from: 14, until: 2010 }, value: :within },
  ]
}
