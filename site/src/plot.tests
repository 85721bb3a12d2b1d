test "a line and its shading both break at a missing reading" {
  readings: List<Humidity?> = [500, 520, none, 400]
  expect line_path(readings) == "M0 -500H1V-520H2M3 -400H4"
  expect area_path(readings, 300) == "M0 -300V-500H1V-520H2V-300ZM3 -300V-400H4V-300Z"
}

test "a scale leaves room round its readings, but stays between 0% and 100%" {
  expect Scale.around([400, 655]) == Scale { low: 300, high: 700 }
  expect Scale.around([0, 1000]) == Scale { low: 0, high: 1000 }
  expect Scale.around([]) == Scale { low: 400, high: 600 }
}

test "a short period is labeled by days, and a long one by weeks" {
  expect ticks(Span { from: 24, until: 96 }) == [24, 48, 72]
  expect ticks(Span { from: 0, until: 720 }) == [0, 168, 336, 504, 672]
}
