const wood = Limits { low: 450, high: 600, swing: 100 }

test "a reading on a limit is within it, and a tenth further is outside" {
  readings: List<Humidity> = [449, 450, 600, 601]
  expect readings.map(reading => judge(reading, wood)) == [:dry, :within, :within, :damp]
}

test "silence, travel and a missing location are all unknown" {
  record: List<Felt> = [
    :measured(0, 500), :silent(0), :traveling, :unplaced, :measured(1, 700), :measured(1, 610),
  ]
  expect tally(record, wood) == Tally { within: 1, damp: 2, dry: 0, unknown: 3, steps: 3 }
}

test "an hour counts once for each 5%, or part of 5%, past either limit" {
  readings: List<Humidity> = [0, 399, 400, 449, 450, 600, 601, 650, 651, 1000]
  expect readings.map(it => tally([:measured(0, it)], wood).steps) == [9, 2, 1, 1, 0, 0, 1, 1, 2, 8]
}
