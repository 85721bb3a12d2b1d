const wood = Limits { low: 450, high: 600, swing: 100 }

test "a reading on a limit is within it, and a tenth further is outside" {
  readings: List<Humidity> = [449, 450, 600, 601]
  expect readings.map(reading => judge(reading, wood)) == [:dry, :within, :within, :damp]
}

test "silence, travel and a missing location are all unknown" {
  record: List<Felt> = [
    :measured(0, 500), :silent(0), :traveling, :unplaced, :measured(1, 700), :measured(1, 610),
  ]
  expect tally(record, wood) == Tally { within: 1, damp: 2, dry: 0, unknown: 3 }
}
