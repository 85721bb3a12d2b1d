fn steady(humidity: Humidity, hours: Size, room: Size = 0) -> List<Felt> {
  List.filled(hours, Felt.measured(room, humidity))
}

// Gives each swing's first and last hours, its change and its cause, for a limit of 10%.
fn swings_in(record: [Felt]) -> List<(Int, Int, Int, Cause)> {
  find_swings(record, 100).map(it => (it.start.hour, it.end.hour, it.change(), it.cause))
}

test "a change has to be more than the limit" {
  expect swings_in(steady(500, 3) + steady(600, 3)).is_empty()
  expect swings_in(steady(500, 3) + steady(601, 3)) == [(2, 3, 101, :room)]
}

test "a change has to happen within a day" {
  expect swings_in(steady(500, 1) + steady(560, 23) + steady(620, 1)) == [(0, 24, 120, :room)]
  expect swings_in(steady(500, 1) + steady(560, 24) + steady(620, 1)).is_empty()
}

test "a rise that keeps going is one swing, and the fall after it is another" {
  record = steady(400, 2) + steady(520, 1) + steady(640, 1) + steady(760, 2) + steady(500, 1)
  expect swings_in(record) == [(1, 4, 360, :room), (5, 6, -260, :room)]
}

test "a fall that keeps going is one swing too" {
  record = steady(760, 2) + steady(640, 1) + steady(520, 1) + steady(400, 2) + steady(660, 1)
  expect swings_in(record) == [(1, 4, -360, :room), (5, 6, 260, :room)]
}

test "a swing goes on after a pause, and the next may start where it turned" {
  expect swings_in(steady(400, 1) + steady(520, 2) + steady(640, 1)) == [(0, 3, 240, :room)]
  expect swings_in(steady(520, 1) + steady(400, 1) + steady(520, 1))
    == [(0, 1, -120, :room), (1, 2, 120, :room)]
}

test "a chain of falls is one swing, however long it takes in all" {
  record = steady(900, 1) + steady(780, 25) + steady(660, 25) + steady(540, 26) + steady(420, 1)
  expect swings_in(record) == [(0, 51, -360, :room), (76, 77, -120, :room)]
}

test "a joined swing is still more than the limit if the pause gave back all that it could" {
  record = steady(400, 1) + steady(501, 1) + steady(401, 1) + steady(502, 1)
  expect swings_in(record) == [(0, 3, 102, :room)]
}

test "what happens during a pause is part of the joined swing's cause" {
  (first, second) = (steady(400, 1) + steady(520, 1), steady(520, 1) + steady(640, 1))
  expect swings_in(first + [Felt.silent(0)] + second) == [(0, 4, 240, :gap)]
  expect swings_in(first + [Felt.silent(1)] + second) == [(0, 4, 240, :move)]
}

test "an unbroken rise isn't split in two because it began from a low point the day before" {
  rise = steady(510, 1) + steady(600, 1) + steady(700, 1)
  expect swings_in(steady(400, 1) + steady(410, 23) + rise) == [(0, 26, 300, :room)]
}

test "a jump isn't stretched out to the small wobbles on either side of it" {
  record = steady(590, 1) + steady(580, 5) + steady(460, 5) + steady(450, 1)
  expect swings_in(record) == [(5, 6, -120, :room)]
}

test "a move between two steady rooms is a swing" {
  expect swings_in(steady(580, 30) + steady(460, 30, room: 1)) == [(29, 30, -120, :move)]
}

test "a change across a long trip or a long silence isn't assumed to have been gentle" {
  trip = List.filled(100, Felt.traveling)
  silence = List.filled(100, Felt.silent(0))
  expect swings_in(steady(580, 1) + trip + steady(460, 1, room: 1)) == [(0, 101, -120, :move)]
  expect swings_in(steady(580, 1) + silence + steady(460, 1)) == [(0, 101, -120, :gap)]
  expect swings_in(steady(580, 1) + silence[..1] + steady(460, 1)) == [(0, 2, -120, :gap)]
  expect swings_in(silence).is_empty()
}

test "every jump from one hour to the next lies inside a swing" (record: List<Felt>) {
  swings = find_swings(record, 100)
  for hour in 1..record.size {
    before = record[hour - 1].humidity() else continue
    after = record[hour].humidity() else continue
    if (after - before).abs() > 100 { expect swings.any(it => it.start.hour < hour <= it.end.hour) }
  }
}
