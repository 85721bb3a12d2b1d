import ./history { Stay }

const rooms: List<Room> = [
  Room { name: "Cellar", building: "Main", readings: [700, 710, none, 730, 740] },
  Room { name: "Hall", building: "Main", readings: [500, 510, 520, 530, 540] },
  Room { name: "Shed", building: "Depot", readings: [300, 310, 320, 330, 340] },
]

// Each stay is a room, a first hour and an end. Within an hour, they're in the order they happened.
fn felt_in(stays: [(Size, Int, Int)]) -> List<Felt> {
  var history = History()
  for i, (room, from, until) in stays {
    (came_early, left_early) = (stays.size - i, stays.size - i - 1)
    expect history.add(Stay { room, shelf: "A", from, until, came_early, left_early })
  }

  splice(rooms, history, 5)
}

test "the readings change rooms in the hour of a move" {
  expect felt_in([(0, -9, 2), (1, 2, 99)]).map(felt => felt.humidity()) == [700, 710, 520, 530, 540]
}

test "a silent hour isn't filled in from the hours or the rooms beside it" {
  expect felt_in([(0, 0, 5)])[1..4] == [:measured(0, 710), :silent(0), :measured(0, 730)]
}

test "a gap between buildings is a trip, whatever order the stays are listed in" {
  expect felt_in([(2, 3, 4), (1, 4, 5), (0, 0, 1), (2, -5, -2)])[..4]
    == [:measured(0, 700), :traveling, :traveling, :measured(2, 330)]
}

test "a trip that was given no time still costs an hour" {
  expect felt_in([(1, 0, 2), (2, 2, 5)])[1..4] == [:measured(1, 510), :traveling, :measured(2, 330)]
}

test "a trip that was given no time costs an hour, even if a sensor at either end was silent" {
  expect felt_in([(0, 0, 3), (2, 3, 5)])[2..] == [:silent(0), :traveling, :measured(2, 340)]
  expect felt_in([(2, 0, 2), (0, 2, 5)])[1..4] == [:measured(2, 310), :traveling, :measured(0, 730)]
}

test "a trip that ends as the records begin costs their first hour" {
  expect felt_in([(2, -9, 0), (1, 0, 5)])[..2] == [:traveling, :measured(1, 510)]
}

test "a trip costs an hour even if the stay had none, and wherever the object went next" {
  expect felt_in([(1, 0, 2), (2, 2, 2), (each(0, 1), 2, 2), (1, 2, 5)])[1..4]
    == [:measured(1, 510), :traveling, :measured(1, 530)]
  expect felt_in([(2, 0, 0), (1, 0, 5)])[..2] == [:traveling, :measured(1, 510)]
}

test "a gap is a trip by the stays that are nearest to it, even if they have no hours" {
  expect felt_in([(1, 0, 1), (2, 2, 2), (0, 2, 2), (1, 3, 5)])[1..4]
    == [:traveling, :unplaced, :measured(1, 530)]
  expect felt_in([(1, 0, 1), (0, 2, 2), (2, 2, 2), (1, 3, 5)])[1..4]
    == [:unplaced, :traveling, :measured(1, 530)]
}

test "any other gap leaves the object unplaced" {
  expect felt_in([(0, 1, 2), (1, 3, 4)])
    == [:unplaced, :measured(0, 710), :unplaced, :measured(1, 530), :unplaced]
  expect felt_in([]).all(felt => felt == :unplaced)
}

test "a stay that overlaps another is refused" {
  var history = History()
  expect history.add(Stay { room: 0, shelf: "A", from: 0, until: 3 })
  expect not history.add(Stay { room: 1, shelf: "B", from: 2, until: 4 })
}
