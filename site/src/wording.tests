type Name = store | hall | loft
type Building = house | depot | annex

test "an hour in one room never reads as an hour in another" (places: Set<(Name, Building)>) {
  var rooms = List<Room>()
  for (name, building) in places {
    rooms.push(Room { name: name.name, building: building.name, readings: [] })
  }

  limits = Limits { low: 450, high: 600, swing: 100 }
  readouts = List.filled_by(rooms.size, room => describe_hour(:silent(room), rooms, limits))
  expect Set.of(readouts).size == rooms.size
}
