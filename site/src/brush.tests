import time
import ./calendar { Calendar }
import ./museum { Room }

// It has the 14 days from Thursday 1 January 2026.
fn museum_with(take rooms: List<Room>) -> Museum {
  calendar = Calendar { first_day: time.Date { year: 2026, month: 1, day: 1 } }
  Museum { calendar, days: 14, rooms, materials: [], objects: [] }
}

test "a week runs from Monday, and is cut short at the ends of the records" {
  museum = museum_with([])
  expect week_around(museum, 95) == Span { from: 0, until: 96 }
  expect week_around(museum, 96) == Span { from: 96, until: 264 }
  expect week_around(museum, 335) == Span { from: 264, until: 336 }
}

test "silent hours don't make a damp week look drier" {
  steady = Room { name: "Hall", building: "Main", readings: List.filled<Humidity?>(336, 600) }
  var patchy = Room {
    name: "Cellar",
    building: "Main",
    readings: List.filled<Humidity?>(336, none),
  }

  expect dampest_week(museum_with([patchy])) is none
  patchy.readings[100] = 800
  expect dampest_week(museum_with([steady, patchy]))
    == Brush { span: Span { from: 96, until: 264 }, room: 1 }
}

test "one damp hour doesn't make the dampest week" {
  var hall = Room { name: "Hall", building: "Main", readings: List.filled<Humidity?>(336, 500) }
  hall.readings[10] = 900
  for hour in 264..336 { hall.readings[hour] = 600 }
  expect dampest_week(museum_with([hall]))
    == Brush { span: Span { from: 264, until: 336 }, room: 0 }
}
