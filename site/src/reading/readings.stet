// Reads the file of readings, which also settles the records' days.
part of reading

// Returns the first and last days of the readings, counted from 1970.
fn read_extent(readings: Str) -> (Int, Int) {
  var row = Sheet.readings.rows(readings), extent: (Int, Int)? = none
  while row.next() {
    day = row.time_on_the_hour("time").floor_div(ms_a_day)
    (first, last) = (min(day, extent?.0 else day), max(day, extent?.1 else day))
    if last - first >= max_days { fail row.problem("the readings cover more than two years.") }
    extent = (first, last)
  }

  extent else fail Problem { sheet: :readings, line: 2, message: "there are no readings." }
}

fn empty_museum(extent: (Int, Int)) -> Museum {
  (first, last) = extent
  calendar = Calendar { first_day: time.Date.from_day_number(first) }
  Museum { calendar, days: last - first + 1, rooms: [], materials: [], objects: [] }
}

fn add_readings(edit museum: Museum, readings: Str) {
  claim if fits_its_rooms(old museum) { fits_its_rooms(museum) }

  var row = Sheet.readings.rows(readings)
  while row.next() { add_reading(edit museum, row) }
}

fn add_reading(edit museum: Museum, row: Row) {
  // The reading goes to the room and the hour that the row names.
  claim if succeeds and not row.is_blank("humidity") {
    any room in museum.rooms {
      is_named_by(row, room)
        and room.reading_at(hour_named_by(row, old museum.calendar)) == row.humidity("humidity")
    }
  }

  // It fills in no other silent hour, in that room or in any other, and replaces no reading.
  claim every position, room in museum.rooms {
    every hour, reading in room.readings {
      before = (old museum).rooms.get(position)?.reading_at(hour)
      reading == before
        or (before is none
          and not row.is_blank("humidity")
          and is_named_by(row, room)
          and hour == hour_named_by(row, old museum.calendar))
    }
  }

  // No room is split in two.
  claim if are_distinct(old museum.rooms) { are_distinct(museum.rooms) }

  claim if fits_its_rooms(old museum) { fits_its_rooms(museum) }

  room = find_or_add_room(edit museum, row)
  if row.is_blank("humidity") { return }
  hour = museum.calendar.hour_of(row.time_on_the_hour("time"))
  humidity = row.humidity("humidity")
  if museum.rooms[room].readings[hour] is some(earlier) and earlier != humidity {
    fail row.problem("{row.text("room")} already has a different reading for this hour.")
  }

  museum.rooms[room].readings[hour] = humidity
}
