// What the claims about reading files speak of. None of this is used by the code that they check.
part of reading

spec fn time_of(calendar: Calendar, hour: Int) -> Int {
  (calendar.first_day.day_number() * 24 + hour) * 3_600_000
}

// The hour is the first whole one that isn't before the time.
spec fn counts_as(calendar: Calendar, ms: Int, hour: Int) -> Bool {
  0 <= time_of(calendar, hour) - ms < 3_600_000
}

// 9999-12-31 23:00, in milliseconds since 1970.
const last_whole_hour = 253_402_297_200_000

spec fn is_endless(row: Row) -> Bool {
  row.is_blank("until") or (row.time("until") returns ms and ms > last_whole_hour)
}

spec fn hour_named_by(row: Row, calendar: Calendar) -> Int fails Problem {
  row.time_on_the_hour("time") / 3_600_000 - calendar.first_day.day_number() * 24
}

spec fn is_named_by(row: Row, room: Room) -> Bool {
  room.name == row.text("room") and room.building == row.text("building")
}

// No room or building is listed under two names that differ only in their capitals.
spec fn are_distinct(rooms: [Room]) -> Bool {
  every i, one in rooms {
    every j, other in rooms {
      i == j
        or unicode.name_key(one.building) != unicode.name_key(other.building)
        or (one.building == other.building
          and unicode.name_key(one.name) != unicode.name_key(other.name))
    }
  }
}

spec fn fits_its_rooms(museum: Museum) -> Bool { museum.rooms.size <= max_rooms(museum.days) }

spec fn are_numbered_apart(objects: [Object]) -> Bool {
  every i, one in objects {
    every j, other in objects {
      i == j or unicode.name_key(one.number) != unicode.name_key(other.number)
    }
  }
}
