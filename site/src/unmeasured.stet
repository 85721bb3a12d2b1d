// Finds the rooms that held objects but have no readings. Such a room may be real, but it may be a
// slip in a name, which would make its objects' hours unknown.
import ./museum { Museum, Object }

// `room` is a position in the museum's rooms, and `objects` is how many it held.
pub data Unmeasured { key room: Size, objects: Size }

// They come in the museum's order, as the rooms' charts do.
pub fn unmeasured_rooms(museum: Museum) -> List<Unmeasured> {
  // A room is named just if it has no reading at all, and held something during the records' days.
  claim every position, room in museum.rooms {
    result.any(it => it.room == position)
      == ((every reading in room.readings { reading is none })
        and any object in museum.objects { was_in(object, position, museum.days) })
  }

  // Each room is named once, and each object counts once, however many stays it had there.
  claim every i in 1..result.size { result[i - 1].room < result[i].room }
  claim every named in result {
    named.room < museum.rooms.size
      and named.objects == museum.objects.count(object => was_in(object, named.room, museum.days))
  }

  var found = List<Unmeasured>()
  for position, room in museum.rooms {
    if room.readings.any(reading => reading is not none) { continue }
    objects = museum.objects.count(object => object.history.was_in(position, museum.span()))
    if objects > 0 { found.push(Unmeasured { room: position, objects }) }
  }

  found
}

spec fn was_in(object: Object, room: Size, days: Int) -> Bool {
  (any hour in 0..days * 24 { object.history.room_at(hour) == room })
    or any stay in object.history.stays { stay.room == room and 0 <= stay.from < days * 24 }
}
