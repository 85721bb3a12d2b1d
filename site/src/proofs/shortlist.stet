part of shortlist

spec fn has_left(history: History, room: Size, first: Int, last: Int) -> Bool {
  any stay in history.stays {
    stay.room != room and first < stay.until and stay.from <= last
  }
}

// Between two measured hours, a trip has a stay at each end, and one of them is in another room.
proof fn trip_leaves_room(
  rooms: [Room],
  history: History,
  hours: Size,
  room: Size,
  first: Size,
  trip: Size,
  last: Size,
) {
  require first < trip < last < hours
  require history.room_at(first) is not none and history.room_at(last) is not none
  require splice(rooms, history, hours)[trip] is :traveling

  claim has_left(history, room, first, last)

  prove has_left(history, room, first, last) by { cases history.room_at(trip) is none }
}

// A swing's cause is read from the record and the short stays, and comes out as the history has it.
proof fn moves_follow_history(rooms: [Room], history: History, hours: Size, life: Life) {
  require life.record == splice(rooms, history, hours)
  require life.short_stays == history.short_stays()

  claim every swing in life.swings {
    (swing.cause == :move) == is_in_two_rooms(history, swing.start.hour, swing.end.hour)
  } by {
    spec first = swing.start.hour
    spec last = swing.end.hour
    spec room = swing.start.room
    prove history.room_at(first) == room and history.room_at(last) is not none
    prove is_in_two_rooms(history, first, last) == has_left(history, room, first, last)
    prove every hour in first..=last {
      if life.record[hour] is :traveling { has_left(history, room, first, last) }
    } by {
      if life.record[hour] is :traveling {
        trip_leaves_room(rooms, history, hours, room, first, hour, last)
      }
    }

    prove every hour in first..=last {
      if life.record[hour] is :measured(other, _) | :silent(other) and other != room {
        has_left(history, room, first, last)
      }
    } by {
      if life.record[hour] is :measured(other, _) | :silent(other) {
        prove history.room_at(hour) == other
      }
    }

    prove every stay in life.short_stays {
      if first < stay.from <= last and stay.room != room { has_left(history, room, first, last) }
    } by {
      prove history.stays.has(stay) and stay.from == stay.until
    }

    prove if swing.cause == :move { has_left(history, room, first, last) }
    prove every stay in history.stays {
      if stay.room != room and first < stay.until and stay.from <= last { swing.cause == :move }
    } by {
      if stay.room != room and first < stay.until and stay.from <= last {
        if stay.from == stay.until {
          prove life.short_stays.has(stay)
        } else {
          prove history.room_at(max(first, stay.from)) == stay.room
          prove life.record[max(first, stay.from)] is :traveling
            or life.record[max(first, stay.from)].room() == stay.room
        }
      }
    }
  }
}
