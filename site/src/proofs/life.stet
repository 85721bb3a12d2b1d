part of life

spec fn has_left(history: History, room: Size, first: Int, last: Int) -> Bool {
  any stay in history.stays {
    stay.room != room and first < stay.until and stay.from <= last
  }
}

// A swing's cause is read from the record and the short stays, and comes out as the history has it.
proof fn moves_follow_history(rooms: [Room], history: History, hours: Size, life: Life) {
  require life.record == splice(rooms, history, hours)
  require life.short_stays == history.short_stays()

  claim every swing in life.swings {
    (swing.cause == :move) == is_in_two_rooms(history, swing.start.hour, swing.end.hour)
  } by {
    spec first = swing.start.hour
    spec last = swing.end.hour
    spec room = swing.start.room
    prove history.room_at(first) == room and history.room_at(last) is not none
    prove is_in_two_rooms(history, first, last) == has_left(history, room, first, last)

    // Each of the three signs of a move comes from a stay in another room.
    prove every hour in first..=last {
      if life.record[hour] is :traveling { has_left(history, room, first, last) }
    }

    prove every hour in first..=last {
      if life.record[hour] is :measured(other, _) | :silent(other) and other != room {
        has_left(history, room, first, last)
      }
    }

    prove every stay in life.short_stays {
      if first < stay.from <= last and stay.room != room { has_left(history, room, first, last) }
    }

    // And any such stay shows, in the record if it has hours, and else among the short stays.
    prove every stay in history.stays {
      if stay.room != room and first < stay.until and stay.from <= last { swing.cause == :move }
    } by {
      if stay.from < stay.until and first < stay.until {
        prove history.room_at(max(first, stay.from)) == stay.room
      }
    }
  }
}
