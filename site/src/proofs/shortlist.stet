part of shortlist

// The stays on either side of a hole are no further off than any other hours on a shelf.
proof fn hole_has_sides(history: History, first: Int, hole: Int, last: Int) {
  require first < hole < last and history.room_at(hole) is none
  require history.room_at(first) is not none and history.room_at(last) is not none

  claim any hour in first..hole { history.room_at(hour) == history.room_before(hole) }
  claim any hour in hole..=last { history.room_at(hour) == history.room_after(hole) }

  if history.stays.filter(it => it.until <= hole).max_by(it => it.until) is some(left) {
    prove history.room_at(left.until - 1) == history.room_before(hole)
  }

  if history.stays.filter(it => it.from > hole).min_by(it => it.from) is some(reached) {
    prove history.room_at(reached.from) == history.room_after(hole)
  }
}

// A swing's cause is read from the record, and comes out as the history has it.
proof fn moves_follow_history(rooms: [Room], history: History, hours: Size, life: Life) {
  require life.record == splice(rooms, history, hours)
  require life.short_stays == history.short_stays()

  claim every swing in life.swings {
    (swing.cause == :move) == is_in_two_rooms(history, swing.start.hour, swing.end.hour)
  } by {
    prove every hour in swing.start.hour..=swing.end.hour {
      if life.record[hour] is :traveling {
        is_in_two_rooms(history, swing.start.hour, swing.end.hour)
      }
    } by {
      if history.room_at(hour) is none {
        hole_has_sides(history, swing.start.hour, hour, swing.end.hour)
      } else {
        prove history.room_at(hour - 1) != history.room_at(hour)
      }
    }
  }
}
