// An object's shelf history says where it was kept, and when.
import ./span { Span }

// A stay with no end lasts until this hour, which is later than any date.
pub const forever = 1_000_000_000

// `room` is a position in the museum's list of rooms.
pub data Stay { room: Size, shelf: Text, span: Span }

pub type History { pub readonly stays: List<Stay> }
  // An object is never in two places at once.
  claim every i, a in @stays {
    every j, b in @stays {
      i == j or a.span.until <= b.span.from or b.span.until <= a.span.from
    }
  }

pub fn History.new() -> History { History { stays: [] } }

// Stays can be added in any order, and one that's repeated counts once.
pub fn History.add(edit self, stay: Stay) -> Bool {
  // A stay is refused just if a different one shares an hour with it.
  claim result == every other in old @stays { other == stay or not other.span.overlaps(stay.span) }
  claim if result and not old @stays.has(stay) {
    @stays == old @stays + [stay]
  } else {
    identical(self, old self)
  }

  if @stays.has(stay) { return true }
  if @stays.any(other => other.span.overlaps(stay.span)) { return false }
  @stays.push(stay)
  true
}

pub fn History.stay_at(self, hour: Int) -> read Stay? {
  @stays.first_where(stay => stay.span.has(hour))
}

pub fn History.room_at(self, hour: Int) -> Size? {
  claim every stay in @stays {
    if stay.span.from <= hour < stay.span.until { result == stay.room }
  }

  claim (result is none)
    == every stay in @stays { hour < stay.span.from or stay.span.until <= hour }

  @stay_at(hour)?.room
}

// The latest stay that has begun by this hour, even if it has ended.
pub fn History.last_stay_by(self, hour: Int) -> Stay? {
  claim (result is none) == every stay in @stays { hour < stay.span.from }
  claim if result is some(last) {
    @stays.has(last)
      and last.span.from <= hour
      and every stay in @stays { not (last.span.from < stay.span.from <= hour) }
  }

  // Nobody is sent to one shelf while the object is on another.
  claim every stay in @stays {
    if stay.span.from <= hour < stay.span.until { result == stay }
  }

  @stays.filter(stay => stay.span.from <= hour).max_by(stay => stay.span.from)
}

// The stays that begin after this hour, earliest first.
pub fn History.stays_after(self, hour: Int) -> List<Stay> {
  claim is_permutation(result, @stays.filter(stay => hour < stay.span.from))
  claim every i in 1..result.size { result[i - 1].span.from <= result[i].span.from }

  @stays.filter(stay => stay.span.from > hour).sorted_by(stay => stay.span.from)
}

// The room that the object had most recently left by this hour.
pub fn History.room_before(self, hour: Int) -> Size? {
  claim (result is none) == every stay in @stays { hour < stay.span.until }
  claim every stay in @stays {
    is_latest = every other in @stays { not (stay.span.until < other.span.until <= hour) }
    if stay.span.until <= hour and is_latest { result == stay.room }
  }

  @stays.filter(stay => stay.span.until <= hour).max_by(stay => stay.span.until)?.room
}

// The next room that the object reached after this hour.
pub fn History.room_after(self, hour: Int) -> Size? {
  claim (result is none) == every stay in @stays { stay.span.from <= hour }
  claim every stay in @stays {
    is_next = every other in @stays { not (hour < other.span.from < stay.span.from) }
    if hour < stay.span.from and is_next { result == stay.room }
  }

  @stays.filter(stay => stay.span.from > hour).min_by(stay => stay.span.from)?.room
}
