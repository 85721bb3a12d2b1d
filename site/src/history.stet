// An object's shelf history says where it was kept, and when.
import ./calendar { Calendar, Time }
import ./span { Span, ms_an_hour }

// A stay with no end lasts until this hour, which is later than any date.
pub const forever = 1_000_000_000

pub type Hour = Int where -forever <= it <= forever

// How many milliseconds a time is written before the hour that it counts as.
pub type Early = Int where 0 <= it < ms_an_hour

// `room` is a position in the museum's list of rooms, and `from` and `until` are the hours that the
// stay's times count as. A short stay, such as one from 10:10 to 10:40, has both at 11:00, and so
// has no hours.
//
// The times as they're written decide whether stays overlap, and which came first. Each is kept as
// its hour and how early it was, since splicing asks for the hours millions of times, and would be
// slower if it had to work them out.
pub data Stay {
  room: Size,
  shelf: Text,
  from: Hour,
  until: Hour,
  came_early: Early = 0,
  left_early: Early = 0,
} where from < until or (from == until and came_early > left_early)

pub fn Stay.new(calendar: Calendar, room: Size, shelf: Str, begins: Time, ends: Time?) -> Stay {
  (from, came_early) = (calendar.hour_of(begins), how_early(begins))
  left = ends else return Stay { room, shelf, from, until: forever, came_early }
  (until, left_early) = (calendar.hour_of(left), how_early(left))
  Stay { room, shelf, from, until, came_early, left_early }
}

// For 14:35 this is 25 minutes, and for 14:00 it's nothing.
fn how_early(written: Time) -> Early { (-written).floor_mod(ms_an_hour) }

// These put the written times together again, in milliseconds since the records began.
pub fn Stay.begins(self) -> Int { @from * ms_an_hour - @came_early }

pub fn Stay.ends(self) -> Int { @until * ms_an_hour - @left_early }

pub fn Stay.span(self) -> Span? {
  if @from < @until { Span { from: @from, until: @until } } else { none }
}

spec fn begins_before(one: Stay, other: Stay) -> Bool { one.begins() < other.begins() }

pub type History { pub readonly stays: List<Stay> }
  // An object is never in two places at one moment, and so never in one hour.
  claim every i, a in @stays {
    every j, b in @stays { i == j or a.ends() <= b.begins() or b.ends() <= a.begins() }
  }
  claim every i, a in @stays {
    every j, b in @stays { i == j or a.until <= b.from or b.until <= a.from }
  }

pub fn History.new() -> History { History { stays: [] } }

// Stays can be added in any order, and one that's repeated counts once.
pub fn History.add(edit self, stay: Stay) -> Bool {
  // A stay is refused just if a different one shares some of its time.
  claim result == every other in old @stays {
    other == stay or min(other.ends(), stay.ends()) <= max(other.begins(), stay.begins())
  }

  claim if result and not old @stays.has(stay) {
    @stays == old @stays + [stay]
  } else {
    identical(self, old self)
  }

  if @stays.has(stay) { return true }
  if @stays.any(other => other.begins() < stay.ends() and stay.begins() < other.ends()) {
    return false
  }

  @stays.push(stay)
  true
}

pub fn History.short_stays(self) -> List<Stay> { @stays.filter(stay => stay.from == stay.until) }

pub fn History.stay_at(self, hour: Int) -> read Stay? {
  @stays.first_where(stay => stay.from <= hour < stay.until)
}

pub fn History.room_at(self, hour: Int) -> Size? {
  claim every stay in @stays {
    if stay.from <= hour < stay.until { result == stay.room }
  }

  claim (result is none) == every stay in @stays { hour < stay.from or stay.until <= hour }

  @stay_at(hour)?.room
}

// Whether the object was in this room during the period, even for a stay with no hours.
pub fn History.was_in(self, room: Size, period: Span) -> Bool {
  claim result
    == ((any hour in period.from..period.until { @room_at(hour) == room }) or any stay in @stays {
      stay.room == room and period.from <= stay.from < period.until
    })

  @stays.any(stay => {
    stay.room == room and (period.has(stay.from) or stay.from < period.from < stay.until)
  })
}

// The latest stay that has begun by this hour, even if it has ended.
pub fn History.last_stay_by(self, hour: Int) -> Stay? {
  claim (result is none) == every stay in @stays { hour < stay.from }
  claim if result is some(last) {
    @stays.has(last)
      and last.from <= hour
      and every stay in @stays { not (begins_before(last, stay) and stay.from <= hour) }
  }

  // Nobody is sent to one shelf while the object is on another.
  claim every stay in @stays {
    if stay.from <= hour < stay.until { result == stay }
  }

  @stays.filter(stay => stay.from <= hour).max_by(stay => stay.begins())
}

// The stays that begin after this hour, earliest first.
pub fn History.stays_after(self, hour: Int) -> List<Stay> {
  claim is_permutation(result, @stays.filter(stay => hour < stay.from))
  claim every i in 1..result.size { begins_before(result[i - 1], result[i]) }

  @stays.filter(stay => stay.from > hour).sorted_by(stay => stay.begins())
}

// The order in which stays were added never changes where an inspector is sent.
pub proof fn order_changes_no_shelf(one: History, other: History, hour: Int) {
  require every stay in one.stays { other.stays.has(stay) }
  require every stay in other.stays { one.stays.has(stay) }

  claim if one.last_stay_by(hour) returns this and other.last_stay_by(hour) returns that {
    this == that
  }

  claim if one.stays_after(hour) returns these and other.stays_after(hour) returns those {
    these == those
  }

  if one.stays_after(hour) returns these and other.stays_after(hour) returns those {
    same_members_sorted(these, those, (a, b) => begins_before(a, b))
  }
}

// The room that the object had most recently left by this hour.
pub fn History.room_before(self, hour: Int) -> Size? {
  claim (result is none) == every stay in @stays { hour < stay.until }
  claim result is none or any stay in @stays {
    is_latest = every other in @stays { not (begins_before(stay, other) and other.until <= hour) }
    stay.until <= hour and is_latest and result == stay.room
  }

  @stays.filter(stay => stay.until <= hour).max_by(stay => stay.begins())?.room
}

// The next room that the object reached after this hour.
pub fn History.room_after(self, hour: Int) -> Size? {
  claim (result is none) == every stay in @stays { stay.from <= hour }
  claim result is none or any stay in @stays {
    is_next = every other in @stays { not (hour < other.from and begins_before(other, stay)) }
    hour < stay.from and is_next and result == stay.room
  }

  @stays.filter(stay => stay.from > hour).min_by(stay => stay.begins())?.room
}
