// Splices the rooms' readings into one object's own record, by following its shelf history.
import ./history { History }
import ./museum { Humidity, Room }

// What an object felt in one hour. Only the first case has a humidity, so there's no way to
// judge any of the others as safe.
pub type Felt = measured(room: Size, humidity: Humidity) | silent(room: Size) | traveling | unplaced

pub fn Felt.humidity(self) -> Humidity? {
  claim if self is :measured(_, humidity) { result == humidity } else { result is none }

  if self is :measured(_, humidity) { humidity } else { none }
}

pub fn Felt.room(self) -> Size? {
  claim if self is :measured(room, _) | :silent(room) { result == room } else { result is none }

  match self {
    :measured(room, _) | :silent(room) => room
    :traveling | :unplaced => none
  }
}

// One copy of every hour that there could be in a room, for all the objects' records to share. They
// go by room, and the measured ones then by humidity. In a browser, a record that's made of these
// takes 4 bytes for an hour, where one with values of its own takes 27.
pub type SharedHours { measured: List<List<Felt>>, silent: List<Felt> }
  claim every room, levels in @measured {
    every humidity, felt in levels { felt is :measured(r, h) and r == room and h == humidity }
  }
  claim every room, felt in @silent { felt is :silent(r) and r == room }

pub fn SharedHours.new(room_count: Size) -> SharedHours {
  SharedHours {
    measured: List.filled_by(
      room_count,
      room => List.filled_by(1001, it => Felt.measured(room, it)),
    ),
    silent: List.filled_by(room_count, room => Felt.silent(room)),
  }
}

pub fn SharedHours.share(self, record: [Felt]) -> List<Felt> {
  claim result == record

  // This is made at its full size, since a list that grows keeps a quarter more to spare.
  var shared = List.filled(record.size, Felt.unplaced)
  for hour, felt in record {
    shared[hour] = match felt {
      :measured(room, humidity) => @measured[room][humidity]
      :silent(room) => @silent[room]
      :traveling | :unplaced => felt
    }
  }

  shared
}

// Returns what the object felt in each hour.
pub fn splice(rooms: [Room], history: History, hours: Size) -> List<Felt> {
  claim result.size == hours

  // An object is charged only with the reading, for that hour, of the room that it was in.
  claim every hour, felt in result {
    if felt is :measured(room, humidity) {
      history.room_at(hour) == room and rooms[room].readings[hour] == humidity
    }
  }

  // It's charged with every such reading, unless it has just come from another building.
  claim every hour, felt in result {
    if history.room_at(hour) is some(room) and hour < rooms[room].readings.size {
      was_just_away(rooms, history, hour, room) or felt.humidity() == rooms[room].readings[hour]
    }
  }

  // It never gets from one building to another without an hour that's unmeasured.
  claim every hour in 1..hours {
    if result[hour - 1] is :measured(left, _) and result[hour] is :measured(reached, _) {
      rooms[left].building == rooms[reached].building
    }
  }

  // A trip that was given no time costs the hour of the arrival, whatever either sensor did.
  claim every hour, felt in result {
    if history.room_at(hour) is some(reached) {
      (felt is :traveling) == was_just_away(rooms, history, hour, reached)
    }
  }

  // No stay is so short that a trip to it passes for safe.
  claim every stay in history.stays {
    if 0 <= stay.until < hours and result[stay.until] is :measured(room, _) {
      not are_apart(rooms, stay.room, room)
    }
  }

  // Otherwise an hour on a shelf is spent in that shelf's room, even if its sensor is silent.
  claim every hour, felt in result {
    if felt is not :traveling { felt.room() == history.room_at(hour) }
  }

  // A hole in the history is a trip just if the stays on either side are in different buildings.
  claim every hour, felt in result {
    if history.room_at(hour) is none {
      (felt is :traveling)
        == (history.room_before(hour) is some(left)
          and history.room_after(hour) is some(reached)
          and are_apart(rooms, left, reached))
    }
  }

  List.filled_by(hours, hour => felt_at(rooms, history, hour))
}

// It was in another building than this room's the hour before, or for a short stay since.
spec fn was_just_away(rooms: [Room], history: History, hour: Int, room: Size) -> Bool {
  (history.room_at(hour - 1) is some(left) and are_apart(rooms, left, room))
    or any stay in history.stays {
      stay.from == hour and stay.until == hour and are_apart(rooms, stay.room, room)
    }
}

spec fn are_apart(rooms: [Room], one: Size, other: Size) -> Bool {
  one < rooms.size and other < rooms.size and rooms[one].building != rooms[other].building
}

// No trip is free. If an object was in one building and later in another, then an hour after the
// first and no later than the second is unmeasured, however its history fills the time between.
pub proof fn every_trip_costs_an_hour(
  rooms: [Room],
  history: History,
  hours: Size,
  earlier: Size,
  later: Size,
) {
  require earlier < later < hours
  require history.room_at(earlier) is some(left)
    and history.room_at(later) is some(reached)
    and are_apart(rooms, left, reached)

  claim if splice(rooms, history, hours) returns record {
    any hour in earlier + 1..=later { record[hour] is not :measured(_, _) }
  }

  if earlier + 1 < later
      and history.room_at(earlier) is some(left)
      and history.room_at(later - 1) is some(previous)
      and are_apart(rooms, left, previous) {
    every_trip_costs_an_hour(rooms, history, hours, earlier, later - 1)
  }
}

// The order of a history's stays never changes which hours are measured, or what they read.
pub proof fn order_changes_no_reading(rooms: [Room], one: History, other: History, hours: Size) {
  require every stay in one.stays { other.stays.has(stay) }
  require every stay in other.stays { one.stays.has(stay) }

  claim if splice(rooms, one, hours) returns these and splice(rooms, other, hours) returns those {
    every hour in 0..hours { these[hour].humidity() == those[hour].humidity() }
  }
}

fn felt_at(rooms: [Room], history: History, hour: Size) -> Felt {
  room = history.room_at(hour) else {
    is_traveling = is_trip(rooms, history.room_before(hour), history.room_after(hour))
    return if is_traveling { :traveling } else { :unplaced }
  }

  // A trip takes time even if the history allows it none, so it gets the hour of the arrival. That
  // goes for the way back from a stay with no hours too.
  if history.stays.any(left => left.until == hour and is_trip(rooms, left.room, room)) {
    return :traveling
  }

  humidity = rooms[room].reading_at(hour) else return :silent(room)
  :measured(room, humidity)
}

fn is_trip(rooms: [Room], from: Size?, to: Size?) -> Bool {
  from is some(left) and to is some(reached) and rooms[left].building != rooms[reached].building
}
