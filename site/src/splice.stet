// Splices the rooms' readings into one object's own record, by following its shelf history.
import ./history { History }
import ./museum { Humidity, Room }

// What an object felt in one hour. Only the first case has a humidity, so there's no way to
// judge any of the others as safe.
pub type Felt = measured(room: Size, humidity: Humidity) | silent(room: Size) | traveling | unplaced

pub fn Felt.humidity(self) -> Humidity? {
  if self is :measured(_, humidity) { humidity } else { none }
}

pub fn Felt.room(self) -> Size? {
  match self {
    :measured(room, _) | :silent(room) => room
    :traveling | :unplaced => none
  }
}

// Returns what the object felt in each hour.
pub fn splice(rooms: [Room], history: History, hours: Size) -> List<Felt> {
  claim result.size == hours

  // An object is charged only with the reading, for that hour, of the room that it was in.
  claim every hour, felt in result {
    if felt is :measured(room, humidity) {
      history.room_at(hour) == room and rooms[room].readings[hour] == humidity
    }
  }

  // It's charged with every such reading, unless it was in another building the hour before.
  claim every hour, felt in result {
    if history.room_at(hour) is some(room) and hour < rooms[room].readings.size {
      previous = history.room_at(hour - 1) else room
      rooms[previous].building != rooms[room].building
        or felt.humidity() == rooms[room].readings[hour]
    }
  }

  // It never gets from one building to another without an hour that's unmeasured.
  claim every hour in 1..hours {
    if result[hour - 1] is :measured(left, _) and result[hour] is :measured(reached, _) {
      rooms[left].building == rooms[reached].building
    }
  }

  List.filled_by(hours, hour => felt_at(rooms, history, hour))
}

fn felt_at(rooms: [Room], history: History, hour: Size) -> Felt {
  room = history.room_at(hour) else {
    is_traveling = is_trip(rooms, history.room_before(hour), history.room_after(hour))
    return if is_traveling { :traveling } else { :unplaced }
  }

  // A trip takes time even if the history allows it none, so it gets the hour of the arrival.
  if is_trip(rooms, history.room_at(hour - 1), room) { return :traveling }
  humidity = rooms[room].reading_at(hour) else return :silent(room)
  :measured(room, humidity)
}

fn is_trip(rooms: [Room], from: Size?, to: Size?) -> Bool {
  from is some(left) and to is some(reached) and rooms[left].building != rooms[reached].building
}
