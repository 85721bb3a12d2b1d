// A brush marks some days in one room, or in all of them, and asks what was there.
import ./history { History }
import ./museum { Humidity, Museum }
import ./span { Span, hours_a_day }

const hours_a_week = 7 * hours_a_day

// With no `room`, it covers every room.
pub data Brush { span: Span, room: Size? }

pub fn Brush.catches(self, history: History) -> Bool {
  // It catches just the objects that spent at least one of its hours in its room.
  claim result == any hour in @span.from..@span.until {
    history.room_at(hour) is some(room) and (@room is none or @room == room)
  }

  for stay in history.stays {
    span = stay.span() else continue
    if span.overlaps(@span) and (@room is none or @room == stay.room) {
      prove history.room_at(max(@span.from, span.from)) == stay.room
      return true
    }
  }

  false
}

// Returns the objects that the brush lights up.
pub fn present_under(museum: Museum, brush: Brush?) -> List<Size> {
  claim every position, object in museum.objects {
    result.has(position) == (brush is some(chosen) and chosen.catches(object.history))
  }

  // None is counted twice.
  claim every position in result { position < museum.objects.size }
  claim every i in 1..result.size { result[i - 1] < result[i] }

  chosen = brush else return []
  var present = List<Size>()
  for position, object in museum.objects {
    if chosen.catches(object.history) { present.push(position) }
  }

  present
}

// Returns the whole days from one hour to another, which may come in either order.
pub fn days_between(one: Int, other: Int) -> Span {
  Span {
    from: min(one, other).floor_div(hours_a_day) * hours_a_day,
    until: (max(one, other).floor_div(hours_a_day) + 1) * hours_a_day,
  }
}

// Returns as much of this hour's week, from Monday to Sunday, as the records cover.
pub fn week_around(museum: Museum, hour: Int) -> Span {
  weekday = museum.calendar.date(hour).weekday()
  monday = (hour / hours_a_day - (weekday - 1)) * hours_a_day
  Span { from: max(monday, 0), until: min(monday + hours_a_week, museum.span().until) }
}

// Returns the room and the week with the highest average reading.
pub fn dampest_week(museum: Museum) -> Brush? {
  var weeks = List<(Brush, Int)>(), hour = 0
  while hour < museum.span().until {
    span = week_around(museum, hour)
    for position, room in museum.rooms {
      level = average(room.readings[span.from..span.until]) else continue
      weeks.push((Brush { span, room: position }, level))
    }

    hour = span.until
  }

  weeks.max_by(week => week.1)?.0
}

fn average(readings: [Humidity?]) -> Int? {
  levels = readings.filter_map(reading => reading)
  if levels.is_empty() { none } else { levels.sum(level => Int(level)) / levels.size }
}
