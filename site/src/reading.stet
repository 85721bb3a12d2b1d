// Builds a museum from its three sheets, and reads its inspections from a fourth. Records that
// contradict each other are refused, since any guess could charge an object with a room that it
// wasn't in.
import csv
import time
import unicode
import ./calendar { Calendar }
import ./history { History, Stay }
import ./inspections { Inspections }
import ./museum {
  DayCount, Humidity, Limits, Material, Museum, Object, Room, max_days, max_objects, max_rooms,
}
import ./sheets { Problem, Row, Sheet }
import ./span { ms_a_day }

pub fn read_museum(readings: Str, shelves: Str, limits: Str) -> Museum fails Problem {
  // No object is split in two by the capitals in its number.
  claim if succeeds { are_numbered_apart(result.objects) }

  // No files make a museum with more rooms than a tab can hold, whichever of them names the rooms.
  claim if succeeds { fits_its_rooms(result) }

  var museum = empty_museum(read_extent(readings))
  add_readings(edit museum, readings)
  add_materials(edit museum, limits)
  add_stays(edit museum, shelves)
  museum
}

// Returns the first and last days of the readings, counted from 1970.
fn read_extent(readings: Str) -> (Int, Int) {
  var row = Sheet.readings.rows(readings), extent: (Int, Int)? = none
  while row.next() {
    day = row.time_on_the_hour("time").floor_div(ms_a_day)
    (first, last) = (min(day, extent?.0 else day), max(day, extent?.1 else day))
    if last - first >= max_days { fail row.problem("the readings cover more than two years.") }
    extent = (first, last)
  }

  extent else fail Problem { sheet: :readings, line: 2, message: "there are no readings." }
}

fn empty_museum(extent: (Int, Int)) -> Museum {
  (first, last) = extent
  calendar = Calendar { first_day: time.Date.from_day_number(first) }
  Museum { calendar, days: last - first + 1, rooms: [], materials: [], objects: [] }
}

fn add_readings(edit museum: Museum, readings: Str) {
  claim if fits_its_rooms(old museum) { fits_its_rooms(museum) }

  var row = Sheet.readings.rows(readings)
  while row.next() { add_reading(edit museum, row) }
}

fn add_reading(edit museum: Museum, row: Row) {
  // The reading goes to the room and the hour that the row names.
  claim if succeeds and not row.is_blank("humidity") {
    any room in museum.rooms {
      is_named_by(row, room)
        and room.reading_at(hour_named_by(row, old museum.calendar)) == row.humidity("humidity")
    }
  }

  // It fills in no other silent hour, in that room or in any other, and replaces no reading.
  claim every position, room in museum.rooms {
    every hour, reading in room.readings {
      before = (old museum).rooms.get(position)?.reading_at(hour)
      reading == before
        or (before is none
          and not row.is_blank("humidity")
          and is_named_by(row, room)
          and hour == hour_named_by(row, old museum.calendar))
    }
  }

  // No room is split in two.
  claim if are_distinct(old museum.rooms) { are_distinct(museum.rooms) }

  claim if fits_its_rooms(old museum) { fits_its_rooms(museum) }

  room = find_or_add_room(edit museum, row)
  if row.is_blank("humidity") { return }
  hour = museum.calendar.hour_of(row.time_on_the_hour("time"))
  humidity = row.humidity("humidity")
  if museum.rooms[room].readings[hour] is some(earlier) and earlier != humidity {
    fail row.problem("{row.text("room")} already has a different reading for this hour.")
  }

  museum.rooms[room].readings[hour] = humidity
}

fn add_materials(edit museum: Museum, limits: Str) {
  var row = Sheet.limits.rows(limits)
  while row.next() {
    name = row.name("material")
    (low, high, swing) = (row.humidity("low"), row.humidity("high"), row.humidity("swing"))
    if low > high { fail row.problem("the low limit is above the high one.") }
    material = Material { name, limits: Limits { low, high, swing } }
    if museum.materials.has(material) { continue }
    if museum.materials.any(it => it.name == name) { fail row.problem("{name} is listed twice.") }
    museum.materials.push(material)
  }
}

fn add_stays(edit museum: Museum, shelves: Str) {
  claim if succeeds and old museum.objects.is_empty() { are_numbered_apart(museum.objects) }
  claim if fits_its_rooms(old museum) { fits_its_rooms(museum) }

  // Each number's first spelling is kept by its key, as there are too many to compare in pairs.
  var row = Sheet.shelves.rows(shelves), spellings = Map<Text, Text>()
  while row.next() {
    invariant every folded, spelling in spellings { folded == unicode.name_key(spelling) }
    invariant if old museum.objects.is_empty() {
      are_numbered_apart(museum.objects)
        and every it in museum.objects { spellings.get(unicode.name_key(it.number)) == it.number }
    }

    number = row.name("object")
    check_spelling(row, number, spellings.get_or_insert(unicode.name_key(number), number))
    add_stay(edit museum, row)
  }
}

fn add_stay(edit museum: Museum, row: Row) {
  // The stay goes to the object that the row names, on the shelf that it names, for its hours.
  claim if succeeds {
    any object in museum.objects {
      object.number == row.text("object")
        and object.material < museum.materials.size
        and museum.materials[object.material].name == row.text("material")
        and any stay in object.history.stays {
          stay.room < museum.rooms.size
            and is_named_by(row, museum.rooms[stay.room])
            and stay.shelf == row.text("shelf")
            and stay == stay_in(old museum.calendar, row, stay.room)
        }
    }
  }

  // No earlier stay is lost, no other object is changed, and no room's readings are.
  claim every position, object in old museum.objects {
    position < museum.objects.size
      and museum.objects[position].history.stays.starts_with(object.history.stays)
  }

  claim every position, object in old museum.objects {
    object.number == row.text("object") or museum.objects.get(position) == object
  }

  claim every position, room in old museum.rooms { museum.rooms.get(position) == room }

  // No room is split in two, and no object's history is.
  claim if are_distinct(old museum.rooms) { are_distinct(museum.rooms) }
  claim if (old museum).objects.any(it => it.number == row.text("object")) {
    museum.objects.size == old museum.objects.size
  }

  // No object is renumbered, and the only one that can be new is the row's.
  claim every position, object in museum.objects {
    object.number == ((old museum).objects.get(position)?.number else row.text("object"))
      and position <= old museum.objects.size
  }

  // No file makes the museum too large for a tab.
  claim if old museum.objects.size <= max_objects { museum.objects.size <= max_objects }
  claim if fits_its_rooms(old museum) { fits_its_rooms(museum) }

  object = find_or_add_object(edit museum, row)
  room = find_or_add_room(edit museum, row)
  stay = stay_in(museum.calendar, row, room)
  if not museum.objects[object].history.add(stay) {
    fail row.problem("{row.text("object")} would be in two places at once.")
  }

  // This is the object and the stay that the first claim asks for, which saves a long search.
  prove museum.objects[object].history.stays.has(stay)
  prove stay == stay_in(old museum.calendar, row, stay.room)
}

fn stay_in(calendar: Calendar, row: Row, room: Size) -> Stay {
  claim if succeeds { result.room == room and result.shelf == row.text("shelf") }
  claim if succeeds { counts_as(calendar, row.time("from"), result.from) }
  claim if succeeds and not row.is_blank("until") {
    counts_as(calendar, row.time("until"), result.until)
  }

  // It keeps its times as they're written.
  claim if succeeds { time_of(calendar, 0) + result.begins() == row.time("from") }
  claim if succeeds and not row.is_blank("until") {
    time_of(calendar, 0) + result.ends() == row.time("until")
  }

  // With no end, the object is still there at the end of any day that has a date.
  claim if succeeds and is_endless(row) {
    every day: time.Date {
      result.until >= (day.day_number() - calendar.first_day.day_number() + 1) * 24
    }
  }

  // However short it is, a stay is refused only for its written times, or for beginning too late.
  claim if row.time("from") returns start
      and row.time("until") returns end
      and not row.is_blank("until") {
    succeeds == (start < end and start <= last_whole_hour)
  }

  begins = row.time("from")
  if not calendar.has_date(calendar.hour_of(begins)) {
    fail row.problem("the stay would begin after the year 9999.")
  }

  if row.is_blank("until") {
    return Stay(room, row.text("shelf"), calendar.elapsed(begins), none)
  }

  ends = row.time("until")
  if ends <= begins { fail row.problem("the stay has to end after it begins.") }
  Stay(room, row.text("shelf"), calendar.elapsed(begins), calendar.elapsed(ends))
}

spec fn time_of(calendar: Calendar, hour: Int) -> Int {
  (calendar.first_day.day_number() * 24 + hour) * 3_600_000
}

// The hour is the first whole one that isn't before the time.
spec fn counts_as(calendar: Calendar, ms: Int, hour: Int) -> Bool {
  0 <= time_of(calendar, hour) - ms < 3_600_000
}

// 9999-12-31 23:00, in milliseconds since 1970.
const last_whole_hour = 253_402_297_200_000

spec fn is_endless(row: Row) -> Bool {
  row.is_blank("until") or (row.time("until") returns ms and ms > last_whole_hour)
}

spec fn hour_named_by(row: Row, calendar: Calendar) -> Int fails Problem {
  row.time_on_the_hour("time") / 3_600_000 - calendar.first_day.day_number() * 24
}

spec fn is_named_by(row: Row, room: Room) -> Bool {
  room.name == row.text("room") and room.building == row.text("building")
}

// No room or building is listed under two names that differ only in their capitals.
spec fn are_distinct(rooms: [Room]) -> Bool {
  every i, one in rooms {
    every j, other in rooms {
      i == j
        or unicode.name_key(one.building) != unicode.name_key(other.building)
        or (one.building == other.building
          and unicode.name_key(one.name) != unicode.name_key(other.name))
    }
  }
}

spec fn fits_its_rooms(museum: Museum) -> Bool { museum.rooms.size <= max_rooms(museum.days) }

spec fn are_numbered_apart(objects: [Object]) -> Bool {
  every i, one in objects {
    every j, other in objects {
      i == j or unicode.name_key(one.number) != unicode.name_key(other.number)
    }
  }
}

// A room that only the shelf histories mention has no sensor, so all its hours are silent.
fn find_or_add_room(edit museum: Museum, row: Row) -> Size {
  claim if are_distinct(old museum.rooms) { are_distinct(museum.rooms) }
  claim if fits_its_rooms(old museum) { fits_its_rooms(museum) }

  (name, building) = (row.name("room"), row.name("building"))
  museum.rooms.find_where(it => it.name == name and it.building == building) else {
    for other in museum.rooms {
      check_spelling(row, building, other.building)
      if other.building == building { check_spelling(row, name, other.name) }
    }

    most = max_rooms(museum.days)
    if museum.rooms.size >= most {
      fail row.problem("there are more than {most.with_commas()} rooms. Open them in parts.")
    }

    readings = List.filled<Humidity?>(museum.span().until, none)
    museum.rooms.push(Room { name, building, readings })
    museum.rooms.size - 1
  }
}

// "Cellar" and "cellar" are likely to be one place, but only the conservator can say.
fn check_spelling(row: Row, name: Str, known: Str) {
  if name != known and unicode.name_key(name) == unicode.name_key(known) {
    fail row.problem("“{name}” is spelled “{known}” elsewhere.")
  }
}

fn find_or_add_object(edit museum: Museum, row: Row) -> Size {
  (number, name, material_name) = (row.name("object"), row.name("name"), row.name("material"))
  material = museum.materials.find_where(it => it.name == material_name)
    else fail row.problem("there are no limits for {material_name}.")
  position = museum.objects.find_where(it => it.number == number) else {
    if museum.objects.size >= max_objects {
      fail row.problem(
        "there are more than {max_objects.with_commas()} objects. Open them in parts."
      )
    }

    museum.objects.push(Object { number, name, material, history: History() })
    museum.objects.size - 1
  }

  if museum.objects[position].material != material or museum.objects[position].name != name {
    fail row.problem("{number} has a different name or material on an earlier line.")
  }

  position
}

pub fn read_inspections(museum: Museum, text: Str) -> Inspections fails Problem {
  var positions = Map<Text, Size>()
  for position, object in museum.objects { positions[object.number] = position }
  var row = Sheet.inspections.rows(text), inspections = Inspections(museum.objects.size)
  while row.next() {
    object = find_inspected(row, positions)
    inspections.add(object, museum.calendar.hour_of(row.marked_time("inspected")))
  }

  inspections
}

// A saved row has a ' before its time, and before most numbers. But a number may begin with a ' of
// its own, so in any other row it's first looked for as it's written.
fn find_inspected(row: Row, positions: Map<Text, Size>) -> Size {
  written = row.name("object")
  is_saved = row.text("inspected").starts_with("'")
  if not is_saved and positions.get(written) is some(position) { return position }
  number = csv.unescape_formula(written)
  positions.get(number) else {
    for known, _ in positions { check_spelling(row, number, known) }
    fail row.problem("{written} has no shelf history.")
  }
}
