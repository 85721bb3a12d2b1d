// Reads the file of shelf histories, which names the objects and gives their stays.
part of reading

fn add_stays(edit museum: Museum, shelves: Str) {
  claim if succeeds and old museum.objects.is_empty() { are_numbered_apart(museum.objects) }
  claim if fits_its_rooms(old museum) { fits_its_rooms(museum) }

  // Each number's first spelling is kept by its key, as there are too many to compare in pairs.
  var row = Sheet.shelves.rows(shelves), spellings = Map<Text, Text>()
  while row.next() {
    invariant every folded, spelling in spellings { folded == unicode.name_key(spelling) }
    invariant if old museum.objects.is_empty() {
      are_numbered_apart(museum.objects)
        and every it in museum.objects { spellings.get(unicode.name_key(it.number)) == it.number }
    }

    number = row.name("object")
    check_spelling(row, number, spellings.get_or_insert(unicode.name_key(number), number))
    add_stay(edit museum, row)
  }
}

fn add_stay(edit museum: Museum, row: Row) {
  // The stay goes to the object that the row names, on the shelf that it names, for its hours.
  claim if succeeds {
    any object in museum.objects {
      object.number == row.text("object")
        and object.material < museum.materials.size
        and museum.materials[object.material].name == row.text("material")
        and any stay in object.history.stays {
          stay.room < museum.rooms.size
            and is_named_by(row, museum.rooms[stay.room])
            and stay.shelf == row.text("shelf")
            and stay == stay_in(old museum.calendar, row, stay.room)
        }
    }
  }

  // No earlier stay is lost, no other object is changed, and no room's readings are.
  claim every position, object in old museum.objects {
    position < museum.objects.size
      and museum.objects[position].history.stays.starts_with(object.history.stays)
  }

  claim every position, object in old museum.objects {
    object.number == row.text("object") or museum.objects.get(position) == object
  }

  claim every position, room in old museum.rooms { museum.rooms.get(position) == room }

  // No room is split in two, and no object's history is.
  claim if are_distinct(old museum.rooms) { are_distinct(museum.rooms) }
  claim if (old museum).objects.any(it => it.number == row.text("object")) {
    museum.objects.size == old museum.objects.size
  }

  // No object is renumbered, and the only one that can be new is the row's.
  claim every position, object in museum.objects {
    object.number == ((old museum).objects.get(position)?.number else row.text("object"))
      and position <= old museum.objects.size
  }

  // No file makes the museum too large for a tab.
  claim if old museum.objects.size <= max_objects { museum.objects.size <= max_objects }
  claim if fits_its_rooms(old museum) { fits_its_rooms(museum) }

  object = find_or_add_object(edit museum, row)
  room = find_or_add_room(edit museum, row)
  stay = stay_in(museum.calendar, row, room)
  if not museum.objects[object].history.add(stay) {
    fail row.problem("{row.text("object")} would be in two places at once.")
  }

  // This is the object and the stay that the first claim asks for, which saves a long search.
  prove museum.objects[object].history.stays.has(stay)
  prove stay == stay_in(old museum.calendar, row, stay.room)
}

fn stay_in(calendar: Calendar, row: Row, room: Size) -> Stay {
  claim if succeeds { result.room == room and result.shelf == row.text("shelf") }
  claim if succeeds { counts_as(calendar, row.time("from"), result.from) }
  claim if succeeds and not row.is_blank("until") {
    counts_as(calendar, row.time("until"), result.until)
  }

  // It keeps its times as they're written.
  claim if succeeds { time_of(calendar, 0) + result.begins() == row.time("from") }
  claim if succeeds and not row.is_blank("until") {
    time_of(calendar, 0) + result.ends() == row.time("until")
  }

  // With no end, the object is still there at the end of any day that has a date.
  claim if succeeds and is_endless(row) {
    every day: time.Date {
      result.until >= (day.day_number() - calendar.first_day.day_number() + 1) * 24
    }
  }

  // However short it is, a stay is refused only for its written times, or for beginning too late.
  claim if row.time("from") returns start
      and row.time("until") returns end
      and not row.is_blank("until") {
    succeeds == (start < end and start <= last_whole_hour)
  }

  begins = row.time("from")
  if not calendar.has_date(calendar.hour_of(begins)) {
    fail row.problem("the stay would begin after the year 9999.")
  }

  if row.is_blank("until") { return Stay(calendar, room, row.text("shelf"), begins, none) }
  ends = row.time("until")
  if ends <= begins { fail row.problem("the stay has to end after it begins.") }
  Stay(calendar, room, row.text("shelf"), begins, ends)
}

fn find_or_add_object(edit museum: Museum, row: Row) -> Size {
  (number, name, material_name) = (row.name("object"), row.name("name"), row.name("material"))
  material = museum.materials.find_where(it => it.name == material_name)
    else fail row.problem("there are no limits for {material_name}.")
  position = museum.objects.find_where(it => it.number == number) else {
    if museum.objects.size >= max_objects {
      fail row.problem(
        "there are more than {max_objects.with_commas()} objects. Open them in parts."
      )
    }

    museum.objects.push(Object { number, name, material, history: History() })
    museum.objects.size - 1
  }

  if museum.objects[position].material != material or museum.objects[position].name != name {
    fail row.problem("{number} has a different name or material on an earlier line.")
  }

  position
}
