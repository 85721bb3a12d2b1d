// Builds a museum from its three sheets, and reads its inspections from a fourth. Records that
// contradict each other are refused, since any guess could charge an object with a room that it
// wasn't in.
//
// Each sheet has a part of its own in reading/, and this file has what they share.
import csv
import time
import unicode
import ./calendar { Calendar }
import ./history { History, Stay }
import ./inspections { Inspections }
import ./museum {
  DayCount, Humidity, Limits, Material, Museum, Object, Room, max_days, max_objects, max_rooms,
}
import ./sheets { Problem, Row, Sheet }
import ./span { ms_a_day }

part reading/readings, reading/limits, reading/shelves, reading/inspections, reading/specs

pub fn read_museum(readings: Str, shelves: Str, limits: Str) -> Museum fails Problem {
  // No object is split in two by the capitals in its number.
  claim if succeeds { are_numbered_apart(result.objects) }

  // No files make a museum with more rooms than a tab can hold, whichever of them names the rooms.
  claim if succeeds { fits_its_rooms(result) }

  var museum = empty_museum(read_extent(readings))
  add_readings(edit museum, readings)
  add_materials(edit museum, limits)
  add_stays(edit museum, shelves)
  museum
}

// A room that only the shelf histories mention has no sensor, so all its hours are silent.
fn find_or_add_room(edit museum: Museum, row: Row) -> Size {
  claim if are_distinct(old museum.rooms) { are_distinct(museum.rooms) }
  claim if fits_its_rooms(old museum) { fits_its_rooms(museum) }

  (name, building) = (row.name("room"), row.name("building"))
  museum.rooms.find_where(it => it.name == name and it.building == building) else {
    for other in museum.rooms {
      check_spelling(row, building, other.building)
      if other.building == building { check_spelling(row, name, other.name) }
    }

    most = max_rooms(museum.days)
    if museum.rooms.size >= most {
      fail row.problem("there are more than {most.with_commas()} rooms. Open them in parts.")
    }

    readings = List.filled<Humidity?>(museum.span().until, none)
    museum.rooms.push(Room { name, building, readings })
    museum.rooms.size - 1
  }
}

// "Cellar" and "cellar" are likely to be one place, but only the conservator can say.
fn check_spelling(row: Row, name: Str, known: Str) {
  if name != known and unicode.name_key(name) == unicode.name_key(known) {
    fail row.problem("“{name}” is spelled “{known}” elsewhere.")
  }
}
