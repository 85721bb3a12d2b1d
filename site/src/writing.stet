// Writes a museum's sheets, so that people have a pattern for their own.
import csv
import ./calendar { Calendar }
import ./museum { Museum }
import ./sheets { Sheet }
import ./wording { decimal }

pub fn write_sheet(museum: Museum, sheet: Sheet) -> Text {
  var writer = csv.Writer.for_people(',')
  for column in sheet.header.split(',') { writer.write_cell(column) }
  match sheet {
    :readings => write_readings(edit writer, museum)
    :shelves => write_stays(edit writer, museum)
    :limits => write_limits(edit writer, museum)
  }

  writer.take_text()
}

fn write_readings(edit writer: csv.Writer, museum: Museum) {
  calendar = Calendar { first_day: museum.first_day }
  for room in museum.rooms {
    for hour, reading in room.readings {
      humidity = reading.map(level => decimal(level)) else ""
      writer.write_row([calendar.timestamp(hour), room.building, room.name, humidity])
    }
  }
}

fn write_stays(edit writer: csv.Writer, museum: Museum) {
  calendar = Calendar { first_day: museum.first_day }
  for object in museum.objects {
    material = museum.materials[object.material].name
    for stay in object.history.stays {
      room = museum.rooms[stay.room]
      (from, until) = (calendar.timestamp(stay.span.from), calendar.timestamp(stay.span.until))
      writer.write_row([
        object.number,
        object.name,
        material,
        room.building,
        room.name,
        stay.shelf,
        from,
        until,
      ])
    }
  }
}

fn write_limits(edit writer: csv.Writer, museum: Museum) {
  for material in museum.materials {
    limits = material.limits
    writer.write_row([
      material.name,
      decimal(limits.low),
      decimal(limits.high),
      decimal(limits.swing),
    ])
  }
}
