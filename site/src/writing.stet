// Writes CSV files: a museum's sheets, to open again or as a pattern, and a list to inspect from.
import csv
import ./history { History, Stay }
import ./inspections { Inspections }
import ./museum { Museum }
import ./scoring { Score }
import ./sheets { Sheet }
import ./span { Span }
import ./wording { decimal, full_room_name }

// Excel needs this mark to read a file as UTF-8.
const byte_order_mark = "\u{feff}"

pub fn write_sheet(museum: Museum, inspections: Inspections, sheet: Sheet) -> Text {
  // Inspections are saved to be opened again, so a spreadsheet mustn't change a number or a time.
  is_kept = sheet == :inspections
  var writer = csv.Writer.for_people(',', if is_kept { [:codes, :codes] } else { [] })
  for column in sheet.header.split(',') { writer.write_cell(column) }
  match sheet {
    :readings => write_readings(edit writer, museum)
    :shelves => write_stays(edit writer, museum)
    :limits => write_limits(edit writer, museum)
    :inspections => write_inspections(edit writer, museum, inspections)
  }

  "{if is_kept { byte_order_mark } else { "" }}{writer.take_text()}"
}

fn write_readings(edit writer: csv.Writer, museum: Museum) {
  for room in museum.rooms {
    for hour, reading in room.readings {
      humidity = reading.map(level => decimal(level)) else ""
      writer.write_row([museum.calendar.timestamp(hour), room.building, room.name, humidity])
    }
  }
}

fn write_stays(edit writer: csv.Writer, museum: Museum) {
  for object in museum.objects {
    material = museum.materials[object.material].name
    for stay in object.history.stays {
      room = museum.rooms[stay.room]
      (from, until) = (museum.calendar.timestamp(stay.from), museum.calendar.timestamp(stay.until))
      writer.write_row([
        object.number,
        object.name,
        material,
        room.building,
        room.name,
        stay.shelf,
        from,
        until,
      ])
    }
  }
}

fn write_limits(edit writer: csv.Writer, museum: Museum) {
  for material in museum.materials {
    limits = material.limits
    writer.write_row([
      material.name,
      decimal(limits.low),
      decimal(limits.high),
      decimal(limits.swing),
    ])
  }
}

fn write_inspections(edit writer: csv.Writer, museum: Museum, inspections: Inspections) {
  for position, object in museum.objects {
    for hour in inspections.of(position) {
      writer.write_row([object.number, museum.calendar.timestamp(hour)])
    }
  }
}

// Without its format, a spreadsheet would make a date of shelf 3-4, and 1895.1 of object 1895.10.
const list_columns: List<(Text, csv.ColumnFormat)> = [
  ("object", :codes), ("name", :words), ("last room", :words), ("last shelf", :codes),
  ("until", :general), ("later moves", :general), ("period", :general), ("room chosen", :words),
  ("material chosen", :words), ("last inspected", :general), ("points cleared", :general),
  ("hours within", :general), ("hours outside", :general), ("hours unknown", :general),
  ("swings", :general), ("points", :general),
]

// Each row says how the ranking was narrowed, so that part of a collection can't pass for all.
pub fn write_inspection_list(
  museum: Museum,
  ranked: [Score],
  period: Span,
  room: Size?,
  material: Size?,
) -> Text {
  scope: List<Text> = [
    museum.calendar.days(period),
    room.map(it => full_room_name(museum.rooms[it])) else "All rooms",
    material.map(it => museum.materials[it].name) else "All materials",
  ]

  var writer = csv.Writer.for_people(',', list_columns.map(column => column.1))
  for (title, _) in list_columns { writer.write_cell(title) }
  writer.end_row()
  for score in ranked {
    object = museum.objects[score.object]
    inspected = score.inspected.map(hour => museum.calendar.timestamp(hour)) else ""
    words = [object.number, object.name] + whereabouts(museum, object.history) + scope + [inspected]
    figures: List<Int> = [
      score.cleared,
      score.period_hours.within,
      score.period_hours.outside(),
      score.period_hours.unknown,
      score.period_swings,
      score.points(),
    ]
    writer.write_row(words + figures.map(figure => "{figure}"))
  }

  "{byte_order_mark}{writer.take_text()}"
}

// Whoever inspects an object has to find it, so this goes by the end of the records, whatever the
// period.
fn whereabouts(museum: Museum, history: History) -> List<Text> {
  last_hour = museum.span().until - 1
  moves = history.stays_after(last_hour).map(stay => describe_move(museum, stay)).join("; ")
  last = history.last_stay_by(last_hour) else return ["", "", "", moves]
  [full_room_name(museum.rooms[last.room]), last.shelf, describe_end(museum, last), moves]
}

// Two kinds of end have no date, and both are left blank: `forever`, which a blank `until` became,
// and an `until` so late in 9999 that it counts as the next year's first hour.
fn describe_end(museum: Museum, stay: Stay) -> Text {
  if museum.calendar.has_date(stay.until) { museum.calendar.timestamp(stay.until) } else { "" }
}

// As in "2026-03-05 00:00 Cellar (Main), shelf 4".
fn describe_move(museum: Museum, stay: Stay) -> Text {
  start = museum.calendar.timestamp(stay.from)
  shelf = if stay.shelf.is_empty() { "" } else { ", shelf {stay.shelf}" }
  "{start} {full_room_name(museum.rooms[stay.room])}{shelf}"
}
