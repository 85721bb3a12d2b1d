import ./history { forever }
import ./span { Span }

const one_reading = "2026-03-02 05:00,Main,Hall,50"
const one_stay = "A1,Mask,Wood,Main,Hall,B2,2026-03-01,"
const wood = "Wood,45,60,10"

fn read(readings: Str = one_reading, shelves: Str = one_stay, limits: Str = wood) -> Museum {
  read_museum(
    "{Sheet.readings.header}\n{readings}",
    "{Sheet.shelves.header}\n{shelves}",
    "{Sheet.limits.header}\n{limits}",
  )
}

fn refusal(readings: Str = one_reading, shelves: Str = one_stay, limits: Str = wood) -> Text {
  _ = read(readings, shelves, limits) catch problem { return problem.sentence() }
  "accepted"
}

test "readings may come in any order, and an hour that's blank or left out is silent" {
  museum =
    read(readings: "2026-03-03 01:00,Main,Hall,61.26\n2026-03-02 04:00,Main,Hall,\n{one_reading}")
  expect "{museum.calendar.first_day}" == "2026-03-02" and museum.days == 2
  readings = museum.rooms[0].readings
  expect readings[5] == 500 and readings[25] == 613 and readings.count(it => it is none) == 46
  expect museum.objects[0].history.stays[0].span() == Span { from: -24, until: forever }
  expect museum.materials[0].limits == Limits { low: 450, high: 600, swing: 100 }
}

test "an object with a blank until is still on its shelf after two years" {
  museum = read(readings: "{one_reading}\n2028-03-01 23:00,Main,Hall,70")
  history = museum.objects[0].history
  expect museum.span().until == 17_544
  expect history.room_at(17_543) == 0 and museum.rooms[0].readings[17_543] == 700
}

test "a stay with a blank until may begin on any date, and no later stay can follow it" {
  expect refusal(shelves: "A1,Mask,Wood,Main,Hall,,9999-12-31 23:00,") == "accepted"
  late_stay = "A1,Mask,Wood,Main,Attic,,9999-12-31 22:00,9999-12-31 23:00"
  expect refusal(readings: "0001-01-01,Main,Hall,50", shelves: "{one_stay}\n{late_stay}")
    == "Shelf histories, line 3: A1 would be in two places at once."
}

test "a reading from before 1970 lands on its own day" {
  museum = read(readings: "1969-12-31 05:00,Main,Hall,50")
  expect "{museum.calendar.first_day}" == "1969-12-31" and museum.rooms[0].readings[5] == 500
}

test "a room doesn't borrow the readings of its namesake in another building" {
  museum = read(shelves: "A1,Mask,Wood,Depot,Hall,B2,2026-03-01,")
  expect museum.objects[0].history.room_at(5) == 1
  expect museum.rooms[1].readings.all(it => it is none)
}

test "a spreadsheet's semicolons, capitals and decimal commas are understood" {
  readings = "Room;Building; Time;Humidity\r\nHall;Main;2026-03-02 00:00;50,5\r\n"
  museum = read_museum(readings, Sheet.shelves.header, Sheet.limits.header)
  expect museum.rooms[0].readings[0] == 505
}

test "bad readings are refused" {
  expect refusal(readings: "") == "Readings, line 2: there are no readings."
  expect refusal(readings: "2026-03-02,Main,,50") == "Readings, line 2: the room is missing."
  expect refusal(readings: "2026-03-02,Main,Hall,101")
    == "Readings, line 2: “101” isn't a percentage from 0 to 100."
  expect refusal(readings: "{one_reading}\n2026-03-02 05:00,Main,Hall,51")
    == "Readings, line 3: Hall already has a different reading for this hour."
  expect refusal(readings: "{one_reading}\n2028-03-01,Main,Hall,50") == "accepted"
  expect refusal(readings: "{one_reading}\n2028-03-02,Main,Hall,50")
    == "Readings, line 3: the readings cover more than two years."
}

test "bad shelf histories are refused" {
  expect refusal(shelves: "{one_stay}\nA1,Mask,Wood,Main,Attic,,2026-03-02,2026-03-03")
    == "Shelf histories, line 3: A1 would be in two places at once."
  expect refusal(shelves: "{one_stay}\nA1,Drum,Wood,Main,Hall,,2025-01-01,2025-01-02")
    == "Shelf histories, line 3: A1 has a different name or material on an earlier line."
  expect refusal(shelves: "A1,Mask,Wood,Main,Hall,,2026-03-02,2026-03-02")
    == "Shelf histories, line 2: the stay has to end after it begins."
  expect refusal(limits: "") == "Shelf histories, line 2: there are no limits for Wood."
}

fn hall_stay(from: Str, until: Str = "") -> Text { "A1,Mask,Wood,Main,Hall,,{from},{until}" }

fn counted(from: Str, until: Str = "") -> (Int, Int) {
  stay = read(shelves: hall_stay(from, until: until)).objects[0].history.stays[0]
  (stay.from, stay.until)
}

test "a shelf time that's past the hour counts as the next, on any date" {
  expect counted("2026-03-02 14:00:00", until: "2026-03-02T16:00:00.5") == (14, 17)
  expect counted("2026-03-01 22:59:59", until: "2026-03-01 23:01") == (-1, 0)
  expect counted("1969-12-31 22:30", until: "1969-12-31 23:30")
    == counted("1969-12-31 23:00", until: "1970-01-01")
}

test "an until that would pass the year 9999 outlasts its last hour, and such a from is refused" {
  late = each("9999-12-31 23:00:01", "9999-12-31 23:30", "9999-12-31 23:59:59")
  last_hour = counted("9999-12-31 23:00").0
  expect counted("2026-03-02", until: late) == (0, last_hour + 1)
  expect counted("9999-12-31 22:30", until: late) == (last_hour, last_hour + 1)
  expect counted("2026-03-02", until: "9999-12-31 22:59").1 == last_hour
  expect refusal(shelves: hall_stay(late))
    == "Shelf histories, line 2: the stay would begin after the year 9999."
}

test "a stay has to end after it begins, as its times are written" {
  from = each("2026-03-02 14:40", "2026-03-02 14:20", "2026-03-02 14:20:01", "2026-03-02 15:00")
  expect refusal(shelves: hall_stay(from, until: "2026-03-02 14:20"))
    == "Shelf histories, line 2: the stay has to end after it begins."
}

test "a bad shelf time isn't told to be on the hour, but a reading or an inspection is" {
  bad = "2026-03-02 {each("14:60", "24:00", "14:35Z")}"
  expect refusal(shelves: each(hall_stay(bad), hall_stay("2026-03-01", until: bad)))
    == "Shelf histories, line 2: “{bad}” isn't a time, such as 2026-10-12 14:35."
  expect refusal(readings: "2026-03-02 10:15,Main,Hall,50")
    == "Readings, line 2: “2026-03-02 10:15” isn't a time on the hour, such as 2026-10-12 14:00."
  expect inspections_refusal("A1,2026-03-02 10:30")
    == "Inspections, line 2: “2026-03-02 10:30” isn't a time on the hour, such as 2026-10-12 14:00."
}

const two_places = "Shelf histories, line 3: A1 would be in two places at once."

test "stays overlap, or repeat each other, as their times are written" {
  (hall, attic) = (hall_stay("2026-03-01", until: "2026-03-02 14:40"), "A1,Mask,Wood,Main,Attic,")
  expect refusal(shelves: "{hall}\n{attic},2026-03-02 14:40,") == "accepted"
  for from in ["14:00", "14:20", "14:39:59", "14:39:59.5"] {
    expect refusal(shelves: "{hall}\n{attic},2026-03-02 {from},") == two_places
  }

  endless = hall_stay("2026-03-02 14:35")
  expect read(shelves: "{endless}\n{hall_stay("2026-03-02T14:35:00")}") == read(shelves: endless)
  for other in [
    hall_stay("2026-03-02 14:35:20"),
    hall_stay("2026-03-02 14:35", until: "9999-12-31 23:59:59"),
  ] {
    expect refusal(shelves: "{endless}\n{other}") == two_places
  }
}

test "a stay with no hours can meet another, but not lie inside it, in either order" {
  short = "A1,Mask,Wood,Main,Attic,,2026-03-02 10:10,2026-03-02 {each("10:40", "11:00")}"
  for (other, answer) in [
    (hall_stay("2026-03-01", until: "2026-03-02 10:10"), "accepted"),
    (hall_stay("2026-03-01", until: "2026-03-02 11:00"), two_places),
    (hall_stay("2026-03-02 11:00"), "accepted"),
    (hall_stay("2026-03-02 10:05", until: "2026-03-02 10:10"), "accepted"),
    (hall_stay("2026-03-02 10:00", until: "2026-03-02 11:01"), two_places),
    (hall_stay("2026-03-01"), two_places),
  ] {
    expect refusal(shelves: "{short}\n{other}") == answer
    expect refusal(shelves: "{other}\n{short}") == answer
  }

  expect read(shelves: "{short}\n{short}") == read(shelves: short)
}

test "a row that's cut short isn't read as if its until were blank" {
  expect refusal(shelves: "A1,Mask,Wood,Main,Hall,B2,2026-03-01")
    == "Shelf histories, line 2: a row has a different number of cells than the header."
}

test "a row with a cell too many is refused, since a comma may have split one" {
  expect refusal(readings: "{one_reading},5")
    == "Readings, line 2: a row has a different number of cells than the header."
}

test "an object can't change its material" {
  expect refusal(
    shelves: "{one_stay}\nA1,Mask,Iron,Main,Hall,,2025-01-01,2025-01-02",
    limits: "{wood}\nIron,20,40,15",
  ) == "Shelf histories, line 3: A1 has a different name or material on an earlier line."
}

test "a reading may be repeated, and a blank row doesn't erase it" {
  museum = read(readings: "{one_reading}\n{one_reading}\n2026-03-02 05:00,Main,Hall,")
  expect museum.rooms[0].readings[5] == 500
}

test "a spreadsheet's last row of bare commas is skipped, in each file" {
  expect read(readings: "{one_reading}\n,,,", shelves: "{one_stay}\n,,,,,,,", limits: "{wood}\n,,,")
    == read()
}

test "a blank row keeps its line, and a row with anything in it isn't skipped" {
  expect refusal(limits: ",,,\n{wood}\n,,,10") == "Limits, line 4: the material is missing."
  expect refusal(readings: ",,,") == "Readings, line 2: there are no readings."
  expect read_museum(
    "{Sheet.readings.header},note\n{one_reading},\n,,,,flooded",
    Sheet.shelves.header,
    Sheet.limits.header,
  ) fails Problem { sheet: :readings, line: 3, .. }
}

test "a stay may be repeated, and counts once" {
  expect read(shelves: "{one_stay}\n{one_stay}") == read()
}

test "a stay that's repeated with any difference is refused" {
  other = each(
    "A1,Mask,Wood,Main,Hall,B3,2026-03-01,",
    "A1,Mask,Wood,Main,Attic,B2,2026-03-01,",
    "A1,Mask,Wood,Main,Hall,B2,2026-03-01 01:00,",
    "A1,Mask,Wood,Main,Hall,B2,2026-03-01,2026-04-01",
  )
  expect refusal(shelves: "{one_stay}\n{other}")
    == "Shelf histories, line 3: A1 would be in two places at once."
}

test "a header that lacks a column, or has one twice, is refused" {
  (shelves, limits) = (Sheet.shelves.header, Sheet.limits.header)
  expect read_museum("time,room,humidity\n2026-03-02,Hall,50", shelves, limits) fails Problem {
    sheet: :readings,
    line: 1,
    message: "there's no column called “building”.",
  }

  expect read_museum(
    "{Sheet.readings.header},Humidity\n{one_reading},60",
    shelves,
    limits,
  ) fails Problem { sheet: :readings, line: 1, message: "two columns have the same name." }
}

test "columns with no name may be repeated" {
  museum = read_museum(
    "{Sheet.readings.header},,\n{one_reading},,",
    Sheet.shelves.header,
    Sheet.limits.header,
  )
  expect museum.rooms[0].readings[5] == 500
}

test "bad limits are refused" {
  expect refusal(limits: "Wood,60,45,10") == "Limits, line 2: the low limit is above the high one."
  expect refusal(limits: "Wood,50,50,0") == "accepted"
}

test "a material's limits may be repeated, and count once" {
  expect read(limits: "{wood}\n{wood}") == read()
}

test "a material's limits that are repeated with any difference are refused" {
  other = each("Wood,44,60,10", "Wood,45,60.1,10", "Wood,45,60,5")
  expect refusal(limits: "{wood}\n{other}") == "Limits, line 3: Wood is listed twice."
}

test "any text in a cell is read or refused, without a panic" (cell: Text) {
  _ = refusal(readings: "{cell},Main,Hall,50")
  _ = refusal(readings: "2026-03-02,Main,Hall,{cell}")
  _ = refusal(shelves: "A1,Mask,Wood,Main,Hall,,2026-03-02,{cell}")
}

test "a room is the same room however its accents and spaces were typed" {
  room = each("Re\u{301}serve 1", "R\u{e9}serve 1\u{a0}", "R\u{e9}serve\u{a0}1", "R\u{e9}serve  1")
  museum = read(
    readings: "2026-03-02 05:00,Main,R\u{e9}serve 1,80",
    shelves: "A1,Mask,Wood,Main,{room},B2,2026-03-01,",
  )
  expect museum.objects[0].history.room_at(5) == 0
}

test "a place that differs from another only in its capitals is refused" {
  expect refusal(shelves: "A1,Mask,Wood,Main,hall,B2,2026-03-01,")
    == "Shelf histories, line 2: “hall” is spelled “Hall” elsewhere."
  expect refusal(readings: "{one_reading}\n2026-03-02 05:00,MAIN,Attic,50")
    == "Readings, line 3: “MAIN” is spelled “Main” elsewhere."
  expect refusal(shelves: "A1,Mask,Wood,Depot,hall,B2,2026-03-01,") == "accepted"
}

test "accession numbers that differ only in their capitals are refused" {
  (earlier, later) =
    ("Mask,Wood,Main,Hall,B2,2026-01-01,2026-03-01", "Mask,Wood,Main,Hall,B2,2026-03-01,")
  expect refusal(shelves: "m1,{earlier}\nM1,{later}")
    == "Shelf histories, line 3: “M1” is spelled “m1” elsewhere."
  expect refusal(shelves: "É1,{earlier}\nE1,{earlier}\né1,{later}")
    == "Shelf histories, line 4: “é1” is spelled “É1” elsewhere."
  expect read(shelves: "m1,{earlier}\nm1,{later}").objects.map(it => it.number) == ["m1"]
}

test "a collection that's too large for a tab is refused" {
  set_time_limit(120s)
  stays = List.filled_by(10_001, i => "N{i},Pot,Wood,Main,Hall,,2026-03-01,")
  earlier_stay = "N0,Pot,Wood,Main,Hall,,2025-01-01,2025-01-02"
  expect refusal(shelves: (stays[..10_000] + [earlier_stay] + stays[10_000..]).join("\n"))
    == "Shelf histories, line 10003: there are more than 10,000 objects. Open them in parts."
}

test "a room past the limit is refused, whichever file names it, and the limit goes by the days" {
  (days, most, shown) = each((366, 10_000, "10,000"), (367, 5_000, "5,000"))
  rooms = List.filled_by(most - 1, i => Room { name: "R{i}", building: "Main", readings: [] })
  var museum = Museum { ..read(), days, rooms }
  add_readings(edit museum, "{Sheet.readings.header}\n{one_reading}\n{one_reading}")
  expect museum.rooms.size == most

  message = "there are more than {shown} rooms. Open them in parts."
  (readings, shelves) = (Sheet.readings.header, Sheet.shelves.header)
  expect add_readings(edit museum, "{readings}\n2026-03-02,Main,Attic,50") fails Problem {
    sheet: :readings,
    line: 2,
    message,
  }

  expect add_stays(edit museum, "{shelves}\nB1,Bowl,Wood,Main,Attic,,2026-03-01,") fails Problem {
    sheet: :shelves,
    line: 2,
    message,
  }
}

// Reads inspections for objects with these numbers, and returns each one's hours.
fn inspected(rows: Str, numbers: [Str] = ["A1", "B2"]) -> List<List<Int>> {
  stays = numbers.map(number => "{number},Mask,Wood,Main,Hall,,2026-03-01,")
  inspections =
    read_inspections(read(shelves: stays.join("\n")), "{Sheet.inspections.header}\n{rows}")
  List.filled_by(numbers.size, object => inspections.of(object))
}

fn inspections_refusal(rows: Str) -> Text {
  _ = inspected(rows) catch problem { return problem.sentence() }
  "accepted"
}

test "inspections come in any order, at any time, and one that's repeated counts once" {
  expect inspected("B2,2026-03-04\n,\n B2 ,2026-03-01 23:00\nB2,2026-03-04 00:00") == [[], [-1, 48]]
  expect inspected("") == [[], []]
}

test "an inspection of an unknown object, or at a bad time, is refused" {
  expect inspections_refusal("A1,2026-03-02\nX9,2026-03-02")
    == "Inspections, line 3: X9 has no shelf history."
  expect inspections_refusal("a1,2026-03-02")
    == "Inspections, line 2: “a1” is spelled “A1” elsewhere."
  expect inspections_refusal(",2026-03-02") == "Inspections, line 2: the object is missing."
  for time in ["", "2026-02-30", "2026-03-02 05:30"] {
    expect inspections_refusal("A1,{time}")
      == "Inspections, line 2: “{time}” isn't a time on the hour, such as 2026-10-12 14:00."
  }
}

test "a number's own ' is told from the one that a saved row has" {
  expect inspected("'3-4,2026-03-02", numbers: ["3-4", "'3-4"]) == [[], [0]]
  expect inspected("'3-4,'2026-03-02", numbers: ["3-4", "'3-4"]) == [[0], []]
  expect inspected("'3-4,'2026-03-02", numbers: ["'3-4"]) fails Problem { line: 2, .. }
}

test "a number that's copied from the saved list, with its ', is understood" {
  expect inspected("'B2,2026-03-02") == [[], [0]]
}

test "any text in an inspection's cell is read or refused, without a panic" (cell: Text) {
  _ = inspections_refusal("{cell},2026-03-02")
  _ = inspections_refusal("A1,{cell}")
}
