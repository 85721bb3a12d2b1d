import random

test "every hundredth of a percent is rounded to the nearest tenth" {
  for hundredths in 0..=10_000 {
    text = "{hundredths / 100}.{(hundredths % 100).zero_pad(2)}"
    expect parse_humidity(text) == (hundredths + 5) / 10
  }
}

test "a logger's mark for a failed reading isn't taken for a humidity" {
  expect parse_humidity(each("NaN", "inf", "-1", "-999", "100.1", "N/A", "-")) is none
}

test "a file is known by its header, and a malformed one isn't known" {
  for sheet in Sheet.all { expect identify(sheet.header) == sheet }
  expect identify("time,room,humidity") == :readings
  expect identify("\"time,humidity") is none
}

test "a shelf history that also notes a humidity isn't taken for the readings" {
  expect identify("{Sheet.shelves.header},humidity") == :shelves
}

test "a shelf history that also notes inspections isn't taken for them, even if it lacks a column" {
  expect identify("{Sheet.shelves.header},inspected") == :shelves
  expect identify("{Sheet.shelves.header.replace("until", "untill")},inspected") == :shelves
  expect identify("object,name,material,building,room,shelf,inspected") == :inspections
}

test "no other columns disguise a sheet, unless they make up another" (sheet: Sheet, seed: u64) {
  var rng = random.new(seed), columns = Set.of(sheet.header.split(',').list())
  for other in Sheet.all {
    for column in other.header.split(',') {
      if rng.chance(0.4) { columns.add(column) }
    }
  }

  var header = List<Text>()
  for column in columns { header.push(column) }
  rng.shuffle(edit header)
  found = identify(header.join(",")) else panic("it has all of one sheet's columns")
  missing = found.header.split(',').list().count(column => not header.has(column))
  expect missing == 0 or (sheet == :inspections and found == :shelves and missing == 1)
}

fn blank_row(edit rng: random.Rng, separator: Str) -> Text {
  blanks: List<Text> = ["", "", " ", "\"\"", "\u{a0}", "\u{200b}"]
  List.filled_by(1 + rng.below(10), _ => blanks[rng.below(blanks.size)]).join(separator)
}

test "blank rows of any width, anywhere, change neither a file's sheet nor its rows" (
  sheet: Sheet,
  seed: u64,
) {
  var rng = random.new(seed), lines = List<Text>(), expected = List<(Int, Text)>()
  separator = if rng.chance(0.5) { "," } else { ";" }
  columns = sheet.header.split(',').list()
  for number in 0..=3 {
    while rng.chance(0.4) { lines.push(blank_row(edit rng, separator)) }
    lines.push(columns.map(it => if number == 0 { "{it}" } else { "{it}{number}" }).join(separator))
    if number > 0 { expected.push((lines.size, "{sheet.telltale}{number}")) }
  }

  text = (lines + [blank_row(edit rng, separator)]).join("\r\n")
  expect identify(text) == sheet
  var row = sheet.rows(text), found = List<(Int, Text)>()
  while row.next() { found.push((row.problem("").line, row.text(sheet.telltale))) }
  expect found == expected
}
