import ./life { lives_of }
import ./reading { read_inspections, read_museum }
import ./sample { sample_inspections, sample_museum }
import ./scoring { Weights, score }
import ./sheets { identify }

test "the sample's sheets read back as the same museum" {
  museum = sample_museum()
  texts = Sheet.all.map(sheet => write_sheet(museum, sample_inspections(), sheet))
  expect read_museum(texts[0], texts[1], texts[2]) == museum
  expect read_inspections(museum, texts[3]) == sample_inspections()
}

// Opens a museum with these numbers, leaving out any that are refused.
fn museum_with(numbers: [Text]) -> Museum {
  readings = "{Sheet.readings.header}\n2026-03-02,Main,Hall,50"
  limits = "{Sheet.limits.header}\nWood,45,60,10"
  var shelves = Text(Sheet.shelves.header)
  for number in numbers {
    longer = "{shelves}\n\"{number.replace("\"", "\"\"")}\",Pot,Wood,Main,Hall,,2026-03-01,"
    _ = read_museum(readings, longer, limits) catch _ { continue }
    shelves = longer
  }

  read_museum(readings, shelves, limits)
}

fn expect_to_reopen(museum: Museum, inspections: Inspections) {
  text = write_sheet(museum, inspections, :inspections)
  expect identify(text) == :inspections
  expect read_inspections(museum, text) == inspections
}

// What a spreadsheet or a CSV reader would treat specially.
table Piece | text: Str {
  mark      | "'"
  quote     | "\""
  equals    | "="
  minus     | "-"
  at        | "@"
  comma     | ","
  semicolon | ";"
  bar       | "|"
  space     | " "
  digit     | "7"
  letter    | "a"
  word      | "true"
  accent    | "\u{301}"
}

type Pieces = List<Piece> where it.size <= 5

test "saved inspections reopen the same, even if numbers differ only by a ' in front" (
  pieces: Pieces,
  other: Text,
  made: List<(u8, i16)>,
) {
  number = pieces.map(it => it.text).join("")
  museum = museum_with([number, "'{number}", "''{number}", other])
  var inspections = Inspections(museum.objects.size)
  for (object, hour) in made { inspections.add(Int(object) % museum.objects.size, hour) }
  expect_to_reopen(museum, inspections)
}

test "saved inspections reopen the same, from the first hour that has a date to the last" {
  museum = museum_with(["=1+1", "'7, a", "7, a", "1895.10"])
  inspections = read_inspections(
    museum,
    "object,inspected\n=1+1,0000-01-01\n\"'7, a\",9999-12-31 23:00\n1895.10,2026-03-02 05:00",
  )
  expect_to_reopen(museum, inspections)
  expect csv.rows(write_sheet(museum, inspections, :inspections), ',')[1..] == [
    ["'=1+1", "'0000-01-01 00:00"],
    ["''7, a", "'9999-12-31 23:00"],
    ["'1895.10", "'2026-03-02 05:00"],
  ]
}

// Returns the saved list's rows for these stays. The Hall reads 50% for all of 2 March 2026.
fn saved_rows(stays: [Str]) -> List<List<Text>> {
  readings = List.filled_by(24, hour => "2026-03-02 {hour.zero_pad(2)}:00,Main,Hall,50")
  museum = read_museum(
    "{Sheet.readings.header}\n{readings.join("\n")}",
    "{Sheet.shelves.header}\n{stays.join("\n")}",
    "{Sheet.limits.header}\nWood,45,60,10",
  )
  scores = lives_of(museum).map(life => score(life, museum.span(), Weights {}))
  csv.rows(write_inspection_list(museum, scores, museum.span(), none, none), ',')[1..]
}

test "a spreadsheet is kept from making a date or a number of a shelf or an accession number" {
  code = each("3-4", "1.10", "007", "2E3", "MAR12")
  row = saved_rows(["{code},Mask,Wood,Main,Hall,{code},2026-03-02,"])[0]
  expect row[3] == "'{code}" and row[0] == "'{code}"
}

test "a move that's only planned doesn't send the inspector to another shelf" {
  row = saved_rows([
    "M1,Mask,Wood,Depot,Loft,C9,2031-01-01 00:00,",
    "M1,Mask,Wood,Main,Hall,B2,2026-03-01 00:00,2026-03-05 00:00",
    "M1,Mask,Wood,Main,Cellar,4,2026-03-05 00:00,2031-01-01 00:00",
  ])[0]
  expect row[2..6] == [
    "Hall (Main)",
    "'B2",
    "2026-03-05 00:00",
    "2026-03-05 00:00 Cellar (Main), shelf 4; 2031-01-01 00:00 Loft (Depot), shelf C9",
  ]
}

test "an object that left long ago is listed with the end of its stay, and its unknown hours" {
  row = saved_rows(["D1,Drum,Wood,Main,Hall,B2,1990-01-01,1999-01-01"])[0]
  expect row[2..] == [
    "Hall (Main)", "'B2", "1999-01-01 00:00", "", "2 Mar 2026", "All rooms", "All materials", "",
    "0", "0", "0", "24", "0", "24",
  ]
}

test "a stay that begins in the last hour of the records is the last, and one after it is a move" {
  rows = saved_rows([
    "B1,Bowl,Wood,Main,Hall,,2026-03-03 00:00,",
    "C1,Cup,Wood,Main,Hall,A,2026-03-02 23:00,",
  ])
  expect rows[0][2..6] == ["", "", "", "2026-03-03 00:00 Hall (Main)"]
  expect rows[1][2..6] == ["Hall (Main)", "A", "", ""]
}
