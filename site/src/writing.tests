import ./ranking { Weights, score }
import ./reading { read_museum }
import ./sample { sample_museum }
import ./shortlist { lives_of }

test "the sample's sheets read back as the same museum" {
  museum = sample_museum()
  texts = Sheet.all.map(sheet => write_sheet(museum, sheet))
  expect read_museum(texts[0], texts[1], texts[2]) == museum
}

// Returns the saved list's rows for these stays. The Hall reads 50% for all of 2 March 2026.
fn saved_rows(stays: [Str]) -> List<List<Text>> {
  readings = List.filled_by(24, hour => "2026-03-02 {hour.zero_pad(2)}:00,Main,Hall,50")
  museum = read_museum(
    "{Sheet.readings.header}\n{readings.join("\n")}",
    "{Sheet.shelves.header}\n{stays.join("\n")}",
    "{Sheet.limits.header}\nWood,45,60,10",
  )
  scores = lives_of(museum).map(life => score(life, museum.span(), Weights {}))
  csv.rows(write_inspection_list(museum, scores, museum.span(), none, none), ',')[1..]
}

test "a spreadsheet is kept from making a date or a number of a shelf or an accession number" {
  code = each("3-4", "1.10", "007", "2E3", "MAR12")
  row = saved_rows(["{code},Mask,Wood,Main,Hall,{code},2026-03-02,"])[0]
  expect row[3] == "'{code}" and row[0] == "'{code}"
}

test "a move that's only planned doesn't send the inspector to another shelf" {
  row = saved_rows([
    "M1,Mask,Wood,Depot,Loft,C9,2031-01-01 00:00,",
    "M1,Mask,Wood,Main,Hall,B2,2026-03-01 00:00,2026-03-05 00:00",
    "M1,Mask,Wood,Main,Cellar,4,2026-03-05 00:00,2031-01-01 00:00",
  ])[0]
  expect row[2..6] == [
    "Hall (Main)",
    "'B2",
    "2026-03-05 00:00",
    "2026-03-05 00:00 Cellar (Main), shelf 4; 2031-01-01 00:00 Loft (Depot), shelf C9",
  ]
}

test "an object that left long ago is listed with the end of its stay, and its unknown hours" {
  row = saved_rows(["D1,Drum,Wood,Main,Hall,B2,1990-01-01,1999-01-01"])[0]
  expect row[2..] == [
    "Hall (Main)", "'B2", "1999-01-01 00:00", "", "2 Mar 2026", "All rooms", "All materials", "0",
    "0", "24", "0", "24",
  ]
}

test "a stay that begins in the last hour of the records is the last, and one after it is a move" {
  rows = saved_rows([
    "B1,Bowl,Wood,Main,Hall,,2026-03-03 00:00,",
    "C1,Cup,Wood,Main,Hall,A,2026-03-02 23:00,",
  ])
  expect rows[0][2..6] == ["", "", "", "2026-03-03 00:00 Hall (Main)"]
  expect rows[1][2..6] == ["Hall (Main)", "A", "", ""]
}
