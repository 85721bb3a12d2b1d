import ./ranking { Weights, score }
import ./reading { read_museum }
import ./sample { sample_museum }
import ./shortlist { lives_of }

test "the sample's sheets read back as the same museum" {
  museum = sample_museum()
  texts = Sheet.all.map(sheet => write_sheet(museum, sheet))
  expect read_museum(texts[0], texts[1], texts[2]) == museum
}

// Returns the cells of the saved list's row for an object with this number, on this shelf.
fn saved_row(number: Str, shelf: Str) -> List<Text> {
  museum = read_museum(
    "{Sheet.readings.header}\n2026-03-02,Main,Hall,50",
    "{Sheet.shelves.header}\n{number},Mask,Wood,Main,Hall,{shelf},2026-03-02,",
    "{Sheet.limits.header}\nWood,45,60,10",
  )
  scores = lives_of(museum).map(life => score(life, museum.span(), Weights {}))
  csv.rows(write_inspection_list(museum, scores, museum.span()), ',')[1]
}

test "a spreadsheet is kept from making a date or a number of a shelf or an accession number" {
  code = each("3-4", "1.10", "007", "2E3", "MAR12")
  row = saved_row(code, code)
  expect row[3] == "'{code}" and row[0] == "'{code}"
}
