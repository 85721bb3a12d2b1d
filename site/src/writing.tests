import ./reading { read_museum }
import ./sample { sample_museum }

test "the sample's sheets read back as the same museum" {
  museum = sample_museum()
  texts = Sheet.all.map(sheet => write_sheet(museum, sheet))
  expect read_museum(texts[0], texts[1], texts[2]) == museum
}
