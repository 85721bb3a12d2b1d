test "every hundredth of a percent is rounded to the nearest tenth" {
  for hundredths in 0..=10_000 {
    text = "{hundredths / 100}.{(hundredths % 100).zero_pad(2)}"
    expect parse_humidity(text) == (hundredths + 5) / 10
  }
}

test "a logger's mark for a failed reading isn't taken for a humidity" {
  expect parse_humidity(each("NaN", "inf", "-1", "-999", "100.1", "N/A", "-")) is none
}

test "a file is known by its header, and a malformed one isn't known" {
  for sheet in Sheet.all { expect identify(sheet.header) == sheet }
  expect identify("\"time,humidity") is none
}

test "a shelf history that also notes a humidity isn't taken for the readings" {
  expect identify("{Sheet.shelves.header},humidity") == :shelves
}
