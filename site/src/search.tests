import ./history { History }

fn finds(typed: Str) -> Bool {
  fan = Object { number: "Ab-12", name: "Éventail en soie", material: 0, history: History() }
  match_objects([fan], typed)[0]
}

test "any part of a name or a number matches, whatever its capitals, spaces and way of typing" {
  expect finds(each("", " ", "aB-1", "12", "éVENT", "E\u{301}vent", " EN  SOIE ", "ail en s"))
}

test "the text has to be in one piece, in the name or the number, and accents count" {
  expect not finds(each("soie en", "soie Ab", "soieAb", "12É", "Event", "Ab.12"))
}
