// Reads the optional file of inspections, for a museum that the other three have made.
part of reading

pub fn read_inspections(museum: Museum, text: Str) -> Inspections fails Problem {
  var positions = Map<Text, Size>()
  for position, object in museum.objects { positions[object.number] = position }
  var row = Sheet.inspections.rows(text), inspections = Inspections(museum.objects.size)
  while row.next() {
    object = find_inspected(row, positions)
    inspections.add(object, museum.calendar.hour_of(row.marked_time("inspected")))
  }

  inspections
}

// A saved row has a ' before its time, and before most numbers. But a number may begin with a ' of
// its own, so in any other row it's first looked for as it's written.
fn find_inspected(row: Row, positions: Map<Text, Size>) -> Size {
  written = row.name("object")
  is_saved = row.text("inspected").starts_with("'")
  if not is_saved and positions.get(written) is some(position) { return position }
  number = csv.unescape_formula(written)
  positions.get(number) else {
    for known, _ in positions { check_spelling(row, number, known) }
    fail row.problem("{written} has no shelf history.")
  }
}
