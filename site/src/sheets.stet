// The CSV files that hold a museum's records, and how their cells are read.
import csv
import unicode
import ./calendar { Time, parse_time, parse_time_on_the_hour }
import ./museum { Humidity }

pub table Sheet | title: Str        | header: Str                   | telltale: Str {
  readings      | "Readings"        | "time,building,room,humidity" | "humidity"
  shelves       | "Shelf histories" | "object,name,material,building,room,shelf,from,until" | "object"
  limits        | "Limits"          | "material,low,high,swing"     | "swing"
  inspections   | "Inspections"     | "object,inspected"            | "inspected"
}

pub fn Sheet.is_needed(self) -> Bool { self != :inspections }

pub data Problem { sheet: Sheet, line: Int, message: Text }

pub fn Problem.sentence(self) -> Text { "{@sheet.title}, line {@line}: {@message}" }

// Tells which sheet a file is by its columns, of which it may have more than it needs. If it lacks
// some, it goes by one that only that sheet has, so that reading it can say which is missing.
pub fn identify(text: Str) -> Sheet? {
  (_, columns) = open(text) catch _ { return none }
  complete = Sheet.all.first_where(sheet => sheet.count_missing(columns) == 0)

  // Shelf histories that note inspections mustn't turn into them because of one slip in a header.
  if complete == :inspections and Sheet.shelves.count_missing(columns) == 1 { return :shelves }
  if complete is not none { return complete }
  Sheet.all.first_where(sheet => columns.has(sheet.telltale))
}

fn Sheet.count_missing(self, columns: [Text]) -> Size {
  @header.split(',').list().count(column => not columns.has(column))
}

// Returns a reader that's on the header, and the names of the columns. A `csv.named_reader` would
// refuse a blank row of another width, and take one at the top for the header.
fn open(text: Str) -> (csv.Reader, List<Text>) {
  var reader = csv.reader(text, csv.guess_separator(text))
  columns: List<Text> = if next_filled(edit reader) {
    reader.row.map(name => tidy(name).lower_ascii())
  } else {
    []
  }

  named = columns.filter(name => not name.is_empty())
  if Set.of(named).size < named.size {
    fail csv.ParseError { line: reader.line, kind: :duplicate_column }
  }

  (reader, columns)
}

// Goes on to the next row that has anything in it.
fn next_filled(edit reader: csv.Reader) -> Bool {
  while reader.next() {
    if reader.row.any(cell => not trim(cell).is_empty()) { return true }
  }

  false
}

// The row of a sheet that's being read.
pub type Row { sheet: Sheet, reader: csv.Reader, columns: List<Text> }

// The result is on the header, so call `next` before reading a cell.
pub fn Sheet.rows(self, text: Str) -> Row {
  (reader, columns) = open(text) catch e { fail malformed(self, e) }
  row = Row { sheet: self, reader, columns }
  for column in @header.split(',') {
    if not row.columns.has(column) { fail row.problem("there's no column called “{column}”.") }
  }

  row
}

fn malformed(sheet: Sheet, error: csv.ParseError) -> Problem {
  Problem { sheet, line: error.line, message: "{error.kind.message()}." }
}

pub fn Row.next(edit self) -> Bool {
  has_row = next_filled(edit @reader) catch e { fail malformed(@sheet, e) }
  if has_row and @reader.row.size != @columns.size {
    fail malformed(@sheet, csv.ParseError { line: @reader.line, kind: :wrong_cell_count })
  }

  has_row
}

pub fn Row.problem(self, message: Str) -> Problem {
  Problem { sheet: @sheet, line: @reader.line, message }
}

pub fn Row.text(self, column: Str) -> Text {
  tidy(@reader.row[@columns.find(column) else panic("the header was checked")])
}

// Evens out what a person can't see: the spaces, any invisible marks at either end, and whether an
// accented letter was typed as one character or two.
pub fn tidy(cell: Str) -> Text { unicode.nfc(unicode.words(trim(cell)).join(" ")) }

fn trim(cell: Str) -> Str {
  unicode.trim_where(cell, it => it.is_space() or unicode.is_default_ignorable(it))
}

pub fn Row.is_blank(self, column: Str) -> Bool { @text(column).is_empty() }

pub fn Row.name(self, column: Str) -> Text {
  if @is_blank(column) { fail @problem("the {column} is missing.") }
  @text(column)
}

pub fn Row.time(self, column: Str) -> Time {
  parse_time(@text(column))
    else fail @problem("“{@text(column)}” isn't a time, such as 2026-10-12 14:35.")
}

pub fn Row.time_on_the_hour(self, column: Str) -> Time {
  parse_time_on_the_hour(@text(column)) else fail @problem(not_a_time(@text(column)))
}

// Reads a time on the hour. It may have been saved with a ' in front, to keep a spreadsheet from
// changing it.
pub fn Row.marked_time(self, column: Str) -> Time {
  parse_time_on_the_hour(csv.unescape_formula(@text(column)))
    else fail @problem(not_a_time(@text(column)))
}

pub fn not_a_time(text: Str) -> Text {
  "“{text}” isn't a time on the hour, such as 2026-10-12 14:00."
}

pub fn Row.humidity(self, column: Str) -> Humidity {
  parse_humidity(@text(column))
    else fail @problem("“{@text(column)}” isn't a percentage from 0 to 100.")
}

fn parse_humidity(text: Str) -> Humidity? {
  percent = try text.replace(",", ".").to_float()
  Humidity.of(try (percent * 10.0).round().to_int())
}
