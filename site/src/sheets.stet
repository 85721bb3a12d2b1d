// The three CSV files that hold a museum's records, and how their cells are read.
import csv
import unicode
import ./calendar { parse_hour }
import ./museum { Humidity }

pub table Sheet | title: Str        | header: Str                   | telltale: Str {
  readings      | "Readings"        | "time,building,room,humidity" | "humidity"
  shelves       | "Shelf histories" | "object,name,material,building,room,shelf,from,until" | "object"
  limits        | "Limits"          | "material,low,high,swing"     | "swing"
}

pub data Problem { sheet: Sheet, line: Int, message: Text }

pub fn Problem.sentence(self) -> Text { "{@sheet.title}, line {@line}: {@message}" }

// Tells which sheet a file is by its columns, of which it may have more than it needs. If it lacks
// some, it goes by one that only that sheet has, so that reading it can say which is missing.
pub fn identify(text: Str) -> Sheet? {
  reader = open(text) catch _ { return none }
  for sheet in Sheet.all {
    if sheet.header.split(',').list().all(column => reader.names.has(column)) { return sheet }
  }

  Sheet.all.first_where(sheet => reader.names.has(sheet.telltale))
}

fn open(text: Str) -> csv.Reader {
  var reader = csv.named_reader(text, csv.guess_separator(text))
  reader.rename_columns(name => tidy(name).lower_ascii())
  reader
}

// The row of a sheet that's being read.
pub type Row { sheet: Sheet, reader: csv.Reader }

// The result is on the header, so call `next` before reading a cell.
pub fn Sheet.rows(self, text: Str) -> Row {
  reader = open(text) catch e { fail malformed(self, e) }
  for column in @header.split(',') {
    if not reader.names.has(column) {
      fail Problem { sheet: self, line: 1, message: "there's no column called “{column}”." }
    }
  }

  Row { sheet: self, reader }
}

fn malformed(sheet: Sheet, error: csv.ParseError) -> Problem {
  Problem { sheet, line: error.line, message: "{error.kind.message()}." }
}

pub fn Row.next(edit self) -> Bool {
  @reader.next() catch e { fail malformed(@sheet, e) }
}

pub fn Row.problem(self, message: Str) -> Problem {
  Problem { sheet: @sheet, line: @reader.line, message }
}

pub fn Row.text(self, column: Str) -> Text {
  tidy(@reader.get(column) else panic("the header was checked"))
}

// Evens out what a person can't see: the spaces, any invisible marks at either end, and whether an
// accented letter was typed as one character or two.
fn tidy(cell: Str) -> Text {
  trimmed = unicode.trim_where(cell, it => it.is_space() or unicode.is_default_ignorable(it))
  unicode.nfc(unicode.words(trimmed).join(" "))
}

pub fn Row.is_blank(self, column: Str) -> Bool { @text(column).is_empty() }

pub fn Row.name(self, column: Str) -> Text {
  if @is_blank(column) { fail @problem("the {column} is missing.") }
  @text(column)
}

pub fn Row.hour(self, column: Str) -> Int {
  parse_hour(@text(column))
    else fail @problem("“{@text(column)}” isn't a time on the hour, such as 2026-10-12 14:00.")
}

pub fn Row.humidity(self, column: Str) -> Humidity {
  parse_humidity(@text(column))
    else fail @problem("“{@text(column)}” isn't a percentage from 0 to 100.")
}

fn parse_humidity(text: Str) -> Humidity? {
  percent = try text.replace(",", ".").to_float()
  Humidity.of(try (percent * 10.0).round().to_int())
}
