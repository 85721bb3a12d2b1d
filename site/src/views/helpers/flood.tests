// A museum with a flood. It covers 2 to 11 March 2026, and everything is Wood.
//
// Drum  Always in the Hall, which reads 60.1%.
// Mask  Always in the Cellar, which reads 95% on 4, 5 and 6 March, and 58% on the other days.
import test_tabs { BrowserTab, open_tab }
import ../../sheets { Sheet }
import ./page { open_sheets }

pub const limits = "material,low,high,swing\nWood,45,60,10"

// `levels` has each reading, and for how many hours it holds.
fn readings_of(room: Str, levels: [(Str, Size)]) -> Text {
  var rows = ""
  for hour, level in levels.flat_map(((level, hours)) => List.filled(hours, level)) {
    time = "2026-03-{(2 + hour / 24).zero_pad(2)} {(hour % 24).zero_pad(2)}:00"
    rows.add("\n{time},Main,{room},{level}")
  }

  rows
}

pub fn flood_readings() -> Text {
  hall = readings_of("Hall", [("60.1", 240)])
  cellar = readings_of("Cellar", [("58", 48), ("95", 72), ("58", 120)])
  "{Sheet.readings.header}{hall}{cellar}"
}

pub const flood_shelves = """
  object,name,material,building,room,shelf,from,until
  3-4,Drum,Wood,Main,Hall,A,2026-03-01,
  1895.10,Mask,Wood,Main,Cellar,B,2026-03-01,
  """

fn inspections_of(number: Str, times: [Str]) -> Text? {
  if times.is_empty() { return none }
  "{Sheet.inspections.header}\n{times.map(time => "{number},{time}").join("\n")}"
}

// `inspected` has the times of the mask's inspections.
pub fn open_flood(inspected: [Str] = []) -> BrowserTab {
  tab = open_tab("/")
  inspections = inspections_of("1895.10", inspected)
  open_sheets(tab, flood_readings(), flood_shelves, limits, inspections: inspections)
  tab
}

// Opens one day of the Hall, with the drum alone.
pub fn open_day(levels: [(Str, Size)], inspected: [Str] = []) -> BrowserTab {
  tab = open_tab("/")
  readings = "{Sheet.readings.header}{readings_of("Hall", levels)}"
  shelves = flood_shelves.lines()[..2].join("\n")
  open_sheets(tab, readings, shelves, limits, inspections: inspections_of("3-4", inspected))
  tab
}
