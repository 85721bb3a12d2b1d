// A museum with a flood. It covers 2 to 11 March 2026, and everything is Wood.
//
// Drum  Always in the Hall, which reads 60.1%.
// Mask  Always in the Cellar, which reads 95% on 4, 5 and 6 March, and 58% on the other days.
import test_tabs { BrowserTab, open_tab }
import ./files { held, hourly_readings, inspections_of, wood_limits }
import ./page { open_sheets }

pub fn flood_readings() -> Text {
  hourly_readings([
    ("Main,Hall", held([("60.1", 240)])),
    ("Main,Cellar", held([("58", 48), ("95", 72), ("58", 120)])),
  ])
}

pub const flood_shelves = """
  object,name,material,building,room,shelf,from,until
  3-4,Drum,Wood,Main,Hall,A,2026-03-01,
  1895.10,Mask,Wood,Main,Cellar,B,2026-03-01,
  """

// `inspected` has the times of the mask's inspections.
pub fn open_flood(inspected: [Str] = []) -> BrowserTab {
  tab = open_tab("/")
  inspections = inspections_of("1895.10", inspected)
  open_sheets(tab, flood_readings(), flood_shelves, wood_limits, inspections: inspections)
  tab
}

// Opens one day of the Hall, with the drum alone.
pub fn open_day(levels: [(Str?, Size)], inspected: [Str] = []) -> BrowserTab {
  tab = open_tab("/")
  readings = hourly_readings([("Main,Hall", held(levels))])
  shelves = flood_shelves.lines()[..2].join("\n")
  open_sheets(tab, readings, shelves, wood_limits, inspections: inspections_of("3-4", inspected))
  tab
}
