// The owner's cases of scores. The flood covers 2 to 11 March 2026, and everything is Wood.
//
// Drum  Always in the Hall, which reads 60.1%.
// Mask  Always in the Cellar, which reads 95% on 4, 5 and 6 March, and 58% on the other days.
import test_tabs { BrowserTab, css, open_tab }
import ../sheets { Sheet }
import ./small_museum { open_sheets, ranking }

with test_tabs

const limits = "material,low,high,swing\nWood,45,60,10"

// `levels` has each reading, and for how many hours it holds.
fn readings_of(room: Str, levels: [(Str, Size)]) -> Text {
  var rows = ""
  for hour, level in levels.flat_map(((level, hours)) => List.filled(hours, level)) {
    time = "2026-03-{(2 + hour / 24).zero_pad(2)} {(hour % 24).zero_pad(2)}:00"
    rows.add("\n{time},Main,{room},{level}")
  }

  rows
}

fn flood_readings() -> Text {
  hall = readings_of("Hall", [("60.1", 240)])
  cellar = readings_of("Cellar", [("58", 48), ("95", 72), ("58", 120)])
  "{Sheet.readings.header}{hall}{cellar}"
}

const flood_shelves = """
  object,name,material,building,room,shelf,from,until
  3-4,Drum,Wood,Main,Hall,A,2026-03-01,
  1895.10,Mask,Wood,Main,Cellar,B,2026-03-01,
  """

fn open_flood() -> BrowserTab {
  tab = open_tab("/")
  open_sheets(tab, flood_readings(), flood_shelves, limits)
  tab
}

// Opens one day of the Hall, with the drum alone.
fn open_day(levels: [(Str, Size)]) -> BrowserTab {
  tab = open_tab("/")
  readings = "{Sheet.readings.header}{readings_of("Hall", levels)}"
  open_sheets(tab, readings, flood_shelves.lines()[..2].join("\n"), limits)
  tab
}

fn points(tab: BrowserTab) -> Text { tab.texts(css(".points dt + dd"))[0] }

test "a three-day flood outranks ten days just past the limit" {
  tab = open_flood()
  expect ranking(tab) == ["1 Mask 72 h 0 h 2 1,584", "2 Drum 240 h 0 h 0 480"]
  expect tab.texts(css(".figures dt + dd")) == ["168 h", "72 h", "0 h", "2", "1,584"]
  expect tab.texts(css(".points dd + dd")) == ["504×2 + 0×1 + 12×48"]
}

test "a steady day scores by how far it's past a limit" {
  (level, expected) = each(("60", "0"), ("65", "48"), ("40", "48"), ("65.1", "96"), ("39.9", "96"))
  expect points(open_day([(level, 24)])) == expected
}

test "a swing scores by how far it's past the swing limit" {
  expect points(open_day([("45", 12), ("60", 12)])) == "48"
  expect points(open_day([("45", 12), ("60.1", 12)])) == "120"
}
