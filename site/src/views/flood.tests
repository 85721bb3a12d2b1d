// The owner's cases of scores.
import test_tabs { css, open_tab }
import ../sheets { Sheet }
import ./helpers/files { wood_limits }
import ./helpers/flood { flood_readings, flood_shelves, open_day, open_flood }
import ./helpers/page { diary, drag, listed_inspections, open_sheets, points, ranking, saved_list }

with test_tabs

test "a three-day flood outranks ten days just past the limit" {
  tab = open_flood()
  expect ranking(tab) == ["1 Mask 1895.10 72 h 0 h 2 1,584", "2 Drum 3-4 240 h 0 h 0 480"]
  expect tab.texts(css(".figures dt + dd")) == ["168 h", "72 h", "0 h", "2", "1,584"]
  expect tab.texts(css(".points dd + dd")) == ["504×2 + 0×1 + 12×48"]
}

test "a steady day scores by how far it's past a limit" {
  (level, expected) = each(("60", "0"), ("65", "48"), ("40", "48"), ("65.1", "96"), ("39.9", "96"))
  expect points(open_day([(level, 24)])) == expected
}

test "a swing scores by how far it's past the swing limit" {
  expect points(open_day([("45", 12), ("60", 12)])) == "48"
  expect points(open_day([("45", 12), ("60.1", 12)])) == "120"
}

const figures: List<Text> = [
  "name", "last inspected", "points cleared", "hours within", "hours outside", "hours unknown",
  "swings", "points",
]

const saved_drum = "Drum||0|0|240|0|0|480"

test "an inspection clears the hours before it, but not a swing that hadn't ended" {
  expect saved_list(open_flood(inspected: ["2026-03-06"]), figures)
    == ["Mask|2026-03-06 00:00|960|168|72|0|2|624", saved_drum]
  expect saved_list(open_flood(inspected: ["2026-03-07 00:00"]), figures)
    == [saved_drum, "Mask|2026-03-07 00:00|1296|168|72|0|2|288"]
}

test "an inspection after the flood clears it all, and one before the records clears nothing" {
  for time in ["2026-03-07 01:00", "2031-01-01 00:00"] {
    expect saved_list(open_flood(inspected: [time]), figures)
      == [saved_drum, "Mask|{time}|1584|168|72|0|2|0"]
  }

  expect saved_list(open_flood(inspected: ["1999-01-01"]), figures)
    == ["Mask|1999-01-01 00:00|0|168|72|0|2|1584", saved_drum]
}

test "a brush has the points that are left and cleared in its own days, and still lights the mask" {
  tab = open_flood(inspected: ["2026-03-07 00:00"])
  drag(tab, "#room-1 .plot", 55, 90)
  expect saved_list(tab, figures) == ["Mask|2026-03-07 00:00|960|0|48|0|1|0"]
  expect tab.name_of(css(".lit")) == "Show Mask, which was there"
  drag(tab, "#room-1 .plot", 100, 110)
  expect saved_list(tab, figures) == ["Mask|2026-03-07 00:00|336|0|24|0|1|288"]
}

test "an inspection clears the points of unknown hours, which stay unknown" {
  levels: List<(Str?, Size)> = [("50", 10), ("", 4), ("65", 10)]
  expect saved_list(open_day(levels), figures) == ["Drum||0|10|10|4|1|72"]
  expect saved_list(open_day(levels, inspected: ["2026-03-02 12:00"]), figures)
    == ["Drum|2026-03-02 12:00|2|10|10|4|1|70"]
}

test "an inspected object's row and record say when, and its diary still has everything" {
  tab = open_flood(inspected: ["2026-03-06"])
  expect ranking(tab)
    == ["1 Mask 1895.10 Inspected 6 Mar 2026 72 h 0 h 2 624", "2 Drum 3-4 240 h 0 h 0 480"]
  expect tab.texts(css(".figures dt + dd")) == ["168 h", "72 h", "0 h", "2", "624", "960"]
  expect tab.texts(css(".points dd + dd")) == ["168×2 + 0×1 + 6×48"]
  expect tab.texts(css(".working"))[0].starts_with(
    "Scored since the last inspection: 24 h outside limits as 168 steps, 0 h unknown, and 1 swing as 6"
  )
  expect tab.is_visible("Swings (2)")
  expect diary(tab, "Spells (1)") == ["Too damp, up to 95% Cellar 4 Mar 2026 00:00 72"]

  (chart, mark) = (tab.bounding_box(css(".felt")), tab.bounding_box(css(".inspection-mark")))
  expect (mark.x + mark.width / 2.0 - chart.x - chart.width * 0.4).abs() < 1.0
  tab.click("Drum")
  expect listed_inspections(tab).is_empty() and tab.count(css(".inspection-mark")) == 0
}

test "a record lists each inspection once and in order, and marks those in the days shown" {
  tab = open_flood(inspected: ["2026-03-07", "2026-03-07 01:00", "2026-03-06", "2026-03-07 00:00"])
  tab.click("Mask")
  listed: List<Text> = ["6 Mar 2026 00:00", "7 Mar 2026 00:00", "7 Mar 2026 01:00"]
  expect listed_inspections(tab) == listed and tab.count(css(".inspection-mark")) == 3
  expect ranking(tab)[1] == "2 Mask 1895.10 Inspected 7 Mar 2026 72 h 0 h 2 0"
  drag(tab, "#room-1 .plot", 55, 90)
  expect listed_inspections(tab) == listed and tab.count(css(".inspection-mark")) == 1
  expect tab.texts(css(".cleared")) == ["Points cleared 960 inspected 7 Mar 2026"]
}

test "inspections with a header alone open, and so do shelf histories that note inspections" {
  rows = flood_shelves.lines()
  shelves = "{rows[0]},inspected\n{rows[1]},2031-01-01\n{rows[2]},soon"
  tab = open_tab("/")
  open_sheets(tab, flood_readings(), shelves, wood_limits, inspections: Sheet.inspections.header)
  expect ranking(tab) == ["1 Mask 1895.10 72 h 0 h 2 1,584", "2 Drum 3-4 240 h 0 h 0 480"]
}
