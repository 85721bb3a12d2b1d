// What an inspection clears, and how one is marked, removed and saved. reopening.tests has what
// becomes of saved inspections when records are opened again.
import test_tabs { css, open_tab }
import time
import ../sheets { Sheet }
import ./helpers/files { file_of, inspections_of, wood_limits }
import ./helpers/flood { flood_readings, flood_shelves, open_day, open_flood }
import ./helpers/one_mask { hall_and_cellar }
import ./helpers/page {
  diary, drag, has_unsaved, listed_inspections, open_sheets, points, ranking, record_figures,
  saved_list,
}

with test_tabs

// The saved list's columns that these tests read.
const columns: List<Text> = [
  "name", "last inspected", "points cleared", "hours within", "hours outside", "hours unknown",
  "swings", "points",
]

const saved_drum = "Drum||0|0|240|0|0|480"
const time_field = "Time of the inspection"
const question = "Lose your unsaved changes?"

test "an inspection clears the hours before it, but not a swing that hadn't ended" {
  expect saved_list(open_flood(inspected: ["2026-03-06"]), columns)
    == ["Mask|2026-03-06 00:00|960|168|72|0|2|624", saved_drum]
  expect saved_list(open_flood(inspected: ["2026-03-07 00:00"]), columns)
    == [saved_drum, "Mask|2026-03-07 00:00|1296|168|72|0|2|288"]
}

test "an inspection after the flood clears it all, and one before the records clears nothing" {
  for inspected in ["2026-03-07 01:00", "2031-01-01 00:00"] {
    expect saved_list(open_flood(inspected: [inspected]), columns)
      == [saved_drum, "Mask|{inspected}|1584|168|72|0|2|0"]
  }

  expect saved_list(open_flood(inspected: ["1999-01-01"]), columns)
    == ["Mask|1999-01-01 00:00|0|168|72|0|2|1584", saved_drum]
}

test "a brush has the points that are left and cleared in its own days, and still lights the mask" {
  tab = open_flood(inspected: ["2026-03-07 00:00"])
  drag(tab, "#room-1 .plot", 55, 90)
  expect saved_list(tab, columns) == ["Mask|2026-03-07 00:00|960|0|48|0|1|0"]
  expect tab.name_of(css(".lit")) == "Show Mask, which was there"
  drag(tab, "#room-1 .plot", 100, 110)
  expect saved_list(tab, columns) == ["Mask|2026-03-07 00:00|336|0|24|0|1|288"]
}

test "an inspection clears the points of unknown hours, which stay unknown" {
  levels: List<(Str?, Size)> = [("50", 10), ("", 4), ("65", 10)]
  expect saved_list(open_day(levels), columns) == ["Drum||0|10|10|4|1|72"]
  expect saved_list(open_day(levels, inspected: ["2026-03-02 12:00"]), columns)
    == ["Drum|2026-03-02 12:00|2|10|10|4|1|70"]
}

test "an inspected object's row and record say when, and its diary still has everything" {
  tab = open_flood(inspected: ["2026-03-06"])
  expect ranking(tab)
    == ["1 Mask 1895.10 Inspected 6 Mar 2026 72 h 0 h 2 624", "2 Drum 3-4 240 h 0 h 0 480"]
  expect record_figures(tab) == ["168 h", "72 h", "0 h", "2", "624", "960"]
  expect tab.texts(css(".points dd + dd")) == ["168×2 + 0×1 + 6×48"]
  expect tab.texts(css(".working"))[0].starts_with(
    "Scored since the last inspection: 24 h outside limits as 168 steps, 0 h unknown, and 1 swing as 6"
  )
  expect tab.is_visible("Swings (2)")
  expect diary(tab, "Spells (1)") == ["Too damp, up to 95% Cellar 4 Mar 2026 00:00 72"]

  (chart, line) = (tab.bounding_box(css(".felt")), tab.bounding_box(css(".inspection-mark")))
  expect (line.x + line.width / 2.0 - chart.x - chart.width * 0.4).abs() < 1.0
  tab.click("Drum")
  expect listed_inspections(tab).is_empty() and tab.count(css(".inspection-mark")) == 0
}

test "a record lists each inspection once and in order, and marks those in the days shown" {
  tab = open_flood(inspected: ["2026-03-07", "2026-03-07 01:00", "2026-03-06", "2026-03-07 00:00"])
  tab.click("Mask")
  listed: List<Text> = ["6 Mar 2026 00:00", "7 Mar 2026 00:00", "7 Mar 2026 01:00"]
  expect listed_inspections(tab) == listed and tab.count(css(".inspection-mark")) == 3
  expect ranking(tab)[1] == "2 Mask 1895.10 Inspected 7 Mar 2026 72 h 0 h 2 0"
  drag(tab, "#room-1 .plot", 55, 90)
  expect listed_inspections(tab) == listed and tab.count(css(".inspection-mark")) == 1
  expect tab.texts(css(".cleared")) == ["Points cleared 960 inspected 7 Mar 2026"]
}

test "inspections with a header alone open, and so do shelf histories that note inspections" {
  rows = flood_shelves.lines()
  shelves = "{rows[0]},inspected\n{rows[1]},2031-01-01\n{rows[2]},soon"
  tab = open_tab("/")
  open_sheets(tab, flood_readings(), shelves, wood_limits, inspections: Sheet.inspections.header)
  expect ranking(tab) == ["1 Mask 1895.10 72 h 0 h 2 1,584", "2 Drum 3-4 240 h 0 h 0 480"]
}

test "readings, moves and inspections before 1970 all land on their own hours" {
  readings = hall_and_cellar(first_day: time.Date { year: 1969, month: 12, day: 31 })
  shelves = file_of(:shelves, [
    "M1,Mask,Wood,Main,Hall,A,1969-12-31,1969-12-31 14:35",
    "M1,Mask,Wood,Main,Cellar,A,1969-12-31 14:35,",
  ])
  inspections = inspections_of("M1", ["1969-12-31 20:00"])
  tab = open_tab("/")
  open_sheets(tab, readings, shelves, wood_limits, inspections: inspections)
  expect record_figures(tab) == ["15 h", "9 h", "0 h", "1", "8", "58"]
  expect tab.value(time_field) == "1970-01-01 00:00"
}

test "a marked object falls in the ranking and stays open, until the mark is removed" {
  tab = open_flood()
  expect tab.value(time_field) == "2026-03-12 00:00" and not has_unsaved(tab)
  tab.click("Mark inspected")
  expect ranking(tab)
    == ["1 Drum 3-4 240 h 0 h 0 480", "2 Mask 1895.10 Inspected 12 Mar 2026 72 h 0 h 2 0"]
  expect tab.texts(css(".record h2")) == ["Mask"] and has_unsaved(tab)
  expect tab.count(css(".inspection-mark")) == 1
  tab.click("Mark inspected")
  expect listed_inspections(tab) == ["12 Mar 2026 00:00"]
  tab.click("Remove the inspection of 12 Mar 2026 00:00")
  expect ranking(tab)[0] == "1 Mask 1895.10 72 h 0 h 2 1,584" and not has_unsaved(tab)
}

test "the time that's offered follows the last reading, and not the last blank or the brush" {
  tab = open_day([("50", 10), ("", 14)])
  expect tab.value(time_field) == "2026-03-02 10:00"
  open_sheets(tab, flood_readings(), flood_shelves, wood_limits)
  drag(tab, "#room-0 .plot", 55, 90)
  expect tab.value(time_field) == "2026-03-12 00:00"
}

test "no time is offered if nothing was measured, or no date comes after the last reading" {
  tab = open_tab("/")
  for row in ["2026-03-02,Main,Hall,", "9999-12-31 23:00,Main,Hall,50"] {
    open_sheets(tab, "{Sheet.readings.header}\n{row}", flood_shelves, wood_limits)
    expect tab.is_visible("Your records") and tab.value(time_field) == ""
  }
}

test "a typed time is marked, a bad one isn't, and neither is kept for the next object" {
  tab = open_flood()
  tab.type(time_field, "2026-02-30")
  tab.press("enter")
  expect tab.texts(css(".alert"))
    == ["“2026-02-30” isn't a time on the hour, such as 2026-10-12 14:00."]
  expect points(tab) == "1,584" and not has_unsaved(tab)
  tab.type(time_field, "2026-03-06 10:30")
  tab.press("enter")
  expect tab.texts(css(".alert"))
    == ["“2026-03-06 10:30” isn't a time on the hour, such as 2026-10-12 14:00."]
  tab.type(time_field, " 2026-03-06 ")
  tab.press("enter")
  expect points(tab) == "624" and tab.count(css(".alert")) == 0
  tab.click("Drum")
  expect tab.value(time_field) == "2026-03-12 00:00"
}

test "removing an inspection that was opened leaves the one before, and is unsaved until it's saved" {
  tab = open_flood(inspected: ["2026-03-06", "2026-03-07"])
  tab.click("Mask")
  tab.click("Remove the inspection of 7 Mar 2026 00:00")
  expect points(tab) == "624" and has_unsaved(tab)
  tab.click("Save")
  expect has_unsaved(tab)
  tab.click("Save inspections")
  expect not has_unsaved(tab)
  tab.click("Remove the inspection of 6 Mar 2026 00:00")
  expect has_unsaved(tab)
}

test "opening the sample or the files again asks first, and declining keeps the mark" {
  opener = each("Use the sample", "Open these")
  tab = open_flood()
  tab.click("Mark inspected")
  tab.click("Open records")
  tab.click(opener)
  expect tab.is_visible(question)
  tab.click("Keep them")
  expect points(tab) == "0" and has_unsaved(tab)
  tab.click(opener)
  tab.click("Lose them")
  expect listed_inspections(tab).is_empty() and not has_unsaved(tab)
  expect tab.is_visible("Made-up records") == (opener == "Use the sample")
}

test "the sample starts afresh with its own inspections" {
  tab = open_tab("/")
  tab.click("Show Wedding robe")
  tab.click("Remove the inspection of 20 Oct 2026 14:00")
  tab.click("Open records")
  tab.click("Use the sample")
  tab.click("Lose them")
  tab.click("Show Wedding robe")
  expect listed_inspections(tab) == ["20 Oct 2026 14:00", "24 Nov 2026 14:00"]
}

test "files that are refused ask nothing and lose nothing, and saved changes aren't asked about" {
  tab = open_flood()
  tab.click("Mark inspected")
  open_sheets(
    tab,
    flood_readings(),
    flood_shelves,
    wood_limits,
    inspections: "object,inspected\n3-4,",
  )
  expect tab.has_text(css(".alert"), "Inspections, line 2") and not tab.is_visible(question)
  tab.click("Cancel")
  expect points(tab) == "0" and has_unsaved(tab)
  tab.click("Save inspections")
  tab.click("Open records")
  tab.click("Use the sample")
  expect tab.is_visible("Made-up records")
}

test "all the inspections are saved whatever is brushed or searched for, and open again" {
  (drum, mask) = each(("3-4", "1895.10"), ("=1+1", "'7, a"))
  shelves = flood_shelves.replace("3-4", drum).replace("1895.10", "\"{mask}\"")
  tab = open_tab("/")
  open_sheets(tab, flood_readings(), shelves, wood_limits)
  for name in ["Mask", "Drum"] {
    tab.click(name)
    tab.click("Mark inspected")
  }

  drag(tab, "#room-0 .plot", 55, 90)
  tab.type("Search by name or number", "drum")
  tab.click("Save inspections")
  saved = tab.downloads()[0].text()
  tab.reload()
  expect tab.is_visible("Made-up records")
  open_sheets(tab, flood_readings(), shelves, wood_limits, inspections: saved)
  expect ranking(tab) == [
    "1 Drum {drum} Inspected 12 Mar 2026 240 h 0 h 0 0",
    "1 Mask {mask} Inspected 12 Mar 2026 72 h 0 h 2 0",
  ]
  expect not has_unsaved(tab)
}
