import test_tabs { css, open_tab }
import ../sheets { Sheet }
import ./helpers/files { wood_limits }
import ./helpers/flood { flood_readings, flood_shelves, open_day, open_flood }
import ./helpers/page { drag, has_unsaved, listed_inspections, open_sheets, points, ranking }

with test_tabs

const time_field = "Time of the inspection"
const question = "Lose your unsaved changes?"

test "a marked object falls in the ranking and stays open, until the mark is removed" {
  tab = open_flood()
  expect tab.value(time_field) == "2026-03-12 00:00" and not has_unsaved(tab)
  tab.click("Mark inspected")
  expect ranking(tab)
    == ["1 Drum 3-4 240 h 0 h 0 480", "2 Mask 1895.10 Inspected 12 Mar 2026 72 h 0 h 2 0"]
  expect tab.texts(css(".record h2")) == ["Mask"] and has_unsaved(tab)
  expect tab.count(css(".inspection-mark")) == 1
  tab.click("Mark inspected")
  expect listed_inspections(tab) == ["12 Mar 2026 00:00"]
  tab.click("Remove the inspection of 12 Mar 2026 00:00")
  expect ranking(tab)[0] == "1 Mask 1895.10 72 h 0 h 2 1,584" and not has_unsaved(tab)
}

test "the time that's offered follows the last reading, and not the last blank or the brush" {
  tab = open_day([("50", 10), ("", 14)])
  expect tab.value(time_field) == "2026-03-02 10:00"
  open_sheets(tab, flood_readings(), flood_shelves, wood_limits)
  drag(tab, "#room-0 .plot", 55, 90)
  expect tab.value(time_field) == "2026-03-12 00:00"
}

test "no time is offered if nothing was measured, or no date comes after the last reading" {
  tab = open_tab("/")
  for row in ["2026-03-02,Main,Hall,", "9999-12-31 23:00,Main,Hall,50"] {
    open_sheets(tab, "{Sheet.readings.header}\n{row}", flood_shelves, wood_limits)
    expect tab.is_visible("Your records") and tab.value(time_field) == ""
  }
}

test "a typed time is marked, a bad one isn't, and neither is kept for the next object" {
  tab = open_flood()
  tab.type(time_field, "2026-02-30")
  tab.press("enter")
  expect tab.texts(css(".alert"))
    == ["“2026-02-30” isn't a time on the hour, such as 2026-10-12 14:00."]
  expect points(tab) == "1,584" and not has_unsaved(tab)
  tab.type(time_field, "2026-03-06 10:30")
  tab.press("enter")
  expect tab.texts(css(".alert"))
    == ["“2026-03-06 10:30” isn't a time on the hour, such as 2026-10-12 14:00."]
  tab.type(time_field, " 2026-03-06 ")
  tab.press("enter")
  expect points(tab) == "624" and tab.count(css(".alert")) == 0
  tab.click("Drum")
  expect tab.value(time_field) == "2026-03-12 00:00"
}

test "removing an inspection that was opened leaves the one before, and is unsaved until it's saved" {
  tab = open_flood(inspected: ["2026-03-06", "2026-03-07"])
  tab.click("Mask")
  tab.click("Remove the inspection of 7 Mar 2026 00:00")
  expect points(tab) == "624" and has_unsaved(tab)
  tab.click("Save")
  expect has_unsaved(tab)
  tab.click("Save inspections")
  expect not has_unsaved(tab)
  tab.click("Remove the inspection of 6 Mar 2026 00:00")
  expect has_unsaved(tab)
}

test "opening the sample or the files again asks first, and declining keeps the mark" {
  opener = each("Use the sample", "Open these")
  tab = open_flood()
  tab.click("Mark inspected")
  tab.click("Open records")
  tab.click(opener)
  expect tab.is_visible(question)
  tab.click("Keep them")
  expect points(tab) == "0" and has_unsaved(tab)
  tab.click(opener)
  tab.click("Lose them")
  expect listed_inspections(tab).is_empty() and not has_unsaved(tab)
  expect tab.is_visible("Made-up records") == (opener == "Use the sample")
}

test "the sample starts afresh with its own inspections" {
  tab = open_tab("/")
  tab.click("Show Wedding robe")
  tab.click("Remove the inspection of 20 Oct 2026 14:00")
  tab.click("Open records")
  tab.click("Use the sample")
  tab.click("Lose them")
  tab.click("Show Wedding robe")
  expect listed_inspections(tab) == ["20 Oct 2026 14:00", "24 Nov 2026 14:00"]
}

test "files that are refused ask nothing and lose nothing, and saved changes aren't asked about" {
  tab = open_flood()
  tab.click("Mark inspected")
  open_sheets(
    tab,
    flood_readings(),
    flood_shelves,
    wood_limits,
    inspections: "object,inspected\n3-4,",
  )
  expect tab.has_text(css(".alert"), "Inspections, line 2") and not tab.is_visible(question)
  tab.click("Cancel")
  expect points(tab) == "0" and has_unsaved(tab)
  tab.click("Save inspections")
  tab.click("Open records")
  tab.click("Use the sample")
  expect tab.is_visible("Made-up records")
}

test "all the inspections are saved whatever is brushed or searched for, and open again" {
  (drum, mask) = each(("3-4", "1895.10"), ("=1+1", "'7, a"))
  shelves = flood_shelves.replace("3-4", drum).replace("1895.10", "\"{mask}\"")
  tab = open_tab("/")
  open_sheets(tab, flood_readings(), shelves, wood_limits)
  for name in ["Mask", "Drum"] {
    tab.click(name)
    tab.click("Mark inspected")
  }

  drag(tab, "#room-0 .plot", 55, 90)
  tab.type("Search by name or number", "drum")
  tab.click("Save inspections")
  saved = tab.downloads()[0].text()
  tab.reload()
  expect tab.is_visible("Made-up records")
  open_sheets(tab, flood_readings(), shelves, wood_limits, inspections: saved)
  expect ranking(tab) == [
    "1 Drum {drum} Inspected 12 Mar 2026 240 h 0 h 0 0",
    "1 Mask {mask} Inspected 12 Mar 2026 72 h 0 h 2 0",
  ]
  expect not has_unsaved(tab)
}
