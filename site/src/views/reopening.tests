// The owner's cases of inspections that are saved, and then opened again with other files. A mask
// is always in the Cellar, which reads 65% every hour from 2 March 2026.
import test_tabs { BrowserTab, css, open_tab }
import ../sheets { Sheet }
import ./flood { limits, listed_inspections, points }
import ./inspected { has_unsaved }
import ./small_museum { open_sheets }

with test_tabs

const shelves = "{Sheet.shelves.header}\nM1,Mask,Wood,Main,Cellar,A,2026-03-02,"
const at_six = "{Sheet.inspections.header}\nM1,2026-03-02 06:00"

fn readings(days: Size) -> Text {
  rows = List.filled_by(days * 24, hour => {
    "2026-03-0{2 + hour / 24} {(hour % 24).zero_pad(2)}:00,Main,Cellar,65"
  })

  "{Sheet.readings.header}\n{rows.join("\n")}"
}

fn give(tab: BrowserTab, name: Str, text: Str) {
  tab.add_file(name, "text/csv", text.bytes)
  tab.drop_files(css(".drop-zone"), [name])
}

fn fourth_file(tab: BrowserTab) -> Text { tab.texts(css(".opening .badge"))[3] }

// Marks the mask after its one day, saves that, and chooses readings for two days.
fn save_and_give_readings(inspections: Str?) -> BrowserTab {
  tab = open_tab("/")
  open_sheets(tab, readings(1), shelves, limits, inspections: inspections)
  tab.click("Mark inspected")
  tab.click("Save inspections")
  tab.click("Open records")
  give(tab, "newer.csv", readings(2))
  tab
}

test "saved inspections take the fourth file's place, and open with newer readings" {
  tab = save_and_give_readings(at_six)
  tab.click("Open these")
  expect listed_inspections(tab) == ["2 Mar 2026 06:00", "3 Mar 2026 00:00"]
  expect points(tab) == "48" and tab.texts(css(".cleared dt + dd")) == ["48"]
  expect not has_unsaved(tab)
}

test "saved inspections are listed as the fourth file if there was none" {
  tab = save_and_give_readings(none)
  expect fourth_file(tab) == "inspections.csv"
  tab.click("Open these")
  expect listed_inspections(tab) == ["3 Mar 2026 00:00"] and points(tab) == "48"
}

test "saved inspections can be taken away" {
  tab = save_and_give_readings(at_six)
  tab.click("Take away inspections.csv")
  tab.click("Open these")
  expect listed_inspections(tab).is_empty() and points(tab) == "96"
}

test "the sample's saved inspections aren't a fourth file" {
  tab = open_tab("/")
  tab.click("Mark inspected")
  tab.click("Save inspections")
  open_sheets(tab, readings(1), shelves, limits)
  expect listed_inspections(tab).is_empty() and points(tab) == "48"
  tab.click("Open records")
  expect fourth_file(tab) == "Optional"
}
