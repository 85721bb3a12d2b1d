// The owner's cases of inspections that are saved, and then opened again with other files. A mask
// is always in the Cellar, which reads 65% every hour from 2 March 2026.
import random
import test_tabs { BrowserTab, css, open_tab }
import ../sample { sample_inspections, sample_museum }
import ../sheets { Sheet }
import ../writing { write_sheet }
import ./helpers/files { held, hourly_readings, wood_limits }
import ./helpers/one_mask { cellar, open_mask, stay }
import ./helpers/page { has_unsaved, listed_inspections, open_sheets, points }

with test_tabs

const shelves = "{Sheet.shelves.header}\nM1,Mask,Wood,Main,Cellar,A,2026-03-02,"
const at_six = "{Sheet.inspections.header}\nM1,2026-03-02 06:00"

fn readings(days: Size) -> Text {
  hourly_readings([("Main,Cellar", held([("65", days * 24)]))])
}

fn give(tab: BrowserTab, name: Str, text: Str) {
  tab.add_file(name, "text/csv", text.bytes)
  tab.drop_files(css(".drop-zone"), [name])
}

fn fourth_file(tab: BrowserTab) -> Text { tab.texts(css(".opening .badge"))[3] }

// Marks the mask after its one day, saves that, and chooses readings for two days.
fn save_and_give_readings(inspections: Str?) -> BrowserTab {
  tab = open_tab("/")
  open_sheets(tab, readings(1), shelves, wood_limits, inspections: inspections)
  tab.click("Mark inspected")
  tab.click("Save inspections")
  tab.click("Open records")
  give(tab, "newer.csv", readings(2))
  tab
}

test "saved inspections take the fourth file's place, and open with newer readings" {
  tab = save_and_give_readings(at_six)
  tab.click("Open these")
  expect listed_inspections(tab) == ["2 Mar 2026 06:00", "3 Mar 2026 00:00"]
  expect points(tab) == "48" and tab.texts(css(".cleared dt + dd")) == ["48"]
  expect not has_unsaved(tab)
}

test "saved inspections are listed as the fourth file if there was none" {
  tab = save_and_give_readings(none)
  expect fourth_file(tab) == "inspections.csv"
  tab.click("Open these")
  expect listed_inspections(tab) == ["3 Mar 2026 00:00"] and points(tab) == "48"
}

test "saved inspections can be taken away" {
  tab = save_and_give_readings(at_six)
  tab.click("Take away inspections.csv")
  tab.click("Open these")
  expect listed_inspections(tab).is_empty() and points(tab) == "96"
}

test "two files of inspections that are refused take the saved one away, but not the open marks" {
  tab = open_mask([stay(cellar, "00:00")])
  tab.click("Mark inspected")
  tab.click("Save inspections")
  tab.click("Open records")
  expect fourth_file(tab) == "inspections.csv"
  for name in ["one.csv", "two.csv"] { tab.add_file(name, "text/csv", at_six.bytes) }
  tab.drop_files(css(".drop-zone"), ["one.csv", "two.csv"])
  expect tab.texts(css(".alert")) == [
    "Inspections: one.csv is one of several files. Put their rows in one.",
    "Inspections: two.csv is one of several files. Put their rows in one.",
  ]
  expect fourth_file(tab) == "Optional"
  if each(false, true) {
    tab.click("Cancel")
    expect points(tab) == "0" and tab.texts(css(".cleared dt + dd")) == ["48"]
  } else {
    tab.click("Open these")
    expect points(tab) == "48" and listed_inspections(tab).is_empty()
  }
}

test "the sample's saved inspections aren't a fourth file" {
  tab = open_tab("/")
  tab.click("Mark inspected")
  tab.click("Save inspections")
  open_sheets(tab, readings(1), shelves, wood_limits)
  expect listed_inspections(tab).is_empty() and points(tab) == "48"
  tab.click("Open records")
  expect fourth_file(tab) == "Optional"
}

test "files of one's own keep their saved inspections, even if they say what the sample does" {
  tab = open_tab("/")
  sheets = Sheet.all.map(sheet => write_sheet(sample_museum(), sample_inspections(), sheet))
  open_sheets(tab, sheets[0], sheets[1], sheets[2])
  expect tab.is_visible("Made-up records")
  tab.click("Mark inspected")
  tab.click("Save inspections")
  tab.click("Open records")
  tab.click("Open these")
  tab.click("Show Antelope mask")
  expect listed_inspections(tab) == ["28 Dec 2026 00:00"]
}

// Returns whether the page asked about unsaved changes, which are then given up.
fn open_by(tab: BrowserTab, button: Str) -> Bool {
  tab.click(button)
  was_asked = tab.is_visible("Lose them")
  if was_asked { tab.click("Lose them") }
  was_asked
}

// An inspection is known here by its hour on 2 March. `filed` has those of the fourth file.
test "whatever is done, a saved inspection stays until it's removed, or its file is" {
  set_time_limit(120s)
  tab = open_tab("/")
  open_sheets(tab, readings(1), shelves, wood_limits)
  var rng = random.new(each(1, 2))
  var marked = Set<Int>(), saved = Set<Int>(), filed = Set<Int>()
  for _ in 0..40 {
    hour = 10 + rng.below(4)
    match rng.below(10) {
      0..=2 if marked.has(hour) => {
        tab.click("Remove the inspection of 2 Mar 2026 {hour}:00")
        _ = marked.swap_remove(hour)
      }
      0..=2 => {
        tab.type("Time of the inspection", "2026-03-02 {hour}:00")
        tab.click("Mark inspected")
        marked.add(hour)
      }
      3 | 4 => {
        tab.click("Save inspections")
        saved = marked
        filed = marked
      }
      5 => {
        tab.click("Open records")
        if fourth_file(tab) != "Optional" and rng.chance(0.5) {
          tab.click("Take away {fourth_file(tab)}")
          filed = Set<Int>()
        } else {
          give(tab, "later.csv", "{Sheet.inspections.header}\nM1,2026-03-02 {hour}:00")
          filed = Set.of([hour])
        }

        tab.click("Cancel")
      }
      else => {
        tab.click("Open records")
        if rng.chance(0.3) {
          expect open_by(tab, "Use the sample") == (marked != saved)
          tab.click("Mark inspected")
          tab.click("Save inspections")
          tab.click("Open records")
          saved = marked
        }

        if rng.chance(0.5) { give(tab, "newer.csv", readings(1 + rng.below(3))) }
        expect open_by(tab, "Open these") == (marked != saved)
        marked = filed
        saved = filed
      }
    }

    expect listed_inspections(tab) == marked.keys().sorted().map(it => "2 Mar 2026 {it}:00")
    expect has_unsaved(tab) == (marked != saved)
  }
}
