// Works the page's controls, and reads back what it shows.
import csv
import test_tabs { BrowserTab, css }

pub fn open_sheets(
  tab: BrowserTab,
  room_readings: Str,
  shelf_histories: Str,
  limits: Str,
  inspections: Str? = none,
) {
  tab.add_file("a.csv", "text/csv", limits.bytes)
  tab.add_file("b.csv", "text/csv", room_readings.bytes)
  tab.add_file("c.csv", "text/csv", shelf_histories.bytes)
  tab.click("Open records")
  tab.drop_files(css(".drop-zone"), ["a.csv", "b.csv", "c.csv"])
  if inspections is some(text) {
    tab.add_file("d.csv", "text/csv", text.bytes)
    tab.drop_files(css(".drop-zone"), ["d.csv"])
  }

  tab.click("Open these")
}

// Points at the middle of an hour, on a chart that has `hours` of them.
pub fn point_at_hour(tab: BrowserTab, selector: Str, hour: Int, hours: Int = 240) {
  width = tab.bounding_box(css(selector)).width
  tab.point_at(css(selector), (F64(hour) + 0.5) / F64(hours) * width, 10.0)
}

pub fn drag(tab: BrowserTab, selector: Str, from: Int, to: Int) {
  point_at_hour(tab, selector, from)
  tab.pointer_down()
  point_at_hour(tab, selector, to)
  tab.pointer_up()
}

pub fn brushed(tab: BrowserTab) -> Text { tab.texts(css(".brush-bar p"))[0] }

// Each row has a place, a name, the hours outside and unknown, the swings and the points.
pub fn ranking(tab: BrowserTab) -> List<Text> { tab.texts(css(".ranking tr:has(.ribbon)")) }

// The record's hours within, outside and unknown, its swings, its points and any points cleared.
pub fn record_figures(tab: BrowserTab) -> List<Text> { tab.texts(css(".figures dt + dd")) }

pub fn points(tab: BrowserTab) -> Text { tab.texts(css(".points dt + dd"))[0] }

pub fn listed_inspections(tab: BrowserTab) -> List<Text> { tab.texts(css(".inspected li")) }

pub fn has_unsaved(tab: BrowserTab) -> Bool {
  tab.texts(css(".unsaved .badge")) == ["Unsaved changes"]
}

// Opens the chapter whose tab has this title, such as "Swings (2)", and returns its lines.
pub fn diary(tab: BrowserTab, title: Str) -> List<Text> {
  tab.click(title)
  tab.texts(css(".diary tr:has(.row-link)"))
}

// Saves the ranking, and returns these columns of each row, with a | between them.
pub fn saved_list(tab: BrowserTab, columns: [Text]) -> List<Text> {
  tab.click("Save")
  saved = tab.downloads().last() else panic("it was just saved")
  rows = csv.rows(saved.text(), ',')
  positions = columns.map(title => rows[0].find(title) else panic("the list has no such column"))
  rows[1..].map(row => positions.map(at => row[at]).join("|"))
}

// Points at an hour of the record's chart, and returns what the page says of it.
pub fn readout_at(tab: BrowserTab, hour: Int, hours: Int = 240) -> Text {
  point_at_hour(tab, ".felt", hour, hours: hours)
  tab.texts(css(".readout"))[0]
}

// Reads back the humidity at which a chart's path is drawn in each of these hours.
pub fn drawn_at(tab: BrowserTab, selector: Str, hours: [Int]) -> List<Int?> {
  path = tab.attribute(css(selector), "d") else panic("it's a path")
  hours.map(hour => {
    step = try path.split('-').list().first_where(part => ends_hour(part, hour))
    step.cut('H').0.to_int()
  })
}

fn ends_hour(step: Str, hour: Int) -> Bool { "{step.replace("M", "V")}V".contains("H{hour + 1}V") }
