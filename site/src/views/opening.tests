import test_tabs { css, open_tab, role }
import ../sample { sample_museum }
import ./helpers/page { drawn_at, open_sheets }
import ./helpers/small_museum { open_files, open_small_museum, shelves }

with test_tabs

test "opened files take the sample's place, until the sample is asked for" {
  tab = open_small_museum()
  expect tab.texts(css(".lane[id] .lane-name")) == ["Gallery Main", "Cellar Main", "Shed Depot"]
  expect drawn_at(tab, "#room-1 .line", [47, 48, 72, 78, 96]) == [580, 660, none, 660, 580]
  expect tab.is_visible("Your records")
  tab.click("Open records")
  tab.click("Use the sample")
  expect tab.is_visible("Made-up records")
  expect tab.count(css(".rooms .line")) == 6
}

test "records that differ from the sample in one limit aren't called made up" {
  tab = open_tab("/")
  sheets = Sheet.all.map(sheet => write_sheet(sample_museum(), sample_inspections(), sheet))
  open_sheets(tab, sheets[0], sheets[1], sheets[2].replace("Wood,45", "Wood,46"))
  expect tab.is_visible("Your records")
}

test "contradictory records change nothing, and the one file can be corrected" {
  tab = open_tab("/")
  open_files(tab, "{shelves}\nK1,Key,Iron,Main,Cellar,,2026-03-05,")
  expect tab.texts(css(".alert"))
    == ["Shelf histories, line 10: K1 would be in two places at once."]
  expect tab.count(css(".rooms .line")) == 6
  tab.add_file("mended.csv", "text/csv", shelves.bytes)
  tab.drop_files(css(".drop-zone"), ["mended.csv"])
  tab.click("Open these")
  expect tab.count(css(".rooms .line")) == 3 and not tab.is_visible(role(:dialog))
}

test "a stray file is named, and nothing opens until all three sheets are there" {
  tab = open_tab("/")
  tab.add_file("menu.csv", "text/csv", "soup,price".bytes)
  tab.add_file("moves.csv", "text/csv", shelves.bytes)
  tab.click("Open records")
  tab.drop_files(css(".drop-zone"), ["menu.csv", "moves.csv"])
  expect tab.has_text(css(".alert"), "menu.csv isn't")
  expect tab.texts(css(".opening .badge")) == ["Needed", "moves.csv", "Needed", "Optional"]
  expect tab.is_disabled("Open these")
}

test "the sample's sheets can be downloaded" {
  tab = open_tab("/")
  tab.click("Open records")
  tab.click("Sample limits")
  expect tab.downloads()[0].text().starts_with("material,low,high,swing\r\nWood,45,60,10\r\n")
  tab.click("Sample inspections")
  expect tab.downloads()[1].text().lines()[1] == `"'1908.3","'2026-10-23 14:00"`
}

test "of two shelf histories that are dropped together, neither is passed over in silence" {
  tab = open_small_museum()
  rows = shelves.lines()
  tab.add_file("keys.csv", "text/csv", "{rows[0]}\n{rows[1]}".bytes)
  tab.add_file("masks.csv", "text/csv", "{rows[0]}\n{rows[2]}".bytes)
  tab.click("Open records")
  tab.drop_files(css(".drop-zone"), ["keys.csv", "masks.csv"])
  expect tab.texts(css(".opening .badge")) == ["b.csv", "Needed", "a.csv", "Optional"]
  expect tab.texts(css(".alert")) == [
    "Shelf histories: keys.csv is one of several files. Put their rows in one.",
    "Shelf histories: masks.csv is one of several files. Put their rows in one.",
  ]
}

test "a corrected file that can't be read doesn't leave its old version standing in for it" {
  tab = open_small_museum()
  latin_1 = concat(["{shelves}\nF1,", [u8(0xc9)], "ventail,Wood,Main,Cellar,,2026-03-02,"])
  tab.add_file("c.csv", "text/csv", latin_1)
  tab.click("Open records")
  tab.drop_files(css(".drop-zone"), ["c.csv"])
  expect tab.has_text(css(".alert"), "c.csv isn't")
  expect tab.texts(css(".opening .badge")) == ["b.csv", "Needed", "a.csv", "Optional"]
  expect tab.is_disabled("Open these")
}

test "inspections that are refused open nothing, and can be taken away" {
  tab = open_tab("/")
  open_files(tab, inspections: "object,inspected\nM1,2026-03-04\nX9,2026-03-04")
  expect tab.texts(css(".alert")) == ["Inspections, line 3: X9 has no shelf history."]
  expect tab.is_visible("Made-up records")
  tab.click("Take away d.csv")
  expect tab.texts(css(".opening .badge")) == ["b.csv", "c.csv", "a.csv", "Optional"]
  expect tab.count(css(".alert")) == 0
  tab.click("Open these")
  expect tab.is_visible("Your records")
}

test "inspections don't make up for a file that's needed" {
  tab = open_small_museum()
  tab.add_file("c.csv", "text/csv", "soup,price".bytes)
  tab.add_file("d.csv", "text/csv", "object,inspected".bytes)
  tab.click("Open records")
  tab.drop_files(css(".drop-zone"), ["c.csv", "d.csv"])
  expect tab.texts(css(".opening .badge")) == ["b.csv", "Needed", "a.csv", "d.csv"]
  expect tab.is_disabled("Open these")
}
