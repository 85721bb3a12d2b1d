import test_tabs { BrowserTab, css, open_tab }
import ../sheets { Sheet }
import ./helpers/files { wood_limits }
import ./helpers/page { drawn_at, open_sheets, readout_at }
import ./helpers/small_museum { open_files, open_small_museum }

with test_tabs

test "the record opens on the most urgent object, and its hours add up" {
  tab = open_small_museum()
  expect tab.texts(css(".record hgroup"))
    == ["Mask M1 · Wood · 45–60%, changing by at most 10% in a day"]
  expect tab.texts(css(".record .period")) == ["2 Mar – 11 Mar 2026 · 240 h"]
  expect tab.texts(css(".figures > div")) == [
    "Within limits 156 h 65% of the time",
    "Outside limits 64 h 30 damp, 34 dry",
    "Unknown 20 h never counted as safe",
    "Sudden swings 3 3 across a move",
    "Points 632 114×2 + 20×1 + 8×48",
  ]
  expect tab.texts(css(".working")) == [
    "Scored: 64 h outside limits as 114 steps, 20 h unknown, and 3 swings as 8 steps. "
      + "A step is each 5%, or part of it, past the limit.",
  ]
}

test "the chart follows the object from room to room" {
  tab = open_small_museum()
  expect tab.texts(css(".whereabouts div")) == ["Gallery", "Cellar", "Shed", "Gallery"]
  expect drawn_at(tab, ".felt .line", [59, 60, 75, 119, 120, 130, 143, 200])
    == [500, 660, none, 580, none, 300, none, 420]
  expect drawn_at(tab, ".felt .damp", [59, 60, 96]) == [none, 660, none]
  expect drawn_at(tab, ".felt .dry", [60, 130, 200]) == [none, 300, 420]
  expect tab.attribute(css(".felt .band"), "y") == "-600"
  expect tab.attribute(css(".felt .band"), "height") == "150"
  expect tab.count(css(".felt .hatched")) == 3 and tab.count(css(".felt .swing")) == 3
  expect tab.attribute(css(".felt .line + .swing"), "d") == "M59.5 -500L60.5 -660"
}

test "pointing at an hour says what was felt in it" {
  tab = open_small_museum()
  expect readout_at(tab, 60) == "4 Mar 2026 12:00 · Cellar, 66%: too damp"
  expect readout_at(tab, 75) == "5 Mar 2026 03:00 · Cellar, sensor silent: unknown"
  expect readout_at(tab, 125) == "7 Mar 2026 05:00 · Between buildings: unknown"
}

test "an object is picked from the ranking, and forgotten when other records are opened" {
  tab = open_tab("/")
  tab.click("Boat anchor")
  expect tab.texts(css(".record h2")) == ["Boat anchor"]
  open_files(tab)
  expect tab.texts(css(".record h2")) == ["Mask"]
}

test "the axes are labeled where their dates and humidities are drawn" {
  tab = open_small_museum()
  expect tab.texts(css(".record .date-axis span")) == ["2 Mar", "4 Mar", "6 Mar", "8 Mar", "10 Mar"]
  expect tab.attribute(css(".felt .trace"), "viewBox") == "0 -700 240 500"
  chart = tab.bounding_box(css(".felt"))
  date = tab.bounding_box(css(".record .date-axis span", text: "4 Mar"))
  level = tab.bounding_box(css(".humidity-axis span", text: "60%"))
  expect (date.x - chart.x - chart.width / 5.0).abs() < 1.0
  expect (level.y + level.height / 2.0 - chart.y - chart.height / 5.0).abs() < 1.0
}

fn open_days(tab: BrowserTab, first: Str, last: Str) {
  open_sheets(
    tab,
    "{Sheet.readings.header}\n{first},Main,Hall,50\n{last},Main,Hall,70",
    "{Sheet.shelves.header}\nM1,Mask,Wood,Main,Hall,,2026-01-01,",
    wood_limits,
  )
}

test "both date axes give the year just if the records cover two, whatever is brushed" {
  tab = open_tab("/")
  open_days(tab, "2026-12-30", "2026-12-31")
  expect tab.texts(css(".date-axis span")) == ["30 Dec", "31 Dec", "30 Dec", "31 Dec"]
  open_days(tab, "2026-12-31", "2027-01-01")
  expect tab.texts(css(".record .date-axis span")) == ["31 Dec 2026", "1 Jan 2027"]
  tab.click("Too damp, up to 70%")
  expect tab.texts(css(".rooms .date-axis span")) == ["31 Dec 2026", "1 Jan 2027"]
  expect tab.texts(css(".record .date-axis span")) == ["1 Jan 2027"]
}

test "an object that never moved has no swing blamed on a move" {
  tab = open_tab("/")
  tab.click("Show Town gate key")
  expect tab.texts(css(".figures .swing")) == ["Sudden swings 2 0 across a move"]
}

test "the shading begins at the limit that was crossed" {
  tab = open_small_museum()
  expect tab.attribute(css(".felt .damp"), "d")?.starts_with("M60 -600V-660") == true
  expect tab.attribute(css(".felt .dry"), "d")?.starts_with("M130 -450V-300") == true
}

fn readout_after(tab: BrowserTab, keys: [Str]) -> Text {
  for key in keys { tab.press_in(css(".felt"), key) }
  tab.texts(css(".readout"))[0]
}

test "the keyboard reads an hour too, and stays within the days that are shown" {
  tab = open_small_museum()
  expect readout_after(tab, ["right"]) == "2 Mar 2026 00:00 · Gallery, 50%: within limits"
  expect readout_after(tab, ["up", "up", "up", "left"])
    == "4 Mar 2026 23:00 · Cellar, 66%: too damp"
  expect readout_after(tab, ["right"]) == "5 Mar 2026 00:00 · Cellar, sensor silent: unknown"
  expect readout_after(tab, ["end", "right", "down"]) == "10 Mar 2026 23:00 · Gallery, 42%: too dry"
  tab.click("Too dry, down to 30%")
  expect readout_after(tab, ["left", "left"]) == "7 Mar 2026 00:00 · Between buildings: unknown"
  expect readout_after(tab, ["up"]) == "7 Mar 2026 23:00 · Between buildings: unknown"
  expect readout_after(tab, ["home"]) == "7 Mar 2026 00:00 · Between buildings: unknown"
}
