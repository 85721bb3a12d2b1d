import random
import test_tabs { BrowserTab, css, open_tab }
import time
import ./helpers/files { file_of, hourly_readings, wood_limits }
import ./helpers/page { open_sheets, ranking }

with test_tabs

const new_year = time.Date { year: 2026, month: 1, day: 1 }
const two_years = 731 * 24
const in_the_hall = "Main,Hall,A,2026-01-01,"

// The objects all have the same stays, and `levels` has the Hall's reading for each hour.
fn open_objects(objects: Size, levels: [Int?], stays: [Str]) -> BrowserTab {
  hall = levels.map(level => level.map(percent => "{percent}"))
  readings = hourly_readings([("Main,Hall", hall)], first_day: new_year)
  rows = List.filled_by(objects, i => stays.map(stay => "N{i},Pot,Wood,{stay}").join("\n"))
  tab = open_tab("/")
  open_sheets(tab, readings, file_of(:shelves, rows), wood_limits)
  tab
}

// Returns the bytes that the page holds for this many objects, and the ranking's first row.
fn measure(objects: Size, levels: [Int?], stays: [Str]) -> (Int, Text) {
  tab = open_objects(objects, levels, stays)
  expect tab.count(css(".ribbon")) < objects
  measured = (tab.memory(), ranking(tab)[0])
  tab.close()
  measured
}

// A tab in Chromium is closed when it reaches 4 GB, and it holds two museums while one replaces the
// other. Both counts are more than the ranking draws at once. This returns the first row.
fn expect_to_fit(levels: [Int?], stays: [Str] = [in_the_hall]) -> Text {
  ((many, row), (few, _)) = (measure(260, levels, stays), measure(110, levels, stays))
  expect (many - few) / 150 * 10_000 < 1_500_000_000
  row
}

test "at the rate that objects take memory, 10,000 of them over two years fit in 1.5 GB" {
  set_time_limit(300s)
  expect expect_to_fit(List.filled_by(two_years, hour => some(50 + hour % 7)))
    == "1 Pot N0 0 h 0 h 0 0"
}

test "they fit with one reading a day" {
  set_time_limit(300s)
  levels = List.filled_by<Int?>(730 * 24, hour => if hour % 24 == 0 { 50 } else { none })
  expect expect_to_fit(levels) == "1 Pot N0 0 h 16,790 h 0 16,790"
}

test "they fit with two swings a day" {
  set_time_limit(300s)
  levels = List.filled_by<Int?>(730 * 24, hour => if hour % 24 < 12 { 46 } else { 58 })
  expect expect_to_fit(levels) == "1 Pot N0 0 h 0 h 1459 70,032"
}

// Only the first and last hours are measured, and the objects are elsewhere between them.
test "they fit however their hours come to be unknown" {
  set_time_limit(300s)
  left = "Main,Hall,A,2025-01-01,2026-01-01"
  stays: List<Str> = each(["Main,Loft,A,2026-01-01,"], [left, "Depot,Shed,A,2030-01-01,"], [left])
  levels = [some(50)] + List.filled<Int?>(two_years - 2, none) + [some(50)]
  expect expect_to_fit(levels, stays: stays) == "1 Pot N0 0 h 17,544 h 0 17,544"
}

test "they fit with any readings at all, even a swing in every hour" {
  set_time_limit(300s)
  var rng = random.new(1)
  levels: List<Int?> = if each(false, true) {
    List.filled_by(two_years, hour => some(if hour % 2 == 0 { 46 } else { 58 }))
  } else {
    List.filled_by(two_years, _ => if rng.chance(0.3) { none } else { some(rng.below(101)) })
  }

  _ = expect_to_fit(levels)
}

// The browser's Find draws all 10,000 rows at once, so a ribbon has to stay small.
test "a ribbon has at most a bar of each color in each thousandth, and they add up to its hours" {
  set_time_limit(300s)
  var rng = random.new(2)
  kinds: List<Int?> = [65, 50, 40, none]
  levels = [kinds[0]] + List.filled_by(two_years - 2, _ => kinds[rng.below(4)]) + [kinds[0]]
  tab = open_objects(1, levels, [in_the_hall])
  for i, verdict in ["damp", "within", "dry"] {
    path = tab.attribute(css(".ranking .ribbon .{verdict}"), "d") else panic("it's a path")
    bars = path.split('M').list()[1..].map(bar => {
      ends = bar.replace(" 0V1H", "V").split('V').list()[..2].filter_map(hour => hour.to_int())
      ends[1] - ends[0]
    })

    expect bars.size <= 1000 and bars.sum() == levels.count(level => level == kinds[i])
  }
}
