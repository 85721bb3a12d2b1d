import test_tabs { open_tab }
import time
import ../calendar { Calendar }
import ./small_museum { open_sheets, ranking }

with test_tabs

const hours = 731 * 24

// Returns the bytes that the page holds for two years of one room, with this many objects in it.
fn memory_with(objects: Size) -> Int {
  calendar = Calendar { first_day: time.Date { year: 2026, month: 1, day: 1 } }
  readings = List.filled_by(hours, hour => "{calendar.timestamp(hour)},Main,Hall,{50 + hour % 7}")
  stays = List.filled_by(objects, i => "N{i},Pot,Wood,Main,Hall,A,2026-01-01,")
  tab = open_tab("/")
  open_sheets(
    tab,
    "time,building,room,humidity\n{readings.join("\n")}",
    "object,name,material,building,room,shelf,from,until\n{stays.join("\n")}",
    "material,low,high,swing\nWood,45,60,10",
  )
  expect ranking(tab)[0] == "1 Pot N0 0 h 0 h 0 0"
  bytes = tab.memory()
  tab.close()
  bytes
}

// A tab in Chromium is closed when it reaches 4 GB, and it holds two museums while one replaces the
// other. Both counts are more than the ranking draws at once.
test "at the rate that objects take memory, 10,000 of them over two years fit in 1.5 GB" {
  set_time_limit(120s)
  each_object = (memory_with(150) - memory_with(50)) / 100
  expect each_object * 10_000 < 1_500_000_000
}
