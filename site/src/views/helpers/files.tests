// Writes the files that the page tests open.
import time
import ../../sheets { Sheet }

// Unless a test says otherwise, its records begin on this Monday.
pub const march_2 = time.Date { year: 2026, month: 3, day: 2 }

pub const wood_limits = "material,low,high,swing\nWood,45,60,10"

pub fn file_of(sheet: Sheet, rows: [Text]) -> Text { "{sheet.header}\n{rows.join("\n")}" }

// A room's humidity in each hour. For "" the cell is blank, and for none there's no row.
pub type Levels = List<Text?>

// Each of these humidities holds for so many hours.
pub fn held(spells: [(Str?, Size)]) -> Levels {
  spells.flat_map(((level, hours)) => List.filled(hours, level.map(it => Text(it))))
}

// Each room is given with its building, as in "Main,Hall".
pub fn hourly_readings(rooms: [(Str, Levels)], first_day: time.Date = march_2) -> Text {
  var rows = List<Text>()
  for (room, levels) in rooms {
    for hour, level in levels {
      humidity = level else continue
      day = first_day.plus_days(hour / 24) else panic("the records end before the year 9999 does")
      rows.push("{day} {(hour % 24).zero_pad(2)}:00,{room},{humidity}")
    }
  }

  file_of(:readings, rows)
}

// With no times, there's no fourth file.
pub fn inspections_of(number: Str, times: [Str]) -> Text? {
  if times.is_empty() { return none }
  file_of(:inspections, times.map(it => "{number},{it}"))
}
