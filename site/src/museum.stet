// The records that a museum keeps: its rooms' readings, its objects, and its limits for them.
import ./calendar { Calendar }
import ./history { History }
import ./span { Span, hours_a_day }

// Every object gets an entry for every hour, so a mistyped year must not stretch the records.
pub const max_days = 731

// Two years of this many take about a sixth of the heap that Chromium gives a tab.
pub const max_objects = 10_000

pub type DayCount = Int where 1 <= it <= max_days

// Every room gets an entry for every hour too, even if it has no sensor.
pub fn max_rooms(days: DayCount) -> Size {
  if days <= 366 { 10_000 } else { 5_000 }
}

// Relative humidity, in tenths of a percent.
pub type Humidity = Int where 0 <= it <= 1000

// `readings` has an entry for each hour, which is none if the sensor was silent.
pub data Room { name: Text, building: Text, readings: List<Humidity?> }

// `swing` is the largest change that's allowed within a day.
pub data Limits { low: Humidity, high: Humidity, swing: Humidity } where low <= high

pub data Material { name: Text, limits: Limits }

// `number` is the accession number, and `material` is a position in the museum's materials.
pub data Object { number: Text, name: Text, material: Size, history: History }

pub data Museum {
  calendar: Calendar,
  days: DayCount,
  rooms: List<Room>,
  materials: List<Material>,
  objects: List<Object>,
}

pub fn Museum.span(self) -> Span { Span { from: 0, until: @days * hours_a_day } }

pub fn Room.reading_at(self, hour: Int) -> Humidity? {
  if 0 <= hour < @readings.size { @readings[hour] } else { none }
}

// The last hour in which any room was measured.
pub fn Museum.last_reading(self) -> Size? {
  @rooms.filter_map(room => room.readings.find_last_where(reading => reading is not none)).max()
}
