// A museum with one wooden mask, M1. Unless a test gives other readings, they cover 2 March 2026,
// when the Hall always reads 50% and the Cellar 65%. The Loft has no sensor.
import test_tabs { BrowserTab, open_tab }
import time
import ./files { file_of, held, hourly_readings, march_2, wood_limits }
import ./page { open_sheets }

pub const hall = "Main,Hall,B2"
pub const cellar = "Main,Cellar,4"
pub const loft = "Depot,Loft,C9"

// A stay between two times of day on 2 March.
pub fn stay(place: Str, from: Str, until: Str = "") -> Text {
  "{place},2026-03-02 {from},{if until.is_empty() { "" } else { "2026-03-02 {until}" }}"
}

// The stays of a day in the Hall, apart from one visit.
pub fn visit(place: Str, from: Str, until: Str) -> List<Text> {
  [stay(hall, "00:00", until: from), stay(place, from, until: until), stay(hall, until)]
}

pub fn hall_and_cellar(first_day: time.Date = march_2) -> Text {
  hourly_readings(
    [("Main,Hall", held([("50", 24)])), ("Main,Cellar", held([("65", 24)]))],
    first_day: first_day,
  )
}

// Readings of the Hall alone, each of which holds for so many hours.
pub fn hall_reads(spells: [(Str?, Size)]) -> Text { hourly_readings([("Main,Hall", held(spells))]) }

// Each stay has a building, a room, a shelf, a from and an until. With none given, the mask has
// been in the Hall since the day before the readings.
pub fn open_mask(stays: [Text] = ["{hall},2026-03-01,"], readings: Str? = none) -> BrowserTab {
  shelves = file_of(:shelves, stays.map(it => "M1,Mask,Wood,{it}"))
  tab = open_tab("/")
  open_sheets(tab, readings else hall_and_cellar(), shelves, wood_limits)
  tab
}
