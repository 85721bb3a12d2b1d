// A museum that's small enough to work out by hand. Its 240 hours begin on Monday 2 March 2026.
//
// Gallery  50%, but 42% in hours 192 to 216.
// Cellar   58%, but 66% in hours 48 to 96, and silent in hours 72 to 78.
// Shed     30%, and in another building.
//
// Key      Shed throughout.
// Mask     Gallery to 60, Cellar to 120, a trip, Shed from 130 to 140, a trip, Gallery from 144.
// Boat     Nowhere until 24, and then Cellar.
// Sword    Gallery to 48, and then Shed, with no time allowed for the trip.
import test_tabs { BrowserTab, open_tab }
import ./files { held, hourly_readings, wood_limits }
import ./page { open_sheets }

pub const shelves = """
  object,name,material,building,room,shelf,from,until
  K1,Key,Iron,Depot,Shed,S1,2026-01-01,
  M1,Mask,Wood,Main,Cellar,C1,2026-03-04 12:00,2026-03-07
  M1,Mask,Wood,Main,Gallery,G1,2026-03-01,2026-03-04 12:00
  M1,Mask,Wood,Depot,Shed,S2,2026-03-07 10:00,2026-03-07 20:00
  M1,Mask,Wood,Main,Gallery,G2,2026-03-08,
  B1,Boat,Wood,Main,Cellar,C2,2026-03-03,
  S1,Sword,Iron,Main,Gallery,G3,2026-03-02,2026-03-04
  S1,Sword,Iron,Depot,Shed,,2026-03-04,
  """

fn readings() -> Text {
  hourly_readings([
    ("Main,Gallery", held([("50", 192), ("42", 24), ("50", 24)])),
    ("Main,Cellar", held([("58", 48), ("66", 24), (none, 6), ("66", 18), ("58", 144)])),
    ("Depot,Shed", held([("30", 240)])),
  ])
}

pub fn open_files(tab: BrowserTab, shelf_histories: Str = shelves, inspections: Str? = none) {
  limits = "{wood_limits}\nIron,20,40,15"
  open_sheets(tab, readings(), shelf_histories, limits, inspections: inspections)
}

pub fn open_small_museum() -> BrowserTab {
  tab = open_tab("/")
  open_files(tab)
  tab
}
