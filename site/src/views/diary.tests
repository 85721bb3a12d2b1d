import test_tabs { css, open_tab }
import ./helpers/files { wood_limits }
import ./helpers/page { brushed, diary, drag, open_sheets, point_at_hour }
import ./helpers/small_museum { open_small_museum }

with test_tabs

test "the diary accounts for the mask's 64 hours outside, 3 swings and 20 unknown hours" {
  tab = open_small_museum()
  expect diary(tab, "Spells (4)") == [
    "Too damp, up to 66% Cellar 4 Mar 2026 12:00 12",
    "Too damp, up to 66% Cellar 5 Mar 2026 06:00 18",
    "Too dry, down to 30% Shed 7 Mar 2026 10:00 10",
    "Too dry, down to 42% Gallery 10 Mar 2026 00:00 24",
  ]
  expect diary(tab, "Swings (3)") == [
    "+16% across a move Gallery → Cellar 4 Mar 2026 11:00 1",
    "−28% across a move Cellar → Shed 6 Mar 2026 23:00 11",
    "+20% across a move Shed → Gallery 7 Mar 2026 19:00 5",
  ]
  expect diary(tab, "Unknown (3)") == [
    "The sensor was silent Cellar 5 Mar 2026 00:00 6",
    "A trip between buildings — 7 Mar 2026 00:00 10",
    "A trip between buildings — 7 Mar 2026 20:00 4",
  ]
  expect diary(tab, "Shelves (4)") == [
    "Shelf G1 Gallery 2 Mar 2026 00:00 60",
    "Shelf C1 Cellar 4 Mar 2026 12:00 60",
    "Shelf S2 Shed 7 Mar 2026 10:00 10",
    "Shelf G2 Gallery 8 Mar 2026 00:00 96",
  ]
}

test "a spell is cut to the brushed days, as the figures are" {
  tab = open_small_museum()
  tab.click("Boat")
  drag(tab, "#room-1 .plot", 75, 90)
  expect diary(tab, "Spells (1)") == ["Too damp, up to 66% Cellar 5 Mar 2026 06:00 18"]
  expect diary(tab, "Shelves (1)") == ["Shelf C2 Cellar 5 Mar 2026 00:00 24"]
  expect diary(tab, "Swings (0)").is_empty() and tab.is_visible("No sudden swing was measured.")
  tab.click("Show Sword")
  drag(tab, "#room-0 .plot", 30, 40)
  expect diary(tab, "Spells (1)") == ["Too damp, up to 50% Gallery 3 Mar 2026 00:00 24"]
}

test "an episode brushes its own days, and keeps its object" {
  tab = open_small_museum()
  tab.click("Too dry, down to 42%")
  expect brushed(tab) == "Gallery, 10 Mar 2026 1 object was there."
  drag(tab, "#room-1 .plot", 195, 210)
  expect tab.texts(css(".record h2")) == ["Mask"]
}

test "spells a year apart, or in rooms that share a name, don't read the same" {
  readings = """
    time,building,room,humidity
    2025-10-12,Main,Store,80
    2026-10-12,Main,Store,80
    2026-10-14,Depot,Store,30
    """
  shelves = """
    object,name,material,building,room,shelf,from,until
    M1,Mask,Wood,Main,Store,A,2025-01-01,2026-10-13
    M1,Mask,Wood,Depot,Store,A,2026-10-13,
    """
  tab = open_tab("/")
  open_sheets(tab, readings, shelves, wood_limits)
  expect diary(tab, "Spells (3)") == [
    "Too damp, up to 80% Store (Main) 12 Oct 2025 00:00 1",
    "Too damp, up to 80% Store (Main) 12 Oct 2026 00:00 1",
    "Too dry, down to 30% Store (Depot) 14 Oct 2026 00:00 1",
  ]
  expect diary(tab, "Swings (1)")
    == ["−50% across a move Store (Main) → Store (Depot) 12 Oct 2026 00:00 48"]
  expect tab.texts(css(".whereabouts div")) == ["Store (Main)", "Store (Depot)"]

  tab.click("Spells (3)")
  tab.click("Too dry, down to 30%")
  expect brushed(tab) == "Store (Depot), 14 Oct 2026 1 object was there."
  point_at_hour(tab, ".felt", 0, hours: 24)
  expect tab.texts(css(".readout")) == ["14 Oct 2026 00:00 · Store (Depot), 30%: too dry"]
}
