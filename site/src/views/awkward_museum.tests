// A second museum that's worked out by hand, with the cases that the small one lacks. Its 72 hours
// begin on Monday 2 March 2026.
//
// Attic  30%, then 42% and 50% in hours 10 and 11, 46% from 12, silent in 19, and 25% from 20.
// Vault  5%.
//
// Mask   Vault throughout. Its name would be a formula in a spreadsheet.
// Sword  Attic to 48, nowhere, and Vault from 50. It has a swing of each cause, and it's neither
//        the first object nor of the first material.
import test_tabs { BrowserTab, css, open_tab }
import ./helpers/files { held, hourly_readings }
import ./helpers/page { brushed, diary, drawn_at, open_sheets, ranking, readout_at }

with test_tabs

const shelves = """
  object,name,material,building,room,shelf,from,until
  M1,=Mask,Wood,Main,Vault,V1,2026-03-02,
  S1,Sword,Iron,Main,Vault,V2,2026-03-04 02:00,
  S1,Sword,Iron,Main,Attic,A1,2026-03-02,2026-03-04
  """

const limits = "material,low,high,swing\nWood,10,60,10\nPaper,35,58,10\nIron,20,40,15"

fn open_awkward_museum() -> BrowserTab {
  readings = hourly_readings([
    ("Main,Attic", held([("30", 10), ("42", 1), ("50", 1), ("46", 7), ("", 1), ("25", 52)])),
    ("Main,Vault", held([("5", 72)])),
  ])

  tab = open_tab("/")
  open_sheets(tab, readings, shelves, limits)
  tab
}

test "the figures round the safe share down, blame only moves on moves, and follow the weights" {
  tab = open_awkward_museum()
  expect tab.texts(css(".ranking th")) == ["Object", "Outside", "Unknown", "Swings", "Points"]
  expect ranking(tab) == ["1 Sword S1 31 h 3 h 3 361", "2 =Mask M1 72 h 0 h 0 144"]
  tab.click("Weights")
  tab.type("Points for an hour outside limits", "3")
  tab.type("Points for an unknown hour", "5")
  tab.type("Points for a sudden swing", "70")
  tab.press("enter")
  expect tab.texts(css(".figures > div")) == [
    "Within limits 38 h 52% of the time",
    "Outside limits 31 h 9 damp, 22 dry",
    "Unknown 3 h never counted as safe",
    "Sudden swings 3 1 across a move",
    "Points 544 83×3 + 3×5 + 4×70",
  ]
}

test "an object's chart has its own material's limits, and every swing" {
  tab = open_awkward_museum()
  expect tab.attribute(css(".felt .band"), "y") == "-400"
  expect drawn_at(tab, ".felt .damp", [9, 10, 18, 20]) == [none, 420, 460, none]
  expect drawn_at(tab, ".felt .dry", [9, 47, 50]) == [none, none, 50]
  expect tab.count(css(".felt .swing")) == 3
  expect tab.attribute(css(".felt .line + .swing"), "d") == "M9.5 -300L10.5 -420L11.5 -500"
}

test "an hour is read by the object's own limits, and in the brushed days" {
  tab = open_awkward_museum()
  expect readout_at(tab, 9, hours: 72) == "2 Mar 2026 09:00 · Attic, 30%: within limits"
  expect readout_at(tab, 48, hours: 72) == "4 Mar 2026 00:00 · No shelf recorded: unknown"
  tab.click("Too dry, down to 5%")
  expect readout_at(tab, 2, hours: 24) == "4 Mar 2026 02:00 · Vault, 5%: too dry"
}

test "the diary names each cause of a swing, and a hole that isn't a trip" {
  tab = open_awkward_museum()
  expect diary(tab, "Unknown (2)") == [
    "The sensor was silent Attic 2 Mar 2026 19:00 1",
    "No shelf was recorded — 4 Mar 2026 00:00 2",
  ]
  expect diary(tab, "Swings (3)") == [
    "+20% where it stood Attic 2 Mar 2026 09:00 2",
    "−21% across a gap Attic 2 Mar 2026 18:00 2",
    "−20% across a move Attic → Vault 3 Mar 2026 23:00 3",
  ]
}

test "an episode in two rooms brushes all the rooms" {
  tab = open_awkward_museum()
  tab.click("Swings (3)")
  tab.click("−20% across a move")
  expect brushed(tab) == "All rooms, 3 Mar – 4 Mar 2026 2 objects were there."
  expect tab.count(css(".lanes .brush")) == 2
}

test "a single unknown hour is drawn as unknown, and each row has its own ribbon" {
  tab = open_awkward_museum()
  expect tab.count(css("#room-0 .hatched")) == 1 and tab.count(css(".felt .hatched")) == 2
  expect tab.count(css(".ribbon.hatched")) == 3
  expect tab.texts(css(".legend span:has(.hatched)")) == ["Unknown"]
  (sword, mask) = (".ranking tr[aria-rowindex='2']", ".ranking tr[aria-rowindex='3']")
  expect tab.attribute(css("{sword} .ribbon .within"), "d") == "M0 0V1H10V0ZM20 0V1H48V0Z"
  expect tab.attribute(css("{mask} .ribbon .dry"), "d") == "M0 0V1H72V0Z"
}

test "the charts make room for limits that no reading comes near" {
  tab = open_awkward_museum()
  tab.click("Iron 20–40%")
  expect tab.attribute(css("#room-0 .band"), "y") == "-400"
  expect tab.attribute(css("#room-0 .trace"), "viewBox") == "0 -600 72 600"
  tab.click("Wood 10–60%")
  expect tab.attribute(css("#room-0 .trace"), "viewBox") == "0 -700 72 700"
  expect tab.attribute(css(".felt .trace"), "viewBox") == "0 -700 72 700"
}

test "the saved list is in ranked order, has the latest shelf, and holds no formula" {
  tab = open_awkward_museum()
  tab.click("Save")
  expect tab.downloads()[0].text().replace("\u{feff}", "").lines() == [
    "object,name,last room,last shelf,until,later moves,period,room chosen,material chosen,last inspected,points cleared,hours within,hours outside,hours unknown,swings,points",
    `"'S1","Sword","Vault (Main)","'V2","","","2 Mar – 4 Mar 2026","All rooms","All materials","","0","38","31","3","3","361"`,
    `"'M1","'=Mask","Vault (Main)","'V1","","","2 Mar – 4 Mar 2026","All rooms","All materials","","0","0","72","0","0","144"`,
  ]
}

test "an object that's still there is charged with the last hour of two years" {
  readings = "time,building,room,humidity\n2026-03-02,Main,Vault,50\n2028-03-01 23:00,Main,Vault,70"
  tab = open_tab("/")
  open_sheets(tab, readings, shelves.lines()[..2].join("\n"), limits)
  expect ranking(tab) == ["1 =Mask M1 1 h 17,542 h 1 17,642"]
}
