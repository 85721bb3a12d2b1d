import test_tabs { css, open_tab }
import ./helpers/files { file_of, wood_limits }
import ./helpers/one_mask { cellar, hall_and_cellar, open_mask, stay }
import ./helpers/page { drag, open_sheets, ranking, saved_list }
import ./helpers/small_museum { open_files, open_small_museum, shelves }

with test_tabs

test "the ranking has each object's own hours and swings" {
  expect ranking(open_small_museum()) == [
    "1 Mask M1 64 h 20 h 3 632",
    "2 Sword S1 48 h 1 h 1 241",
    "3 Boat B1 42 h 30 h 0 198",
    "4 Key K1 0 h 0 h 0 0",
  ]
}

test "a ribbon colors the hours as they were judged, and leaves the unknown ones bare" {
  tab = open_small_museum()
  mask = ".ranking tr[aria-rowindex='2'] .ribbon"
  expect tab.attribute(css("{mask} .damp"), "d") == "M60 0V1H72V0ZM78 0V1H96V0Z"
  expect tab.attribute(css("{mask} .dry"), "d") == "M130 0V1H140V0ZM192 0V1H216V0Z"
  expect tab.attribute(css("{mask} .within"), "d")
    == "M0 0V1H60V0ZM96 0V1H120V0ZM144 0V1H192V0ZM216 0V1H240V0Z"
  boat = ".ranking tr[aria-rowindex='4'] .ribbon"
  expect tab.attribute(css("{boat} .within"), "d") == "M24 0V1H48V0ZM96 0V1H240V0Z"
}

test "the saved list keeps a spreadsheet from turning accession number 1895.10 into 1895.1" {
  tab = open_tab("/")
  tab.click("Save")
  expect tab.downloads()[0].text().contains(`"'1895.10","Cavalry sword"`)
}

test "new weights reorder the ranking" {
  tab = open_small_museum()
  tab.click("Weights")
  tab.type("Points for an hour outside limits", "1")
  tab.type("Points for an unknown hour", "10")
  tab.type("Points for a sudden swing", "5")
  tab.press("enter")
  expect ranking(tab)[..3]
    == ["1 Boat B1 42 h 30 h 0 384", "2 Mask M1 64 h 20 h 3 354", "3 Sword S1 48 h 1 h 1 111"]
}

test "a weight is kept when other records are opened" {
  tab = open_mask([stay(cellar, "00:00")])
  tab.click("Weights")
  tab.type("Points for an hour outside limits", "7")
  tab.click("Open records")
  tab.click("Use the sample")
  expect tab.is_visible("Made-up records")
  tab.click("Open records")
  tab.click("Open these")
  expect ranking(tab) == ["1 Mask M1 24 h 0 h 0 168"]
}

test "sorting the rows by name changes neither their places, the record nor the saved list" {
  stays = file_of(:shelves, [
    "M1,Mask,Wood,Main,Cellar,A,2026-03-02,",
    "D1,Drum,Wood,Main,Hall,A,2026-03-02,",
  ])
  tab = open_tab("/")
  open_sheets(tab, hall_and_cellar(), stays, wood_limits)
  tab.click(css(".ranking th button", text: "Object"))
  expect ranking(tab) == ["2 Drum D1 0 h 0 h 0 0", "1 Mask M1 24 h 0 h 0 48"]
  expect tab.texts(css(".record h2")) == ["Mask"]
  expect saved_list(tab, ["name"]) == ["Mask", "Drum"]
}

test "unknown hours can't be made free" {
  tab = open_small_museum()
  tab.click("Weights")
  tab.type("Points for an unknown hour", "0")
  tab.press("enter")
  expect ranking(tab)[2] == "3 Boat B1 42 h 30 h 0 198"
}

test "a museum with no objects has an empty ranking" {
  tab = open_tab("/")
  open_files(tab, shelves.lines()[0])
  expect tab.is_visible("No objects match.")
}

test "the saved list has the brushed ranking, and where each object is now" {
  tab = open_small_museum()
  tab.click("Dampest week")
  tab.click("Save")
  expect tab.downloads()[0].text().lines()[1..] == [
    `"'M1","Mask","Gallery (Main)","'G2","","","2 Mar – 8 Mar 2026","Cellar (Main)","All materials","","0","108","40","20","3","584"`,
    `"'B1","Boat","Cellar (Main)","'C2","","","2 Mar – 8 Mar 2026","Cellar (Main)","All materials","","0","96","42","30","0","198"`,
  ]
}

test "every saved row says which room and material were chosen" {
  choices: List<Text> = ["room chosen", "material chosen"]
  tab = open_small_museum()
  expect saved_list(tab, choices) == List.filled<Text>(4, "All rooms|All materials")
  drag(tab, ".calendar .plot", 30, 100)
  tab.click("Iron 20–40%")
  expect saved_list(tab, choices) == ["All rooms|Iron", "All rooms|Iron"]
  drag(tab, "#room-1 .plot", 30, 100)
  tab.click("Wood 45–60%")
  expect saved_list(tab, choices) == ["Cellar (Main)|Wood", "Cellar (Main)|Wood"]
}

test "a weight that's typed just before Save is in the saved list" {
  tab = open_small_museum()
  tab.click("Weights")
  tab.type("Points for an unknown hour", "10")
  tab.click("Save")
  expect tab.downloads()[0].text().lines()[1].ends_with(`,"156","64","20","3","812"`)
}

const weight_labels: List<Text> = [
  "Points for an hour outside limits",
  "Points for an unknown hour",
  "Points for a sudden swing",
]

type Exit = outside_click | own_button | escape | tab_key

test "every weight is kept, however its field is left" {
  tab = open_small_museum()
  tab.click("Mask")
  var weights = [2, 1, 48]
  for field, label in weight_labels {
    for exit in Exit.all {
      weights[field] += 1
      if not tab.is_visible(label) { tab.click("Weights") }
      tab.type(label, "{weights[field]}")
      match exit {
        :outside_click => tab.click(css("h1"))
        :own_button => tab.click("Weights")
        :escape => tab.press("escape")
        :tab_key => tab.press("tab")
      }

      expect tab.texts(css(".points dd + dd"))
        == ["114×{weights[0]} + 20×{weights[1]} + 8×{weights[2]}"]
    }
  }
}

test "a weight that's typed past 999 leaves the old one, and not its first three digits" {
  tab = open_small_museum()
  tab.click("Weights")
  tab.type("Points for a sudden swing", "100")
  expect ranking(tab)[0] == "1 Mask M1 64 h 20 h 3 1,048"
  tab.press("0")
  tab.click(css("h1"))
  expect ranking(tab)[0] == "1 Mask M1 64 h 20 h 3 632"
}
