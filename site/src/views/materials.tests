import test_tabs { css, open_tab }
import ./helpers/files { file_of, wood_limits }
import ./helpers/one_mask { hall_and_cellar }
import ./helpers/page { drawn_at, open_sheets, ranking }
import ./helpers/small_museum { open_files, open_small_museum }

with test_tabs

test "a material judges the rooms by its limits, and ranks only its own objects" {
  tab = open_small_museum()
  tab.click("Iron 20–40%")
  expect ranking(tab) == ["1 Sword S1 48 h 1 h 1 241", "2 Key K1 0 h 0 h 0 0"]
  expect drawn_at(tab, "#room-0 .damp", [0, 200]) == [500, 420]
  tab.click("Wood 45–60%")
  expect ranking(tab) == ["1 Mask M1 64 h 20 h 3 632", "2 Boat B1 42 h 30 h 0 198"]
  expect drawn_at(tab, "#room-0 .damp", [0, 200]) == [none, none]
  expect drawn_at(tab, "#room-0 .dry", [0, 200]) == [none, 420]
  expect tab.count(css(".rooms .band")) == 3
  tab.click("Wood 45–60%")
  expect ranking(tab).size == 4 and tab.count(css(".rooms .band")) == 0
}

test "the picked object stays only if it's made of the material" {
  tab = open_small_museum()
  tab.click("Boat")
  tab.click("Wood 45–60%")
  expect tab.texts(css(".record h2")) == ["Boat"]
  tab.click("Iron 20–40%")
  expect tab.texts(css(".record h2")) == ["Sword"]
}

test "the material is forgotten when other records are opened" {
  tab = open_tab("/")
  tab.click("Iron 20–40%")
  open_files(tab)
  expect ranking(tab).size == 4
}

test "materials that differ only in their capitals have their own limits" {
  shelves = file_of(:shelves, [
    "M1,Mask,Wood,Main,Cellar,A,2026-03-02,",
    "D1,Drum,wood,Main,Cellar,A,2026-03-02,",
  ])
  tab = open_tab("/")
  open_sheets(tab, hall_and_cellar(), shelves, "{wood_limits}\nwood,45,70,10")
  expect ranking(tab) == ["1 Mask M1 24 h 0 h 0 48", "2 Drum D1 0 h 0 h 0 0"]
}
