import test_tabs { BrowserTab, css, open_tab }
import ./helpers/files { file_of, wood_limits }
import ./helpers/page { open_sheets }
import ./helpers/small_museum { open_files, open_small_museum }

with test_tabs

fn named_rooms(tab: BrowserTab) -> List<Text> { tab.texts(css(".notice > ul li")) }

test "a misspelled room is named with its objects, whatever is chosen, until other records open" {
  tab = open_small_museum()
  expect tab.count(css(".notice")) == 0
  open_files(tab, file_of(:shelves, [
    "M1,Mask,Wood,Main,Galery,G1,2026-03-01,2026-03-10",
    "M1,Mask,Wood,Main,Galery,G2,2026-03-10,",
    "B1,Boat,Wood,Main,Galery,G3,2026-03-11 23:00,",
    "K1,Key,Iron,Main,Galery,G4,2026-03-01,2026-03-02",
    "K1,Key,Iron,Main,Cellar,C1,2026-03-02,",
  ]))
  expect tab.texts(css(".notice p"))
    == ["1 room has no readings, so every hour spent there is unknown. Check for a slip in a name."]
  expect named_rooms(tab) == ["Galery (Main) held 2 objects"]
  tab.click("Dampest week")
  tab.click("Iron 20–40%")
  expect named_rooms(tab) == ["Galery (Main) held 2 objects"]
  tab.click("Open records")
  tab.click("Use the sample")
  expect tab.count(css(".notice")) == 0
}

test "a room whose readings are all blank is named, but not an empty one or one with a reading" {
  readings = ["Hall,", "Attic,", "Vault,50"].map(cells => "2026-03-02,Main,{cells}")
  tab = open_tab("/")
  open_sheets(
    tab,
    file_of(:readings, readings),
    file_of(:shelves, [
      "M1,Mask,Wood,Main,Hall,,2026-03-01,",
      "B1,Boat,Wood,Main,Vault,,2026-03-02 12:00,",
    ]),
    wood_limits,
  )
  expect named_rooms(tab) == ["Hall (Main) held 1 object"]
}

test "a room is named for a stay with no hours, if that counts as within the records' days" {
  tab = open_tab("/")
  open_files(tab, file_of(:shelves, [
    "K1,Key,Iron,Depot,Loft,,2026-03-01 22:10,2026-03-01 22:40",
    "M1,Mask,Wood,Depot,Loft,,2026-03-01 23:10,2026-03-01 23:40",
    "B1,Boat,Wood,Depot,Loft,,2026-03-11 22:10,2026-03-11 22:40",
    "S1,Sword,Iron,Depot,Loft,,2026-03-11 23:10,2026-03-11 23:40",
  ]))
  expect named_rooms(tab) == ["Loft (Depot) held 2 objects"]
}

test "dozens of rooms make a short notice on the first screen, which opens to name them all" {
  tab = open_tab("/")
  tab.resize(390, 800)
  open_files(
    tab,
    file_of(:shelves, List.filled_by(40, i => "N{i},Pot,Wood,Depot,Bay {i},,2026-03-01,")),
  )
  expect tab.texts(css(".notice b")) == ["40 rooms have no readings,"]
  expect named_rooms(tab) == List.filled_by(4, i => "Bay {i} (Depot) held 1 object")
  box = tab.bounding_box(css(".notice"))
  expect 0.0 <= box.y and box.y + box.height < 400.0
  expect not tab.is_visible("Bay 39 (Depot) held 1 object")
  tab.click("36 more")
  expect tab.is_visible("Bay 39 (Depot) held 1 object") and tab.count(css(".notice li")) == 40
  expect not tab.overflows_horizontally(css("html"))
}
