import test_tabs { BrowserTab, css, open_tab }
import ./helpers/files { file_of, wood_limits }
import ./helpers/flood { flood_readings }
import ./helpers/page { drag, open_sheets, ranking }
import ./helpers/small_museum { open_small_museum }

with test_tabs

test "a brush lights up everything that was present, whatever its material" {
  tab = open_small_museum()
  expect tab.count(css(".shelf button")) == 4 and tab.count(css(".lit")) == 0
  tab.click("Wood 45–60%")
  drag(tab, "#room-0 .plot", 5, 40)
  expect tab.count(css(".lit")) == 2 and tab.count(css(".dim")) == 2
  expect tab.name_of(css(".lit:nth-child(2)")) == "Show Mask, which was there"
  expect tab.name_of(css(".lit:nth-child(4)")) == "Show Sword, which was there"
}

test "picking an object of another material lets go of the material" {
  tab = open_small_museum()
  tab.click("Wood 45–60%")
  tab.click("Show Key")
  expect tab.texts(css(".record h2")) == ["Key"] and ranking(tab).size == 4
}

// All but the last of them are in the Hall.
fn open_baskets(count: Size) -> BrowserTab {
  stays = List.filled_by(count, i => {
    "N{i},Basket {i},Wood,Main,{if i == count - 1 { "Cellar" } else { "Hall" }},A,2026-03-01,"
  })

  tab = open_tab("/")
  open_sheets(tab, flood_readings(), file_of(:shelves, stays), wood_limits)
  tab
}

fn is_in_view(tab: BrowserTab, selector: Str) -> Bool {
  (shelf, box) = (tab.bounding_box(css(".shelf")), tab.bounding_box(css(selector)))
  shelf.y - 1.0 <= box.y and box.y + box.height <= shelf.y + shelf.height + 1.0
}

test "a shelf of 2,000 is three rows high, and shows the one that's lit wherever it was scrolled" {
  set_time_limit(120s)
  tab = open_baskets(2000)
  expect tab.count(css(".shelf button")) == 2000
  expect tab.bounding_box(css(".shelf")).height < 130.0
  last = ".shelf [data-tip='Basket 1999']"
  expect not is_in_view(tab, last)
  drag(tab, "#room-1 .plot", 55, 90)
  expect tab.name_of(css(".lit")) == "Show Basket 1999, which was there" and is_in_view(tab, last)
  tab.scroll_by(css(".shelf"), 0.0, 900.0)
  expect not is_in_view(tab, last)
  drag(tab, "#room-1 .plot", 100, 110)
  expect is_in_view(tab, last) and tab.count(css(".shelf button")) == 2000
}

test "on a narrow phone, the last object is in view when it's lit, whether or not it changes places" {
  tab = open_baskets(each(24, 25))
  tab.resize(320, 800)
  tab.click("Dampest week")
  expect is_in_view(tab, ".lit")
}
