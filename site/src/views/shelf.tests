import test_tabs { css }
import ./small_museum { drag, open_small_museum, ranking }

with test_tabs

test "a brush lights up everything that was present, whatever its material" {
  tab = open_small_museum()
  expect tab.count(css(".shelf button")) == 4 and tab.count(css(".lit")) == 0
  tab.click("Wood 45–60%")
  drag(tab, "#room-0 .plot", 5, 40)
  expect tab.count(css(".lit")) == 2 and tab.count(css(".dim")) == 2
  expect tab.name_of(css(".lit:nth-child(2)")) == "Show Mask, which was there"
  expect tab.name_of(css(".lit:nth-child(4)")) == "Show Sword, which was there"
}

test "picking an object of another material lets go of the material" {
  tab = open_small_museum()
  tab.click("Wood 45–60%")
  tab.click("Show Key")
  expect tab.texts(css(".record h2")) == ["Key"] and ranking(tab).size == 4
}
