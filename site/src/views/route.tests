import test_tabs { css }
import ./helpers/small_museum { open_small_museum }

test "the rooms' charts outline where the picked object was" with test_tabs {
  tab = open_small_museum()
  expect tab.attribute(css(".visits"), "d")
    == "M0 0H60v9.5H0ZM60 10H120v9.5H60ZM130 20H140v9.5H130ZM144 0H240v9.5H144Z"
  expect tab.attribute(css(".moves"), "d") == "M60 5L60 15M120 15L130 25M140 25L144 5"
  tab.click("Boat")
  expect tab.attribute(css(".visits"), "d") == "M24 10H240v9.5H24Z"
}
