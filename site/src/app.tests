import test_tabs { css, open_tab }

with test_tabs

test "the page opens on the sample's rooms, and hatches their silences" {
  tab = open_tab("/")
  expect tab.count(css(".rooms .line")) == 6
  expect tab.count(css(".rooms .hatched")) == 2
}

test "the page fits a phone" {
  tab = open_tab("/")
  tab.resize(390, 800)
  tab.click("Dampest week")
  expect not tab.overflows_horizontally(css("html"))
}

test "clicking and typing at random breaks nothing" {
  set_time_limit(120s)
  open_tab("/").run_random_steps(60)
}
