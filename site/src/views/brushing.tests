import test_tabs { BrowserTab, css, open_tab }
import ./helpers/page { brushed, drag, point_at_hour, ranking, record_figures }
import ./helpers/small_museum { open_files, open_small_museum }

with test_tabs

test "a brush ranks what was in that room, by those days alone" {
  tab = open_small_museum()
  drag(tab, "#room-1 .plot", 90, 55)
  expect brushed(tab) == "Cellar, 4 Mar – 5 Mar 2026 2 objects were there."
  expect ranking(tab) == ["1 Mask M1 30 h 6 h 1 222", "2 Boat B1 42 h 6 h 0 174"]
  expect tab.texts(css(".scope")) == ["All materials · Cellar · 4 Mar – 5 Mar 2026"]
  expect record_figures(tab) == ["12 h", "30 h", "6 h", "1", "222"]
  expect tab.attribute(css(".felt .trace"), "viewBox") == "48 -700 48 500"

  (plot, brush) = (tab.bounding_box(css("#room-1 .plot")), tab.bounding_box(css(".brush")))
  expect (brush.x - plot.x - plot.width / 5.0).abs() < 1.0
  expect (brush.width - plot.width / 5.0).abs() < 1.0
}

test "an object that left as the brush begins wasn't there" {
  tab = open_small_museum()
  drag(tab, "#room-1 .plot", 125, 135)
  expect brushed(tab) == "Cellar, 7 Mar 2026 1 object was there."
  drag(tab, "#room-0 .plot", 100, 110)
  expect brushed(tab) == "Gallery, 6 Mar 2026 0 objects were there."
  expect tab.is_visible("No objects match.")
}

test "a brush on the dates still ranks an object that was in no room" {
  tab = open_small_museum()
  drag(tab, ".calendar .plot", 5, 15)
  expect brushed(tab) == "All rooms, 2 Mar 2026 3 objects were there."
  expect ranking(tab) == [
    "1 Sword S1 24 h 0 h 0 96",
    "2 Boat B1 0 h 24 h 0 24",
    "3 Key K1 0 h 0 h 0 0",
    "3 Mask M1 0 h 0 h 0 0",
  ]
}

test "a click brushes its week, and a drag stops at the edge of the records" {
  tab = open_small_museum()
  drag(tab, "#room-2 .plot", 100, 100)
  expect brushed(tab) == "Shed, 2 Mar – 8 Mar 2026 3 objects were there."
  drag(tab, "#room-2 .plot", 200, 300)
  expect brushed(tab) == "Shed, 10 Mar – 11 Mar 2026 2 objects were there."
}

test "Escape calls off a drag, and then clears the brush" {
  tab = open_small_museum()
  tab.click("Dampest week")
  point_at_hour(tab, "#room-0 .plot", 10)
  tab.pointer_down()
  point_at_hour(tab, "#room-0 .plot", 30)
  expect brushed(tab).starts_with("Gallery, 2 Mar – 3 Mar")
  tab.press("escape")
  point_at_hour(tab, "#room-0 .plot", 60)
  tab.pointer_up()
  expect brushed(tab).starts_with("Cellar, 2 Mar – 8 Mar")
  tab.press("escape")
  expect tab.count(css(".brush")) == 0 and ranking(tab).size == 4
}

test "a touch that's interrupted leaves no brush" {
  tab = open_small_museum()
  tab.finger_down(css("#room-0 .plot"), 20.0, 10.0)
  tab.finger_move(css("#room-0 .plot"), 200.0, 10.0)
  expect tab.count(css(".brush")) == 1
  tab.cancel_touch()
  expect tab.count(css(".brush")) == 0
}

test "of two fingers, only the later one brushes" {
  tab = open_small_museum()
  tab.finger_down(css("#room-0 .plot"), 20.0, 10.0)
  tab.finger_down(css("#room-1 .plot"), 20.0, 10.0, finger: 2)
  tab.finger_up()
  expect tab.count(css(".brush")) == 0
  tab.finger_up(finger: 2)
  expect brushed(tab).starts_with("Cellar, 2 Mar – 8 Mar")
}

test "a right click brushes nothing" {
  tab = open_small_museum()
  tab.right_click(css("#room-0 .plot"))
  expect tab.count(css(".brush")) == 0
  tab.click(css("#room-0 .plot"))
  expect tab.count(css(".brush")) == 1
}

test "closing the weights with Escape keeps the brush" {
  tab = open_small_museum()
  tab.click("Dampest week")
  tab.click("Weights")
  tab.press("escape")
  expect tab.count(css(".brush")) == 1
}

test "the brush is forgotten when other records are opened" {
  tab = open_tab("/")
  tab.click("Dampest week")
  expect brushed(tab) == "Basement Store, 12 Oct – 18 Oct 2026 5 objects were there."
  open_files(tab)
  expect tab.is_disabled("Clear") and ranking(tab).size == 4
}

test "a brush can be set and adjusted without a pointer" {
  tab = open_small_museum()
  tab.click("Dampest week")
  tab.click("Choose days")
  tab.press_in("First day", "right")
  tab.type("Last day", "2")
  expect brushed(tab) == "Cellar, 3 Mar – 4 Mar 2026 2 objects were there."
  tab.type("Room", "Shed, Depot")
  expect brushed(tab) == "Shed, 3 Mar – 4 Mar 2026 2 objects were there."
  tab.type("Room", "All rooms")
  expect brushed(tab) == "All rooms, 3 Mar – 4 Mar 2026 4 objects were there."
}

test "the ribbons, the hatching and the count of moves all follow the brush" {
  tab = open_small_museum()
  drag(tab, "#room-1 .plot", 55, 90)
  expect tab.count(css(".ribbon")) == 3 and tab.count(css(".ribbon[viewBox='48 0 48 1']")) == 3
  expect tab.attribute(css(".record .ribbon .damp"), "d") == "M60 0V1H72V0ZM78 0V1H96V0Z"
  expect tab.texts(css(".figures .swing")) == ["Sudden swings 1 1 across a move"]
  expect tab.texts(css(".whereabouts div")) == ["Gallery", "Cellar"]

  (chart, silence) = (tab.bounding_box(css(".felt")), tab.bounding_box(css(".felt .hatched")))
  expect (silence.x - chart.x - chart.width / 2.0).abs() < 1.0
  expect (silence.width - chart.width / 8.0).abs() < 1.0
}
