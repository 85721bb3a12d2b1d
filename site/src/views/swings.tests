// The owner's cases of swings. They follow one wooden mask and the Hall's readings.
import test_tabs { css }
import ./helpers/one_mask { hall, hall_reads, open_mask, stay }
import ./helpers/page { diary, ranking }

with test_tabs

test "a rise that pauses is one swing, in the figures, the diary, the chart and the saved list" {
  pause = each("52", "51.5")
  tab = open_mask(readings: hall_reads([("40", 1), ("52", 1), (pause, 1), ("64", 21)]))
  expect ranking(tab) == ["1 Mask M1 22 h 0 h 1 188"]
  expect diary(tab, "Swings (1)") == ["+24% where it stood Hall 2 Mar 2026 00:00 3"]
  expect tab.attribute(css(".felt .swing"), "d")
    == "M0.5 -400L1.5 -520L2.5 -{if pause == "52" { 520 } else { 515 }}L3.5 -640"
  tab.click("Save")
  expect tab.downloads()[0].text().lines()[1].ends_with(`,"2","22","0","1","188"`)
}

test "a pause can leave the rest of a rise out of its swing" {
  unbroken = open_mask(readings: hall_reads([("50", 1), ("61", 1), ("71", 22)]))
  expect ranking(unbroken) == ["1 Mask M1 23 h 0 h 1 278"]
  paused = open_mask(readings: hall_reads([("50", 1), ("61", 2), ("71", 21)]))
  expect ranking(paused) == ["1 Mask M1 23 h 0 h 1 178"]
}

test "a rise, a fall and a rise are three swings" {
  tab = open_mask(readings: hall_reads([("40", 1), ("52", 1), ("40", 1), ("52", 21)]))
  expect ranking(tab) == ["1 Mask M1 2 h 0 h 3 148"]
}

test "a pause of 24 hours joins two rises" {
  tab = open_mask(readings: hall_reads([("40", 1), ("52", 25), ("64", 22)]))
  expect diary(tab, "Swings (1)") == ["+24% where it stood Hall 2 Mar 2026 00:00 26"]
}

test "a pause of 25 hours doesn't join them, even if some of it wasn't measured" {
  tab = open_mask(readings: hall_reads([
    ("40", 1), ("52", 9), (each("52", ""), 10), ("52", 7), ("64", 21),
  ]))
  expect diary(tab, "Swings (2)") == [
    "+12% where it stood Hall 2 Mar 2026 00:00 1",
    "+12% where it stood Hall 3 Mar 2026 02:00 1",
  ]
}

const before_trip = "Main,Hall,B2,2026-03-01,2026-03-02 10:00"
const trip = "Depot,Loft,C9,2026-03-02 10:00,2026-03-02 14:00"
const after_trip = "Main,Hall,B2,2026-03-02 14:00,"

fn rise_at_ten() -> Text { hall_reads([("50", 10), ("65", 14)]) }

test "a trip out and back is a move, though nothing was measured on the way" {
  tab = open_mask([before_trip, trip, after_trip], readings: rise_at_ten())
  expect diary(tab, "Swings (1)") == ["+15% across a move Hall → Loft → Hall 2 Mar 2026 09:00 6"]
  expect ranking(tab) == ["1 Mask M1 9 h 5 h 1 71"]
  expect tab.texts(css(".figures .within dt + dd")) == ["10 h"]
  expect tab.texts(css(".figures .swing")) == ["Sudden swings 1 1 across a move"]
  expect tab.texts(css(".notice li")) == ["Loft (Depot) held 1 object"]
}

test "a trip is a move even if its only hour is that of the arrival" {
  short_trip = "Depot,Loft,C9,2026-03-02 10:00,2026-03-02 11:00"
  tab = open_mask([before_trip, short_trip, stay(hall, "11:00")], readings: rise_at_ten())
  expect diary(tab, "Swings (1)") == ["+15% across a move Hall 2 Mar 2026 09:00 3"]
}

// Returns the swing from 09:00 to 10:00, if the mask was elsewhere for part of this hour.
fn swing_with_visit(place: Str, hour: Str) -> List<Text> {
  (from, until) = ("2026-03-02 {hour}:10", "2026-03-02 {hour}:40")
  stays = ["Main,Hall,B2,2026-03-01,{from}", "{place},{from},{until}", "Main,Hall,B2,{until},"]
  diary(open_mask(stays, readings: rise_at_ten()), "Swings (1)")
}

test "a stay with no hours is a move, if it's in another room and during the swing" {
  expect swing_with_visit("Main,Cellar,4", "09") == ["+15% across a move Hall 2 Mar 2026 09:00 1"]
  for (place, hour) in [("Main,Cellar,4", "08"), ("Main,Cellar,4", "10"), ("Main,Hall,B3", "09")] {
    expect swing_with_visit(place, hour) == ["+15% where it stood Hall 2 Mar 2026 09:00 1"]
  }
}

test "another shelf in the same room isn't a move" {
  tab = open_mask([before_trip, "Main,Hall,B3,2026-03-02 10:00,"], readings: rise_at_ten())
  expect diary(tab, "Swings (1)") == ["+15% where it stood Hall 2 Mar 2026 09:00 1"]
}

test "a hole between two stays in one room is only a gap" {
  tab = open_mask([before_trip, after_trip], readings: rise_at_ten())
  expect diary(tab, "Swings (1)") == ["+15% across a gap Hall 2 Mar 2026 09:00 5"]
  expect ranking(tab) == ["1 Mask M1 10 h 4 h 1 72"]
  expect tab.count(css(".notice")) == 0
}

test "rooms that the mask only reaches after the records aren't said to lack readings" {
  stays: List<Text> = [
    "Main,Hall,B2,2026-03-01,2026-03-05 00:00",
    "Main,Cellar,4,2026-03-05 00:00,2031-01-01 00:00",
    "Depot,Loft,C9,2031-01-01 00:00,",
  ]
  tab = open_mask(stays, readings: hall_reads([("50", 24)]))
  expect ranking(tab) == ["1 Mask M1 0 h 0 h 0 0"] and tab.count(css(".notice")) == 0
}
