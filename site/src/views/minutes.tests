// The owner's cases of moves that aren't on the hour. They follow one wooden mask through 2 March
// 2026, when the Hall always reads 50% and the Cellar 65%.
import test_tabs { BrowserTab, css }
import ./helpers/one_mask { cellar, hall, loft, open_mask, stay, visit }
import ./helpers/page { brushed, diary, ranking, saved_list }

with test_tabs

const whereabouts: List<Text> = ["last room", "last shelf", "until", "later moves"]

// The hours within, outside and unknown, the swings and the points.
fn figures(tab: BrowserTab) -> Text {
  row = ranking(tab)[0].strip_prefix("1 Mask M1 ") else panic("the mask is ranked")
  "{tab.texts(css(".figures .within dt + dd"))[0]} {row}"
}

test "a move that's past the hour counts as the next" {
  time = each("14:35", "14:01", "14:59", "14:00:30")
  tab = open_mask([stay(hall, "00:00", until: time), stay(cellar, time)])
  expect figures(tab) == "15 h 9 h 0 h 1 66"
  expect tab.texts(css(".figures .swing")) == ["Sudden swings 1 1 across a move"]
  expect diary(tab, "Shelves (2)")
    == ["Shelf B2 Hall 2 Mar 2026 00:00 15", "Shelf 4 Cellar 2 Mar 2026 15:00 9"]
}

test "a move may be written with and without seconds, or leave a hole within its hour" {
  (left, arrived) = each(("14:35", "14:35:00"), ("14:01", "14:59"))
  tab = open_mask([stay(hall, "00:00", until: left), stay(cellar, arrived)])
  expect figures(tab) == "15 h 9 h 0 h 1 66"
}

test "stays that share any time as they're written are refused, in either order" {
  set_time_limit(120s)
  rows = each(
    [stay(hall, "00:00", until: "14:59"), stay(cellar, "14:01")],
    [stay(hall, "00:00", until: "14:35:01"), stay(cellar, "14:35")],
    [stay(cellar, "10:10", until: "10:20"), stay(hall, "10:10", until: "10:40")],
    [stay(hall, "10:05"), stay(cellar, "10:10", until: "10:40")],
    [stay(hall, "14:10"), stay(hall, "14:20")],
  )
  tab = open_mask(if each(false, true) { rows.reversed() } else { rows[..] })
  expect tab.texts(css(".alert")) == ["Shelf histories, line 3: M1 would be in two places at once."]
}

test "a move on the hour counts as that hour" {
  tab = open_mask([stay(hall, "00:00", until: "14:00"), stay(cellar, "14:00")])
  expect figures(tab) == "14 h 10 h 0 h 1 68"
}

test "the whole hours between two stays are unknown" {
  tab = open_mask([stay(hall, "00:00", until: "09:10"), stay(cellar, "11:45")])
  expect figures(tab) == "10 h 12 h 2 h 1 74"
}

test "twenty minutes that include a reading get that hour" {
  expect figures(open_mask(visit(cellar, "10:50", "11:10"))) == "23 h 1 h 0 h 2 98"
}

test "a brush misses a visit that has no reading, and catches two minutes that have one" {
  missed = open_mask(visit(cellar, "10:01", "10:59"))
  missed.click("Dampest week")
  expect brushed(missed) == "Cellar, 2 Mar 2026 0 objects were there."
  expect ranking(missed).is_empty()

  caught = open_mask(visit(cellar, "10:59", "11:01"))
  caught.click("Dampest week")
  expect brushed(caught) == "Cellar, 2 Mar 2026 1 object was there."
  expect figures(caught) == "23 h 1 h 0 h 2 98"
}

test "a stay with no hours gives no reading, in any order of the rows, and if it's repeated" {
  set_time_limit(120s)
  rows = visit(cellar, "10:10", "10:40")
  order = each("012", "021", "102", "120", "201", "210", "1021")
  tab = open_mask(order.bytes.map(digit => rows[digit - '0']))
  expect figures(tab) == "24 h 0 h 0 h 0 0"
  expect diary(tab, "Shelves (2)")
    == ["Shelf B2 Hall 2 Mar 2026 00:00 11", "Shelf B2 Hall 2 Mar 2026 11:00 13"]
}

test "a stay is a repeat if its times are the same, with or without their seconds" {
  rows = visit(cellar, "10:10", "10:40") + [stay(cellar, "10:10:00", until: "10:40")]
  expect figures(open_mask(rows)) == "24 h 0 h 0 h 0 0"
}

test "half an hour in another building isn't assumed to be safe" {
  tab = open_mask(visit(loft, "10:10", "10:40"))
  expect figures(tab) == "23 h 0 h 1 h 0 1"
  expect diary(tab, "Unknown (1)") == ["A trip between buildings — 2 Mar 2026 11:00 1"]
}

test "a stay with no hours can be the last, or a later move, in the order of the written times" {
  rows = [
    stay(hall, "00:00", until: "22:10"),
    stay(loft, "22:10", until: "22:20"),
    stay(cellar, "22:20", until: "22:30"),
    stay(loft, "23:10", until: "23:20"),
    stay(cellar, "23:20", until: "23:30"),
    stay(hall, "23:30"),
  ]
  moves = ["Loft (Depot), shelf C9", "Cellar (Main), shelf 4", "Hall (Main), shelf B2"]
  later = moves.map(place => "2026-03-03 00:00 {place}").join("; ")
  tab = open_mask(if each(false, true) { rows.reversed() } else { rows[..] })
  expect saved_list(tab, whereabouts) == ["Cellar (Main)|4|2026-03-02 23:00|{later}"]
}

test "a move after the last reading is saved as a later move, at the time that it counts as" {
  tab = open_mask([stay(hall, "00:00", until: "23:35"), stay(cellar, "23:35")])
  expect figures(tab) == "24 h 0 h 0 h 0 0"
  expect saved_list(tab, whereabouts)
    == ["Hall (Main)|'B2|2026-03-03 00:00|2026-03-03 00:00 Cellar (Main), shelf 4"]
}

test "a stay until the last second of the year 9999 is saved with no end" {
  tab = open_mask(["{hall},2026-03-02 00:00,9999-12-31 23:59:59"])
  expect figures(tab) == "24 h 0 h 0 h 0 0"
  expect saved_list(tab, whereabouts) == ["Hall (Main)|'B2||"]
}

test "a bad shelf time is refused with its line, under help that says which times have minutes" {
  tab = open_mask([stay(hall, "14:60")])
  expect tab.texts(css(".alert"))
    == ["Shelf histories, line 2: “2026-03-02 14:60” isn't a time, such as 2026-10-12 14:35."]
  expect tab.has_text(css(".opening p.muted"), "Readings and inspections are on the hour")
  expect tab.has_text(css(".opening p.muted"), "a move at 14:35 counts as 15:00")
}
