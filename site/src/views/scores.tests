// The owner's cases of scores.
import test_tabs { css }
import ./helpers/flood { open_day, open_flood }
import ./helpers/one_mask { hall_and_cellar, open_mask }
import ./helpers/page { points, ranking, record_figures }

with test_tabs

test "a three-day flood outranks ten days just past the limit" {
  tab = open_flood()
  expect ranking(tab) == ["1 Mask 1895.10 72 h 0 h 2 1,584", "2 Drum 3-4 240 h 0 h 0 480"]
  expect record_figures(tab) == ["168 h", "72 h", "0 h", "2", "1,584"]
  expect tab.texts(css(".points dd + dd")) == ["504×2 + 0×1 + 12×48"]
}

test "a steady day scores by how far it's past a limit" {
  (level, expected) = each(("60", "0"), ("65", "48"), ("40", "48"), ("65.1", "96"), ("39.9", "96"))
  expect points(open_day([(level, 24)])) == expected
}

test "a swing scores by how far it's past the swing limit" {
  expect points(open_day([("45", 12), ("60", 12)])) == "48"
  expect points(open_day([("45", 12), ("60.1", 12)])) == "120"
}

test "a row with a blank humidity counts toward the records' days, which are unknown" {
  tab = open_mask(readings: "{hall_and_cellar()}\n2026-03-04 00:00,Main,Hall,")
  expect record_figures(tab) == ["24 h", "0 h", "48 h", "0", "48"]
}
