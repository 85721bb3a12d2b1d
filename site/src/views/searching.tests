import random
import test_tabs { BrowserTab, css, open_tab }
import ./helpers/flood { open_flood }
import ./helpers/page { drag, points, ranking, saved_list }
import ./helpers/small_museum { open_files, open_small_museum }

with test_tabs

const search_box = "Search by name or number"

fn hidden(tab: BrowserTab) -> Text { tab.texts(css(".search p")).join("") }

fn record(tab: BrowserTab) -> List<Text> { tab.texts(css(".record h2")) }

test "a row that's found keeps its place, and neither the saved list nor the shelf is narrowed" {
  tab = open_flood()
  for typed in ["DRUM", "3-4"] {
    tab.type(search_box, typed)
    expect ranking(tab) == ["2 Drum 3-4 240 h 0 h 0 480"] and hidden(tab) == ""
  }

  expect saved_list(tab, ["name"]).size == 2 and record(tab) == ["Drum"]
  expect tab.count(css(".lit")) == 0 and tab.count(css(".dim")) == 0
  tab.resize(390, 800)
  expect ranking(tab) == ["2 Drum 3-4 240 h 0 h 0 480"]
}

test "a match that the brush hides is counted, and what's lit can still be saved" {
  tab = open_flood()
  drag(tab, "#room-1 .plot", 55, 90)
  expect hidden(tab) == ""
  tab.type(search_box, "DRUM")
  expect ranking(tab).is_empty()
  expect hidden(tab) == "1 match is hidden by the brush or the material."
  expect tab.name_of(css(".lit")) == "Show Mask, which was there"
    and saved_list(tab, ["name"]).size == 1
}

test "matches that the material hides are counted, and other records start with no search" {
  tab = open_small_museum()
  tab.click("Iron 20–40%")
  tab.type(search_box, "a")
  expect hidden(tab) == "2 matches are hidden by the brush or the material."
  tab.type(search_box, "k")
  expect ranking(tab) == ["2 Key K1 0 h 0 h 0 0"] and hidden(tab).starts_with("1 match is")
  open_files(tab)
  expect tab.value(search_box) == "" and ranking(tab).size == 4
}

test "after a search, it's the object that was found that's marked" {
  tab = open_tab("/")
  if each(false, true) { tab.click("Antelope mask") }
  tab.type(search_box, "fan")
  expect record(tab) == ["Painted fan"] and points(tab) == "1,008"
  tab.click("Mark inspected")
  expect record(tab) == ["Painted fan"] and points(tab) == "0" and tab.value(search_box) == "fan"
  tab.click("Show Antelope mask")
  expect record(tab) == ["Antelope mask"] and points(tab) == "2,734"
}

test "a search keeps the pick, even while it hides it, and picking what it didn't find ends it" {
  tab = open_tab("/")
  tab.click("Show Dance mask")
  tab.type(search_box, "mask")
  expect record(tab) == ["Dance mask"] and tab.is_visible("Mark inspected")
  tab.type(search_box, "zzz")
  expect record(tab).is_empty() and not tab.is_visible("Mark inspected")
  tab.type(search_box, "")
  expect record(tab) == ["Dance mask"]
  tab.type(search_box, "fan")
  tab.click("Show Boat anchor")
  expect tab.value(search_box) == "" and record(tab) == ["Boat anchor"]
}

const names: List<Text> = ["Key", "Mask", "Boat", "Sword"]
const searches: List<Text> = ["", " ", "a", "K", "s", "b1", "zzz"]

// The names in the ranking's rows, highest first.
fn rows(tab: BrowserTab) -> List<Text> {
  tab.texts(css(".object-name")).map(row => row.cut(' ').1 else panic("it follows a place"))
}

// The small museum's accession numbers begin with their objects' initials.
fn saved_marks(tab: BrowserTab) -> List<Text> {
  tab.click("Save inspections")
  saved = tab.downloads().last() else panic("it was just saved")
  names.filter(name => saved.text().contains("'{name.first_bytes(1)}1"))
}

test "whatever is done, the record follows the rows and the pick, and only its object is marked" {
  set_time_limit(120s)
  tab = open_small_museum()
  var rng = random.new(each(1, 2, 3)), picked: Text? = none, marked = Set<Text>(), search = ""
  for _ in 0..60 {
    var touched: Text? = none
    listed = rows(tab)
    match rng.below(8) {
      0..=2 => {
        search = searches[rng.below(searches.size)]
        tab.type(search_box, search)
      }
      3 | 4 => {
        touched = names[rng.below(names.size)]
        tab.click(css(".shelf [data-tip={touched else ""}]"))
      }
      5 => {
        (material, others) = if rng.chance(0.5) {
          ("Wood 45–60%", ["Key", "Sword"])
        } else {
          ("Iron 20–40%", ["Mask", "Boat"])
        }

        tab.click(material)
        is_applied = tab.attribute(material, "aria-pressed") == "true"
        if is_applied and others.any(name => picked == name) { picked = none }
      }
      6 => tab.click(if tab.is_disabled("Clear") { "Dampest week" } else { "Clear" })
      else => {
        shown = record(tab).first() else continue
        tab.click("Mark inspected")
        marked.add(shown)
        touched = shown
        expect saved_marks(tab) == names.filter(name => marked.has(name))
      }
    }

    if touched is some(name) {
      picked = name
      if not search.is_blank() and not listed.has(name) { search = "" }
    }

    is_pick_shown = picked is some(name) and (search.is_blank() or rows(tab).has(name))
    expect tab.value(search_box) == search
    expect record(tab).first() == if is_pick_shown { picked } else { rows(tab).first() }
    expect tab.is_visible("Mark inspected") == not record(tab).is_empty()
  }
}
