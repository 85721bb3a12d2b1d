// What the conservator is looking at, and the ranking that follows from it.
import ./brush { Brush, present_under }
import ./inspections { Inspections }
import ./museum { Museum }
import ./ranking
import ./records
import ./scoring { Weights, scores_of }
import ./search { hides, is_search, match_objects, on_show }
import ./wording { room_name }

pub var weights = Weights {}
pub var brush: Brush? = none
pub var material: Size? = none

// This narrows the rows that are shown, but not the saved list, so `ranked` doesn't depend on it.
pub var search = ""

// Until an object is picked, the page shows whichever has the first row.
var picked: Size? = none

pub live limits = @material.map(position => records.museum.materials[position].limits)
pub live period = @brush?.span else records.whole_period
pub live brushed_room: Size? = @brush?.room

pub live brushed_place: Text =
  @brushed_room.map(room => room_name(records.museum.rooms, room)) else "All rooms"

// The objects that the brush lights up.
pub live present = present_under(records.museum, @brush)

pub live scores = scores_of(records.lives, records.inspections, @period, @weights)
pub live ranked = ranking.ranked_under(records.museum, @scores, @brush, @material)

pub live is_searching = is_search(@search)
pub live is_match = match_objects(records.museum.objects, @search)
pub live found = @ranked.filter(score => @is_match[score.object])
pub live selected = on_show(@found, @picked, @is_searching)

pub fn is_of_material(object: Size) -> Bool {
  ranking.is_of_material(records.museum, object, @material)
}

// The rooms and the record never show different limits, so of a pick and a material that disagree,
// the newer one stays. A pick also ends a search that would hide it.
pub fn pick(object: Size) {
  if hides(@found, object, @is_searching) { @search = "" }
  @picked = object
  if not is_of_material(object) { @material = none }
}

pub fn toggle_material(position: Size) {
  @material = if @material == position { none } else { position }
  if @picked is some(object) and not is_of_material(object) { @picked = none }
}

pub fn set_brush(chosen: Brush?) { @brush = chosen }

pub fn search_for(typed: Str) { @search = typed }

// Nothing that was chosen among the old records means anything among the new ones.
pub fn open(take museum: Museum, take inspections: Inspections, from_files: Bool) {
  @picked = none
  @material = none
  @brush = none
  @search = ""
  records.open(museum, inspections, from_files)
}

pub fn weigh(chosen: Weights) { @weights = chosen }
