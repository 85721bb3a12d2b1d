// What the conservator is looking at, and the ranking that follows from it.
import ./museum { Museum }
import ./ranking { Weights, rank, score }
import ./records

pub var weights = Weights {}
pub var material: Size? = none

// Until an object is picked, the page shows whichever tops the ranking.
var picked: Size? = none

pub live limits = @material.map(position => records.museum.materials[position].limits)
pub live period = records.whole_period
pub live scores = records.lives.map(life => score(life, @period, @weights))
pub live ranked = rank(@scores.filter(it => is_of_material(it.object)))
pub live selected: Size? = if @picked is none { @ranked.first()?.object } else { @picked }

fn is_of_material(object: Size) -> Bool {
  @material is none or @material == records.museum.objects[object].material
}

// The rooms and the record never show different limits, so of a pick and a material that disagree,
// the newer one stays.
pub fn pick(object: Size) {
  @picked = object
  if not is_of_material(object) { @material = none }
}

pub fn toggle_material(position: Size) {
  @material = if @material == position { none } else { position }
  if @picked is some(object) and not is_of_material(object) { @picked = none }
}

// Nothing that was chosen among the old records means anything among the new ones.
pub fn open(take museum: Museum) {
  @picked = none
  @material = none
  records.open(museum)
}

pub fn weigh(chosen: Weights) { @weights = chosen }
