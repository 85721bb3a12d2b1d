// What the conservator is looking at, and the ranking that follows from it.
import ./museum { Museum }
import ./ranking { Weights, rank, score }
import ./records

pub var weights = Weights {}

// Until an object is picked, the page shows whichever tops the ranking.
var picked: Size? = none

pub live period = records.whole_period
pub live scores = records.lives.map(life => score(life, @period, @weights))
pub live ranked = rank(@scores)
pub live selected: Size? = if @picked is none { @ranked.first()?.object } else { @picked }

pub fn pick(object: Size) { @picked = object }

// Nothing that was chosen among the old records means anything among the new ones.
pub fn open(take museum: Museum) {
  @picked = none
  records.open(museum)
}

pub fn weigh(chosen: Weights) { @weights = chosen }
