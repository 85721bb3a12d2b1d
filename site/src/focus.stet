// What the conservator is looking at, and the ranking that follows from it.
import ./ranking { Weights, rank, score }
import ./records

pub var weights = Weights {}

pub live period = records.whole_period
pub live scores = records.lives.map(life => score(life, @period, @weights))
pub live ranked = rank(@scores)

pub fn weigh(chosen: Weights) { @weights = chosen }
