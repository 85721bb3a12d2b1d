// The geometry of the charts and the ribbons. Across either, one unit is an hour, counted from the
// start of the records. Down a chart, one unit is a tenth of a percent, so a humidity is drawn at
// its negative. A ribbon is one unit high.
import ./exposure { Verdict, judge }
import ./museum { Humidity, Limits, Museum }
import ./narrow { bars_in, cover, dots_in }
import ./runs { Run }
import ./span { Span, hours_a_day }

const ten_percent = 100
const most_ticks = 8

// The humidities at the bottom and the top of a chart.
pub data Scale { low: Int, high: Int } where low < high

// Returns a scale in round numbers that has room for all of these humidities.
pub fn Scale.around(levels: [Humidity]) -> Scale {
  (lowest, highest) = (levels.min() else 500, levels.max() else 500)
  Scale {
    low: max(lowest - 1, 0) / ten_percent * ten_percent,
    high: min(highest + 1, 1000).ceil_div(ten_percent) * ten_percent,
  }
}

// The rooms share one scale, so that they can be compared by eye.
pub fn Scale.for_rooms(museum: Museum, limits: Limits?) -> Scale {
  var levels = museum.rooms.flat_map(room => room.readings.filter_map(reading => reading))
  if limits is some(applied) { levels.extend([applied.low, applied.high]) }
  Scale.around(levels)
}

// How far down a chart this humidity is, as a percentage.
pub fn Scale.down(self, level: Int) -> F64 { F64(@high - level) * 100.0 / F64(@high - @low) }

// The hour that's drawn `x` pixels across a chart. A point past either end gives the hour there.
pub fn hour_at(period: Span, x: F64, width: F64) -> Int {
  period.from + (x / width * F64(period.hours())).floor().to_int_clamped(0, period.hours() - 1)
}

// How far across a chart of `period` this hour begins, as a percentage.
pub fn across(period: Span, hour: Int) -> F64 {
  F64(hour - period.from) * 100.0 / F64(period.hours())
}

// Draws each reading as a step that's an hour wide. The line breaks wherever one is missing.
pub fn line_path(readings: [Humidity?]) -> Text {
  var path = ""
  for hour, reading in readings {
    level = reading else continue
    is_joined = hour > 0 and readings[hour - 1] is not none
    path.add(if is_joined { "V{-level}H{hour + 1}" } else { "M{hour} {-level}H{hour + 1}" })
  }

  path
}

// Joins the middles of the readings in a span, even across a gap.
pub fn stroke_path(readings: [Humidity?], span: Span) -> Text {
  var points = List<Text>()
  for hour in span.from..span.until {
    if readings[hour] is some(level) { points.push("{hour}.5 {-level}") }
  }

  "M{points.join("L")}"
}

// Fills the space between the readings and the humidity `base`.
pub fn area_path(readings: [Humidity?], base: Int) -> Text {
  var path = ""
  for hour, reading in readings {
    level = reading else continue
    if hour == 0 or readings[hour - 1] is none { path.add("M{hour} {-base}") }
    path.add("V{-level}H{hour + 1}")
    if hour + 1 == readings.size or readings[hour + 1] is none { path.add("V{-base}Z") }
  }

  path
}

// Fills the space between the upper limit and the readings that are above it.
pub fn damp_path(readings: [Humidity?], limits: Limits) -> Text {
  area_path(only(readings, limits, :damp), limits.high)
}

pub fn dry_path(readings: [Humidity?], limits: Limits) -> Text {
  area_path(only(readings, limits, :dry), limits.low)
}

pub fn only(readings: [Humidity?], limits: Limits, verdict: Verdict) -> List<Humidity?> {
  readings.map(reading => if judge(reading, limits) == verdict { reading } else { none })
}

// Keeps just the readings that have to be drawn as dots.
pub fn only_dots(readings: [Humidity?], period: Span) -> List<Humidity?> {
  is_dot = dots_in(readings.map(reading => reading is not none), period)
  List.filled_by(readings.size, hour => if is_dot[hour] { readings[hour] } else { none })
}

pub data RibbonPaths { within: Text, damp: Text, dry: Text, damp_dots: Text, dry_dots: Text }

// A dot is wider than its hours, so it takes only half of the ribbon's height, and the unknown
// hours beside it still show.
pub fn ribbon_paths(verdicts: [Verdict], period: Span) -> RibbonPaths {
  bars = bars_in(verdicts, period)
  RibbonPaths {
    within: bars_path(bars, :within),
    damp: bars_path(bars, :damp),
    dry: bars_path(bars, :dry),
    damp_dots: dots_path(verdicts, :damp, period, 0.25),
    dry_dots: dots_path(verdicts, :dry, period, 0.75),
  }
}

fn bars_path(bars: [Run<Verdict>], wanted: Verdict) -> Text {
  spans = bars.filter(bar => bar.value == wanted).map(bar => bar.span)
  spans.map(span => "M{span.from} 0V1H{span.until}V0Z").join("")
}

fn dots_path(verdicts: [Verdict], wanted: Verdict, period: Span, down: F64) -> Text {
  is_dot = dots_in(verdicts.map(verdict => verdict == wanted), period)
  cover(is_dot, period).map(span => "M{span.from} {down}H{span.until}").join("")
}

// Returns the midnights to label, evenly spaced.
pub fn ticks(period: Span) -> List<Int> {
  days = period.hours().ceil_div(hours_a_day)
  least_step = days.ceil_div(most_ticks)
  step = if least_step <= 3 { least_step } else { least_step.ceil_div(7) * 7 }
  List.filled_by(days.ceil_div(step), i => period.from + i * step * hours_a_day)
}
