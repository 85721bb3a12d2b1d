// The geometry of the charts. Across a chart, one unit is an hour. Down it, one unit is a tenth of
// a percent, so a humidity is drawn at its negative.
import ./exposure { Verdict, judge }
import ./museum { Humidity, Limits, Museum }
import ./runs { runs_of }
import ./span { Span, hours_a_day }

const ten_percent = 100
const most_ticks = 8

// What's narrower than one of this many parts of a chart is too small to be seen by itself.
const speck_parts = 200

// What's narrower than one of this many parts is hardly a pixel, and isn't worth leaving clear.
const pixel_parts = 500

// The humidities at the bottom and the top of a chart.
pub data Scale { low: Int, high: Int } where low < high

// Returns a scale in round numbers that has room for all of these humidities.
pub fn Scale.around(levels: [Humidity]) -> Scale {
  (lowest, highest) = (levels.min() else 500, levels.max() else 500)
  Scale {
    low: max(lowest - 1, 0) / ten_percent * ten_percent,
    high: min(highest + 1, 1000).ceil_div(ten_percent) * ten_percent,
  }
}

// The rooms share one scale, so that they can be compared by eye.
pub fn Scale.for_rooms(museum: Museum, limits: Limits?) -> Scale {
  var levels = museum.rooms.flat_map(room => room.readings.filter_map(reading => reading))
  if limits is some(applied) { levels.extend([applied.low, applied.high]) }
  Scale.around(levels)
}

// How far down a chart this humidity is, as a percentage.
pub fn Scale.down(self, level: Int) -> F64 { F64(@high - level) * 100.0 / F64(@high - @low) }

// The hour that's drawn `x` pixels across a chart. A point past either end gives the hour there.
pub fn hour_at(period: Span, x: F64, width: F64) -> Int {
  period.from + (x / width * F64(period.hours())).floor().to_int_clamped(0, period.hours() - 1)
}

// How far across a chart of `period` this hour begins, as a percentage.
pub fn across(period: Span, hour: Int) -> F64 {
  F64(hour - period.from) * 100.0 / F64(period.hours())
}

// Draws each reading as a step that's an hour wide. The line breaks wherever one is missing.
pub fn line_path(readings: [Humidity?]) -> Text {
  var path = ""
  for hour, reading in readings {
    level = reading else continue
    is_joined = hour > 0 and readings[hour - 1] is not none
    path.add(if is_joined { "V{-level}H{hour + 1}" } else { "M{hour} {-level}H{hour + 1}" })
  }

  path
}

// Joins the middles of the readings in a span, even across a gap.
pub fn stroke_path(readings: [Humidity?], span: Span) -> Text {
  var points = List<Text>()
  for hour in span.from..span.until {
    if readings[hour] is some(level) { points.push("{hour}.5 {-level}") }
  }

  "M{points.join("L")}"
}

// Fills the space between the readings and the humidity `base`.
pub fn area_path(readings: [Humidity?], base: Int) -> Text {
  var path = ""
  for hour, reading in readings {
    level = reading else continue
    if hour == 0 or readings[hour - 1] is none { path.add("M{hour} {-base}") }
    path.add("V{-level}H{hour + 1}")
    if hour + 1 == readings.size or readings[hour + 1] is none { path.add("V{-base}Z") }
  }

  path
}

// Fills the space between the upper limit and the readings that are above it.
pub fn damp_path(readings: [Humidity?], limits: Limits) -> Text {
  area_path(only(readings, limits, :damp), limits.high)
}

pub fn dry_path(readings: [Humidity?], limits: Limits) -> Text {
  area_path(only(readings, limits, :dry), limits.low)
}

pub fn only(readings: [Humidity?], limits: Limits, verdict: Verdict) -> List<Humidity?> {
  readings.map(reading => if judge(reading, limits) == verdict { reading } else { none })
}

// Returns whether each hour is in a run that's a speck on a chart of `period`. A single hour always
// is, as the chart may be on a phone.
pub fn specks_in(is_drawn: [Bool], period: Span) -> List<Bool> {
  longest = period.hours().ceil_div(speck_parts)
  var is_speck = List.filled(is_drawn.size, false)
  for run in runs_of(is_drawn) {
    shown = run.span.shared_with(period) else continue
    if run.value and shown.hours() <= longest { is_speck[shown.from..shown.until].fill(true) }
  }

  is_speck
}

// Returns stretches that cover the wanted hours on a chart of `period`. They run on through any
// break that's too narrow to see, so that a chart has at most a few hundred.
pub fn cover(is_wanted: [Bool], period: Span) -> List<Span> {
  // No wanted hour is left out, and each stretch begins and ends with one.
  claim every hour, wanted in is_wanted {
    if wanted {
      any span in result { span.from <= hour < span.until }
    }
  }

  claim every span in result {
    0 <= span.from
      and span.until <= is_wanted.size
      and is_wanted[span.from]
      and is_wanted[span.until - 1]
  }

  var spans = List<Span>()
  for hour, wanted in is_wanted {
    if not wanted { continue }
    if spans.last() is some(last) and (hour - last.until) * pixel_parts < period.hours() {
      spans[spans.size - 1].until = hour + 1
    } else {
      spans.push(Span { from: hour, until: hour + 1 })
    }
  }

  spans
}

// Returns the midnights to label, evenly spaced.
pub fn ticks(period: Span) -> List<Int> {
  days = period.hours().ceil_div(hours_a_day)
  least_step = days.ceil_div(most_ticks)
  step = if least_step <= 3 { least_step } else { least_step.ceil_div(7) * 7 }
  List.filled_by(days.ceil_div(step), i => period.from + i * step * hours_a_day)
}
