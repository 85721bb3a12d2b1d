// The parts that the rooms' charts and an object's chart share.
import ../museum { Humidity, Limits }
import ../narrow { cover }
import ../plot { Scale, across, area_path, damp_path, dry_path, line_path, only, only_dots, ticks }
import ../records
import ../span { Span }

// Draws humidity over time, stretched to fill its parent. Hours with no reading are hatched.
pub view Trace(
  readings: List<Humidity?>,
  period: Span,
  scale: Scale,
  limits: Limits? = none,
  children: view(),
) {
  live line = line_path(readings)
  live water = area_path(readings, scale.low)
  live gaps = cover(readings.map(reading => reading is none), period)

  for gap in @gaps key gap.from { <Stretch class="hatched" span={gap} period={period}/> }
  <svg
    class="trace"
    viewBox="{period.from} {-scale.high} {period.hours()} {scale.high - scale.low}"
    preserveAspectRatio="none"
    aria-hidden="true"
  >
    if limits is some(applied) {
      <Excess readings={readings} limits={applied}/>
    } else {
      <path class="water" d={@water}/>
    }
    <path class="line" d={@line}/>
    children()
    <Dots readings={readings} period={period} limits={limits}/>
  </svg>
}

// Readings that would be lost among the silent hours are drawn again, with a broad pen.
view Dots(readings: List<Humidity?>, period: Span, limits: Limits?) {
  dots = only_dots(readings, period)

  if limits is some(applied) {
    <path class="dots" d={line_path(only(dots, applied, :within))}/>
    <path class="dots too-damp" d={line_path(only(dots, applied, :damp))}/>
    <path class="dots too-dry" d={line_path(only(dots, applied, :dry))}/>
  } else {
    <path class="dots" d={line_path(dots)}/>
  }
}

// The band that the limits allow, and whatever falls outside it.
view Excess(readings: List<Humidity?>, limits: Limits) {
  live damp = damp_path(readings, limits)
  live dry = dry_path(readings, limits)

  <rect class="band" y={-limits.high} width={readings.size} height={limits.high - limits.low}/>
  <path class="damp" d={@damp}/>
  <path class="dry" d={@dry}/>
}

// A box over the part of a chart where `span` falls, if it falls in the period at all.
pub view Stretch(span: Span, period: Span, children: view(), ...div) {
  shown = span.shared_with(period) else return
  left = across(period, shown.from)
  <div class="stretch" style.left="{left}%" style.width="{across(period, shown.until) - left}%" ...>
    children()
  </div>
}

// This goes by the records, since a brushed week could be in either of their years.
live needs_years =
  records.calendar.date(0).year != records.calendar.date(records.whole_period.until - 1).year

// A year goes under its day, so that the labels are no wider for it.
pub view DateAxis(period: Span) {
  <div class="date-axis" class.with-years={@needs_years}>
    for hour in ticks(period) {
      <span style.left="{across(period, hour)}%">
        {records.calendar.day(hour)}
        if @needs_years { <small>"{records.calendar.date(hour).year}"</small> }
      </span>
    }
  </div>
}
