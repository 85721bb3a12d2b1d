// The humidity that one object felt, under the names of the rooms that it came from.
import icons { Icon }
import ../life { Life }
import ../plot { Scale, across, hour_at, stroke_path }
import ../records
import ../span { Span, hours_a_day }
import ../wording { describe_hour, percent, room_name }
import ./chart { DateAxis, Stretch, Trace }
import ./ribbon { Ribbon }

pub view RecordChart(life: Life, period: Span) {
  var pointed: Int? = none

  live readings = life.record.map(felt => felt.humidity())
  live scale = Scale.around(@readings.filter_map(it => it) + [life.limits.low, life.limits.high])
  live cursor = if @pointed is some(hour) and period.has(hour) { @pointed } else { none }
  live readout = @cursor.map(hour => {
    facts = describe_hour(life.record[hour], records.museum.rooms, life.limits)
    "{records.calendar.moment(hour)} · {facts}"
  })

  // With no cursor yet, any arrow puts it on the first hour.
  fn hour_after(hours: Int) -> Int { @cursor.map(hour => hour + hours) else period.from }

  fn move_cursor(event: KeyEvent) {
    if event.alt or event.ctrl or event.meta { return }
    hour = match event.key {
      "ArrowLeft" => hour_after(-1)
      "ArrowRight" => hour_after(1)
      "ArrowDown" => hour_after(-hours_a_day)
      "ArrowUp" => hour_after(hours_a_day)
      "Home" => period.from
      "End" => period.until - 1
      else => return
    }

    event.prevent_default()
    @pointed = hour.clamp(period.from, period.until - 1)
  }

  <div class="lane">
    <p class="muted gutter">"Where it was"</p>
    <Whereabouts life={life} period={period}/>
    <HumidityAxis scale={@scale}/>
    <div
      class="plot felt"
      role="slider"
      tabindex="0"
      aria-label="The humidity that it felt"
      aria-valuemin={period.from}
      aria-valuemax={period.until - 1}
      aria-valuenow={@cursor else period.from}
      aria-valuetext={@readout else "No hour is chosen"}
      on.keydown={move_cursor(event)}
      on.pointerdown={@pointed = hour_at(period, event.x, event.width)}
      on.pointermove={@pointed = hour_at(period, event.x, event.width)}
      on.pointerleave={if not event.touch { @pointed = none }}
    >
      <Trace readings={@readings} period={period} scale={@scale} limits={life.limits}>
        for swing in life.swings_in(period) key swing.start.hour {
          <path class="swing" d={stroke_path(@readings, swing.span())}/>
        }
      </Trace>
      <InspectionMarks object={life.object} period={period}/>
      if @cursor is some(hour) {
        <Stretch class="cursor" span={Span { from: hour, until: hour + 1 }} period={period}/>
      }
    </div>
    <span></span>
    <div><Ribbon life={life} period={period}/><DateAxis period={period}/></div>
  </div>
  <p class="muted readout" class.reading={@cursor is not none}>
    if @readout is some(readout) {
      {readout}
    } else {
      "The green band is its limits, and a pink stroke is a swing. Point at an hour, or use the arrow keys."
    }
  </p>
}

// An inspection is marked where its hour begins, so one that comes just after the period is on
// the chart's edge.
view InspectionMarks(object: Size, period: Span) {
  for hour in records.inspections.of(object) {
    if hour < period.from or hour > period.until { continue }
    <div
      class="inspection-mark"
      style.left="{across(period, hour)}%"
      title="Inspected {records.calendar.moment(hour)}"
    >
      <Icon name={icons.check}/>
    </div>
  }
}

view Whereabouts(life: Life, period: Span) {
  live visits = life.visits()

  <div class="plot whereabouts">
    for visit in @visits key visit.span.from {
      name = room_name(records.museum.rooms, visit.value)
      <Stretch span={visit.span} period={period} title={name}>{name}</Stretch>
    }
  </div>
}

view HumidityAxis(scale: Scale) {
  <div class="humidity-axis" aria-hidden="true">
    for level in scale.low..=scale.high by 100 {
      <span style.top="{scale.down(level)}%">{percent(level)}</span>
    }
  </div>
}
