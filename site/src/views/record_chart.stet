// The humidity that one object felt, under the names of the rooms that it came from.
import ../plot { Scale, hour_at, stroke_path }
import ../ranking { Life }
import ../records
import ../runs { runs_of }
import ../span { Span }
import ../wording { describe_hour, percent, room_name }
import ./chart { DateAxis, Stretch, Trace }
import ./ribbon { Ribbon }

pub view RecordChart(life: Life, period: Span) {
  var pointed: Int? = none

  live readings = life.record.map(felt => felt.humidity())
  live scale = Scale.around(@readings.filter_map(it => it) + [life.limits.low, life.limits.high])
  live cursor = if @pointed is some(hour) and period.has(hour) { @pointed } else { none }

  <div class="lane">
    <p class="muted gutter">"Where it was"</p>
    <Whereabouts life={life} period={period}/>
    <HumidityAxis scale={@scale}/>
    <div
      class="plot felt"
      role="img"
      aria-label="The humidity that it felt"
      on.pointerdown={@pointed = hour_at(period, event.x, event.width)}
      on.pointermove={@pointed = hour_at(period, event.x, event.width)}
      on.pointerleave={if not event.touch { @pointed = none }}
    >
      <Trace readings={@readings} period={period} scale={@scale} limits={life.limits}>
        for swing in life.swings_in(period) key swing.start.hour {
          <path class="swing" d={stroke_path(@readings, swing.span())}/>
        }
      </Trace>
      if @cursor is some(hour) {
        <Stretch class="cursor" span={Span { from: hour, until: hour + 1 }} period={period}/>
      }
    </div>
    <span></span>
    <div><Ribbon life={life} period={period}/><DateAxis period={period}/></div>
  </div>
  <p class="muted readout" class.reading={@cursor is not none}>
    if @cursor is some(hour) {
      "{records.calendar.moment(hour)} · "
      {describe_hour(life.record[hour], records.museum.rooms, life.limits)}
    } else {
      "The green band is its limits, and a pink stroke is a swing. Point at any hour to read it."
    }
  </p>
}

view Whereabouts(life: Life, period: Span) {
  live visits = runs_of(life.record.map(felt => felt.room()))

  <div class="plot whereabouts">
    for visit in @visits key visit.span.from {
      room = visit.value else continue
      name = room_name(records.museum.rooms, room)
      <Stretch span={visit.span} period={period} title={name}>{name}</Stretch>
    }
  </div>
}

view HumidityAxis(scale: Scale) {
  <div class="humidity-axis" aria-hidden="true">
    for level in scale.low..=scale.high by 100 {
      <span style.top="{scale.down(level)}%">{percent(level)}</span>
    }
  </div>
}
