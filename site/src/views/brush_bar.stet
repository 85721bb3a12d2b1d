// Says what's brushed, and has the controls that change it without dragging on a chart.
import icons { Icon }
import widgets/menus
import widgets/range_slider { Range }
import ../brush { Brush, dampest_week, days_between }
import ../focus
import ../records
import ../span { Span, hours_a_day }

live dampest = dampest_week(records.museum)

pub view BrushBar() {
  <div class="brush-bar">
    <p role="status">
      if focus.brush is some(brush) {
        <mark>"{focus.brushed_place}, {records.calendar.days(brush.span)}"</mark>
        " {focus.present.size.with_noun("object was", "objects were")} there."
      } else {
        "Drag across a room, or click a week, to light up what was there."
      }
    </p>
    <button class="small" disabled={@dampest is none} on.click={focus.set_brush(@dampest)}>
      <Icon name={icons.droplets}/>"Dampest week"
    </button>
    <menus.Popover class="ghost small" popup_label="What to brush">
      view label() { "Choose days" }
      <BrushForm/>
    </menus.Popover>
    <button class="ghost small" disabled={focus.brush is none} on.click={focus.set_brush(none)}>
      "Clear"
    </button>
  </div>
}

view BrushForm() {
  var days = days_of(focus.period)

  // The brush can also be changed from outside while the form is open.
  task follow_brush {
    restart on focus.period

    @days = days_of(focus.period)
  }

  fn brush_in(room: Size?) {
    span = days_between(@days.low * hours_a_day, @days.high * hours_a_day)
    focus.set_brush(Brush { span, room })
  }

  <div class="stack">
    <label>
      "Room"
      <select value={focus.brushed_room} on.change={brush_in(value)}>
        <option value="">"All rooms"</option>
        for position, room in records.museum.rooms key position {
          <option value={position}>"{room.name}, {room.building}"</option>
        }
      </select>
    </label>
    <b>{records.calendar.days(focus.period)}</b>
    <range_slider.Slider
      aria-label="Days"
      low_label="First day"
      high_label="Last day"
      max={records.museum.days - 1}
      value={edit @days}
      on.input={brush_in(focus.brushed_room)}
    />
  </div>
}

fn days_of(span: Span) -> Range {
  Range { low: span.from / hours_a_day, high: (span.until - 1) / hours_a_day }
}
