// Says what's brushed, and has the controls that change it without dragging on a chart.
import icons { Icon }
import ../brush { dampest_week }
import ../focus
import ../records

live dampest = dampest_week(records.museum)

pub view BrushBar() {
  <div class="brush-bar">
    <p role="status">
      if focus.brush is some(brush) {
        <mark>"{focus.brushed_place}, {records.calendar.days(brush.span)}"</mark>
        " {focus.present.size.with_noun("object was", "objects were")} there."
      } else {
        "Drag across a room, or click a week, to light up what was there."
      }
    </p>
    <button class="small" disabled={@dampest is none} on.click={focus.set_brush(@dampest)}>
      <Icon name={icons.droplets}/>"Dampest week"
    </button>
    <button class="ghost small" disabled={focus.brush is none} on.click={focus.set_brush(none)}>
      "Clear"
    </button>
  </div>
}
