// The gesture that brushes days on the rooms' charts.
import ../brush { Brush, days_between, week_around }
import ../focus
import ../plot { hour_at }
import ../records
import ./chart { Stretch }

// A press that moves fewer pixels than this is a click.
const click_slack = 4.0

// `before` is the brush to go back to if the gesture is called off.
data Press { pointer: Int, x: F64, hour: Int, before: Brush?, is_drag: Bool = false }

var press: Press? = none

fn hour_under(event: PointerEvent) -> Int { hour_at(records.whole_period, event.x, event.width) }

fn begin(event: PointerEvent) {
  if event.button != 0 { return }
  cancel()
  @press = Press { pointer: event.id, x: event.x, hour: hour_under(event), before: focus.brush }
}

fn follow(event: PointerEvent, room: Size?) {
  held = @press else return
  if held.pointer != event.id { return }
  if not held.is_drag and (event.x - held.x).abs() < click_slack { return }
  @press = Press { ..held, is_drag: true }
  focus.set_brush(Brush { span: days_between(held.hour, hour_under(event)), room })
}

fn finish(event: PointerEvent, room: Size?) {
  held = @press else return
  if held.pointer != event.id { return }
  @press = none
  if not held.is_drag {
    focus.set_brush(Brush { span: week_around(records.museum, held.hour), room })
  }
}

fn cancel() {
  held = @press else return
  @press = none
  focus.set_brush(held.before)
}

// Calls off the gesture that's under way, or else clears the brush.
pub fn escape() {
  if @press is none { focus.set_brush(none) } else { cancel() }
}

// A chart of the whole period that can be brushed. With no `room`, it brushes all of them.
pub view Brushable(room: Size?, children: view()) {
  <div
    class="plot brushable"
    on.pointerdown={begin(event)}
    on.pointermove={follow(event, room)}
    on.pointerup={finish(event, room)}
    on.pointercancel={cancel()}
  >
    children()
    if focus.brush is some(brush) and (brush.room is none or brush.room == room) {
      <Stretch class="brush" span={brush.span} period={records.whole_period}/>
    }
  </div>
}
