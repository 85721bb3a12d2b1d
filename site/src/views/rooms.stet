// Every room's readings, one above another on the same calendar.
import ../focus
import ../plot { Scale }
import ../records
import ./brush_bar { BrushBar }
import ./brushing { Brushable }
import ./chart { DateAxis, Trace }
import ./route { Route }
import ./shelf { Shelf }

live scale = Scale.for_rooms(records.museum, focus.limits)

pub view Rooms() {
  <section class="panel rooms" aria-label="Rooms">
    <header>
      <h2>"What the rooms recorded"</h2>
      <p class="legend muted">
        <span>"Relative humidity, on a scale of {@scale.low / 10}–{@scale.high / 10}%"</span>
        if focus.selected is some(object) {
          <span>
            <i class="swatch visited"></i>"{records.museum.objects[object].name} was here"
          </span>
        }
      </p>
    </header>
    <div class="lane calendar">
      <span></span>
      <Brushable room={none}><DateAxis period={records.whole_period}/></Brushable>
    </div>
    <div class="lanes">
      for room in 0..records.museum.rooms.size { <Lane room={room}/> }
      if focus.selected is some(object) { <Route life={records.lives[object]}/> }
    </div>
    <Shelf/>
    <BrushBar/>
  </section>
}

view Lane(room: Size) {
  live details = records.museum.rooms[room]

  <div class="lane" id="room-{room}">
    <div class="lane-name">{@details.name} <small>{@details.building}</small></div>
    <Brushable room={room}>
      <Trace
        readings={@details.readings}
        period={records.whole_period}
        scale={@scale}
        limits={focus.limits}
      />
    </Brushable>
  </div>
}
