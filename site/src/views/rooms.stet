// Every room's readings, one above another on the same calendar.
import ../plot { Scale }
import ../records
import ./chart { DateAxis, Trace }

live scale = Scale.for_rooms(records.museum)

pub view Rooms() {
  <section class="panel rooms" aria-label="Rooms">
    <header>
      <h2>"What the rooms recorded"</h2>
      <p class="muted">
        "Relative humidity, each drawn from {@scale.low / 10}% to {@scale.high / 10}%"
      </p>
    </header>
    <div class="lane calendar">
      <span></span>
      <div class="plot"><DateAxis period={records.whole_period}/></div>
    </div>
    for room in 0..records.museum.rooms.size { <Lane room={room}/> }
  </section>
}

view Lane(room: Size) {
  live details = records.museum.rooms[room]

  <div class="lane" id="room-{room}">
    <div class="lane-name">{@details.name} <small>{@details.building}</small></div>
    <div class="plot">
      <Trace readings={@details.readings} period={records.whole_period} scale={@scale}/>
    </div>
  </div>
}
