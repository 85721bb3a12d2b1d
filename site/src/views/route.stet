// An object's way through the rooms, drawn over their charts. The boxes are the pieces that are
// spliced into its record. Each room is ten units tall.
import ../life { Life }
import ../records
import ../runs { Run }

pub view Route(life: Life) {
  live visits = life.visits()

  <svg
    class="route"
    viewBox="0 0 {life.record.size} {records.museum.rooms.size * 10}"
    preserveAspectRatio="none"
    aria-hidden="true"
  >
    <path class="moves" d={links(@visits)}/>
    <path class="visits" d={@visits.map(outline).join("")}/>
  </svg>
}

fn outline(visit: Run<Size>) -> Text {
  "M{visit.span.from} {visit.value * 10}H{visit.span.until}v9.5H{visit.span.from}Z"
}

fn links(visits: [Run<Size>]) -> Text {
  var path = ""
  for i in 1..visits.size {
    (left, reached) = (visits[i - 1], visits[i])
    path.add(
      "M{left.span.until} {left.value * 10 + 5}L{reached.span.from} {reached.value * 10 + 5}"
    )
  }

  path
}
