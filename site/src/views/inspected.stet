// An object's inspections, in its record.
import ../records

pub view Inspected(object: Size) {
  live hours = records.inspections.of(object)

  <div class="inspected" role="group" aria-label="Inspections">
    if @hours.is_empty() {
      <p class="muted">"It hasn't been inspected."</p>
    } else {
      <p class="muted">"Inspected"</p>
      <ul>
        for hour in @hours { <li>{records.calendar.moment(hour)}</li> }
      </ul>
    }
  </div>
}
