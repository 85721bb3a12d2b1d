// An object's inspections, in its record, and the controls that mark, remove and save them.
import browser
import icons { Icon }
import ../calendar { parse_time_on_the_hour }
import ../chosen_files
import ../focus
import ../records
import ../sheets { not_a_time }
import ../writing { write_sheet }

const saved_name = "inspections.csv"

// The hour after the museum's last reading, or nothing if there's no such hour.
live offered_time: Text = if records.museum.last_reading() is some(last)
    and records.calendar.has_date(last + 1) {
  records.calendar.timestamp(last + 1)
} else {
  ""
}

// Each of these picks the object, which has to stay even if another now tops the ranking.
fn mark(object: Size, hour: Int) {
  focus.pick(object)
  records.add_inspection(object, hour)
}

fn remove(object: Size, hour: Int) {
  focus.pick(object)
  records.remove_inspection(object, hour)
}

fn save() {
  text = write_sheet(records.museum, records.inspections, :inspections)
  Files.download(File([text], saved_name))
  chosen_files.choose_saved(saved_name, text)
  records.note_saved()
}

pub view ObjectInspections(object: Size) {
  live hours = records.inspections.of(object)

  <div class="inspected" role="group" aria-label="Inspections" tabindex="-1">
    <MarkForm object={object} key="{object} {@offered_time}"/>
    if @hours.is_empty() {
      <p class="muted">"It hasn't been inspected."</p>
    } else {
      <ul>
        for hour in @hours {
          moment = records.calendar.moment(hour)
          <li>
            {moment}
            <button
              class="plain"
              aria-label="Remove the inspection of {moment}"
              on.click={remove(object, hour)}
            >
              <Icon name={icons.x}/>
            </button>
          </li>
        }
      </ul>
    }
    <UnsavedBadge/>
  </div>
}

view MarkForm(object: Size) {
  var typed = @offered_time
  var problem: Text? = none

  fn submit() {
    written = parse_time_on_the_hour(@typed.trim()) else {
      @problem = not_a_time(@typed.trim())
      return
    }

    mark(object, records.calendar.hour_of(written))
  }

  <form on.submit={submit()}>
    <input
      aria-label="Time of the inspection"
      aria-invalid={@problem is not none}
      autocomplete="off"
      value={edit @typed}
      on.input={@problem = none}
    />
    <button class="primary small"><Icon name={icons.check}/>"Mark inspected"</button>
  </form>
  if @problem is some(problem) { <p class="alert danger" role="alert">{problem}</p> }
}

view UnsavedBadge() {
  if records.has_unsaved_changes { <span class="badge warning">"Unsaved changes"</span> }
}

pub view SaveInspections() {
  <span class="unsaved" role="status"><UnsavedBadge/></span>
  <button on.click={save()}><Icon name={icons.download}/>"Save inspections"</button>
}
