// The ranking for inspection, and the weights behind it.
import browser
import fields
import icons { Icon }
import extra/data_table
import widgets/menus
import ../exposure { step_size }
import ../focus
import ../records
import ../scoring { Score, Weights }
import ../wording { hours, percent }
import ../writing { write_inspection_list }
import ./ribbon { Legend, Ribbon }

pub data Entry {
  object: Size,
  place: Int,
  name: Text,
  number: Text,
  inspected: Int?,
  outside: Int,
  unknown: Int,
  swings: Int,
  points: Int,
}

pub Entry is fields.Fields

live entries = focus.found.map(score => entry_for(score))

live hidden_matches: Int = if focus.is_searching {
  focus.is_match.count(it => it) - focus.found.size
} else {
  0
}

live material_name: Text =
  focus.material.map(it => records.museum.materials[it].name) else "All materials"

fn entry_for(score: Score) -> Entry {
  Entry {
    object: score.object,
    place: 1 + focus.ranked.partition_point(other => other.points() > score.points()),
    name: records.museum.objects[score.object].name,
    number: records.museum.objects[score.object].number,
    inspected: score.inspected,
    outside: score.period_hours.outside(),
    unknown: score.period_hours.unknown,
    swings: score.period_swings,
    points: score.points(),
  }
}

fn save_list() {
  text = write_inspection_list(
    records.museum, focus.ranked, focus.period, focus.brushed_room, focus.material,
  )
  Files.download(File([text], "inspection-list.csv"))
}

pub view Ranking() {
  live columns = [
    data_table.column("name", "Object"),
    data_table.column("outside", "Outside", width: 60),
    data_table.column("unknown", "Unknown", width: 68),
    data_table.column("swings", "Swings", width: 56),
    data_table.column("points", "Points", width: 72),
  ]
  live table = data_table.table(
    @entries,
    entry => "{entry.object}",
    @columns,
    default_sort: "-points",
    is_paged: false,
  )

  <section class="panel ranking" aria-label="Ranking">
    <header>
      <h2>"Inspect these first"</h2>
      <div class="row">
        <WeightsButton/>
        <button class="ghost small" disabled={focus.ranked.is_empty()} on.click={save_list()}>
          <Icon name={icons.download}/>"Save"
        </button>
      </div>
    </header>
    <p class="muted scope">
      "{@material_name} · {focus.brushed_place} · {records.calendar.days(focus.period)}"
    </p>
    <SearchBox/>
    <data_table.Table
      table={@table}
      label="Objects"
      empty="No objects match."
      cards={false}
      class="compact"
    >
      view cell(entry, field) {
        match field {
          "name" => <NameCell entry={entry}/>
          "outside" => "{hours(entry.outside)}"
          "unknown" => "{hours(entry.unknown)}"
          "swings" => "{entry.swings}"
          else => <b>{entry.points.with_commas()}</b>
        }
      }
    </data_table.Table>
    <Legend/>
  </section>
}

view SearchBox() {
  <div class="search">
    <input
      type="search"
      aria-label="Search by name or number"
      placeholder="Search by name or number"
      value={focus.search}
      on.input={focus.search_for(value)}
    />
    <p class="muted" role="status">
      if @hidden_matches > 0 {
        "{@hidden_matches.with_noun("match is", "matches are")} hidden by the brush or the material."
      }
    </p>
  </div>
}

view NameCell(entry: Entry) {
  <button
    class="plain row-link object-name"
    aria-label={entry.name}
    aria-pressed={focus.selected == entry.object}
    on.click={focus.pick(entry.object)}
  >
    <span class="place">"{entry.place} "</span>{entry.name}
  </button>
  <small class="object-notes">
    <span>{entry.number}</span>
    if entry.inspected is some(hour) { <span>"Inspected {records.calendar.full_day(hour)}"</span> }
  </small>
  <Ribbon life={records.lives[entry.object]} period={focus.period}/>
}

// A weight applies as it's typed, since a field reports no change once its popover has closed.
view WeightsButton() {
  var typed = focus.weights

  <menus.Popover class="ghost small" popup_label="Points in the ranking">
    view label() { <Icon name={icons.scale}/>"Weights" }
    <div class="stack" on.input={focus.weigh(@typed)}>
      <label>
        "Points for an hour outside limits"
        <input inputmode="numeric" value={edit @typed.outside}/>
      </label>
      <label>
        "Points for an unknown hour"
        <input inputmode="numeric" value={edit @typed.unknown}/>
      </label>
      <label>
        "Points for a sudden swing"
        <input inputmode="numeric" value={edit @typed.swing}/>
      </label>
      <p class="muted">
        "An hour outside limits or a swing earns its points once for each {percent(step_size)}, "
        "or part of it, past the limit."
      </p>
      <p class="muted">"None can be 0, so an unknown hour never passes for a safe one."</p>
    </div>
  </menus.Popover>
}
