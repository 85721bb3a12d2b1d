// What happened to one object, in words. Each episode leads to its own days on the charts.
import fields
import extra/data_table
import widgets/tabs
import ../brush { Brush, days_between }
import ../episodes { Chapter, Episode, episodes }
import ../focus
import ../life { Life }
import ../records
import ../wording { room_name }

pub data Line { from: Int, until: Int, summary: Text, place: Text, room: Size?, hours: Int }

pub Line is fields.Fields

fn line_for(episode: Episode) -> Line {
  names = episode.rooms.map(room => room_name(records.museum.rooms, room))
  Line {
    from: episode.span.from,
    until: episode.span.until,
    summary: episode.summary,
    place: if names.is_empty() { "—" } else { names.join(" → ") },
    room: if episode.rooms is [only] { only } else { none },
    hours: episode.hours,
  }
}

fn look_closer(object: Size, line: Line) {
  // The object has to stay, even if another tops the ranking for these days.
  focus.pick(object)
  focus.set_brush(Brush { span: days_between(line.from, line.until - 1), room: line.room })
}

pub view Diary(life: Life) {
  var chapter = Chapter.spells

  live chapters = Chapter.all.map(it => episodes(it, records.museum, life, focus.period))
  live lines = @chapters[Int(@chapter)].map(episode => line_for(episode))
  live columns = [
    data_table.column("summary", "What happened"),
    data_table.column("place", "Where"),
    data_table.column("from", "From", width: 150),
    data_table.column("hours", "Hours", width: 80),
  ]
  live table =
    data_table.table(@lines, line => "{line.from}", @columns, default_sort: "from", is_paged: false)

  <section class="panel diary" aria-label="Diary">
    <header>
      <h2>"What it lived through"</h2>
      <tabs.Tabs
        id="diary"
        aria-label="Chapters"
        items={Chapter.all}
        selected={@chapter}
        on.select={@chapter = value}
      >
        view label(tab) { "{tab.title} ({@chapters[Int(tab)].size})" }
      </tabs.Tabs>
    </header>
    <tabs.Panel id="diary">
      <data_table.Table table={@table} label="Episodes" empty={@chapter.if_empty} class="compact">
        view cell(line, field) {
          match field {
            "summary" => <button class="plain row-link" on.click={look_closer(life.object, line)}>
              {line.summary}
            </button>
            "from" => "{records.calendar.moment(line.from)}"
            else => "{@table.cell_text(line, field)}"
          }
        }
      </data_table.Table>
    </tabs.Panel>
  </section>
}
