import widgets/dialog
import widgets/tooltips
import ./focus
import ./records
import ./views/brushing
import ./views/diary { Diary }
import ./views/inspections { SaveInspections }
import ./views/materials { Materials }
import ./views/notice { Notice }
import ./views/opening { OpenRecords }
import ./views/ranking { Ranking }
import ./views/record { Record }
import ./views/rooms { Rooms }

view Page() {
  <main class="dashboard" on.keydown.escape={if not event.in_text_field { brushing.escape() }}>
    <header class="masthead">
      <hgroup>
        <h1>"The Climate Each Object Felt"</h1>
        <p>"Sensors stay in their rooms. Objects don't."</p>
      </hgroup>
      <span class="muted source">
        if records.equals_sample { "Made-up records" } else { "Your records" }
      </span>
      <SaveInspections/>
      <OpenRecords/>
    </header>
    <Notice/>
    <Materials/>
    <div class="charts">
      <Rooms/>
      if focus.selected is some(object) {
        <Record life={records.lives[object]}/>
        <Diary life={records.lives[object]}/>
      }
    </div>
    <Ranking/>
    <dialog.ConfirmDialog/>
    <tooltips.Tooltips delay={100ms}/>
  </main>
}
