import ./focus
import ./records
import ./views/inspection { Inspection }
import ./views/materials { Materials }
import ./views/opening { OpenRecords }
import ./views/record { Record }
import ./views/rooms { Rooms }

view Page() {
  <main class="dashboard">
    <header class="masthead">
      <hgroup>
        <h1>"The Climate Each Object Felt"</h1>
        <p>"Sensors stay in their rooms. Objects don't."</p>
      </hgroup>
      <OpenRecords/>
    </header>
    <Materials/>
    <div class="charts">
      <Rooms/>
      if focus.selected is some(object) { <Record life={records.lives[object]}/> }
    </div>
    <Inspection/>
  </main>
}
