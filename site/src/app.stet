import ./views/opening { OpenRecords }
import ./views/inspection { Inspection }
import ./views/rooms { Rooms }

view Page() {
  <main class="dashboard">
    <header class="masthead">
      <hgroup>
        <h1>"The Climate Each Object Felt"</h1>
        <p>"Sensors stay in their rooms. Objects don't."</p>
      </hgroup>
      <OpenRecords/>
    </header>
    <div class="charts">
      <Rooms/>
    </div>
    <Inspection/>
  </main>
}
