// The dialog in which a conservator opens records of their own.
import browser
import icons { Icon }
import uploads
import widgets/dialog
import ../choice { GivenFile, is_too_large, max_megabytes }
import ../chosen_files
import ../focus
import ../inspections { Inspections }
import ../museum { Museum }
import ../records
import ../sample { sample_inspections }
import ../sheets { Sheet, identify }
import ../writing { write_sheet }

var is_open = false
var problems: List<Text> = []

action choose(files: List<File>) {
  queue if running

  @problems = []
  var given = List<GivenFile>()
  for file in files {
    bytes = Files.size(file)
    text = if is_too_large(bytes) { "" } else { await Files.read_text(file) else "" }
    given.push(GivenFile { name: Files.name(file), bytes, sheet: identify(text), text })
  }

  @problems = chosen_files.choose(given).map(file => why_refused(file))
}

fn why_refused(file: GivenFile) -> Text {
  if file.sheet is some(sheet) {
    "{sheet.title}: {file.name} is one of several files. Put their rows in one."
  } else if is_too_large(file.bytes) {
    "{file.name} is more than {max_megabytes} MB. Open it in parts."
  } else {
    "{file.name} isn't a UTF-8 CSV file with one of these four sets of columns."
  }
}

fn take_away(sheet: Sheet) {
  chosen_files.take_away(sheet)
  @problems = []
}

fn open_chosen() {
  if is_too_large(chosen_files.total_bytes()) {
    @problems = ["The files come to more than {max_megabytes} MB. Open them in parts."]
    return
  }

  (museum, inspections) = chosen_files.read_records() catch problem {
    @problems = [problem.sentence()]
    return
  }

  start_afresh(museum, inspections, from_files: true)
}

fn open_sample() { start_afresh(records.sample, sample_inspections()) }

action start_afresh(museum: Museum, inspections: Inspections, from_files: Bool = false) {
  skip if running

  if records.has_unsaved_changes {
    may_lose_them = await dialog.confirm(
      "Lose your unsaved changes?",
      detail: "The inspections that you've marked or removed haven't been saved.",
      accept: "Lose them",
      decline: "Keep them",
      is_destructive: true,
    )
    if not may_lose_them { return }
  }

  focus.open(museum, inspections, from_files)
  close()
}

fn close() {
  @is_open = false
  @problems = []
}

fn download_sample(sheet: Sheet) {
  text = write_sheet(records.sample, sample_inspections(), sheet)
  Files.download(File([text], "{sheet.name}.csv"))
}

pub view OpenRecords() {
  <button on.click={@is_open = true}><Icon name={icons.folder_open}/>"Open records"</button>
  if @is_open {
    <dialog.Dialog class="opening" aria-label="Your own records" on.close={close()}>
      <h2>"Your own records"</h2>
      <p class="muted">
        "Choose three CSV files, and a fourth if you have inspections. "
        "Readings and inspections are on the hour, as in 2026-10-12 14:00. "
        "A shelf history's times may have minutes and seconds, and a move at 14:35 counts as 15:00. "
        "The files are read on this device, and are never sent anywhere."
      </p>
      <uploads.DropZone on.files={choose(value)}>
        <ul class="list">
          for sheet in Sheet.all { <SheetRow sheet={sheet}/> }
        </ul>
        <uploads.FileButton accept=".csv,text/csv" on.files={choose(value)}>
          "Choose files, or drop them here"
        </uploads.FileButton>
      </uploads.DropZone>
      for i, problem in @problems key i { <p class="alert danger" role="alert">{problem}</p> }
      <footer class="row">
        <button class="ghost" on.click={open_sample()}>"Use the sample"</button>
        <button class="end" on.click={close()}>"Cancel"</button>
        <button
          class="primary"
          disabled={not chosen_files.are_enough() or choose.running}
          on.click={open_chosen()}
        >
          "Open these"
        </button>
      </footer>
    </dialog.Dialog>
  }
}

view SheetRow(sheet: Sheet) {
  <li>
    <div>{sheet.title} <small>{sheet.header.replace(",", ", ")}</small></div>
    if chosen_files.by_sheet.get(sheet) is some(file) {
      <span class="badge success">{file.name}</span>
      if not sheet.is_needed() {
        <button
          class="ghost small icon"
          aria-label="Take away {file.name}"
          on.click={take_away(sheet)}
        >
          <Icon name={icons.x}/>
        </button>
      }
    } else {
      <span class="badge">
        if sheet.is_needed() { "Needed" } else { "Optional" }
      </span>
    }
    <button class="ghost small" aria-label="Sample {sheet.name}" on.click={download_sample(sheet)}>
      <Icon name={icons.download}/>"Sample"
    </button>
  </li>
}
