// The files that are chosen for opening. They outlast the dialog in which they were given, so that
// one can be corrected without choosing the others again.
import ./choice { GivenFile, take_files }
import ./inspections { Inspections }
import ./museum { Museum }
import ./reading { read_inspections, read_museum }
import ./records
import ./sheets { Sheet }

pub var by_sheet = Map<Sheet, GivenFile>()

pub fn are_enough() -> Bool {
  Sheet.all.all(sheet => @by_sheet.has(sheet) or not sheet.is_needed())
}

pub fn total_bytes() -> Int { @by_sheet.values().sum(file => file.bytes) }

// Takes files that were given together, and returns those that can't be used.
pub fn choose(given: [GivenFile]) -> List<GivenFile> { take_files(edit @by_sheet, given) }

// Saved inspections become the fourth file, or opening the chosen files again would lose them. The
// sample's don't, since they belong to no files.
pub fn choose_saved(name: Str, text: Str) {
  if records.came_from_files {
    @by_sheet[:inspections] = GivenFile { name, bytes: text.size, text, sheet: :inspections }
  }
}

pub fn take_away(sheet: Sheet) { _ = @by_sheet.swap_remove(sheet) }

pub fn read_records() -> (Museum, Inspections) {
  museum = read_museum(@by_sheet[:readings].text, @by_sheet[:shelves].text, @by_sheet[:limits].text)
  file = @by_sheet.get(:inspections) else return (museum, Inspections(museum.objects.size))
  (museum, read_inspections(museum, file.text))
}
