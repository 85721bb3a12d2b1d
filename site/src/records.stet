// The records that are open, and each object's life as it's worked out from them.
import ./inspections { Inspections }
import ./life { lives_of }
import ./museum { Museum }
import ./sample { sample_inspections, sample_museum }

pub live sample = sample_museum()
pub var museum = @sample

// These are kept apart from the museum, so that a change to them doesn't splice every life again.
pub var inspections = sample_inspections()

// The inspections as they were last opened or saved.
var on_file = sample_inspections()

// These two aren't opposites. If the sample's own sheets are opened as files, both are true: the
// page still calls the records made up, but inspections that are saved join the chosen files.
pub var came_from_files = false
pub live equals_sample = @museum == @sample

pub live has_unsaved_changes = @inspections != @on_file
pub live calendar = @museum.calendar
pub live whole_period = @museum.span()
pub live lives = lives_of(@museum)

pub fn open(take opened: Museum, take inspected: Inspections, from_files: Bool) {
  @museum = opened
  @inspections = inspected
  @on_file = inspected
  @came_from_files = from_files
}

pub fn add_inspection(object: Size, hour: Int) { @inspections.add(object, hour) }

pub fn remove_inspection(object: Size, hour: Int) { @inspections.remove(object, hour) }

pub fn note_saved() { @on_file = @inspections }
