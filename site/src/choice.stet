// Decides which of the files that a conservator gives are the ones to open.
import ./sheets { Sheet }

// Every row takes memory, and files that come to twice this can crash a tab.
pub const max_megabytes = 250

pub fn is_too_large(bytes: Int) -> Bool { bytes > max_megabytes * 1_000_000 }

// `sheet` is none for a file that isn't any of the sheets, or is too large to read.
pub data GivenFile { name: Text, bytes: Int, text: Text, sheet: Sheet? }

// Takes files that were given together, and returns those that can't be used.
pub fn take_files(edit chosen: Map<Sheet, GivenFile>, files: [GivenFile]) -> List<GivenFile> {
  // No file is passed over in silence.
  claim every file in files {
    result.has(file) or (file.sheet is some(sheet) and chosen.get(sheet) == file)
  }

  // A file is refused only if it's no sheet, or isn't the only one for its sheet.
  claim every file in result {
    file.sheet is none or files.count(other => other.sheet == file.sheet) > 1
  }

  // An earlier file never stands in for one that was refused.
  claim every sheet: Sheet {
    if chosen.get(sheet) is some(kept) and not files.has(kept) {
      every file in result { file.sheet != sheet and file.name != kept.name }
    }
  }

  refused =
    files.filter(file => file.sheet is none or files.count(other => other.sheet == file.sheet) > 1)
  chosen.retain(
    (sheet, earlier) => refused.all(file => file.sheet != sheet and file.name != earlier.name)
  )
  for file in files {
    if file.sheet is some(sheet) and not refused.has(file) { chosen[sheet] = file }
  }

  refused
}
