// Finds objects by part of a name or an accession number, and chooses the one for the record.
import unicode
import ./museum { Object }
import ./scoring { Score }
import ./sheets { tidy }

// Text that can't be seen, such as a space, is no search.
pub fn is_search(typed: Str) -> Bool { not tidy(typed).is_empty() }

// Returns whether each object matches. What's typed is tidied as the names and numbers were.
pub fn match_objects(objects: [Object], typed: Str) -> List<Bool> {
  wanted = unicode.fold_full(tidy(typed))
  objects.map(object => has_part(object.name, wanted) or has_part(object.number, wanted))
}

fn has_part(text: Str, wanted: Str) -> Bool {
  wanted.is_empty() or unicode.fold_full(text).contains(wanted)
}

// Returns the object whose record is shown. `rows` are those that the ranking lists, highest first.
pub fn on_show(rows: [Score], picked: Size?, is_searching: Bool) -> Size? {
  // During a search, an object that has no row can't be marked.
  claim if is_searching and result is some(shown) {
    any row in rows { row.object == shown }
  }

  // It's the pick, unless there's none or a search hides it, and then it's the first row, if any.
  claim if picked is some(object)
      and (not is_searching or any row in rows { row.object == object }) {
    result == picked
  } else {
    result == rows.first()?.object
  }

  if picked is some(object) and not hides(rows, object, is_searching) { return object }
  rows.first()?.object
}

pub fn hides(rows: [Score], object: Size, is_searching: Bool) -> Bool {
  is_searching and rows.all(row => row.object != object)
}
