// Finds objects by part of a name or an accession number.
import unicode
import ./museum { Object }
import ./sheets { tidy }

// Returns whether each object matches. What's typed is tidied as the names and numbers were.
pub fn match_objects(objects: [Object], typed: Str) -> List<Bool> {
  wanted = unicode.fold_full(tidy(typed))
  objects.map(object => has_part(object.name, wanted) or has_part(object.number, wanted))
}

fn has_part(text: Str, wanted: Str) -> Bool {
  wanted.is_empty() or unicode.fold_full(text).contains(wanted)
}
