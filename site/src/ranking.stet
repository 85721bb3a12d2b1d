// Chooses the objects to rank under a brush and a material, and puts their scores in order.
import ./brush { Brush }
import ./museum { Museum }
import ./scoring { Score }

// Puts the most urgent first. Objects that tie stay in the museum's order.
pub fn rank(scores: [Score]) -> List<Score> {
  claim is_permutation(result, scores)
  claim every i in 1..result.size { result[i - 1].points() >= result[i].points() }

  // If the scores come in the museum's order, so do any that tie.
  claim if every i in 1..scores.size { scores[i - 1].object < scores[i].object } {
    every i in 1..result.size {
      result[i - 1].points() > result[i].points() or result[i - 1].object < result[i].object
    }
  }

  scores.sorted_by(it => -it.points())
}

// With no material chosen, every object is of it.
pub fn is_of_material(museum: Museum, object: Size, material: Size?) -> Bool {
  material is none or material == museum.objects[object].material
}

// Ranks the objects that a brush and a material leave in.
pub fn ranked_under(
  museum: Museum,
  scores: [Score],
  brush: Brush?,
  material: Size?,
) -> List<Score> {
  claim result == rank(scores.filter(it => not is_left_out(museum, it.object, brush, material)))

  // Nothing escapes inspection unless the conservator chose a room or a material.
  claim if brush?.room is none and material is none { is_permutation(result, scores) }

  rank(scores.filter(it => is_ranked(museum, it.object, brush, material)))
}

// A brush over all the rooms leaves nothing out of the ranking, since an object that was in none
// of them still has its unknown hours to answer for.
fn is_ranked(museum: Museum, object: Size, brush: Brush?, material: Size?) -> Bool {
  if not is_of_material(museum, object, material) { return false }
  chosen = brush else return true
  chosen.room is none or chosen.catches(museum.objects[object].history)
}

// The rest of this file is for the claims alone.

// An object is left out only for being of another material, or for never being in the brushed room.
spec fn is_left_out(museum: Museum, position: Size, brush: Brush?, material: Size?) -> Bool {
  object = museum.objects.get(position) else return false
  (material is some(wanted) and object.material != wanted)
    or (brush is some(chosen)
      and chosen.room is some(room)
      and every hour in chosen.span.from..chosen.span.until {
        object.history.room_at(hour) != room
      })
}
