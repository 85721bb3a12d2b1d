// Chooses which of a museum's objects are lit and ranked.
import ./brush { Brush }
import ./inspections { Inspections }
import ./life { Life }
import ./museum { Museum }
import ./ranking { Score, Weights, rank, score }
import ./span { Span }

pub fn scores_of(
  lives: [Life],
  inspections: Inspections,
  period: Span,
  weights: Weights,
) -> List<Score> {
  // Each object is scored by its own latest inspection, and by no other object's.
  claim result.size == lives.size
  claim every position, life in lives {
    result[position] == score(life, period, weights, inspected: inspections.latest(life.object))
  }

  lives.map(life => score(life, period, weights, inspected: inspections.latest(life.object)))
}

// Returns the objects that the brush lights up.
pub fn present_under(museum: Museum, brush: Brush?) -> List<Size> {
  claim every position, object in museum.objects {
    result.has(position) == (brush is some(chosen) and chosen.catches(object.history))
  }

  // None is counted twice.
  claim every position in result { position < museum.objects.size }
  claim every i in 1..result.size { result[i - 1] < result[i] }

  chosen = brush else return []
  var present = List<Size>()
  for position, object in museum.objects {
    if chosen.catches(object.history) { present.push(position) }
  }

  present
}

// With no material chosen, every object is of it.
pub fn is_of_material(museum: Museum, object: Size, material: Size?) -> Bool {
  material is none or material == museum.objects[object].material
}

// Ranks the objects that a brush and a material leave in.
pub fn ranked_under(
  museum: Museum,
  scores: [Score],
  brush: Brush?,
  material: Size?,
) -> List<Score> {
  claim result == rank(scores.filter(it => not is_left_out(museum, it.object, brush, material)))

  // Nothing escapes inspection unless the conservator chose a room or a material.
  claim if brush?.room is none and material is none { is_permutation(result, scores) }

  rank(scores.filter(it => is_ranked(museum, it.object, brush, material)))
}

// A brush over all the rooms leaves nothing out of the ranking, since an object that was in none
// of them still has its unknown hours to answer for.
fn is_ranked(museum: Museum, object: Size, brush: Brush?, material: Size?) -> Bool {
  if not is_of_material(museum, object, material) { return false }
  chosen = brush else return true
  chosen.room is none or chosen.catches(museum.objects[object].history)
}

// An object is left out only for being of another material, or for never being in the brushed room.
spec fn is_left_out(museum: Museum, position: Size, brush: Brush?, material: Size?) -> Bool {
  object = museum.objects.get(position) else return false
  (material is some(wanted) and object.material != wanted)
    or (brush is some(chosen)
      and chosen.room is some(room)
      and every hour in chosen.span.from..chosen.span.until {
        object.history.room_at(hour) != room
      })
}
