// Gives each of a museum's objects its own life, and chooses which of them are lit and ranked.
import ./brush { Brush }
import ./history { History }
import ./inspections { Inspections }
import ./museum { Museum, Room }
import ./ranking { Life, Score, Weights, rank, score }
import ./span { Span }
import ./splice { Measurements, splice }

part proofs/shortlist

pub fn lives_of(museum: Museum) -> List<Life> {
  claim result.size == museum.objects.size

  // Each object is followed by its own history through all of the days, and has its own limits.
  claim every position, object in museum.objects {
    result[position].object == position
      and result[position].record == splice(museum.rooms, object.history, museum.days * 24)
      and result[position].limits == museum.materials[object.material].limits
  }

  // A swing is across a move just if the shelf history says so, whatever the sensors did.
  claim every position, object in museum.objects {
    every swing in result[position].swings {
      (swing.cause == :move) == is_in_two_rooms(object.history, swing.start.hour, swing.end.hour)
    }
  }

  measurements = Measurements(museum.rooms.size)
  List.filled_by(museum.objects.size, position => life_of(museum, position, measurements))
}

fn life_of(museum: Museum, position: Size, measurements: Measurements) -> Life {
  object = museum.objects[position]
  record = splice(museum.rooms, object.history, museum.span().until)
  (limits, short_stays) = (museum.materials[object.material].limits, object.history.short_stays())
  life = Life(position, measurements.share(record), limits, short_stays: short_stays)
  proof moves_follow_history(museum.rooms, object.history, museum.span().until, life)
  life
}

// A stay counts if it has one of these hours, or falls between two of them.
spec fn is_in_two_rooms(history: History, first: Int, last: Int) -> Bool {
  any one in history.stays {
    any other in history.stays {
      one.room != other.room
        and first < min(one.until, other.until)
        and max(one.from, other.from) <= last
    }
  }
}

pub fn scores_of(
  lives: [Life],
  inspections: Inspections,
  period: Span,
  weights: Weights,
) -> List<Score> {
  // Each object is scored by its own latest inspection, and by no other object's.
  claim result.size == lives.size
  claim every position, life in lives {
    result[position] == score(life, period, weights, inspected: inspections.latest(life.object))
  }

  lives.map(life => score(life, period, weights, inspected: inspections.latest(life.object)))
}

// Returns the objects that the brush lights up.
pub fn present_under(museum: Museum, brush: Brush?) -> List<Size> {
  claim every position, object in museum.objects {
    result.has(position) == (brush is some(chosen) and chosen.catches(object.history))
  }

  // None is counted twice.
  claim every position in result { position < museum.objects.size }
  claim every i in 1..result.size { result[i - 1] < result[i] }

  chosen = brush else return []
  var present = List<Size>()
  for position, object in museum.objects {
    if chosen.catches(object.history) { present.push(position) }
  }

  present
}

// With no material chosen, every object is of it.
pub fn is_of_material(museum: Museum, object: Size, material: Size?) -> Bool {
  material is none or material == museum.objects[object].material
}

// Ranks the objects that a brush and a material leave in.
pub fn ranked_under(
  museum: Museum,
  scores: [Score],
  brush: Brush?,
  material: Size?,
) -> List<Score> {
  claim result == rank(scores.filter(it => not is_left_out(museum, it.object, brush, material)))

  // Nothing escapes inspection unless the conservator chose a room or a material.
  claim if brush?.room is none and material is none { is_permutation(result, scores) }

  rank(scores.filter(it => is_ranked(museum, it.object, brush, material)))
}

// A brush over all the rooms leaves nothing out of the ranking, since an object that was in none
// of them still has its unknown hours to answer for.
fn is_ranked(museum: Museum, object: Size, brush: Brush?, material: Size?) -> Bool {
  if not is_of_material(museum, object, material) { return false }
  chosen = brush else return true
  chosen.room is none or chosen.catches(museum.objects[object].history)
}

// An object is left out only for being of another material, or for never being in the brushed room.
spec fn is_left_out(museum: Museum, position: Size, brush: Brush?, material: Size?) -> Bool {
  object = museum.objects.get(position) else return false
  (material is some(wanted) and object.material != wanted)
    or (brush is some(chosen)
      and chosen.room is some(room)
      and every hour in chosen.span.from..chosen.span.until {
        object.history.room_at(hour) != room
      })
}
