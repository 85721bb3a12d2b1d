// A life is all that one object went through: what it felt in each hour, and its swings.
import ./exposure { Verdict, judge }
import ./history { History, Stay }
import ./museum { Limits, Museum, Room }
import ./packing { first_hour, is_packed, last_hour, pack, unpack }
import ./runs { Run, runs_of }
import ./span { Span }
import ./splice { Felt, SharedHours, splice }
import ./swings { Swing, are_swings_of, covers_sudden_changes, find_swings }

part proofs/life

// `object` is a position in the museum's objects.
pub type Life {
  pub readonly object: Size,
  pub readonly limits: Limits,
  pub readonly record: List<Felt>,
  pub readonly short_stays: List<Stay>,
  // This is only for claims to speak of, and takes no memory. Code calls `swings_in`.
  pub readonly swings: ProofOnly<List<Swing>>,
  // These are the same swings as the page keeps them.
  packed_swings: List<u32>,
}
  claim @packed_swings.size == @swings.size
    and every i, swing in @swings { is_packed(swing, @packed_swings[i]) }
  // Its swings are just those of its own record, by its own limit.
  claim are_swings_of(@swings, @record, @limits.swing, @short_stays)
  // Every sudden change overlaps one of them, and each runs forward in time.
  claim covers_sudden_changes(@swings, @record, @limits.swing)
  claim every swing in @swings { swing.start.hour < swing.end.hour }
  // Each passes the limit, so none is free.
  claim every swing in @swings { swing.change().abs() > @limits.swing }

pub fn Life.new(
  object: Size,
  take record: List<Felt>,
  limits: Limits,
  short_stays: [Stay] = [],
) -> Life {
  claim result.object == object and result.record == old record and result.limits == limits
  claim result.short_stays == short_stays

  found = find_swings(record, limits.swing, short_stays: short_stays)
  Life {
    object,
    limits,
    record,
    short_stays,
    swings: proof_only(found),
    packed_swings: found.map(pack),
  }
}

pub fn Life.verdicts(self) -> List<Verdict> {
  claim result.size == @record.size
  claim every hour, felt in @record { result[hour] == judge(felt.humidity(), @limits) }

  @record.map(felt => judge(felt.humidity(), @limits))
}

// Each stretch of hours that the object spent in one room, with that room, in order.
pub fn Life.visits(self) -> List<Run<Size>> {
  runs_of(@record.map(felt => felt.room()))
    .filter_map(run => Run { span: run.span, value: try run.value })
}

// A swing counts in any period that it touches, so the edge of a period can't hide one.
pub fn Life.swings_in(self, period: Span) -> List<Swing> {
  claim result == @swings.filter(swing => touches(swing, period))

  var touching = List<Swing>()
  for packed in @packed_swings {
    if first_hour(packed) < period.until and period.from <= last_hour(packed) {
      touching.push(unpack(packed, @record))
    }
  }

  touching
}

pub fn lives_of(museum: Museum) -> List<Life> {
  claim result.size == museum.objects.size

  // Each object is followed by its own history through all of the days, and has its own limits.
  claim every position, object in museum.objects {
    result[position].object == position
      and result[position].record == splice(museum.rooms, object.history, museum.days * 24)
      and result[position].limits == museum.materials[object.material].limits
  }

  // A swing is across a move just if the shelf history says so, whatever the sensors did.
  claim every position, object in museum.objects {
    every swing in result[position].swings {
      (swing.cause == :move) == is_in_two_rooms(object.history, swing.start.hour, swing.end.hour)
    }
  }

  hours = SharedHours(museum.rooms.size)
  List.filled_by(museum.objects.size, position => life_of(museum, position, hours))
}

fn life_of(museum: Museum, position: Size, hours: SharedHours) -> Life {
  object = museum.objects[position]
  record = splice(museum.rooms, object.history, museum.span().until)
  (limits, short_stays) = (museum.materials[object.material].limits, object.history.short_stays())
  life = Life(position, hours.share(record), limits, short_stays: short_stays)
  proof moves_follow_history(museum.rooms, object.history, museum.span().until, life)
  life
}

// The rest of this file is for the claims alone.

// Whether any hour from the swing's first reading to its last is in the period.
pub spec fn touches(swing: Swing, period: Span) -> Bool {
  swing.start.hour < period.until and period.from <= swing.end.hour
}

// A stay counts if it has one of these hours, or falls between two of them.
spec fn is_in_two_rooms(history: History, first: Int, last: Int) -> Bool {
  any one in history.stays {
    any other in history.stays {
      one.room != other.room
        and first < min(one.until, other.until)
        and max(one.from, other.from) <= last
    }
  }
}
