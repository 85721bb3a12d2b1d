// When each of a museum's objects was inspected.

// `hours` has an entry for each object, by its position in the museum. An hour may be outside the
// records.
pub type Inspections { hours: List<Set<Int>> }

pub fn Inspections.new(object_count: Size) -> Inspections {
  claim every object: Size {
    every hour: Int { not result.has(object, hour) }
  }

  Inspections { hours: List.filled(object_count, Set<Int>()) }
}

pub spec fn Inspections.has(self, object: Size, hour: Int) -> Bool {
  object < @hours.size and @hours[object].has(hour)
}

// One that's repeated counts once.
pub fn Inspections.add(edit self, object: Size, hour: Int) {
  claim every other: Size {
    every time: Int {
      @has(other, time) == ((old self).has(other, time) or (other == object and time == hour))
    }
  }

  @hours[object].add(hour)
}

pub fn Inspections.remove(edit self, object: Size, hour: Int) {
  claim every other: Size {
    every time: Int {
      @has(other, time) == ((old self).has(other, time) and (other != object or time != hour))
    }
  }

  _ = @hours[object].swap_remove(hour)
}

// Returns the hours of an object's inspections, earliest first.
pub fn Inspections.of(self, object: Size) -> List<Int> {
  claim every hour: Int { result.has(hour) == @has(object, hour) }
  claim every i in 1..result.size { result[i - 1] <= result[i] }

  @hours[object].keys().sorted()
}

pub fn Inspections.latest(self, object: Size) -> Int? {
  claim if result is some(latest) { @has(object, latest) }
  claim every hour: Int {
    if @has(object, hour) { result is some(latest) and hour <= latest }
  }

  @of(object).max()
}
