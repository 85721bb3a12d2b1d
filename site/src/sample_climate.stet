// Makes up a believable run of readings for a room.
import math { tau }
import random
import ./museum { Humidity }
import ./span { hours_a_day }

// Something that pushes the humidity by `change` percent, such as a leak or the heating. It builds
// up over `onset` days after the day `from`, and fades over `recovery` days after `until`.
pub data Incident { from: F64, onset: F64, until: F64, recovery: F64, change: F64 }

pub data Climate {
  usual: F64,
  daily_cycle: F64,
  weather: F64,
  incidents: List<Incident> = [],
  // The days on which the sensor stops, and starts again.
  silences: List<(F64, F64)> = [],
}

pub fn Climate.readings(self, days: Size, seed: Int) -> List<Humidity?> {
  var noise = random.new(seed), drift = 0.0, readings = List<Humidity?>()
  for hour in 0..days * hours_a_day {
    day = F64(hour) / F64(hours_a_day)
    drift = drift * 0.95 + noise.normal() * 0.08
    humidity = ((@percent_on(day) + drift) * 10.0).round().to_int_clamped(0, 1000)
    is_silent = @silences.any(((from, until)) => from <= day < until)
    readings.push(if is_silent { none } else { Humidity.of(humidity) })
  }

  readings
}

fn Climate.percent_on(self, day: F64) -> F64 {
  // The same weather reaches every room, though some are better sealed than others.
  fronts = 0.6 * (tau * day / 17.0).sin() + 0.4 * (tau * day / 7.3).sin()
  incidents = @incidents.sum(incident => incident.change_on(day))
  @usual + @daily_cycle * (tau * day).cos() + @weather * fronts + incidents
}

fn Incident.change_on(self, day: F64) -> F64 {
  @change * (ease((day - @from) / @onset) - ease((day - @until) / @recovery))
}

fn ease(progress: F64) -> F64 {
  share = progress.clamp(0.0, 1.0)
  share * share * (3.0 - 2.0 * share)
}
