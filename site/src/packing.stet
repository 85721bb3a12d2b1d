// Keeps a swing as one number. An object can have a swing in every hour, and in a browser a Swing
// takes some 75 bytes, where this takes 4. The rooms and humidities are left to the record.
import ./museum { max_days }
import ./span { hours_a_day }
import ./splice { Felt }
import ./swings { Cause, Sample, Swing, is_from }

const most_hours = max_days * hours_a_day
const cause_count = 3

pub fn pack(swing: Swing) -> u32 {
  require swing.start.hour < most_hours and swing.end.hour < most_hours

  claim is_packed(swing, result)

  u32((swing.start.hour * most_hours + swing.end.hour) * cause_count + Int(swing.cause))
}

pub fn first_hour(packed: u32) -> Size { packed / cause_count / most_hours }

pub fn last_hour(packed: u32) -> Size { packed / cause_count % most_hours }

fn cause_of(packed: u32) -> Cause { Cause.all[packed % cause_count] }

pub spec fn is_packed(swing: Swing, packed: u32) -> Bool {
  first_hour(packed) == swing.start.hour
    and last_hour(packed) == swing.end.hour
    and cause_of(packed) == swing.cause
}

pub fn unpack(packed: u32, record: [Felt]) -> Swing {
  // Any swing of this record comes back as it was.
  claim every swing: Swing {
    if is_packed(swing, packed) and is_from(swing.start, record) and is_from(swing.end, record) {
      result == swing
    }
  }

  Swing {
    start: sample_at(record, first_hour(packed)),
    end: sample_at(record, last_hour(packed)),
    cause: cause_of(packed),
  }
}

fn sample_at(record: [Felt], hour: Size) -> Sample {
  :measured(room, humidity) = record[hour] else panic("a swing runs between two readings")
  Sample { hour, room, humidity }
}
