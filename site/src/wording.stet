// How figures are written for people.
import ./exposure { Verdict, judge }
import ./museum { Limits, Room }
import ./splice { Felt }

// Writes tenths of a percent as a number, such as "45" or "61.3".
pub fn decimal(tenths: Size) -> Text {
  if tenths % 10 == 0 { "{tenths / 10}" } else { "{tenths / 10}.{tenths % 10}" }
}

pub fn percent(tenths: Size) -> Text { "{decimal(tenths)}%" }

pub fn signed_percent(tenths: Int) -> Text {
  "{if tenths < 0 { "−" } else { "+" }}{percent(tenths.abs())}"
}

pub fn hours(count: Int) -> Text { "{count.with_commas()} h" }

pub fn allowed_range(limits: Limits) -> Text { "{decimal(limits.low)}–{percent(limits.high)}" }

pub fn full_room_name(room: Room) -> Text { "{room.name} ({room.building})" }

// As in "Cellar", or "Cellar (Depot)" if another building has one too.
pub fn room_name(rooms: [Room], position: Size) -> Text {
  room = rooms[position]
  has_namesake = rooms.count(other => other.name == room.name) > 1
  if has_namesake { full_room_name(room) } else { room.name }
}

table verdict_words(verdict: Verdict) -> Str {
  :within  => "within limits"
  :damp    => "too damp"
  :dry     => "too dry"
  :unknown => "unknown"
}

// As in "Cellar, 66%: too damp".
pub fn describe_hour(felt: Felt, rooms: [Room], limits: Limits) -> Text {
  facts = match felt {
    :measured(room, humidity) => "{room_name(rooms, room)}, {percent(humidity)}"
    :silent(room) => "{room_name(rooms, room)}, sensor silent"
    :traveling => "Between buildings"
    :unplaced => "No shelf recorded"
  }

  "{facts}: {verdict_words(judge(felt.humidity(), limits))}"
}
