// A made-up museum's bad autumn. In October a storm floods the basement and silences a sensor at
// the depot. In November the heating dries out the gallery, and the vault's dehumidifier fails.
import time
import ./calendar { Calendar }
import ./history { History, Stay }
import ./inspections { Inspections }
import ./museum { Limits, Material, Museum, Object, Room }
import ./sample_climate { Climate, Incident }
import ./span { Span, hours_a_day }

const days = 112
const moving_hour = 10
const inspecting_hour = 14
const trip_hours = 30

table Place | title: Str         | building: Str {
  gallery   | "Long Gallery"     | "Main House"
  lab       | "Conservation Lab" | "Main House"
  basement  | "Basement Store"   | "Main House"
  vault     | "Metals Vault"     | "Main House"
  hall      | "Depot Hall"       | "River Depot"
  loft      | "Depot Loft"       | "River Depot"
}

table Substance | title: Str | low: Int | high: Int | swing: Int {
  wood          | "Wood"     | 450      | 600       | 100
  ivory         | "Ivory"    | 450      | 550       | 50
  paper         | "Paper"    | 350      | 580       | 100
  textile       | "Textile"  | 400      | 600       | 120
  leather       | "Leather"  | 450      | 650       | 100
  iron          | "Iron"     | 200      | 400       | 150
}

pub fn sample_museum() -> Museum {
  Museum {
    calendar: Calendar { first_day: time.Date { year: 2026, month: 9, day: 7 } },
    days,
    rooms: Place.all.map(room_at),
    materials: Substance.all.map(material_of),
    objects: objects(),
  }
}

// Each has an accession number and a day.
const inspection_days: List<(Str, Int)> = [
  ("1908.3", 46), ("1887.2", 39), ("1895.10", 25), ("1962.12", 43), ("1962.12", 78),
]

pub fn sample_inspections() -> Inspections {
  numbers = objects().map(it => it.number)
  var inspections = Inspections(numbers.size)
  for (number, day) in inspection_days {
    position = numbers.find(number) else panic("it's one of the sample's objects")
    inspections.add(position, day * hours_a_day + inspecting_hour)
  }

  inspections
}

fn room_at(place: Place) -> Room {
  readings = climate_of(place).readings(days, Int(place))
  Room { name: place.title, building: place.building, readings }
}

fn material_of(it: Substance) -> Material {
  Material { name: it.title, limits: Limits { low: it.low, high: it.high, swing: it.swing } }
}

const flood = Incident { from: 35.1, onset: 1.0, until: 39.5, recovery: 4.0, change: 23.0 }
const seepage = Incident { from: 96.0, onset: 3.0, until: 100.0, recovery: 4.0, change: 12.0 }
const heating = Incident { from: 57.0, onset: 3.0, until: 72.0, recovery: 5.0, change: -14.0 }
const breakdown = Incident { from: 81.5, onset: 1.0, until: 85.4, recovery: 0.6, change: 21.0 }
const high_river = Incident { from: 35.0, onset: 4.0, until: 43.0, recovery: 8.0, change: 13.0 }
const roof_leak = Incident { from: 35.0, onset: 0.6, until: 37.0, recovery: 3.0, change: 15.0 }
const hot_spell = Incident { from: 9.0, onset: 2.0, until: 13.0, recovery: 2.0, change: -9.0 }

table climate_of(place: Place) -> Climate {
  :gallery  => Climate { usual: 51.0, daily_cycle: 1.0, weather: 1.8, incidents: [heating] }
  :lab      => Climate { usual: 50.0, daily_cycle: 0.4, weather: 0.5, silences: [(89.3, 91.4)] }
  :basement => Climate { usual: 54.5, daily_cycle: 0.3, weather: 2.0, incidents: [flood, seepage] }
  :vault    => Climate { usual: 33.0, daily_cycle: 0.4, weather: 1.0, incidents: [breakdown] }
  :hall     => Climate { usual: 53.5, daily_cycle: 0.7, weather: 2.0, incidents: [high_river], silences: [(36.2, 44.5)] }
  :loft     => Climate { usual: 50.5, daily_cycle: 1.8, weather: 2.6, incidents: [hot_spell, roof_leak] }
}

fn objects() -> List<Object> {
  [
    object("1931.14", "Antelope mask", :wood, [
      (0, :gallery), (21, :basement), (40, :lab), (54, :gallery), (69, :hall), (88, :basement),
    ]),
    object("1908.3", "Model fishing boat", :wood, [(0, :basement)]),
    object("1954.22", "Child's chair", :wood, [(0, :loft), (30, :hall)]),
    object("1967.8", "Baroque guitar", :wood, [(0, :lab), (47, :gallery), (64, :lab)]),
    object("1931.15", "Dance mask", :wood, [(0, :basement), (33, :lab), (80, :gallery)]),
    object("1899.41", "Chess queen", :ivory, [(0, :gallery), (66, :lab)]),
    object("1912.6", "Painted fan", :ivory, [(0, :lab), (17, :vault), (22, :lab), (84, :gallery)]),
    object("1923.30", "Carved rabbit", :ivory, [(0, :gallery), (52, :lab), (86, :gallery)]),
    object("1887.2", "Harbor map", :paper, [(0, :basement), (37, :lab), (78, :gallery)]),
    object("1940.17", "Whaler's logbook", :paper, [(0, :hall), (58, :lab)]),
    object("1975.9", "Temple scroll", :paper, [(0, :loft), (50, :lab), (71, :basement)]),
    object("1902.55", "Pressed fern", :paper, [(0, :gallery), (44, :basement), (93, :lab)]),
    object("1919.1", "Guild banner", :textile, [(0, :hall)]),
    object("1962.12", "Wedding robe", :textile, [(0, :loft), (25, :gallery), (79, :loft)]),
    object("1983.4", "Silk ribbon", :textile, [(0, :lab), (38, :basement), (60, :lab)]),
    object("1926.19", "Talking drum", :leather, [(0, :basement), (38, :hall), (74, :gallery)]),
    object("1948.7", "Doctor's bag", :leather, [(0, :loft)]),
    object("1991.26", "Riding boots", :leather, [(0, :gallery), (62, :basement)]),
    object("1895.10", "Cavalry sword", :iron, [(0, :vault), (14, :gallery), (24, :vault)]),
    object("1936.5", "Town gate key", :iron, [(0, :vault)]),
    object("1958.33", "Boat anchor", :iron, [(0, :hall), (8, :vault), (98, :lab), (101, :vault)]),
  ]
}

// `moves` has the day on which the object left for each place.
fn object(number: Str, name: Str, substance: Substance, moves: [(Int, Place)]) -> Object {
  var history = History()
  for i, (day, place) in moves {
    is_trip = i > 0 and moves[i - 1].1.building != place.building
    from = if i == 0 {
      0
    } else {
      departure(day) + if is_trip { trip_hours } else { 0 }
    }

    until = moves.get(i + 1).map(next => departure(next.0)) else (days * hours_a_day)
    shelf = "{Char('A' + u8((name.size + i) % 6))}{1 + (day + number.size) % 9}"
    if not history.add(Stay { room: Int(place), shelf, from, until }) {
      panic("the sample's moves are in order")
    }
  }

  Object { number, name, material: Int(substance), history }
}

fn departure(day: Int) -> Int { day * hours_a_day + moving_hour }
