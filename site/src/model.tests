// Compares the whole way from four files to a ranking with a plain model of README.md's rules.
// The model works from the made-up facts that the files are written from, hour by hour. It must
// call none of the code that it checks.
import csv
import random
import ./brush { Brush, present_under }
import ./episodes { Chapter, episodes }
import ./inspections { Inspections }
import ./life { lives_of }
import ./museum { Museum }
import ./ranking { ranked_under }
import ./reading { read_inspections, read_museum }
import ./scoring { Weights, scores_of }
import ./span { Span }
import ./writing { write_inspection_list }

// The readings cover four days, across a new year. The histories run for a day more at each end.
const dates: List<Text> = [
  "2027-12-29", "2027-12-30", "2027-12-31", "2028-01-01", "2028-01-02", "2028-01-03", "2028-01-04",
]

const measured_hours = 96
const margin = 24

// The two halls share a name, and the hut has no sensor.
table Place | building: Str | room: Str {
  hall      | "Main"        | "Hall"
  cellar    | "Main"        | "Réserve 1"
  far_hall  | "Depot"       | "Hall"
  hut       | "Depot"       | "Hut"
}

table Stuff | low: Int | high: Int | swing: Int {
  wood      | 450      | 600       | 100
  ivory     | 475      | 550       | 50
}

type Shelf = top | bottom
data Spot { place: Place, shelf: Shelf }

// `spots` has an entry for each hour, from a day before the readings. So has `stops`, with where
// the thing went for a few minutes since the hour before, in order.
data Thing {
  number: Text,
  stuff: Stuff,
  spots: List<Spot?>,
  stops: List<List<Spot>>,
  inspections: List<Int>,
}

data World { levels: Map<(Place, Int), Int>, things: List<Thing> }

// Humidity moves in steps of 2.5%, so that readings and changes are often exactly on a limit.
fn make_levels(edit rng: random.Rng) -> Map<(Place, Int), Int> {
  var levels = Map<(Place, Int), Int>()
  for place in [Place.hall, :cellar, :far_hall] {
    restlessness = if rng.chance(0.5) { 0.1 } else { 0.8 }
    var level = 500, silent_until = 0
    for hour in 0..measured_hours {
      if rng.chance(restlessness) { level = (level + 25 * (rng.below(7) - 3)).clamp(0, 1000) }
      if rng.chance(0.05) {
        silent_until = hour + 1 + rng.below(if rng.chance(0.2) { 30 } else { 3 })
      }

      if hour >= silent_until { levels[(place, hour)] = level }
    }
  }

  levels
}

// Some things arrive late, even after the readings have ended.
fn make_thing(edit rng: random.Rng, number: Str) -> Thing {
  arrival = if rng.chance(0.2) { rng.below(measured_hours + 2 * margin) } else { 0 }
  var spots = List.filled<Spot?>(arrival, none)
  spots.push(Spot { place: :hall, shelf: :top })
  while spots.size < measured_hours + 2 * margin {
    shelf = Shelf.all[rng.below(2)]
    spot = Place.all.get(rng.below(Place.all.size + 1)).map(place => Spot { place, shelf })
    spots.grow_by(1 + rng.below(if rng.chance(0.5) { 3 } else { 50 }), spot)
  }

  spots.truncate(measured_hours + 2 * margin)
  inspections = List.filled_by(rng.below(3), _ => rng.below(measured_hours + 2 * margin) - margin)
  Thing {
    number,
    stuff: Stuff.all[rng.below(2)],
    stops: make_stops(edit rng, spots),
    spots,
    inspections,
  }
}

// Half the things make no stops. The others make them most often on the way to somewhere else.
fn make_stops(edit rng: random.Rng, spots: [Spot?]) -> List<List<Spot>> {
  var stops = List.filled(spots.size, List<Spot>())
  if rng.chance(0.5) { return stops }
  for at in 1..spots.size {
    if not rng.chance(if spots[at] == spots[at - 1] { 0.05 } else { 0.4 }) { continue }
    stops[at] = List.filled_by(1 + rng.below(3), _ => {
      Spot { place: Place.all[rng.below(Place.all.size)], shelf: Shelf.all[rng.below(2)] }
    })
  }

  stops
}

fn make_world(edit rng: random.Rng) -> World {
  things = List.filled_by(4, i => make_thing(edit rng, "N{i}"))
  World { levels: make_levels(edit rng), things }
}

fn Thing.spot_at(self, hour: Int) -> Spot? { @spots[hour + margin] }

fn Thing.stops_before(self, hour: Int) -> List<Spot> { @stops[hour + margin] }

fn Thing.place_at(self, hour: Int) -> Place? { @spot_at(hour)?.place }

fn Place.full_name(self) -> Text { "{@room} ({@building})" }

fn time_of(hour: Int) -> Text {
  "{dates[(hour + margin) / 24]} {((hour + margin) % 24).zero_pad(2)}:00"
}

// A time that counts as this hour, and is from 1 to 3,600 seconds after the one before.
fn time_into(hour: Int, seconds: Int) -> Text {
  if seconds == 3600 { return time_of(hour) }
  on_minute = time_of(hour - 1).replace(":00", ":{(seconds / 60).zero_pad(2)}")
  if seconds % 60 == 0 { on_minute } else { "{on_minute}:{(seconds % 60).zero_pad(2)}" }
}

// The stops between two hours take a quarter of an hour each, from ten past.
fn stop_begins(stop: Int) -> Int { 600 + 900 * stop }

// Most often this is one of the ends, or a whole minute.
fn seconds_between(edit rng: random.Rng, low: Int, high: Int) -> Int {
  if rng.chance(0.5) {
    return if rng.chance(0.5) { low } else { high }
  }

  seconds = low + rng.below(high - low + 1)
  if rng.chance(0.3) { seconds } else { max(low, seconds / 60 * 60) }
}

// Returns when a thing leaves one shelf and when it reaches the next, which both count as this
// hour.
fn move_times(edit rng: random.Rng, hour: Int, stops: Size) -> (Text, Text) {
  left = seconds_between(edit rng, 1, if stops == 0 { 3600 } else { stop_begins(0) })
  reached = seconds_between(edit rng, if stops == 0 { left } else { stop_begins(stops) }, 3600)
  (time_into(hour, left), time_into(hour, reached))
}

fn percent_of(tenths: Int) -> Text { "{tenths / 10}.{tenths % 10}" }

// Types a name in one of the ways that look the same on a screen.
fn retyped(edit rng: random.Rng, name: Str) -> Text {
  margins: List<Text> = ["", "", " ", "\u{a0}", "\u{feff}", "\u{200b}"]
  spaces: List<Text> = [" ", "  ", "\u{a0}"]
  accented = if rng.chance(0.5) { name.replace("é", "e\u{301}") } else { name }
  spaced = accented.replace(" ", spaces[rng.below(spaces.size)])
  "{margins[rng.below(margins.size)]}{spaced}{margins[rng.below(margins.size)]}"
}

fn retyped_cells(edit rng: random.Rng, names: [Str]) -> Text {
  var cells = List<Text>()
  for name in names { cells.push(retyped(edit rng, name)) }
  cells.join(",")
}

fn shuffled(edit rng: random.Rng, header: Str, take rows: List<Text>) -> Text {
  rng.shuffle(edit rows)
  "{header}\n{rows.join("\n")}"
}

// The main hall's silent hours are blank, and the other rooms' are left out.
fn readings_file(edit rng: random.Rng, world: World) -> Text {
  var rows = List<Text>()
  for place in Place.all {
    for hour in 0..measured_hours {
      level = world.levels.get((place, hour)).map(it => percent_of(it)) else ""
      if level != "" or place == :hall {
        names = retyped_cells(edit rng, [place.building, place.room])
        rows.push("{time_of(hour)},{names},{level}")
      }
    }
  }

  shuffled(edit rng, "time,building,room,humidity", rows)
}

// Whether the thing is on its shelf at this hour without having left it since the hour before.
fn Thing.stays_put(self, hour: Int) -> Bool {
  @spot_at(hour) == @spot_at(hour - 1) and @stops_before(hour).is_empty()
}

// Some stays are given twice.
fn stay_rows(edit rng: random.Rng, thing: Thing, spot: Spot, from: Str, until: Str) -> List<Text> {
  names = retyped_cells(edit rng, [
    thing.number,
    "Pot",
    thing.stuff.name,
    spot.place.building,
    spot.place.room,
  ])
  List.filled(if rng.chance(0.1) { 2 } else { 1 }, "{names},{spot.shelf.name},{from},{until}")
}

// A stay that lasts to the end has a blank `until`.
fn shelves_file(edit rng: random.Rng, world: World) -> Text {
  var rows = List<Text>()
  for thing in world.things {
    var from = -margin, begins = time_of(-margin)
    for until in 1 - margin..=measured_hours + margin {
      is_last = until == measured_hours + margin
      if not is_last and thing.stays_put(until) { continue }
      (ends, next_begins): (Text, Text) = if is_last {
        ("", "")
      } else {
        move_times(edit rng, until, thing.stops_before(until).size)
      }

      if thing.spot_at(from) is some(spot) {
        rows += stay_rows(edit rng, thing, spot, begins, ends)
      }

      for i, spot in thing.stops_before(from) {
        (came, left) = (time_into(from, stop_begins(i)), time_into(from, stop_begins(i + 1)))
        rows += stay_rows(edit rng, thing, spot, came, left)
      }

      from = until
      begins = next_begins
    }
  }

  shuffled(edit rng, "object,name,material,building,room,shelf,from,until", rows)
}

fn limits_file(edit rng: random.Rng) -> Text {
  rows = Stuff.all.map(
    it => "{it.name},{percent_of(it.low)},{percent_of(it.high)},{percent_of(it.swing)}"
  )
  shuffled(edit rng, "material,low,high,swing", rows)
}

// Some inspections are given twice.
fn inspections_file(edit rng: random.Rng, world: World) -> Text {
  var rows = List<Text>()
  for thing in world.things {
    for hour in thing.inspections {
      row = "{retyped(edit rng, thing.number)},{time_of(hour)}"
      rows.grow_by(if rng.chance(0.1) { 2 } else { 1 }, row)
    }
  }

  shuffled(edit rng, "object,inspected", rows)
}

fn open_files(edit rng: random.Rng, world: World) -> Museum {
  read_museum(readings_file(edit rng, world), shelves_file(edit rng, world), limits_file(edit rng))
}

fn World.felt(self, thing: Thing, hour: Int) -> Int? {
  place = try thing.place_at(hour)
  if thing.place_at(hour - 1) is some(left) and left.building != place.building { return none }
  if thing.stops_before(hour).any(stop => stop.place.building != place.building) { return none }
  @levels.get((place, hour))
}

// Returns the first and last hour of each swing, before any are joined.
fn World.unjoined_swings(self, thing: Thing) -> List<(Int, Int)> {
  hours =
    List.filled_by(measured_hours, hour => Int(hour)).filter(hour => @felt(thing, hour) is not none)
  levels = hours.filter_map(hour => @felt(thing, hour))
  var swings = List<(Int, Int)>(), since = 0, now = 0
  while now < levels.size {
    var start: Int? = none
    for earlier in since..now {
      if now - earlier <= 24 and (levels[now] - levels[earlier]).abs() > thing.stuff.swing {
        start = earlier
      }
    }

    if start is some(from) {
      change = levels[now] - levels[from]
      while now + 1 < levels.size and (levels[now + 1] - levels[now]) * change > 0 { now += 1 }
      swings.push((hours[from], hours[now]))
      since = now
    }

    now += 1
  }

  swings
}

fn World.swings(self, thing: Thing) -> List<(Int, Int)> {
  parts = @unjoined_swings(thing)
  rises = parts.map(((first, last)) => (@felt(thing, first) else 0) < (@felt(thing, last) else 0))
  var swings = copy parts
  for i in reverse 1..parts.size {
    if rises[i] == rises[i - 1] and parts[i].0 - parts[i - 1].1 <= 24 {
      swings[i - 1].1 = swings.remove(i).1
    }
  }

  swings
}

fn World.cause(self, thing: Thing, first: Int, last: Int) -> Text {
  hours = List.filled_by(last - first + 1, i => first + i)
  stops = hours[1..].flat_map(hour => thing.stops_before(hour)).map(stop => stop.place)
  if Set.of(hours.filter_map(hour => thing.place_at(hour)) + stops).size > 1 { return "move" }
  if hours.any(hour => @felt(thing, hour) is none) { "gap" } else { "room" }
}

// How many times 5% has to be taken off to bring this back to the limit.
fn times_past(amount: Int, limit: Int) -> Int {
  var times = 0
  while amount - times * 50 > limit { times += 1 }
  times
}

fn World.hour_points(self, thing: Thing, hour: Int, weights: Weights) -> Int {
  level = @felt(thing, hour) else return weights.unknown
  (times_past(level, thing.stuff.high) + times_past(thing.stuff.low, level)) * weights.outside
}

fn World.swing_points(self, thing: Thing, swing: (Int, Int), weights: Weights) -> Int {
  change = (@felt(thing, swing.1) else 0) - (@felt(thing, swing.0) else 0)
  times_past(change.abs(), thing.stuff.swing) * weights.swing
}

fn Thing.is_inspected_after(self, hour: Int) -> Bool { @inspections.any(time => hour < time) }

data Figures {
  number: Text,
  damp: Int,
  dry: Int,
  unknown: Int,
  swings: Int,
  points: Int,
  cleared: Int,
}

fn World.figures(self, thing: Thing, hours: [Int], weights: Weights) -> Figures {
  levels = hours.filter_map(hour => @felt(thing, hour))
  damp = levels.count(level => level > thing.stuff.high)
  dry = levels.count(level => level < thing.stuff.low)
  unknown = hours.size - levels.size
  swings = @swings(thing).filter(((first, last)) => hours.any(hour => first <= hour <= last))

  // Each of these has its last hour, and its points.
  items = hours.map(hour => (hour, @hour_points(thing, hour, weights)))
    + swings.map(swing => (swing.1, @swing_points(thing, swing, weights)))
  points = items.filter(it => not thing.is_inspected_after(it.0)).sum(it => it.1)
  cleared = items.filter(it => thing.is_inspected_after(it.0)).sum(it => it.1)
  Figures { number: thing.number, damp, dry, unknown, swings: swings.size, points, cleared }
}

test "files are lit, ranked and told as the plain model says" (seed: u64, weights: Weights) {
  var rng = random.new(seed)
  world = make_world(edit rng)
  (things, museum) = (world.things, open_files(edit rng, world))

  // Some days are brushed, perhaps in one room, and a material may be chosen.
  first_day = rng.below(4)
  period = Span { from: first_day * 24, until: (first_day + 1 + rng.below(4 - first_day)) * 24 }
  hours = List.filled_by(period.until - period.from, i => period.from + i)
  (place, stuff) = ([Place.hall, :cellar, :far_hall].get(rng.below(6)), Stuff.all.get(rng.below(6)))
  room = museum.rooms.find_where(it => it.name == place?.room and it.building == place?.building)
  material = museum.materials.find_where(it => it.name == stuff?.name)
  brush = Brush { span: period, room }

  // The museum's order is that of the shuffled rows, and it settles ties.
  in_order =
    museum.objects.filter_map(object => things.first_where(it => it.number == object.number))
  expect in_order.size == things.size and museum.objects.size == things.size
  present = in_order.filter(thing => {
    hours.any(hour => thing.place_at(hour) is some(there) and (place is none or place == there))
  })

  expect present_under(museum, brush).map(it => museum.objects[it].number)
    == present.map(it => it.number)

  expected = (if place is none { in_order } else { present })
    .filter(thing => stuff is none or stuff == thing.stuff)
    .map(thing => world.figures(thing, hours, weights))
    .sorted_by(it => -it.points)
  lives = lives_of(museum)
  inspections = read_inspections(museum, inspections_file(edit rng, world))
  scores = scores_of(lives, inspections, period, weights)
  ranked = ranked_under(museum, scores, brush, material).map(it => Figures {
    number: museum.objects[it.object].number,
    damp: it.period_hours.damp,
    dry: it.period_hours.dry,
    unknown: it.period_hours.unknown,
    swings: it.period_swings,
    points: it.points(),
    cleared: it.cleared,
  })

  expect ranked == expected

  // The diary's lists account for the same hours and swings.
  for position, thing in in_order {
    (life, figures) = (lives[position], world.figures(thing, hours, weights))
    swings = life.swings_in(museum.span())
    expect swings.map(it => (Int(it.start.hour), Int(it.end.hour))) == world.swings(thing)
    for swing in swings {
      expect swing.cause.name == world.cause(thing, swing.start.hour, swing.end.hour)
    }

    expect episodes(:spells, museum, life, period).sum(it => it.hours) == figures.damp + figures.dry
    expect episodes(:gaps, museum, life, period).sum(it => it.hours) == figures.unknown
    expect episodes(:swings, museum, life, period).size == figures.swings
    expect episodes(:stays, museum, life, period).sum(it => it.hours)
      == hours.count(hour => thing.place_at(hour) is not none)
  }
}

// Returns the last room and shelf that the thing had by the end of the readings, and when it left.
fn Thing.last_stay(self) -> List<Text> {
  for hour in reverse -margin..measured_hours {
    if @spot_at(hour) is some(spot) {
      later = List.filled_by(measured_hours + margin - hour - 1, i => hour + 1 + i)
      left = later.first_where(it => not @stays_put(it))
      return [spot.place.full_name(), spot.shelf.name, left.map(it => time_of(it)) else ""]
    }

    if @stops_before(hour).last() is some(stop) {
      return [stop.place.full_name(), stop.shelf.name, time_of(hour)]
    }
  }

  ["", "", ""]
}

fn Thing.later_moves(self) -> Text {
  var moves = List<Text>()
  for hour in measured_hours..measured_hours + margin {
    var reached = @stops_before(hour)
    if @spot_at(hour) is some(spot) and not @stays_put(hour) { reached.push(spot) }
    for spot in reached {
      moves.push("{time_of(hour)} {spot.place.full_name()}, shelf {spot.shelf.name}")
    }
  }

  moves.join("; ")
}

test "the saved list says where each thing is, goes next and was inspected, whatever is brushed" (
  seed: u64,
) {
  var rng = random.new(seed)
  world = make_world(edit rng)
  museum = open_files(edit rng, world)
  day = rng.below(4)
  period = Span { from: day * 24, until: (day + 1) * 24 }
  inspections = read_inspections(museum, inspections_file(edit rng, world))
  scores = scores_of(lives_of(museum), inspections, period, Weights {})
  rows = csv.rows(write_inspection_list(museum, scores, period, none, none), ',')
  for thing in world.things {
    row = rows.first_where(it => it[0] == "'{thing.number}") else panic("every thing is listed")
    expect row[2..5] == thing.last_stay() and row[5] == thing.later_moves()
    expect row[9] == (thing.inspections.max().map(hour => time_of(hour)) else "")
  }
}

// Times on both sides of the end of the readings, earliest first. Several count as the same hour.
const moments: List<Text> = [
  "2026-03-02 22:00", "2026-03-02 22:00:01", "2026-03-02 22:35", "2026-03-02 22:35:01",
  "2026-03-02 22:59:59", "2026-03-02 23:00", "2026-03-02 23:00:01", "2026-03-02 23:35",
  "2026-03-03 00:00", "2026-03-03 00:00:01",
]

const last_reading = 5

// `from` and `until` are positions in `moments`, and an `until` that's past them all is blank.
data Visit { room: Text, from: Size, until: Size }

fn make_visit(edit rng: random.Rng) -> Visit {
  from = rng.below(moments.size)
  until = min(from + 1 + rng.below(if rng.chance(0.7) { 2 } else { 9 }), moments.size)
  Visit { room: if rng.chance(0.5) { "Hall" } else { "Cellar" }, from, until }
}

// Returns the saved list's last room and the rooms of its later moves, or none if it's refused.
fn route_of(edit rng: random.Rng, visits: [Visit]) -> List<Text>? {
  rows = visits.map(it => {
    "M1,Mask,Wood,Main,{it.room},,{moments[it.from]},{moments.get(it.until) else ""}"
  })

  museum = read_museum(
    "time,building,room,humidity\n{moments[last_reading]},Main,Hall,50",
    shuffled(edit rng, "object,name,material,building,room,shelf,from,until", rows),
    "material,low,high,swing\nWood,45,60,10",
  ) catch problem {
    expect problem.message == "M1 would be in two places at once."
    return none
  }

  scores = scores_of(lives_of(museum), Inspections(1), museum.span(), Weights {})
  row = csv.rows(write_inspection_list(museum, scores, museum.span(), none, none), ',')[1]
  "{row[2]} {row[5]}".words().list().filter(word => word is "Hall" | "Cellar").map(it => Text(it))
}

test "stays in any order open just if no moment has two, and send an inspector the same way" (
  seed: u64,
) {
  var rng = random.new(seed)
  visits = List.filled_by(2 + rng.below(3), _ => make_visit(edit rng))
  in_order = Set.of(visits).keys().sorted_by(it => it.from)
  is_possible = List
    .filled_by(moments.size, at => in_order.count(it => it.from <= at < it.until))
    .all(places => places <= 1)
  begun = in_order.count(it => it.from <= last_reading)
  route = in_order[max(begun - 1, 0)..].map(it => it.room)
  for _ in 0..4 {
    expect route_of(edit rng, visits) == if is_possible { some(route) } else { none }
  }
}
