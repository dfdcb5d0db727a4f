import ./basin
import ./hull { Hull }
import ./water { Water }

// Runs a whole heat in which a pilot presses the player's keys.
pub fn raced(seed: Int, level: Level, own_level: Level, look: Look = :full_color) -> Heat {
  raced_from(Heat(seed, level, look), Pilot(:spoiler, own_level, random.new(seed + 1000)))
}

fn raced_from(take heat: Heat, take stand_in: Pilot) -> Heat {
  while not heat.race.is_over() {
    if stand_in.decide(heat.film(), heat.race.boats, player) is some(side) {
      heat.ask_for_drop(side)
    }

    heat.tick()
    expect heat.race.ticks < 300 * race.ticks_per_second
    expect heat.race.boats.all(boat => basin.is_water(boat.hull.position))

    // The proof that a boat stays afloat is for steps of up to three cells.
    expect heat.race.boats.all(boat => boat.hull.velocity.length() < 1.5)
  }

  heat
}

test "at every level, heats come to an end and nearly every boat finishes" {
  set_time_limit(120s)
  (level, look) = (each(Level.all), each(Look.full_color, Look.plain))
  var finishers = 0
  for seed in 0..5 {
    finishers += raced(seed, level, level, look).race.boats
      .count(boat => boat.status is :finished(_))
  }

  expect finishers >= 17
}

test "on the water that earlier heats left, heats still come to an end and most boats finish" {
  set_time_limit(120s)
  (level, look) = (each(Level.all), each(Look.full_color, Look.plain))
  var heat = Heat(3, level, look), finishers = 0
  for number in 0..4 {
    ended = raced_from(heat, Pilot(:spoiler, level, random.new(number)))
    finishers += ended.race.boats.count(boat => boat.status is :finished(_))
    heat = ended.next()
  }

  expect finishers >= 13
}

// The boats' names from the island outward, before the start. Their hulls have to be in the lanes
// that the race has on record.
pub fn line_up(heat: Heat) -> Text {
  entries: List<Entry> = [0, 1, 2, 3]
  outward = entries.sorted_by(entry => basin.radius_at(heat.race.boats[entry].hull.position))
  for lane, entry in outward { expect heat.race.lanes[entry] == lane }
  outward.map(entry => name_of(entry)).join(", ")
}

test "each heat starts every boat one lane farther out, and the outermost in the innermost" {
  first = Heat(3, :ruthless)
  expect line_up(first) == "Ruby, Moss, Gold, You"
  expect line_up(first.next()) == "You, Ruby, Moss, Gold"
  expect line_up(first.next().next()) == "Gold, You, Ruby, Moss"
  expect line_up(first.next().next().next()) == "Moss, Gold, You, Ruby"
}

test "the next heat keeps the water and the look, but no waiting key" {
  look = each(Look.full_color, Look.plain)
  var before = Heat(3, :ruthless, look)
  for _ in 0..200 { before.tick() }
  for _ in 0..2 { before.ask_for_drop(:left) }

  var after = before.next()
  expect after.race.surface == before.race.surface and after.look == look

  for _ in 0..20 { after.tick() }
  expect after.own_boat().drops_left == race.drops_per_boat
}

test "the player can win, and that's harder at a higher level" {
  set_time_limit(120s)
  var wins = [0, 0]
  for seed in 0..6 {
    if raced(seed, :gentle, :keen).race.standings()[0] == player { wins[0] += 1 }
    if raced(seed, :ruthless, :keen).race.standings()[0] == player { wins[1] += 1 }
  }

  expect wins[0] >= 3 and wins[0] > wins[1]
}

// Runs a heat's pilots by hand, with the player idle. They're shown a clean basin if they're blind.
fn raced_by_hand(take heat: Heat, ticks: Int, is_blind: Bool) -> [Boat; race.boat_count] {
  for _ in 0..ticks {
    seen = Film(if is_blind { Water.new() } else { heat.race.surface }).shown_in(heat.look)
    boats = heat.race.boats
    for at, edit rival in heat.pilots {
      if rival.decide(seen, boats, at + 1) is some(side) { heat.race.release(at + 1, side) }
    }

    heat.race.tick()
  }

  heat.race.boats
}

test "rivals race by the visible film alone, and would race differently without it" {
  set_time_limit(120s)
  start = Heat(1, each(Level.all), each(Look.full_color, Look.plain))
  var heat = copy start
  for _ in 0..600 { heat.tick() }
  expect heat.race.boats == raced_by_hand(start, 600, is_blind: false)
  expect heat.race.boats != raced_by_hand(start, 600, is_blind: true)
}

test "a key that's pressed while the dropper fills is kept, but only one" {
  var heat = Heat(0, :keen)
  for _ in 0..3 {
    heat.ask_for_drop(:left)
    heat.tick()
  }

  expect heat.own_boat().drops_left == race.drops_per_boat - 1
  for _ in 0..40 { heat.tick() }
  expect heat.own_boat().drops_left == race.drops_per_boat - 2
}

test "the last key pressed is the one that falls, a quarter of a second after the drop before" {
  (first, last) = each((Side.left, Side.right), (Side.right, Side.left))
  var heat = Heat(0, :keen)
  for side in [first, first, first, first, last] {
    heat.ask_for_drop(side)
    heat.tick()
    expect heat.own_boat().drops_left == race.drops_per_boat - 1
  }

  var other_way = copy heat
  other_way.ask_for_drop(first)
  other_way.tick()
  heat.tick()
  expect heat.own_boat().drops_left == race.drops_per_boat - 2
  expect (heat.own_boat().hull.spin > other_way.own_boat().hull.spin) == (last is :right)
}

// A key, and how many ticks pass before the next. With none, both come in the same tick.
data Tap { side: Side, gap: Gap }
type Gap = Int where 0 <= it <= 7

// The tick in which each drop should fall. A key that finds the dropper full and free falls at
// once, and of the keys pressed after it, the last falls when the dropper is full again.
fn drops_owed(taps: [Tap]) -> Map<Int, Side> {
  var owed = Map<Int, Side>(), now = 0, full_at = 0
  for tap in taps {
    if now > full_at and owed.has(full_at) { full_at += 5 }
    if now >= full_at and not owed.has(full_at) {
      owed[now] = tap.side
      full_at = now + 5
    } else {
      owed[full_at] = tap.side
    }

    now += tap.gap
  }

  owed
}

test "however keys are timed, the drops that they're owed fall, and no others" (taps: [Tap; 10]) {
  set_time_limit(120s)
  var heat = Heat(0, :keen), expected = Heat(0, :keen)
  for tap in taps {
    heat.ask_for_drop(tap.side)
    for _ in 0..tap.gap { heat.tick() }
  }

  for _ in 0..15 { heat.tick() }

  owed = drops_owed(taps)
  for now in 0..heat.race.ticks {
    if owed.get(now) is some(side) { expected.ask_for_drop(side) }
    expected.tick()
  }

  expect heat.own_boat().drops_left == race.drops_per_boat - owed.size
  expect heat.race.boats == expected.race.boats
}

test "the seed alone draws the lanes, and the player can draw any of them" {
  var own_lanes = Set<Int>()
  for seed in 0..30 {
    boats = Heat(seed, :gentle).race.boats
    for level in Level.all { expect Heat(seed, level).race.boats == boats }
    lanes = boats.map(boat => basin.radius_at(boat.hull.position).to_int_clamped())
    expect Set.of(lanes).size == race.boat_count
    own_lanes.add(lanes[player])
  }

  expect own_lanes.size == race.boat_count
}

// A heat against ruthless rivals, in which this race is under way.
pub fn heat_of(take under_way: Race, look: Look) -> Heat {
  Heat { ..Heat(3, :ruthless, look), race: under_way }
}

// A heat, but with one boat's hull put somewhere else on the first lap.
pub fn with_hull(heat: Heat, entry: Entry, moved: Hull) -> Heat {
  Heat { ..heat, race: race.with_hull(heat.race, entry, moved) }
}

pub fn pilot_of(heat: Heat, entry: Entry) -> Pilot { heat.pilots[entry - 1] }
