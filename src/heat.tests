import colors { ColorSupport }
import math { pi }
import vectors { vec2 }
import extra/tui
import ./app
import ./basin
import ./hull { Hull }
import ./picture
import ./results
import ./sketch
import ./view
import ./water { Water }
import ./island

// Runs a whole heat in which a pilot presses the player's keys.
fn raced(seed: Int, level: Level, own_level: Level, look: Look = :full_color) -> Heat {
  raced_from(Heat(seed, level, look), Pilot(:spoiler, own_level, random.new(seed + 1000)))
}

fn raced_from(take heat: Heat, take stand_in: Pilot) -> Heat {
  while not heat.race.is_over() {
    if stand_in.decide(heat.film(), heat.race.boats, player) is some(side) {
      heat.ask_for_drop(side)
    }

    heat.tick()
    expect heat.race.ticks < 300 * race.ticks_per_second
    expect heat.race.boats.all(boat => basin.is_water(boat.hull.position))

    // The proof that a boat stays afloat is for steps of up to three cells.
    expect heat.race.boats.all(boat => boat.hull.velocity.length() < 1.5)
  }

  heat
}

test "at every level, heats come to an end and nearly every boat finishes" {
  set_time_limit(120s)
  (level, look) = (each(Level.all), each(Look.full_color, Look.plain))
  var finishers = 0
  for seed in 0..5 {
    finishers += raced(seed, level, level, look).race.boats
      .count(boat => boat.status is :finished(_))
  }

  expect finishers >= 17
}

test "on the water that earlier heats left, heats still come to an end and most boats finish" {
  set_time_limit(120s)
  (level, look) = (each(Level.all), each(Look.full_color, Look.plain))
  var heat = Heat(3, level, look), finishers = 0
  for number in 0..4 {
    ended = raced_from(heat, Pilot(:spoiler, level, random.new(number)))
    finishers += ended.race.boats.count(boat => boat.status is :finished(_))
    heat = ended.next()
  }

  expect finishers >= 13
}

// The boats' names from the island outward, going by where their hulls are.
fn line_up(heat: Heat) -> Text {
  entries: List<Entry> = [0, 1, 2, 3]
  entries
    .sorted_by(entry => basin.radius_at(heat.race.boats[entry].hull.position))
    .map(entry => name_of(entry))
    .join(", ")
}

test "each heat starts every boat one lane farther out, and the outermost in the innermost" {
  first = Heat(3, :ruthless)
  expect line_up(first) == "Ruby, Moss, Gold, You"
  expect line_up(first.next()) == "You, Ruby, Moss, Gold"
  expect line_up(first.next().next()) == "Gold, You, Ruby, Moss"
  expect line_up(first.next().next().next()) == "Moss, Gold, You, Ruby"
}

test "the next heat keeps the water and the look, but no waiting key" {
  look = each(Look.full_color, Look.plain)
  var before = Heat(3, :ruthless, look)
  for _ in 0..200 { before.tick() }
  for _ in 0..2 { before.ask_for_drop(:left) }

  var after = before.next()
  expect after.race.surface == before.race.surface and after.look == look

  for _ in 0..20 { after.tick() }
  expect after.own_boat().drops_left == race.drops_per_boat
}

test "the player can win, and that's harder at a higher level" {
  set_time_limit(120s)
  var wins = [0, 0]
  for seed in 0..6 {
    if raced(seed, :gentle, :keen).race.standings()[0] == player { wins[0] += 1 }
    if raced(seed, :ruthless, :keen).race.standings()[0] == player { wins[1] += 1 }
  }

  expect wins[0] >= 3 and wins[0] > wins[1]
}

test "the player is told of a win only if nobody finished sooner" {
  set_time_limit(120s)
  verdicts = ["You win!", "You came 2nd", "You came 3rd", "You came 4th"]
  var places = Set<Int>()
  for seed in 0..6 {
    heat = raced(seed, :keen, :keen)
    :finished(own_tick) = heat.own_boat().status else continue
    sooner = heat.race.boats.count(boat => boat.status is :finished(tick) and tick < own_tick)
    expect results.verdict(heat) == verdicts[sooner]
    places.add(sooner)
  }

  expect places.size >= 3
}

test "rivals get past a player who never moves" {
  set_time_limit(120s)
  var heat = Heat(each(0..3), :keen)
  for _ in 0..180 * race.ticks_per_second { heat.tick() }
  expect heat.race.boats.count(boat => boat.status is :finished(_)) == 3
  expect heat.own_boat().drops_left == race.drops_per_boat
}

// Lets the rivals finish while the player does nothing. Returns the boats after each tick.
fn idled(take heat: Heat) -> List<[Boat; race.boat_count]> {
  var moments = List<[Boat; race.boat_count]>()
  while heat.race.boats[1..].any(boat => boat.status is :racing) {
    heat.tick()
    moments.push(heat.race.boats)
    expect heat.race.ticks < 300 * race.ticks_per_second
  }

  expect heat.race.boats[1..].all(boat => boat.status is :finished(_))
  moments
}

test "in the races where Moss was turned round and Ruby was blocked, every rival races on" {
  set_time_limit(120s)
  (seed, level) = each((310, Level.keen), (405, Level.ruthless))
  moments = idled(Heat(seed, level))
  for entry in 1..race.boat_count {
    var without_drop = 0, against_player = 0, drops = race.drops_per_boat
    for boats in moments {
      rival = boats[entry]
      if rival.status is not :racing or rival.drops_left == 0 { break }
      against_player = if is_touching(rival, boats[player]) { against_player + 1 } else { 0 }
      without_drop = if rival.drops_left == drops { without_drop + 1 } else { 0 }
      drops = rival.drops_left
      expect without_drop <= 5 * race.ticks_per_second
      expect against_player < 10 * race.ticks_per_second
    }
  }

  // From 0:20 to 0:30, the player is last.
  for boats in moments[399..600] {
    expect boats[1..].all(rival => rival.progress > boats[player].progress)
  }
}

// Where a rival is: how far round, in which lane from wall to wall, and how it's slanted.
data Spot { rival: Entry, along: Int, lane: Int, slant: Int }

// Each rival, all round the basin and across it.
fn spots() -> List<Spot> {
  List.filled_by(3 * 11 * 5 * 3, at => Spot {
    rival: at % 3 + 1,
    along: 10 * (at / 3 % 11 + 2),
    lane: at / 33 % 5 - 2,
    slant: at / 165 - 1,
  })
}

fn Spot.point(self, ahead: F64) -> basin.Point {
  basin.point_at(F64(@along) + ahead, basin.middle_radius + 2.85 * F64(@lane))
}

// A heat in which the rival is under way there, with its bow this far off the course.
fn Spot.heat(self, level: Level, turned: F64) -> Heat {
  course = basin.course_direction(@point(0.0))
  var boat = Hull { position: @point(0.0), heading: course.y.atan2(course.x) + turned }
  boat.velocity = boat.forward() * 0.3
  start = Heat(@along / 10, level)
  Heat { ..start, race: race.with_hull(start.race, @rival, boat) }
}

fn is_sailing_the_right_way(boat: Hull) -> Bool {
  course = basin.course_direction(boat.position)
  boat.forward().dot(course) > 0.0 and boat.velocity.dot(course) > 0.1
}

fn is_touching(a: Boat, b: Boat) -> Bool { (a.hull.position - b.hull.position).length() < 3.0 }

test "wherever a rival is turned round, it turns back, and nearly always within five seconds" {
  set_time_limit(120s)
  var level = each(Level.all), slow = 0
  for spot in spots() {
    var heat = spot.heat(level, turned: pi + 0.7 * F64(spot.slant))
    while not is_sailing_the_right_way(heat.race.boats[spot.rival].hull) { heat.tick() }
    expect heat.race.ticks < 15 * race.ticks_per_second
    if heat.race.ticks > 5 * race.ticks_per_second { slow += 1 }
  }

  // A wall, or its own soap under the bow, can undo a turn.
  expect slow < spots().size / 10
}

test "wherever a rival meets an idle boat, it gets past, and isn't against it for ten seconds" {
  set_time_limit(120s)
  level = each(Level.all)
  for spot in spots() {
    var heat = spot.heat(level, turned: 0.2 * F64(spot.slant)), against = 0
    heat.race = race.with_hull(heat.race, player, Hull { position: spot.point(ahead: 2.6) })
    while heat.race.boats[spot.rival].progress <= heat.own_boat().progress {
      heat.tick()
      against = if is_touching(heat.race.boats[spot.rival], heat.own_boat()) {
        against + 1
      } else {
        0
      }

      expect against < 10 * race.ticks_per_second and heat.race.ticks < 20 * race.ticks_per_second
    }
  }
}

// Runs a heat's pilots by hand, with the player idle. They're shown a clean basin if they're blind.
fn raced_by_hand(take heat: Heat, ticks: Int, is_blind: Bool) -> [Boat; race.boat_count] {
  for _ in 0..ticks {
    seen = Film(if is_blind { Water.new() } else { heat.race.surface }).shown_in(heat.look)
    boats = heat.race.boats
    for at, edit rival in heat.pilots {
      if rival.decide(seen, boats, at + 1) is some(side) { heat.race.release(at + 1, side) }
    }

    heat.race.tick()
  }

  heat.race.boats
}

test "rivals race by the visible film alone, and would race differently without it" {
  set_time_limit(120s)
  start = Heat(1, each(Level.all), each(Look.full_color, Look.plain))
  var heat = copy start
  for _ in 0..600 { heat.tick() }
  expect heat.race.boats == raced_by_hand(start, 600, is_blind: false)
  expect heat.race.boats != raced_by_hand(start, 600, is_blind: true)
}

test "a key that's pressed while the dropper fills is kept, but only one" {
  var heat = Heat(0, :keen)
  for _ in 0..3 {
    heat.ask_for_drop(:left)
    heat.tick()
  }

  expect heat.own_boat().drops_left == race.drops_per_boat - 1
  for _ in 0..40 { heat.tick() }
  expect heat.own_boat().drops_left == race.drops_per_boat - 2
}

test "the last key pressed is the one that falls, a quarter of a second after the drop before" {
  (first, last) = each((Side.left, Side.right), (Side.right, Side.left))
  var heat = Heat(0, :keen)
  for side in [first, first, first, first, last] {
    heat.ask_for_drop(side)
    heat.tick()
    expect heat.own_boat().drops_left == race.drops_per_boat - 1
  }

  var other_way = copy heat
  other_way.ask_for_drop(first)
  other_way.tick()
  heat.tick()
  expect heat.own_boat().drops_left == race.drops_per_boat - 2
  expect (heat.own_boat().hull.spin > other_way.own_boat().hull.spin) == (last is :right)
}

// A key, and how many ticks pass before the next. With none, both come in the same tick.
data Tap { side: Side, gap: Gap }
type Gap = Int where 0 <= it <= 7

// The tick in which each drop should fall. A key that finds the dropper full and free falls at
// once, and of the keys pressed after it, the last falls when the dropper is full again.
fn drops_owed(taps: [Tap]) -> Map<Int, Side> {
  var owed = Map<Int, Side>(), now = 0, full_at = 0
  for tap in taps {
    if now > full_at and owed.has(full_at) { full_at += 5 }
    if now >= full_at and not owed.has(full_at) {
      owed[now] = tap.side
      full_at = now + 5
    } else {
      owed[full_at] = tap.side
    }

    now += tap.gap
  }

  owed
}

test "however keys are timed, the drops that they're owed fall, and no others" (taps: [Tap; 10]) {
  set_time_limit(120s)
  var heat = Heat(0, :keen), expected = Heat(0, :keen)
  for tap in taps {
    heat.ask_for_drop(tap.side)
    for _ in 0..tap.gap { heat.tick() }
  }

  for _ in 0..15 { heat.tick() }

  owed = drops_owed(taps)
  for now in 0..heat.race.ticks {
    if owed.get(now) is some(side) { expected.ask_for_drop(side) }
    expected.tick()
  }

  expect heat.own_boat().drops_left == race.drops_per_boat - owed.size
  expect heat.race.boats == expected.race.boats
}

test "the seed alone draws the lanes, and the player can draw any of them" {
  var own_lanes = Set<Int>()
  for seed in 0..30 {
    boats = Heat(seed, :gentle).race.boats
    for level in Level.all { expect Heat(seed, level).race.boats == boats }
    lanes = boats.map(boat => basin.radius_at(boat.hull.position).to_int_clamped())
    expect Set.of(lanes).size == race.boat_count
    own_lanes.add(lanes[player])
  }

  expect own_lanes.size == race.boat_count
}

// A heat on water that's clean but for a patch of one shade, just ahead of the player.
fn with_patch(shade: film.Shade, look: Look) -> Heat {
  soap = basin.centers.map(point => {
    is_in_patch = 38.0 < point.x < 41.0 and 25.0 < point.y < 33.0
    if is_in_patch { film.soap_for(shade) } else { 0 }
  })

  heat_of(race.race_on(water.water_of(soap), vec2(35.5, 28.5)), look)
}

fn next_drop(take rival: Pilot, seen: Film, boats: [Boat; race.boat_count], entry: Entry) -> Side {
  loop {
    if rival.decide(seen, boats, entry) is some(side) { return side }
  }
}

// The side of each rival's next drop, from many places and headings on the way to the patch.
fn choices(heat: Heat) -> List<Side> {
  var sides = List<Side>(), boats = copy heat.race.boats
  seen = heat.film()
  for entry in 1..race.boat_count {
    rival = heat.pilots[entry - 1]
    for at in 0..400 {
      position = vec2(24.0 + 2.0 * F64(at % 5), 27.0 + F64(at / 5 % 8))
      boats[entry].hull = Hull { position, heading: F64(at / 40 - 5) / 10.0 }
      sides.push(next_drop(rival, seen, boats, entry))
    }
  }

  sides
}

fn drawn(heat: Heat) -> List<List<tui.Run>> {
  var frame = tui.Frame.new((80, 21))
  if heat.look is :plain { sketch.draw(edit frame, heat) } else { picture.draw(edit frame, heat) }
  frame.runs()
}

test "in plain characters, patches of shades 8 and 11 are alike to the player and the rivals" {
  set_time_limit(120s)
  (thinner, thicker) = (with_patch(8, :plain), with_patch(11, :plain))
  expect choices(thinner) == choices(thicker)
  expect choices(thinner) != choices(with_patch(0, :plain))
  expect drawn(thinner) == drawn(thicker)
  expect drawn(thinner).any(runs => runs.any(run => run.text.contains("▒▒▒")))
}

test "in color, patches of shades 8 and 11 differ to the player and the rivals" {
  set_time_limit(120s)
  look = each(Look.full_color, Look.color_256)
  expect choices(with_patch(8, look)) != choices(with_patch(11, look))
  expect drawn(with_patch(8, look)) != drawn(with_patch(11, look))
}

test "on any terminal, two shades are alike to the rivals just when they're drawn alike" {
  set_time_limit(120s)
  palette = each(ColorSupport.all)
  heats = List.filled_by(16, shade => with_patch(shade, view.look_for(palette)))

  // This is what reaches the terminal, once each color has become the nearest that it has.
  sent = heats.map(heat => drawn(heat).map(runs => tui.format_runs(runs, palette)))
  for thicker in 0..16 {
    for thinner in 0..thicker {
      is_alike_to_rivals = heats[thinner].film() == heats[thicker].film()
      expect is_alike_to_rivals == (sent[thinner] == sent[thicker])
    }
  }
}

test "the player is warned of the same thick soap on every terminal" {
  (shade, look) = (each(9, 10), each(Look.all))
  call = island.call(app.racing_in(with_patch(shade, look)))
  expect (call == "Thick soap. Find cleaner water") == (shade == 10)
}

pub fn heat_of(take under_way: Race, look: Look) -> Heat {
  Heat { ..Heat(3, :ruthless, look), race: under_way }
}
