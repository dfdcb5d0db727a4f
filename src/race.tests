import vectors { vec2 }

fn new_race() -> Race { Race.new([0, 1, 2, 3]) }

// Carries a boat round the middle of the course by hand, a few cells in each tick.
fn tow(edit race: Race, entry: Entry, distance: F64) {
  from = basin.distance_along(race.boats[entry].hull.position)
  for step in 1..=100 {
    race.boats[entry].hull.position = basin.point_at(from + distance * F64(step) / 100.0, 12.0)
    race.tick()
  }
}

test "without a drop, nobody moves" {
  var race = new_race()
  for _ in 0..100 { race.tick() }
  expect race.boats.map(boat => boat.hull) == new_race().boats.map(boat => boat.hull)
  expect race.boats.map(boat => boat.progress) == new_race().boats.map(boat => boat.progress)
  expect race.boats.all(boat => boat.progress < 0)
}

test "every bow starts behind the line, and the outer lanes slightly ahead" {
  boats = new_race().boats
  for lane, boat in boats {
    expect basin.distance_along(boat.hull.bow(:left)) < line_distance
    if lane > 0 {
      expect 0 < boat.progress - boats[lane - 1].progress < marks_per_lap / 100
    }
  }
}

test "a boat at rest on clean water stays there, on any lap and in any place" {
  var race = new_race()
  distance = each(3.0, 30.0, 60.0, 100.0, 140.0)
  lap = each(0..laps)
  for entry, edit boat in race.boats {
    boat.hull.position = basin.point_at(distance + 4.0 * F64(entry), 12.0)
    boat.progress = lap * marks_per_lap + mark_at(boat.hull.position)
  }

  before = race.boats.map(boat => boat.hull)
  for _ in 0..20 { race.tick() }
  expect race.boats.map(boat => boat.hull) == before
}

// How a boat enters a pile-up: where it is, within a few cells, and how it's moving.
data Approach { along: u8, across: u8, heading: i8, speed: u8 }

test "no boat gains speed or leaves the water in a pile-up" (distance: u8, boats: [Approach; 4]) {
  var race = new_race()
  wall_side = each(basin.inner_radius, basin.outer_radius - 4.0)
  for entry, approach in boats {
    radius = wall_side + F64(approach.across % 9) / 2.0
    position = basin.point_at(F64(distance) + F64(approach.along % 9) / 2.0, radius)
    edit boat = race.boats[entry].hull
    boat = Hull { position: basin.afloat(position, hull.half_beam), heading: F64(approach.heading) }
    boat.velocity = boat.forward() * (F64(approach.speed) / 200.0)
  }

  for _ in 0..20 {
    before = race.boats
    race.tick()
    for entry, boat in race.boats {
      expect boat.hull.velocity.length() <= before[entry].hull.velocity.length()
      expect basin.is_water(boat.hull.position)
    }
  }
}

test "any boat shoves any other aside, even one that's finished or out" {
  (mover, idler) = (each(0..boat_count), each(0..boat_count))
  if mover == idler { return }
  var race = new_race()
  race.boats[mover].hull = Hull { position: vec2(42.0, 32.0), velocity: vec2(0.3, 0.0) }
  edit in_the_way = race.boats[idler]
  in_the_way.hull = Hull { position: vec2(46.0, 32.5) }
  in_the_way.status = each(Status.racing, :finished(0), :stranded)
  for _ in 0..60 {
    race.tick()
    gap = race.boats[idler].hull.position - race.boats[mover].hull.position
    expect gap.length() > 2.0 * hull.half_beam - 1e-9
  }

  expect race.boats[idler].hull.position.y > 33.5 and race.boats[mover].hull.position.y < 31.0
  expect race.boats[idler].hull.velocity == vec2(0.0, 0.0)
}

test "a drop costs one, and the dropper has to fill before the next" {
  var race = new_race()
  race.release(0, :left)
  race.release(0, :right)
  expect race.boats.map(boat => boat.drops_left) == [119, 120, 120, 120]
  for _ in 0..refill_ticks { race.tick() }
  race.release(0, :right)
  expect race.boats[0].drops_left == 118 and race.surface.drops == 2
}

test "a boat finishes after three laps, and not before" {
  var race = new_race()
  to_line = line_distance - basin.distance_along(race.boats[0].hull.position)
  tow(edit race, 0, to_line + 3.0 * basin.lap_length - 0.5)
  expect race.boats[0].status is :racing and race.boats[0].lap() == 3
  tow(edit race, 0, 1.0)
  expect race.boats[0].status is :finished(_) and not race.boats[0].can_release()
}

test "crossing the line back and forth, or going round backward, earns no lap" {
  var race = new_race()
  for _ in 0..5 {
    tow(edit race, 0, 10.0)
    tow(edit race, 0, -10.0)
  }

  expect race.boats[0].lap() == 1
  tow(edit race, 0, -3.5 * basin.lap_length)
  expect race.boats[0].status is :racing and race.standings().last() == 0
}

test "finishers place by their time, and the rest by their distance" {
  var race = new_race()
  tow(edit race, 3, 20.0)
  tow(edit race, 2, 3.1 * basin.lap_length)
  tow(edit race, 1, 3.3 * basin.lap_length)
  expect race.standings() == [2, 1, 3, 0]
}

test "of two boats that finish in the same tick, the one that's farther past the line wins" {
  (winner, loser) = each((1, 2), (2, 1))
  var race = new_race()
  for (entry, radius, speed) in [(winner, 9.0, 0.4), (loser, 15.0, 0.2)] {
    position = basin.point_at(line_distance - 0.1, radius)
    race.boats[entry].hull = Hull { position, velocity: vec2(speed, 0.0) }
    race.boats[entry].progress = progress_at(finish_mark, mark_at(position))
  }

  race.tick()
  expect race.boats[winner].status == :finished(1) and race.boats[loser].status == :finished(1)
  expect race.standings()[..2] == [winner, loser]
}

// Lets this many spent drops fall out of the way, on the far straight. A helper that takes drops
// from a boat needs this, since every drop that was paid for has fallen somewhere.
fn dump_drops(edit surface: Water, count: Int) {
  for _ in 0..count { surface.add_drop(basin.point_at(100.0, 12.0)) }
}

// A race in which boat 0 has just released its last drop.
fn after_last_drop() -> Race {
  var race = new_race()
  dump_drops(edit race.surface, drops_per_boat - 1)
  race.boats[0].drops_left = 1
  race.release(0, :left)
  race
}

test "a boat is out six seconds after its last drop, and no sooner" {
  var race = after_last_drop()
  for _ in 0..119 { race.tick() }
  expect race.boats[0].status is :racing
  race.tick()
  expect race.boats[0].status is :stranded
}

test "a boat with no drops can still glide over the line, up to its last tick" {
  (ticks_waited, status) = each((119, Status.finished(120)), (120, Status.stranded))
  var race = after_last_drop()
  for _ in 0..ticks_waited { race.tick() }
  race.boats[0].hull.position = basin.point_at(line_distance + 0.5, 17.0)
  race.boats[0].progress = finish_mark - 1
  race.tick()
  expect race.boats[0].status == status
}

test "boats that squander their drops are stranded, which ends the race" {
  var race = new_race()
  for _ in 0..drops_per_boat * refill_ticks + last_glide_ticks {
    for entry in 0..boat_count { race.release(entry, :left) }
    race.tick()
  }

  expect race.is_over() and race.boats.all(boat => boat.status is :stranded)
}

test "however they're steered, boats stay afloat and never jump" (orders: List<(Entry, Side)>) {
  var race = new_race()
  for (entry, side) in orders.first_items(60) {
    race.release(entry, side)
    for _ in 0..3 {
      before = race.boats
      race.tick()
      for at, boat in race.boats {
        expect basin.is_water(boat.hull.position)
        expect (boat.hull.position - before[at].hull.position).length() < 2.0
      }
    }
  }
}

// A race that's under way, on water that was soaped at the first boat's expense.
pub fn race_on(take surface: Water, first_at: Point) -> Race {
  var boats = copy Race([0, 1, 2, 3]).boats
  boats[0].drops_left -= surface.drops
  boats[0].hull.position = first_at
  Race { surface, boats, ticks: 100, lanes: [0, 1, 2, 3] }
}

// A race, but with one boat's hull put somewhere else on the first lap.
pub fn with_hull(take race: Race, entry: Entry, moved: Hull) -> Race {
  race.boats[entry].hull = moved
  race.boats[entry].progress = mark_at(moved.position)
  race
}

// How far a boat has got, and what it has left.
pub data Tally { progress: Progress, drops_left: Drops }
type Progress = Int where -marks_per_lap <= it < finish_mark
type Drops = Int where 0 <= it <= drops_per_boat

// A race with these numbers to show.
pub fn tallied(ticks: Size, tallies: [Tally; boat_count]) -> Race {
  var race = Race { ..new_race(), ticks }
  for entry, tally in tallies {
    race.boats[entry].progress = tally.progress
    race.boats[entry].drops_left = tally.drops_left
    dump_drops(edit race.surface, drops_per_boat - tally.drops_left)
  }

  race
}

// A race that these boats finished, a second apart. The rest are out, with the farthest first.
pub fn ended(finishers: [Entry], out: [Entry] = []) -> Race {
  var race = new_race()
  for place, entry in finishers {
    race.boats[entry].progress = finish_mark
    race.boats[entry].status = :finished((60 + place) * ticks_per_second)
  }

  for place, entry in out {
    dump_drops(edit race.surface, drops_per_boat)
    race.boats[entry] = Boat {
      hull: race.boats[entry].hull,
      progress: finish_mark - 1000 * (place + 1),
      drops_left: 0,
      since_drop: last_glide_ticks,
      status: :stranded,
    }
  }

  race
}
