import vectors { vec2 }
import ./heat { Heat, player, with_hull }
import ./race { Race }
import ./water { Water }

// The first drop of a pilot whose boat is at rest in the middle of the lower straight.
fn first_drop(temper: Temper, heading: F64, surface: Water, chaser_at: Point? = none) -> Side {
  var boats = copy Race([0, 1, 2, 3]).boats, pilot = Pilot(temper, :keen, random.new(1))
  boats[0] = Boat { hull: Hull { position: vec2(36.0, 32.0), heading }, progress: 5000 }
  if chaser_at is some(position) { boats[1] = Boat { hull: Hull { position }, progress: 4500 } }
  loop {
    if pilot.decide(Film(surface), boats, 0) is some(side) { return side }
  }
}

// Water with soap over half of the lower straight's width, from this row down.
fn soaped_from(row: F64) -> Water {
  var surface = Water.new()
  for x in 38..60 {
    for y in 0..7 by 2 { surface.add_drop(vec2(F64(x), row + F64(y))) }
  }

  surface
}

test "a pilot turns back toward the course" {
  expect first_drop(each(Temper.all), 1.2, Water.new()) == :left
  expect first_drop(each(Temper.all), -1.2, Water.new()) == :right
}

test "a pilot steers away from the film" {
  expect first_drop(:purist, 0.0, soaped_from(26.0)) == :right
  expect first_drop(:purist, 0.0, soaped_from(32.0)) == :left
}

test "only the spoiler leaves the short way to cut in front of a chaser" {
  expect first_drop(:spoiler, 0.0, Water.new(), vec2(28.0, 36.0)) == :right
  expect first_drop(:hugger, 0.0, Water.new(), vec2(28.0, 36.0)) == :left
}

test "a pilot whose boat has stopped spends a drop, so that no race is left hanging" {
  var boats = copy Race([0, 1, 2, 3]).boats
  boats[0].drops_left = each(1, race.drops_per_boat)
  var pilot = Pilot(each(Temper.all), each(Level.all), random.new(1)), drops = 0
  seen = Film(Water.new())
  for _ in 0..50 {
    if pilot.decide(seen, boats, 0) is not none { drops += 1 }
  }

  // The boat gets nowhere, so none of these but the first is due by its progress.
  expect drops >= 10
}

test "a pilot starts the next heat with its temper and level, and forgets its last drop" {
  (temper, level) = (each(Temper.all), each(Level.all))
  again = Pilot { temper, level, rng: random.new(1), progress_at_drop: 29_000 }.restarted()
  expect again.temper == temper and again.level == level and again.progress_at_drop is none
}

test "rivals get past a player who never moves" {
  set_time_limit(120s)
  var heat = Heat(each(0..3), :keen)
  for _ in 0..180 * race.ticks_per_second { heat.tick() }
  expect heat.race.boats.count(boat => boat.status is :finished(_)) == 3
  expect heat.own_boat().drops_left == race.drops_per_boat
}

fn is_touching(a: Boat, b: Boat) -> Bool { (a.hull.position - b.hull.position).length() < 3.0 }

// Lets the rivals finish while the player does nothing. Returns the boats after each tick.
fn idled(take heat: Heat) -> List<[Boat; race.boat_count]> {
  var moments = List<[Boat; race.boat_count]>()
  while heat.race.boats[1..].any(boat => boat.status is :racing) {
    heat.tick()
    moments.push(heat.race.boats)
    expect heat.race.ticks < 300 * race.ticks_per_second
  }

  expect heat.race.boats[1..].all(boat => boat.status is :finished(_))
  moments
}

test "in the races where Moss was turned round and Ruby was blocked, every rival races on" {
  set_time_limit(120s)
  (seed, level) = each((310, Level.keen), (405, Level.ruthless))
  moments = idled(Heat(seed, level))
  for entry in 1..race.boat_count {
    var without_drop = 0, against_player = 0, drops = race.drops_per_boat
    for boats in moments {
      rival = boats[entry]
      if rival.status is not :racing or rival.drops_left == 0 { break }
      against_player = if is_touching(rival, boats[player]) { against_player + 1 } else { 0 }
      without_drop = if rival.drops_left == drops { without_drop + 1 } else { 0 }
      drops = rival.drops_left
      expect without_drop <= 5 * race.ticks_per_second
      expect against_player < 10 * race.ticks_per_second
    }
  }

  // From 0:20 to 0:30, the player is last.
  for boats in moments[399..600] {
    expect boats[1..].all(rival => rival.progress > boats[player].progress)
  }
}

// Where a rival is: how far round, in which lane from wall to wall, and how it's slanted.
data Spot { rival: Entry, along: Int, lane: Int, slant: Int }

// Each rival, all round the basin and across it.
fn spots() -> List<Spot> {
  List.filled_by(3 * 11 * 5 * 3, at => Spot {
    rival: at % 3 + 1,
    along: 10 * (at / 3 % 11 + 2),
    lane: at / 33 % 5 - 2,
    slant: at / 165 - 1,
  })
}

fn Spot.point(self, ahead: F64) -> Point {
  basin.point_at(F64(@along) + ahead, basin.middle_radius + 2.85 * F64(@lane))
}

// A heat in which the rival is under way there, with its bow this far off the course.
fn Spot.heat(self, level: Level, turned: F64) -> Heat {
  course = basin.course_direction(@point(0.0))
  var boat = Hull { position: @point(0.0), heading: course.y.atan2(course.x) + turned }
  boat.velocity = boat.forward() * 0.3
  with_hull(Heat(@along / 10, level), @rival, boat)
}

fn is_sailing_the_right_way(boat: Hull) -> Bool {
  course = basin.course_direction(boat.position)
  boat.forward().dot(course) > 0.0 and boat.velocity.dot(course) > 0.1
}

test "wherever a rival is turned round, it turns back, and nearly always within five seconds" {
  set_time_limit(120s)
  var level = each(Level.all), slow = 0
  for spot in spots() {
    var heat = spot.heat(level, turned: pi + 0.7 * F64(spot.slant))
    while not is_sailing_the_right_way(heat.race.boats[spot.rival].hull) { heat.tick() }
    expect heat.race.ticks < 15 * race.ticks_per_second
    if heat.race.ticks > 5 * race.ticks_per_second { slow += 1 }
  }

  // A wall, or its own soap under the bow, can undo a turn.
  expect slow < spots().size / 10
}

test "wherever a rival meets an idle boat, it gets past, and isn't against it for ten seconds" {
  set_time_limit(120s)
  level = each(Level.all)
  for spot in spots() {
    var heat = spot.heat(level, turned: 0.2 * F64(spot.slant)), against = 0
    heat = with_hull(heat, player, Hull { position: spot.point(ahead: 2.6) })
    while heat.race.boats[spot.rival].progress <= heat.own_boat().progress {
      heat.tick()
      against = if is_touching(heat.race.boats[spot.rival], heat.own_boat()) {
        against + 1
      } else {
        0
      }

      expect against < 10 * race.ticks_per_second and heat.race.ticks < 20 * race.ticks_per_second
    }
  }
}
