import vectors { vec2 }
import ./race { Race }
import ./water { Water }

// The first drop of a pilot whose boat is at rest in the middle of the lower straight.
fn first_drop(temper: Temper, heading: F64, surface: Water, chaser_at: Point? = none) -> Side {
  var boats = copy Race([0, 1, 2, 3]).boats, pilot = Pilot(temper, :keen, random.new(1))
  boats[0] = Boat { hull: Hull { position: vec2(36.0, 32.0), heading }, progress: 5000 }
  if chaser_at is some(position) { boats[1] = Boat { hull: Hull { position }, progress: 4500 } }
  loop {
    if pilot.decide(Film(surface), boats, 0) is some(side) { return side }
  }
}

// Water with soap over half of the lower straight's width, from this row down.
fn soaped_from(row: F64) -> Water {
  var surface = Water.new()
  for x in 38..60 {
    for y in 0..7 by 2 { surface.add_drop(vec2(F64(x), row + F64(y))) }
  }

  surface
}

test "a pilot turns back toward the course" {
  expect first_drop(each(Temper.all), 1.2, Water.new()) == :left
  expect first_drop(each(Temper.all), -1.2, Water.new()) == :right
}

test "a pilot steers away from the film" {
  expect first_drop(:purist, 0.0, soaped_from(26.0)) == :right
  expect first_drop(:purist, 0.0, soaped_from(32.0)) == :left
}

test "only the spoiler leaves the short way to cut in front of a chaser" {
  expect first_drop(:spoiler, 0.0, Water.new(), vec2(28.0, 36.0)) == :right
  expect first_drop(:hugger, 0.0, Water.new(), vec2(28.0, 36.0)) == :left
}

test "a pilot whose boat has stopped spends a drop, so that no race is left hanging" {
  var boats = copy Race([0, 1, 2, 3]).boats
  boats[0].drops_left = each(1, race.drops_per_boat)
  var pilot = Pilot(each(Temper.all), each(Level.all), random.new(1)), drops = 0
  seen = Film(Water.new())
  for _ in 0..50 {
    if pilot.decide(seen, boats, 0) is not none { drops += 1 }
  }

  // The boat gets nowhere, so none of these but the first is due by its progress.
  expect drops >= 10
}

test "a pilot starts the next heat with its temper and level, and forgets its last drop" {
  (temper, level) = (each(Temper.all), each(Level.all))
  again = Pilot { temper, level, rng: random.new(1), progress_at_drop: 29_000 }.restarted()
  expect again.temper == temper and again.level == level and again.progress_at_drop is none
}
