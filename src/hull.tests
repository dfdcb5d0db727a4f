import ./heat { Heat }

// Water that has had this many drops in each cell.
fn film_of(drops_per_cell: Int) -> Water {
  var surface = Water.new()
  for center in basin.centers {
    for _ in 0..drops_per_cell { surface.add_drop(center) }
  }

  surface
}

// Water on which other boats have left drops all over the lower straight, some time ago. It's
// lumpy, so it moves a boat even with no drop.
fn fouled_straight() -> Water {
  var surface = Water.new()
  for x in 14..44 by 3 {
    for y in 26..39 by 3 { surface.add_drop(vec2(F64(x), F64(y))) }
  }

  for _ in 0..200 { surface.tick() }
  surface
}

// Water with a quarter of a drop in each cell of the middle of the lower straight.
fn evenly_fouled_straight() -> Water {
  var surface = Water.new()
  for x in 14..44 by 2 {
    for y in 26..39 by 2 { surface.add_drop(vec2(F64(x), F64(y))) }
  }

  surface
}

fn clean_after(ticks: Int) -> Water {
  var surface = Water.new()
  for _ in 0..ticks { surface.tick() }
  surface
}

fn cruising(speed: F64) -> Hull {
  Hull { position: vec2(25.0, 32.0), velocity: vec2(speed, 0.0) }
}

fn sailed(take boat: Hull, take surface: Water, ticks: Int) -> Hull {
  for _ in 0..ticks {
    surface.tick()
    boat.sail(boat.pull(surface))
  }

  boat
}

fn after_drop(boat: Hull, side: Side, take surface: Water) -> Hull {
  surface.add_drop(boat.stern(side))
  sailed(boat, surface, 15)
}

// How much faster a boat goes for one drop than it would have without. This measures the drop only
// on an even film, since on any other the two boats meet different lumps.
fn speed_gained(surface: Water) -> F64 {
  with_drop = after_drop(cruising(0.1), :left, surface)
  with_drop.velocity.length() - sailed(cruising(0.1), surface, 15).velocity.length()
}

// All that one drop adds to the pull ahead as it spreads. The hull is carried along the same path
// with the drop and without, so the film's own pull cancels out.
fn lasting_push(take boat: Hull, side: Side, take surface: Water) -> Int {
  var with_drop = copy surface, total = 0
  with_drop.add_drop(boat.stern(side))
  for _ in 0..15 {
    surface.tick()
    with_drop.tick()
    total += boat.pull(with_drop).ahead - boat.pull(surface).ahead
    boat.move_by(boat.velocity)
  }

  total
}

test "a drop drives the boat ahead, and turns it to the drop's side" {
  left = after_drop(cruising(0.0), :left, Water.new())
  right = after_drop(cruising(0.0), :right, Water.new())
  expect left.velocity.x > 0.08 and left.heading < -0.3 and left.position.y < 32.0
  expect right.velocity.x > 0.08 and right.heading > 0.3 and right.position.y > 32.0
  expect left.heading.is_near(-right.heading, 0.05)
}

test "a boat at rest on an even film stays where it is" (column: u8, row: u8, heading: i8) {
  position = basin.afloat(vec2(F64(column) / 3.0, F64(row) / 6.0), half_beam + 0.01)
  var boat = Hull { position, heading: F64(heading) }
  boat.sail(boat.pull(film_of(each(0, 1))))
  expect boat.position == position and boat.heading == F64(heading)
}

test "a drop does less where other boats have been, and nothing on a thick film" {
  (boat, side) = (cruising(each(0.0, 0.1, 0.3)), each(Side.all))
  on_clean = lasting_push(boat, side, clean_after(200))
  expect on_clean / 10 < lasting_push(boat, side, fouled_straight()) < on_clean * 6 / 10
  expect after_drop(cruising(0.0), side, film_of(1)).velocity == vec2(0.0, 0.0)
}

test "a drop gains a boat less speed on an even film, which itself adds none" {
  fouled = evenly_fouled_straight()
  coasted = sailed(cruising(0.1), Water.new(), 15)
  expect sailed(cruising(0.1), fouled, 15).velocity.x.is_near(coasted.velocity.x, 0.001)
  expect 0.02 < speed_gained(fouled) < speed_gained(Water.new()) * 0.6
}

// Only the total of the lasting pushes is compared, since one of them can be greater. Soap that
// reaches the bow brakes a boat, and brakes it less if the bow is in soap already.
test "all through a race, a drop lands no harder than on clean water, and does less overall" {
  set_time_limit(120s)
  var heat = Heat(each(0, 1), :ruthless), clean = Water.new(), on_soap = 0, on_clean = 0
  for _ in 0..40 {
    for _ in 0..31 {
      heat.tick()
      clean.tick()  // This keeps the two taps in step.
    }

    surface = heat.race.surface
    for entry, boat in heat.race.boats {
      side = Side.all[entry % 2]
      expect push_of_drop(boat.hull, side, surface) <= push_of_drop(boat.hull, side, clean)
      on_soap += lasting_push(boat.hull, side, surface)
      on_clean += lasting_push(boat.hull, side, clean)
    }
  }

  expect on_clean / 4 < on_soap < on_clean * 9 / 10
}

test "soap ahead of the bow holds a boat back" {
  var surface = Water.new()
  surface.add_drop(vec2(27.0, 32.0))
  expect cruising(0.0).pull(surface).ahead < 0
}

test "a boat that runs into a wall stays afloat, and is turned along the course" {
  way = each(1.0, -1.0)
  start = Hull { position: vec2(30.0, 32.0), heading: way * 1.57, velocity: vec2(0.0, way * 0.4) }
  boat = sailed(start, Water.new(), 60)
  expect basin.is_water(boat.position) and boat.forward().x > 0.8
}

test "scraping along a wall slows a boat" {
  (on_wall, clear) = (vec2(30.0, 37.7), vec2(30.0, 30.0))
  start = Hull { position: on_wall, heading: 0.05, velocity: vec2(0.3, 0.015) }
  scraped = sailed(start, Water.new(), 1)
  expect scraped.velocity.x
    < sailed(Hull { ..start, position: clear }, Water.new(), 1).velocity.x * 0.95
}

test "boats that overlap are parted, even from the same spot" {
  var a = cruising(0.0), b = cruising(0.0)
  b.position.x += each(0.0, 1.0)
  jostle(edit a, edit b)
  expect (a.position - b.position).length().is_near(2.0 * half_beam, 1e-9)
  expect a.velocity == vec2(0.0, 0.0) and b.velocity == vec2(0.0, 0.0)
}

test "with no pull, a boat never gains speed, even off a wall" (heading: i8, course: i8, spin: i8) {
  velocity = vec2(F64(course).cos(), F64(course).sin()) * 0.6
  var boat = Hull {
    position: vec2(62.0, 32.0),
    heading: F64(heading),
    velocity,
    spin: F64(spin) / 400.0,
  }

  for _ in 0..100 {
    before = boat.velocity.length()
    boat.sail(Pull { ahead: 0, rightward: 0, turn: 0 })
    expect boat.velocity.length() < before
  }
}

// How much one drop adds to the pull ahead, as it lands.
fn push_of_drop(boat: Hull, side: Side, surface: Water) -> Int {
  var after = copy surface
  after.add_drop(boat.stern(side))
  boat.pull(after).ahead - boat.pull(surface).ahead
}

test "a drop pushes no harder on the faintest trace of soap than on clean water" {
  set_time_limit(120s)
  var faint = Water.new()
  faint.add_drop(vec2(30.0, 32.0))
  for _ in 0..100 { faint.tick() }
  for x in 0..40 {
    for y in 0..40 {
      boat = Hull { position: vec2(28.0 + F64(x) / 5.0, 28.0 + F64(y) / 5.0), heading: 0.7 }
      expect push_of_drop(boat, :left, faint) <= push_of_drop(boat, :left, Water.new())
    }
  }
}

test "a drop never lands on the water under the bow, even against a wall" {
  set_time_limit(120s)
  for radius in [6.3, 6.8, 12.0, 17.2, 17.7] {
    for distance in 0..155 {
      for turn in 0..32 {
        boat = Hull { position: basin.point_at(F64(distance) + 0.3, radius), heading: F64(turn) }
        for side in Side.all {
          landing = basin.shares_of(boat.stern(side))
          for (cell, _) in basin.shares_of(boat.bow(:left)) {
            expect landing.all(it => it.0 != cell)
          }

          for (cell, _) in basin.shares_of(boat.bow(:right)) {
            expect landing.all(it => it.0 != cell)
          }
        }
      }
    }
  }
}
