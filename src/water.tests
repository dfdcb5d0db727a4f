import vectors { vec2 }

// The thickness of the film at a point, in units of soap.
fn Water.soap_at(self, point: Point) -> Size { @thickness_at(point) / whole_share }

fn after_spreading(point: Point, ticks: Int) -> Water {
  var water = Water.new()
  water.add_drop(point)
  for _ in 0..ticks { spread(edit water.soap) }
  water
}

test "a drop opens into a patch, which stays where it fell" {
  point = vec2(40.5, 32.5)
  expect after_spreading(point, 0).soap.count(soap => soap > 0) == 1

  later = after_spreading(point, 600)
  expect 10 <= later.soap.count(soap => soap > 0) <= 50
  expect later.soap_at(point) == later.soap.max()
  expect later.soap_at(point + vec2(8.0, 0.0)) == 0
}

test "soap doesn't cross the island" {
  water = after_spreading(vec2(40.0, 25.0), 600)
  for cell, center in basin.centers { expect center.y > 20.0 or water.soap[cell] == 0 }
}

test "all of a drop lands in the water, wherever it's aimed" (x: F64, y: F64) {
  expect after_spreading(vec2(x, y), 3).soap.sum() == soap_per_drop
}

test "the film between two cells is a blend of them" {
  water = after_spreading(vec2(40.5, 32.5), 0)
  expect water.soap_at(vec2(40.5, 32.5)) == soap_per_drop
  expect water.soap_at(vec2(41.0, 32.5)) == soap_per_drop / 2
  expect water.soap_at(vec2(41.5, 32.5)) == 0
}

// A basin in which every cell has about a tenth of a drop.
fn fouled() -> Water {
  var water = Water.new()
  for cell, center in basin.centers {
    if cell % 10 == 0 { water.add_drop(center) }
  }

  for _ in 0..2000 { spread(edit water.soap) }
  water
}

test "the tap pushes soap away, and none is lost until it reaches the drain" {
  var water = Water.new()
  water.add_drop(current.tap)
  for _ in 0..200 { water.tick() }
  expect water.soap_at(current.tap) < 10
  expect water.soap.sum() == soap_per_drop and water.drained == 0
}

test "the drain takes soap from its own mouth, and from nowhere else" {
  var soap: List<Size> = List.filled(basin.cell_count, 100)
  expect drain(edit soap) > 0
  for cell, center in basin.centers {
    expect (soap[cell] < 100) == ((center - vec2(10.0, 20.0)).length() <= 2.0)
  }
}

test "a drop beside the drain goes down it" {
  var water = Water.new()
  water.add_drop(current.drain + vec2(0.0, 4.0))
  for _ in 0..600 { water.tick() }
  expect water.drained > soap_per_drop * 9 / 10
}

test "a fouled basin clears slowly, from the tap and along the outer lane" {
  var water = fouled()
  before = water.soap.sum()
  for _ in 0..100 { water.tick() }
  expect water.soap.sum() > before * 85 / 100

  for _ in 0..500 { water.tick() }
  (outer, inner) = (water.soap_at(vec2(45.0, 37.0)), water.soap_at(vec2(45.0, 27.0)))
  expect outer < inner / 2

  for _ in 0..6000 { water.tick() }
  expect water.soap.sum() < before / 10
}

// Water with this much soap in each cell. The drain has had the rest of the last drop.
pub fn water_of(take soap: List<Size>) -> Water {
  drops = soap.sum().ceil_div(soap_per_drop)
  drained = drops * soap_per_drop - soap.sum()
  Water { soap, drops, drained }
}
