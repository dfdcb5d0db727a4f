test "every square of water is its own cell" {
  for cell, center in centers { expect cell_at(center) == cell }
}

test "land and points off the grid get a cell by the nearest wall" {
  expect centers[cell_at(vec2(40.5, 21.5))] == vec2(40.5, 25.5)
  expect centers[cell_at(vec2(40.5, -7.0))] == vec2(40.5, 1.5)
  for point in grid_centers() {
    expect (centers[cell_at(point)] - afloat(point, 0.0)).length() < 1.5
  }
}

test "links join neighbors, and never cross the island" {
  for (a, b) in links { expect (centers[a] - centers[b]).length() == 1.0 }
  expect links.count(((a, b)) => a == cell_in(40, 30) or b == cell_in(40, 30)) == 4
}

test "the course runs counterclockwise from the left end of the lower straight" {
  expect point_at(0.0, 10.0) == vec2(20.0, 30.0)
  expect course_direction(vec2(20.0, 30.0)) == vec2(1.0, 0.0)
  expect point_at(40.0, 10.0) == vec2(60.0, 30.0)
  expect (point_at(lap_length / 2.0, 10.0) - vec2(60.0, 10.0)).length() < 1e-9
}

test "a point on the course gives back its distance and its lane" {
  for step in 0..155 {
    for radius in [5.0, 11.3, 19.0] {
      point = point_at(F64(step) + 0.25, radius)
      expect distance_along(point).is_near(F64(step) + 0.25, 1e-9)
      expect radius_at(point).is_near(radius, 1e-9)
    }
  }
}

test "any point can be moved onto the water" (x: i8, y: i8) {
  radius = radius_at(afloat(vec2(F64(x), F64(y)), 1.0))
  expect inner_radius + 0.999 < radius < outer_radius - 0.999
}
