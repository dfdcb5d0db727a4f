fn lightness(paint: Paint) -> F64 { paint.dot(vec3(0.3, 0.59, 0.11)) }

test "a thicker film is always lighter" {
  for shade in 0..film.thickest {
    expect lightness(film_paint(shade)) < lightness(film_paint(shade + 1))
  }
}

test "each boat is painted where it is" {
  heat = Heat(1, :keen)
  for entry, boat in heat.race.boats {
    expect pixel(heat, heat.film(), boat.hull.position, 1.0) == boat_paints[entry]
  }
}

test "the water is painted in the shade that the rivals see" {
  var heat = Heat(1, :ruthless)
  for _ in 0..400 { heat.tick() }
  seen = heat.film()
  upper_straight = basin.centers.filter(point => point.y < 20.0 and 20.0 < point.x < 60.0)
  expect upper_straight.any(point => seen.shade_at(point) > 2)
  for point in upper_straight {
    expect water_paint(heat, seen, point) == film_paint(seen.shade_at(point))
  }
}
