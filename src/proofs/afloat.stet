// Why `afloat` puts a point on the water, whichever way its arithmetic rounds.
part of basin

// A short step from the water stays near the basin, and can't reach the spine.
pub proof fn short_step_stays_near(point: Point, step: Point) {
  require is_water(point), is_short(step)
  claim is_near_water(point + step)

  spec out = from_spine(point)
  prove 24.9 <= out.length_squared() <= 362.0
  prove out.x.abs() <= 20.0 and out.y.abs() <= 20.0
  prove out.x.abs() >= 3.4 or out.y.abs() >= 3.4
  prove point.x.abs() <= 81.0 and point.y.abs() <= 41.0
  spec next = from_spine(point + step)
  prove next.x.abs() <= 150.0 and next.y.abs() <= 150.0
  prove next.x.abs() >= 0.3 or next.y.abs() >= 0.3
  prove next.length_squared() >= 0.08
}

proof fn lands_on_water(point: Point, radius: F64) {
  require is_near_water(point), 6.0 <= radius <= 18.0

  spec out = from_spine(point)
  claim out.normalize() is some(direction) and is_water(point + direction * (radius - out.length()))

  normalizes(out)
  if out.normalize() is some(direction) {
    moves_along(point, direction, out.length(), radius)
    is_between_walls(from_spine(point + direction * (radius - out.length())), direction, radius)
  }
}

spec fn is_unit(direction: Point) -> Bool {
  direction.x.abs() <= 1.001
    and direction.y.abs() <= 1.001
    and 0.999 <= direction.length_squared() <= 1.001
}

// Whether `out` is `length` times `direction`, but for rounding.
spec fn is_scaled(out: Point, direction: Point, length: F64, error: F64) -> Bool {
  (out.x - direction.x * length).abs() <= error and (out.y - direction.y * length).abs() <= error
}

spec fn has_same_side(out: Point, direction: Point) -> Bool {
  (if out.x >= 0.0 { direction.x >= 0.0 }) and (if out.x <= 0.0 { direction.x <= 0.0 })
}

proof fn normalizes(out: Point) {
  require out.x.abs() <= 150.0, out.y.abs() <= 150.0, out.length() >= 0.1
  claim out.length() <= 250.0
  claim out.normalize() is some(direction) and is_unit(direction)
  claim if out.normalize() is some(direction) {
    is_scaled(out, direction, out.length(), 1e-9) and has_same_side(out, direction)
  }
}

// Moving straight out from the spine, or toward it, leaves the same point of the spine nearest.
proof fn moves_along(point: Point, direction: Point, length: F64, radius: F64) {
  require is_near_water(point), is_unit(direction), 0.1 <= length <= 250.0, 6.0 <= radius <= 18.0
  require is_scaled(from_spine(point), direction, length, 1e-9),
    has_same_side(from_spine(point), direction)
  claim is_scaled(from_spine(point + direction * (radius - length)), direction, radius, 1e-6)
}

proof fn is_between_walls(out: Point, direction: Point, radius: F64) {
  require is_unit(direction), 6.0 <= radius <= 18.0, is_scaled(out, direction, radius, 1e-6)
  claim inner_radius <= out.length() <= outer_radius

  prove (out.length_squared() - direction.length_squared() * (radius * radius)).abs() <= 0.01
}
