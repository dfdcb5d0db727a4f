import vectors { vec2 }
import ./water { Water }

// A film with a trail along each of these lanes, on the lower straight.
fn trails(radii: [F64]) -> Film {
  var surface = Water.new()
  for radius in radii {
    for step in 0..16 {
      surface.add_drop(basin.point_at(8.0 + 2.0 * F64(step), radius))
    }
  }

  for _ in 0..20 { surface.tick() }
  Film(surface)
}

fn lane_chosen(seen: Film, from: Point, wishes: Wishes) -> F64 {
  basin.radius_at(aim(seen, from, wishes))
}

test "on clean water, the route takes the inside of a bend" {
  expect lane_chosen(trails([]), basin.point_at(45.0, 12.0), Wishes { soap_cost: 2.0 }) < 10.0
}

test "the route leaves a trail on the side that's clean" {
  from = vec2(24.0, 32.0)
  expect lane_chosen(trails([12.0, 9.0]), from, Wishes { soap_cost: 2.0 }) > 13.5
  expect lane_chosen(trails([12.0, 15.0]), from, Wishes { soap_cost: 2.0 }) < 10.5
  expect lane_chosen(trails([12.0, 9.0]), from, Wishes { soap_cost: 0.0 }) < 13.5
}

test "a route can go out of its way to foul another boat's line" {
  wishes = Wishes { soap_cost: 2.0, foul: (15.0, 0.3) }
  expect lane_chosen(trails([]), vec2(24.0, 32.0), wishes) > 13.5
}
