// Finds the cheapest way through the film over the next stretch of the course.
import ./basin { Point }
import ./film { Film }

const lane_count = 8
const lane_gap = 1.4
const first_lane = basin.middle_radius - lane_gap * F64(lane_count - 1) / 2.0

// The route is planned this many steps ahead, and can move over by one lane in each.
const steps = 8
const step_length = 4.0

// How far to the side a boat's drops still spoil the water.
const trail_width = 3.0

pub data Wishes {
  // How much longer the thickest film makes the way seem. At 0, the route ignores the film.
  soap_cost: F64,
  // The radius of another boat's line, and how much shorter the way seems when it fouls that.
  foul: (F64, F64)? = none,
}

// The point on the best route that a boat at `from` should steer for.
pub fn aim(seen: Film, from: Point, wishes: Wishes) -> Point {
  start = basin.distance_along(from)
  var costs = [0.0; lane_count]  // From each lane at the step in hand, to the end of the plan.
  for step in reverse 2..steps {
    later = costs
    for lane in 0..lane_count {
      here = waypoint(start, step, lane)
      costs[lane] = F64.infinity()
      for next in max(lane - 1, 0)..min(lane + 2, lane_count) {
        cost = leg_cost(seen, here, waypoint(start, step + 1, next), wishes) + later[next]
        costs[lane] = min(costs[lane], cost)
      }
    }
  }

  // A boat can't follow anything finer, so the first two steps are one straight leg.
  totals = List.filled_by(
    lane_count,
    lane => leg_cost(seen, from, waypoint(start, 2, lane), wishes) + costs[lane],
  )
  waypoint(start, 2, totals.find_min_by(total => total) else panic("there are no lanes"))
}

fn waypoint(start: F64, step: Int, lane: Int) -> Point {
  basin.point_at(start + F64(step) * step_length, first_lane + F64(lane) * lane_gap)
}

fn leg_cost(seen: Film, from: Point, to: Point, wishes: Wishes) -> F64 {
  shades = [0.25, 0.5, 0.75, 1.0].sum(along => seen.shade_at(from.mix(to, along)))
  var rate = 1.0 + wishes.soap_cost * F64(shades) / F64(4 * film.thickest)
  if wishes.foul is some((radius, saving))
      and (basin.radius_at(to) - radius).abs() < trail_width / 2.0 {
    rate -= saving
  }

  (to - from).length() * rate
}
