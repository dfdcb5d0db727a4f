// How a rival steers. It's given the visible film and the boats, and never the water itself.
import random
import ./basin { Point }
import ./film { Film }
import ./hull { Hull, Side }
import ./race { Boat, Entry }
import ./route { Wishes }

// What a rival wants from its route: clean water, or to foul the line of the boat behind it.
pub table Temper | soap_cost: F64 | spite: F64 {
  hugger         | 1.0            | 0.0
  purist         | 4.0            | 0.0
  spoiler        | 2.0            | 0.3
}

// A rival at a lower level is slower only because it hoards its drops. `thrift` is how many times
// farther it makes each one last than it would have to, to reach the finish.
pub table Level | thrift: F64 {
  gentle        | 2.6
  keen          | 1.8
  ruthless      | 1.25
}

// The chance that a pilot looks at the water in any one tick.
const alertness = 0.4

// Below this speed, waiting any longer for the next drop gains almost no distance.
const stall_speed = 0.05

// With its bow this many radians off its route, a pilot waits only half as long for the next drop.
const off_course = 0.6

// A boat this many marks behind is close enough to foul.
const foul_range = race.marks_per_lap / 4

pub type Pilot { temper: Temper, level: Level, rng: random.Rng, progress_at_drop: Int? = none }

pub fn Pilot.new(temper: Temper, level: Level, rng: random.Rng) -> Pilot {
  Pilot { temper, level, rng }
}

// The same pilot, back at the start. Its timing goes on varying, so no two heats are alike.
pub fn Pilot.restarted(self) -> Pilot {
  claim result.temper == @temper and result.level == @level

  Pilot(@temper, @level, @rng)
}

// The side to release a drop from in this tick, if any.
pub fn Pilot.decide(edit self, seen: Film, boats: [Boat; race.boat_count], entry: Entry) -> Side? {
  boat = boats[entry]
  if not boat.can_release() or not @rng.chance(alertness) { return none }

  error = bearing(boat.hull, route.aim(seen, boat.hull.position, @wishes(boats, boat)))
  patience = if error.abs() > off_course { 0.5 } else { 1.0 }
  if not @is_due(boat, patience) { return none }
  @progress_at_drop = boat.progress
  if error < 0.0 { :left } else { :right }
}

fn Pilot.wishes(self, boats: [Boat], boat: Boat) -> Wishes {
  chasers = boats.filter(other => is_chasing(other, boat))
  nearest = chasers.max_by(other => other.progress)
  Wishes {
    soap_cost: @temper.soap_cost,
    foul: nearest.map(other => (basin.radius_at(other.hull.position), @temper.spite)),
  }
}

fn is_chasing(chaser: Boat, leader: Boat) -> Bool {
  chaser.status is :racing and 0 < leader.progress - chaser.progress < foul_range
}

// Whether the boat has had all that it can expect from its last drop, if the rest are to last.
fn Pilot.is_due(self, boat: Boat, patience: F64) -> Bool {
  last = @progress_at_drop else return true
  share = F64(race.finish_mark - boat.progress) / F64(boat.drops_left) * @level.thrift
  F64(boat.progress - last) >= share * patience or boat.hull.velocity.length() < stall_speed
}

// How far to the right the hull has still to turn to face `target`, once its spin has died away.
fn bearing(boat: Hull, target: Point) -> F64 {
  facing = boat.settled_forward()
  toward = target - boat.position
  facing.cross(toward).atan2(facing.dot(toward))
}
