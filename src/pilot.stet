// How a rival steers. It's given the visible film and the boats, and never the water itself.
import math { pi }
import random
import ./basin { Point }
import ./film { Film }
import ./hull { Hull, Side }
import ./race { Boat, Entry }
import ./route { Wishes }

// What a rival wants from its route: clean water, or to foul the line of the boat behind it.
pub table Temper | soap_cost: F64 | spite: F64 {
  hugger         | 1.0            | 0.0
  purist         | 4.0            | 0.0
  spoiler        | 2.0            | 0.3
}

// A rival at a lower level is slower only because it hoards its drops. `thrift` is how many times
// farther it makes each one last than it would have to, to reach the finish.
pub table Level | thrift: F64 {
  gentle        | 2.6
  keen          | 1.8
  ruthless      | 1.25
}

// The chance that a pilot looks at the water in any one tick.
const alertness = 0.4

// Below this speed, waiting any longer for the next drop gains almost no distance.
const stall_speed = 0.05

// With its bow this many radians off its route, a pilot waits only half as long for the next drop.
const off_course = 0.6

// However thrifty it is, a pilot waits only this many ticks after a drop when it's turned round,
// when it's blocked, and at the very most. Any more haste, and ruthless rivals often run out.
const turned_wait = race.ticks_per_second / 2
const blocked_wait = race.ticks_per_second
const longest_wait = 9 * race.ticks_per_second / 2

// A boat blocks the way if it's against the bow and slower than this.
const blocking_speed = 0.1

// How far to the side of such a boat a pilot steers.
const berth = 3.0

// A boat this many marks behind is close enough to foul.
const foul_range = race.marks_per_lap / 4

pub type Pilot { temper: Temper, level: Level, rng: random.Rng, progress_at_drop: Int? = none }

pub fn Pilot.new(temper: Temper, level: Level, rng: random.Rng) -> Pilot {
  Pilot { temper, level, rng }
}

// The same pilot, back at the start. Its timing goes on varying, so no two heats are alike.
pub fn Pilot.restarted(self) -> Pilot {
  claim result.temper == @temper and result.level == @level

  Pilot(@temper, @level, @rng)
}

// The side to release a drop from in this tick, if any.
pub fn Pilot.decide(edit self, seen: Film, boats: [Boat; race.boat_count], entry: Entry) -> Side? {
  claim if boats[entry].can_release() and boats[entry].since_drop >= longest_wait {
    result is not none
  }

  boat = boats[entry]
  if not boat.can_release() { return none }
  if not @rng.chance(alertness) and boat.since_drop < longest_wait { return none }

  blocker = boats.first_where(other => is_blocking(other.hull, boat.hull))
  target = blocker.map(other => way_round(other.hull))
    else route.aim(seen, boat.hull.position, @wishes(boats, boat))
  error = bearing(boat.hull, target)
  patience = if error.abs() > off_course { 0.5 } else { 1.0 }
  wait = wait_limit(is_turned: error.abs() > pi / 2.0, is_blocked: blocker is not none)
  if boat.since_drop < wait and not @is_due(boat, patience) { return none }
  @progress_at_drop = boat.progress
  if error < 0.0 { :left } else { :right }
}

table wait_limit(is_turned: Bool, is_blocked: Bool) -> Int {
  true  | _     => turned_wait
  false | true  => blocked_wait
  false | false => longest_wait
}

// A hull never blocks itself, since it isn't ahead of itself.
fn is_blocking(other: Hull, boat: Hull) -> Bool {
  apart = other.position - boat.position
  is_touching = apart.length() < 2.0 * hull.half_beam + 0.3
  is_ahead = apart.dot(boat.forward()) > 0.7 * apart.length()
  is_touching and is_ahead and other.velocity.length() < blocking_speed
}

// The point beside a hull, on the side that has more room.
fn way_round(blocker: Hull) -> Point {
  radius = basin.radius_at(blocker.position)
  beside = if radius > basin.middle_radius { radius - berth } else { radius + berth }
  basin.point_at(basin.distance_along(blocker.position), beside)
}

fn Pilot.wishes(self, boats: [Boat], boat: Boat) -> Wishes {
  chasers = boats.filter(other => is_chasing(other, boat))
  nearest = chasers.max_by(other => other.progress)
  Wishes {
    soap_cost: @temper.soap_cost,
    foul: nearest.map(other => (basin.radius_at(other.hull.position), @temper.spite)),
  }
}

fn is_chasing(chaser: Boat, leader: Boat) -> Bool {
  chaser.status is :racing and 0 < leader.progress - chaser.progress < foul_range
}

// Whether the boat has had all that it can expect from its last drop, if the rest are to last.
fn Pilot.is_due(self, boat: Boat, patience: F64) -> Bool {
  last = @progress_at_drop else return true
  share = F64(race.finish_mark - boat.progress) / F64(boat.drops_left) * @level.thrift
  F64(boat.progress - last) >= share * patience or boat.hull.velocity.length() < stall_speed
}

// How far to the right the hull has still to turn to face `target`, once its spin has died away.
fn bearing(boat: Hull, target: Point) -> F64 {
  facing = boat.settled_forward()
  toward = target - boat.position
  facing.cross(toward).atan2(facing.dot(toward))
}
