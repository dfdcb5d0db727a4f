// Where a rival steers, and when it drops. It's given the visible film and the boats, and never the
// water itself.
import math { pi }
import random
import ./basin { Point }
import ./film { Film }
import ./hull { Hull, Side }
import ./race { Boat, Entry }
import ./route { Wishes }

// What a rival wants from its route: clean water, or to foul the line of the boat behind it.
pub table Temper | soap_cost: F64 | spite: F64 {
  hugger         | 1.0            | 0.0
  purist         | 4.0            | 0.0
  spoiler        | 2.0            | 0.3
}

// A rival at a lower level is slower only because it hoards its drops. `thrift` is how many times
// farther it makes each one last than it would have to, to reach the finish.
pub table Level | thrift: F64 {
  gentle        | 2.6
  keen          | 1.8
  ruthless      | 1.25
}

pub type Pilot { temper: Temper, level: Level, rng: random.Rng, progress_at_drop: Int? = none }

pub fn Pilot.new(temper: Temper, level: Level, rng: random.Rng) -> Pilot {
  Pilot { temper, level, rng }
}

// The same pilot, back at the start. Its timing goes on varying, so no two heats are alike.
pub fn Pilot.restarted(self) -> Pilot {
  claim result.temper == @temper and result.level == @level

  Pilot(@temper, @level, @rng)
}

// The side to release a drop from in this tick, if any.
pub fn Pilot.decide(edit self, seen: Film, boats: [Boat; race.boat_count], entry: Entry) -> Side? {
  claim if boats[entry].can_release() and boats[entry].since_drop >= longest_wait {
    result is not none
  }

  boat = boats[entry]
  if not boat.can_release() or not @is_alert(boat) { return none }
  steering = @steer(seen, boats, boat)
  if not @is_drop_due(boat, steering) { return none }
  @progress_at_drop = boat.progress
  if steering.turn < 0.0 { :left } else { :right }
}

// ---- Where to steer

// `turn` is in radians to the right. If a boat blocks the way, it's the turn to go round that.
data Steering { turn: F64, is_blocked: Bool }

// A boat blocks the way if it touches this one, lies ahead of it, and is slower than this.
const blocking_speed = 0.1

// A shove leaves two hulls' middles just one beam apart, so this slack lets them count as touching
// still, while they drift a little between shoves.
const touching_distance = 2.0 * hull.half_beam + 0.3

// Ahead is within about 45 degrees of the bow, which has this cosine. A boat that's farther to the
// side is slid past.
const ahead_cosine = 0.7

// How far to the side of a blocking boat a pilot steers.
const berth = 3.0

// A boat this many marks behind is close enough to foul.
const foul_range = race.marks_per_lap / 4

fn Pilot.steer(self, seen: Film, boats: [Boat], boat: Boat) -> Steering {
  blocker = boats.first_where(other => is_blocking(other.hull, boat.hull))
  target = blocker.map(other => way_round(other.hull))
    else route.aim(seen, boat.hull.position, @wishes(boats, boat))
  Steering { turn: bearing(boat.hull, target), is_blocked: blocker is not none }
}

// A hull never blocks itself, since it isn't ahead of itself.
fn is_blocking(other: Hull, boat: Hull) -> Bool {
  apart = other.position - boat.position
  is_touching = apart.length() < touching_distance
  is_ahead = apart.dot(boat.forward()) > ahead_cosine * apart.length()
  is_touching and is_ahead and other.velocity.length() < blocking_speed
}

// The point beside a hull, on the side that has more room.
fn way_round(blocker: Hull) -> Point {
  radius = basin.radius_at(blocker.position)
  beside = if radius > basin.middle_radius { radius - berth } else { radius + berth }
  basin.point_at(basin.distance_along(blocker.position), beside)
}

fn Pilot.wishes(self, boats: [Boat], boat: Boat) -> Wishes {
  chasers = boats.filter(other => is_chasing(other, boat))
  nearest = chasers.max_by(other => other.progress)
  Wishes {
    soap_cost: @temper.soap_cost,
    foul: nearest.map(other => (basin.radius_at(other.hull.position), @temper.spite)),
  }
}

fn is_chasing(chaser: Boat, leader: Boat) -> Bool {
  chaser.status is :racing and 0 < leader.progress - chaser.progress < foul_range
}

// How far to the right the hull has still to turn to face `target`, once its spin has died away.
fn bearing(boat: Hull, target: Point) -> F64 {
  facing = boat.settled_forward()
  toward = target - boat.position
  facing.cross(toward).atan2(facing.dot(toward))
}

// ---- When to drop

// The chance that a pilot looks at the water in any one tick.
const alertness = 0.4

// A racing rival may never go more than five seconds without using a drop. No pilot waits longer
// than this, which is how Heat proves that rule, with half a second to spare.
const idle_limit = 5 * race.ticks_per_second
const longest_wait = idle_limit - race.ticks_per_second / 2

// Below this speed, waiting any longer for the next drop gains almost no distance.
const stall_speed = 0.05

// A bow that's more than this many radians from its route is off course, or turned round.
const off_course_turn = 0.6
const turned_round_turn = pi / 2.0

// The next drop is due once the boat has gone this share of the distance that each has to last, or
// has waited this many ticks. Any more haste, and ruthless rivals often run out.
table Patience       | share: F64 | ticks: Int {
  on_course          | 1.0        | longest_wait
  off_course         | 0.5        | longest_wait
  blocked            | 1.0        | race.ticks_per_second
  blocked_off_course | 0.5        | race.ticks_per_second
  turned_round       | 0.5        | race.ticks_per_second / 2
}

fn patience_for(steering: Steering) -> Patience {
  if steering.turn.abs() > turned_round_turn { return :turned_round }
  is_off_course = steering.turn.abs() > off_course_turn
  if steering.is_blocked {
    return if is_off_course { :blocked_off_course } else { :blocked }
  }

  if is_off_course { :off_course } else { :on_course }
}

// A pilot looks only now and then, unless its longest wait is up. The chance is drawn either way,
// since a seed's race depends on every draw.
fn Pilot.is_alert(edit self, boat: Boat) -> Bool {
  @rng.chance(alertness) or boat.since_drop >= longest_wait
}

fn Pilot.is_drop_due(self, boat: Boat, steering: Steering) -> Bool {
  last = @progress_at_drop else return true
  patience = patience_for(steering)
  marks_per_drop = F64(race.finish_mark - boat.progress) / F64(boat.drops_left) * @level.thrift
  F64(boat.progress - last) >= marks_per_drop * patience.share
    or boat.since_drop >= patience.ticks
    or boat.hull.velocity.length() < stall_speed
}
