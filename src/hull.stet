// A paper boat's hull, and how the water moves it. Speeds are per tick.
import vectors { vec2 }
import ./basin { Point }
import ./water { Water }

pub type Side = left | right

pub const half_length = 2.5
pub const half_beam = 1.3

// The water pulls on four points of the hull, which are this far along and across from its middle.
const corner_along = 2.0
const corner_across = 1.0

// What one unit of pull adds to the speed ahead, the speed sideways and the spin.
const thrust = 9.0e-6 / F64(basin.whole_share)
const slip = 0.5e-6 / F64(basin.whole_share)
const twist = 8.5e-6 / F64(basin.whole_share)

// What's left of each after a tick. The keel stops a slide far sooner than a glide.
const glide = 0.98
const slide = 0.8
const whirl = 0.75

// What's left of the speed after a tick of scraping along a wall, and how fast that turns the bow.
const scrape = 0.9
const glance = 0.12

pub data Hull {
  position: Point,
  heading: F64 = 0.0,  // In radians, clockwise on the screen from pointing right.
  velocity: Point = vec2(0.0, 0.0),
  spin: F64 = 0.0,
}

// The sum of the water's pulls on a hull. `turn` is to the right.
pub data Pull { ahead: Int, rightward: Int, turn: Int }

pub fn Hull.forward(self) -> Point { vec2(@heading.cos(), @heading.sin()) }

pub fn Hull.rightward(self) -> Point { @forward().perpendicular() }

// The way that the bow will point once the spin has died away.
pub fn Hull.settled_forward(self) -> Point {
  Hull { ..self, heading: @heading + @spin * whirl / (1.0 - whirl) }.forward()
}

pub fn Hull.bow(self, side: Side) -> Point { @corner(corner_along, side) }

pub fn Hull.stern(self, side: Side) -> Point { @corner(-corner_along, side) }

fn Hull.corner(self, along: F64, side: Side) -> Point {
  across = if side is :right { corner_across } else { -corner_across }
  @position + @forward() * along + @rightward() * across
}

// The water pulls each corner outward, so only the differences between them move the boat. The
// hull is pointed at both ends, so soap on the left of the stern swings the stern to the right, and
// the bow to the left.
pub fn Hull.pull(self, surface: Water) -> Pull {
  claim if surface.is_even() { result == Pull { ahead: 0, rightward: 0, turn: 0 } }
  claim if @is_on_even_patch(surface) { result == Pull { ahead: 0, rightward: 0, turn: 0 } }
  claim result.ahead == @pull_ahead(surface)

  bow_left = water.tension(surface.thickness_at(@bow(:left)))
  bow_right = water.tension(surface.thickness_at(@bow(:right)))
  stern_left = water.tension(surface.thickness_at(@stern(:left)))
  stern_right = water.tension(surface.thickness_at(@stern(:right)))
  Pull {
    ahead: (bow_left + bow_right) - (stern_left + stern_right),
    rightward: (bow_right + stern_right) - (bow_left + stern_left),
    turn: (bow_right - bow_left) - (stern_right - stern_left),
  }
}

// Whether the film is the same at each corner of the hull, whatever it's like elsewhere.
spec fn Hull.is_on_even_patch(self, surface: Water) -> Bool {
  surface.tension_at(@bow(:left))
    == surface.tension_at(@bow(:right))
    == surface.tension_at(@stern(:left))
    == surface.tension_at(@stern(:right))
}

spec fn Hull.pull_ahead(self, surface: Water) -> Int {
  surface.tension_at(@bow(:left))
    + surface.tension_at(@bow(:right))
    - surface.tension_at(@stern(:left))
    - surface.tension_at(@stern(:right))
}

// The same drop adds no more to the pull ahead on soapier water. `cleaner` and `soapier` are each
// the water before the drop and after it.
pub proof fn drop_pushes_less_on_soap(
  boat: Hull,
  side: Side,
  cleaner: (Water, Water),
  soapier: (Water, Water),
) {
  require cleaner.0.is_as_clean_as(soapier.0)
  require cleaner.1.is_after_drop(cleaner.0, boat.stern(side))
  require soapier.1.is_after_drop(soapier.0, boat.stern(side))

  // None of the drop lands under the bow. A test tries that all over the basin.
  require every bow_side: Side {
    water.splash(boat.stern(side), basin.shares_of(boat.bow(bow_side))) == 0
  }

  claim boat.pull_ahead(soapier.1) - boat.pull_ahead(soapier.0)
    <= boat.pull_ahead(cleaner.1) - boat.pull_ahead(cleaner.0)

  water.drop_takes_less_from_soap(boat.stern(side), boat.bow(:left), cleaner, soapier)
  water.drop_takes_less_from_soap(boat.stern(side), boat.bow(:right), cleaner, soapier)
  water.drop_takes_less_from_soap(boat.stern(side), boat.stern(:left), cleaner, soapier)
  water.drop_takes_less_from_soap(boat.stern(side), boat.stern(:right), cleaner, soapier)
}

// Moves the hull for one tick.
pub fn Hull.sail(edit self, pull: Pull) {
  // That the step is short is only tested, since the prover can't bound a sine or a cosine.
  claim last Hull.move_by(_, step) returned _
    and if basin.is_water(old @position) and basin.is_short(step) { basin.is_water(@position) }

  ahead = @velocity.dot(@forward()) * glide + F64(pull.ahead) * thrust
  sideways = @velocity.dot(@rightward()) * slide + F64(pull.rightward) * slip
  @spin = @spin * whirl + F64(pull.turn) * twist
  @heading += @spin
  @velocity = @forward() * ahead + @rightward() * sideways
  @move_by(@velocity)
}

// A wall stops the part of the move that goes into it, and turns the bow along itself, so that no
// boat is stuck facing one.
fn Hull.move_by(edit self, step: Point) {
  claim if basin.is_water(old @position) and basin.is_short(step) { basin.is_water(@position) } by {
    basin.short_step_stays_near(old @position, step)
  }

  wanted = @position + step
  @position = basin.afloat(wanted, half_beam)
  into_wall = (wanted - @position).normalize() else return
  @velocity = (@velocity - into_wall * max(@velocity.dot(into_wall), 0.0)) * scrape
  if @forward().dot(into_wall) > 0.0 {
    // A boat that hits nearly head on is turned the way that the race goes.
    escape = @forward() + basin.course_direction(@position) * 0.6
    @heading += if into_wall.cross(escape) > 0.0 { glance } else { -glance }
  }
}

// Pushes two hulls apart if they overlap. Paper doesn't bounce, so neither gains any speed.
pub fn jostle(edit a: Hull, edit b: Hull) {
  claim if basin.is_water(old a.position)
      and basin.is_water(old b.position)
      and (old b.position - old a.position).length() >= 0.1 {
    basin.is_water(a.position) and basin.is_water(b.position)
  }

  apart = b.position - a.position
  overlap = 2.0 * half_beam - apart.length()
  if overlap <= 0.0 { return }
  shove = (apart.normalize() else a.rightward()) * (overlap / 2.0)
  a.move_by(-shove)
  b.move_by(shove)
}
