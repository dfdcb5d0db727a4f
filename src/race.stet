// The rules of a race, which are the same for every boat, whoever steers it.
import ./basin { Point }
import ./hull { Hull, Side }
import ./water { Water }

pub const ticks_per_second = 20
pub const laps = 3
pub const boat_count = 4
pub const drops_per_boat = 120

// The dropper takes this long to fill again.
pub const refill_ticks = 5

// A boat is out of the race if it hasn't finished this long after its last drop.
pub const last_glide_ticks = 6 * ticks_per_second

// How far round the course the start and finish line is.
pub const line_distance = 10.0

// Each lane starts this much farther back than the longer one outside it.
const stagger = 0.7

// Progress is counted in marks, which divide the lap evenly.
pub const marks_per_lap = 10_000
pub const finish_mark = laps * marks_per_lap

pub type Entry = Int where 0 <= it < boat_count
pub type Place = Int where 0 <= it < boat_count  // The winner's is 0.
pub type Mark = Int where 0 <= it < marks_per_lap
pub type Status = racing | finished(tick: Size) | stranded

pub data Boat {
  hull: Hull,
  progress: Int,  // Marks past the line, over all laps. Going backward takes them off again.
  drops_left: Size = drops_per_boat,
  since_drop: Size = refill_ticks,
  status: Status = :racing,
}

pub type Race {
  pub readonly surface: Water,
  pub readonly boats: [Boat; boat_count],
  pub readonly ticks: Size = 0,
  pub readonly lanes: [Entry; boat_count],  // Where each boat started, counting from the island.
  pub readonly earlier_drops: Size = 0,     // How many fell in this water before the race.
}
  // Every drop that has fallen since the start was paid for by a boat.
  claim @surface.drops + @boats.sum(boat => boat.drops_left)
    == @earlier_drops + boat_count * drops_per_boat
  claim every boat in @boats { has_earned_status(boat) }
  // Nothing but a tick moves a boat, or changes how it stands in the race.
  claim every method except [tick] {
    every entry in 0..boat_count { is_unmoved((old @boats)[entry], @boats[entry]) }
  }

// How many drops the boats have paid for in this race.
pub spec fn Race.drops_spent(self) -> Int {
  boat_count * drops_per_boat - @boats.sum(boat => boat.drops_left)
}

spec fn is_unmoved(before: Boat, after: Boat) -> Bool {
  identical(after.hull, before.hull)
    and after.progress == before.progress
    and after.status == before.status
}

// The claims spell out the laps and the times, so that a slip in a constant can't change them too.
spec fn has_earned_status(boat: Boat) -> Bool {
  has_three_laps = boat.progress >= 3 * marks_per_lap
  has_glided_out = boat.drops_left == 0 and boat.since_drop >= 6 * ticks_per_second
  match boat.status {
    :racing => not has_three_laps and not has_glided_out
    :finished(_) => has_three_laps
    :stranded => has_glided_out and not has_three_laps
  }
}

// `lanes` gives each boat's place on the line, counting from the island.
pub fn Race.new(lanes: [Entry; boat_count]) -> Race {
  claim every boat in result.boats { boat.drops_left == drops_per_boat and boat.status is :racing }

  lined_up(lanes, Water.new())
}

// The race that follows this one in a regatta.
pub fn Race.next(self) -> Race {
  claim identical(result.surface, @surface) and result.ticks == 0
  claim every boat in result.boats { boat.drops_left == drops_per_boat and boat.status is :racing }

  // Every boat starts one lane farther out, and the outermost takes the innermost.
  claim every entry in 0..boat_count {
    result.lanes[entry] == (if @lanes[entry] == 3 { 0 } else { @lanes[entry] + 1 })
      and identical(result.boats[entry], on_line(result.lanes[entry]))
  }

  var lanes = copy @lanes
  for edit lane in lanes { lane = (lane + 1) % boat_count }
  lined_up(lanes, copy @surface)
}

fn lined_up(lanes: [Entry; boat_count], take surface: Water) -> Race {
  boats = [on_line(lanes[0]), on_line(lanes[1]), on_line(lanes[2]), on_line(lanes[3])]
  Race { earlier_drops: surface.drops, surface, boats, lanes }
}

fn on_line(lane: Entry) -> Boat {
  radius = basin.middle_radius + 3.2 * (F64(lane) - 1.5)
  setback = hull.half_length + stagger * F64(boat_count - 1 - lane)
  position = basin.point_at(line_distance - setback, radius)
  Boat { hull: Hull { position }, progress: progress_at(0, mark_at(position)) }
}

pub fn Boat.can_release(self) -> Bool {
  // The dropper takes a quarter of a second to fill.
  claim result == (@status is :racing and @drops_left > 0 and 4 * @since_drop >= ticks_per_second)

  @status is :racing and @drops_left > 0 and @since_drop >= refill_ticks
}

// The lap that the boat is on, counting from 1.
pub fn Boat.lap(self) -> Int { (@progress / marks_per_lap + 1).clamp(1, laps) }

// Lets a drop fall from one side of a boat's stern, if it can.
pub fn Race.release(edit self, entry: Entry, side: Side) {
  claim every other in 0..boat_count {
    @boats[other].drops_left
      == (old @boats)[other].drops_left
        - if other == entry and (old @boats)[entry].can_release() { 1 } else { 0 }
  }

  // One boat's drop doesn't count as another's, in refilling or in how long that has gone without.
  claim every other in 0..boat_count {
    other == entry or identical(@boats[other], (old @boats)[other])
  }

  // The drop acts only through the water: it lands at the stern, on the chosen side.
  claim if (old @boats)[entry].can_release() {
    @surface.is_after_drop(old @surface, (old @boats)[entry].hull.stern(side))
      and @boats[entry].since_drop == 0
  } else {
    identical(self, old self)
  }

  if not @boats[entry].can_release() { return }
  @surface.add_drop(@boats[entry].hull.stern(side))
  @boats[entry].drops_left -= 1
  @boats[entry].since_drop = 0
}

pub fn Race.tick(edit self) {
  claim every entry in 0..boat_count { @boats[entry].drops_left == (old @boats)[entry].drops_left }
  claim @ticks == old @ticks + 1 and Water.tick.calls.size == 1

  // Whatever a boat's place or status, all that moves it is the water's pull, and then shoves.
  claim if pulled(hulls_of(old @boats), @surface) returns hulls {
    identical(hulls_of(@boats), shoved(hulls))
  }

  claim every entry in 0..boat_count { is_judged((old @boats)[entry], @boats[entry], @ticks) }

  @ticks += 1
  @surface.tick()
  sail_each(edit @boats, @surface)
  jostle_each_pair(edit @boats)
  for edit boat in @boats { boat.judge(@ticks) }
}

fn sail_each(edit boats: [Boat; boat_count], surface: Water) {
  claim every entry in 0..boat_count {
    identical(boats[entry], Boat {
      ..(old boats)[entry],
      hull: sailed((old boats)[entry].hull, surface),
    })
  }

  for edit boat in boats { boat.hull.sail(boat.hull.pull(surface)) }
}

fn jostle_each_pair(edit boats: [Boat; boat_count]) {
  claim identical(hulls_of(boats), shoved(hulls_of(old boats)))
  claim every entry in 0..boat_count {
    identical(boats[entry], Boat { ..(old boats)[entry], hull: boats[entry].hull })
  }

  for second in 1..boat_count {
    for first in 0..second {
      boats.edit_two(first, second, (a, b) => hull.jostle(edit a.hull, edit b.hull))
    }
  }
}

// The next four functions are only for the claims. Keep them apart from the code that they judge.
fn hulls_of(boats: [Boat; boat_count]) -> [Hull; boat_count] {
  [boats[0].hull, boats[1].hull, boats[2].hull, boats[3].hull]
}

fn pulled(hulls: [Hull; boat_count], surface: Water) -> [Hull; boat_count] {
  [
    sailed(hulls[0], surface),
    sailed(hulls[1], surface),
    sailed(hulls[2], surface),
    sailed(hulls[3], surface),
  ]
}

fn sailed(take boat: Hull, surface: Water) -> Hull {
  boat.sail(boat.pull(surface))
  boat
}

fn shoved(take hulls: [Hull; boat_count]) -> [Hull; boat_count] {
  hull.jostle(edit hulls[0], edit hulls[1])
  hull.jostle(edit hulls[0], edit hulls[2])
  hull.jostle(edit hulls[1], edit hulls[2])
  hull.jostle(edit hulls[0], edit hulls[3])
  hull.jostle(edit hulls[1], edit hulls[3])
  hull.jostle(edit hulls[2], edit hulls[3])
  hulls
}

// A racing boat's progress follows its hull, and it's timed in the tick that it finishes. A result
// never changes.
spec fn is_judged(before: Boat, after: Boat, now: Int) -> Bool {
  if before.status is not :racing {
    return after.status == before.status and after.progress == before.progress
  }

  after.since_drop == before.since_drop + 1
    and after.progress.floor_mod(marks_per_lap) == mark_at(after.hull.position)
    and (after.progress - before.progress).abs() <= marks_per_lap / 2
    and if after.status is :finished(tick) { tick == now }
}

// Brings a boat's progress and status up to date after it has moved.
fn Boat.judge(edit self, now: Size) {
  if @status is not :racing { return }
  @since_drop += 1
  @progress = progress_at(@progress, mark_at(@hull.position))
  if @progress >= finish_mark {
    @status = :finished(now)
  } else if @drops_left == 0 and @since_drop >= last_glide_ticks {
    @status = :stranded
  }
}

fn mark_at(point: Point) -> Mark {
  lap_fraction = (basin.distance_along(point) - line_distance) / basin.lap_length
  mark = (lap_fraction * F64(marks_per_lap)).floor().to_int() else panic("a boat is nowhere")
  mark.floor_mod(marks_per_lap)
}

// The progress of a boat that has moved to `mark`, by the shorter way round.
fn progress_at(before: Int, mark: Mark) -> Int {
  claim result.floor_mod(marks_per_lap) == mark
  claim (result - before).abs() <= marks_per_lap / 2

  before + (mark - before + marks_per_lap / 2).floor_mod(marks_per_lap) - marks_per_lap / 2
}

pub fn Race.is_over(self) -> Bool { @boats.all(boat => boat.status is not :racing) }

// Whether a boat's place is settled. One that's out may still be passed, until the race is over.
pub fn Race.has_place(self, entry: Entry) -> Bool {
  @boats[entry].status is :finished(_) or @is_over()
}

// The boats from first to last: the finishers by their time, and then the rest by how far they got.
pub fn Race.standings(self) -> List<Entry> {
  claim result.size == boat_count and every entry in 0..boat_count { result.has(entry) }
  claim every later in 0..boat_count {
    every earlier in 0..later { not beats(@boats[result[later]], @boats[result[earlier]]) }
  }

  var entries = List<Entry>()
  for entry in 0..boat_count { entries.push(entry) }
  entries.sorted_by(entry => rank(@boats[entry]))
}

pub fn Race.place_of(self, entry: Entry) -> Place {
  claim @standings()[result] == entry

  @standings().find(entry) else panic("a boat has no place")
}

spec fn beats(a: Boat, b: Boat) -> Bool {
  match (a.status, b.status) {
    (:finished(a_tick), :finished(b_tick)) =>
      a_tick < b_tick or (a_tick == b_tick and a.progress > b.progress)
    (:finished(_), _) => true
    (_, :finished(_)) => false
    else => a.progress > b.progress
  }
}

// Of two boats that finish in the same tick, the one that's farther past the line is ahead.
fn rank(boat: Boat) -> (Int, Int) {
  (if boat.status is :finished(tick) { tick } else { Int.max_value() }, -boat.progress)
}
