// One race between the player and three rivals.
import random
import ./film { Film, Look }
import ./hull { Side }
import ./pilot { Level, Pilot, Temper }
import ./race { Boat, Entry, Race }

pub const player: Entry = 0

// The rivals' boats are the entries after the player's. Their tempers and pilots are in that order.
const rival_count = race.boat_count - 1
const tempers: [Temper; rival_count] = [:hugger, :purist, :spoiler]

type Rival = Int where 0 <= it < rival_count

fn entry_of(rival: Rival) -> Entry { rival + 1 }

pub table name_of(entry: Entry) -> Str {
  0 => "You"
  1 => "Ruby"
  2 => "Moss"
  3 => "Gold"
}

pub type Heat {
  pub readonly race: Race,
  pub readonly look: Look,
  pilots: [Pilot; rival_count],
  // A key that found the dropper full. It falls in the next tick, whatever is pressed after it.
  falling: Side? = none,
  // The last key that found the dropper busy. It waits its turn, so that quick taps aren't lost.
  kept: Side? = none,
}
  // A racing rival that has drops never goes more than five seconds without using one.
  claim every entry in 1..race.boat_count {
    has_dropped_within(@race.boats[entry], 5 * race.ticks_per_second)
  }

// This asks nothing of a boat that's no longer racing, or has no drops.
spec fn has_dropped_within(boat: Boat, ticks: Int) -> Bool {
  if boat.status is :racing and boat.drops_left > 0 { boat.since_drop <= ticks }
}

// The seed draws the lanes, and varies the rivals' timing.
pub fn Heat.new(seed: Int, level: Level, look: Look = :full_color) -> Heat {
  claim every boat in result.race.boats {
    boat.drops_left == race.drops_per_boat and boat.status is :racing
  }

  var lanes: [Entry; race.boat_count] = [0, 1, 2, 3], rng = random.new(seed)
  rng.shuffle(edit lanes)
  pilots = [new_pilot(0, level, seed), new_pilot(1, level, seed), new_pilot(2, level, seed)]
  Heat { race: Race(lanes), look, pilots }
}

fn new_pilot(rival: Rival, level: Level, seed: Int) -> Pilot {
  Pilot(tempers[rival], level, random.stream(seed, entry_of(rival)))
}

// The heat that follows this one in a regatta, against the same rivals and on the same water.
pub fn Heat.next(self) -> Heat {
  claim identical(result.race, @race.next())
  claim every at in 0..3 { identical(result.pilots[at], @pilots[at].restarted()) }

  var pilots = copy @pilots
  for edit rival in pilots { rival = rival.restarted() }
  Heat { race: @race.next(), look: @look, pilots }
}

// What the screen shows of the water, and what the rivals steer by.
pub fn Heat.film(self) -> Film { Film(@race.surface).shown_in(@look) }

pub fn Heat.own_boat(self) -> Boat { @race.boats[player] }

pub spec fn Heat.has_key_waiting(self) -> Bool { @falling is not none or @kept is not none }

pub fn Heat.ask_for_drop(edit self, side: Side) {
  is_dropper_free = @own_boat().can_release() and @falling is none and @kept is none
  if is_dropper_free { @falling = side } else { @kept = side }
}

pub fn Heat.tick(edit self) {
  // Each rival's boat has one pilot, and the player's has none.
  claim Pilot.decide.calls.size == 3
  claim before Pilot.decide(_, _, _, entry) { entry == Pilot.decide.calls.size + 1 }

  // Each is shown the film and the boats that were on the screen.
  claim before Pilot.decide(_, seen, boats, _) {
    seen == Film((old self).race.surface).shown_in((old self).look)
      and identical(boats, (old self).race.boats)
  }

  // A drop falls only for the player's key, or for the choice of that boat's pilot.
  claim before Race.release(_, boat, side) {
    if boat == player {
      ((old self).falling else (old self).kept) == side
    } else {
      last Pilot.decide(entry: boat) returned some(chosen) and chosen == side
    }
  }

  claim Race.tick.calls.size == 1

  // Every pilot decides before any drop falls, so none sees another's move early.
  (seen, boats) = (@film(), @race.boats)
  for rival, edit pilot in @pilots {
    // A rival that has been asked can wait another tick, and the rest are as they were.
    invariant every other in 1..race.boat_count {
      if other <= rival {
        has_dropped_within(@race.boats[other], 5 * race.ticks_per_second - 1)
      } else {
        identical(@race.boats[other], boats[other])
      }
    }

    entry = entry_of(rival)
    if pilot.decide(seen, boats, entry) is some(side) { @race.release(entry, side) }
  }

  if @own_boat().can_release() and (@falling.take() else @kept.take()) is some(side) {
    @race.release(player, side)
  }

  @race.tick()
}

// Lets the rivals race on at once, until the last of them is finished or out.
pub fn Heat.run_to_end(edit self) {
  proved require @own_boat().status is not :racing  // One who never drops would never be out.
  claim @has_run_to_end_from(old self)

  while not @race.is_over() {
    // Each turn of the loop is one more tick of waiting.
    invariant identical(self, waited(old self, @race.ticks - old @race.ticks))

    @tick()
  }
}

// Whether this is how the heat `before` would have ended, if the player had waited for it.
pub spec fn Heat.has_run_to_end_from(self, before: Heat) -> Bool {
  @race.is_over() and identical(self, waited(before, @race.ticks - before.race.ticks))
}

// The heat after so many ticks of waiting. It stands still once it's over.
spec fn waited(heat: Heat, ticks: Int) -> Heat {
  if ticks <= 0 { return heat }
  before = waited(heat, ticks - 1)
  if before.race.is_over() { before } else { ticked(before) }
}

// This is only for the claims.
pub fn ticked(take heat: Heat) -> Heat {
  heat.tick()
  heat
}
