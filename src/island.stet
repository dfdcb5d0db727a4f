// The calls that are written on the island, in a countdown and while the player races.
import ./app { App }
import ./basin
import ./film { Film, Shade }
import ./hull { Hull }
import ./race { Boat }

// From this shade on, the water has lost about two thirds of the tension that soap can take.
const thick_soap: Shade = 10

// How many cells ahead of the boat's middle thick soap is looked for, which is just past the bow.
const lookahead = 4.0

// A new lap is called for this many marks after the line.
const lap_call_marks = race.marks_per_lap / 8

// A boat faces the wrong way below this cosine, which is about 107 degrees off the course. That
// leaves room to steer straight across the basin.
const wrong_way_cosine = -0.3

// What the player most needs to be told now, if anything.
pub fn call(app: App) -> Text? {
  if app.is_asking() { return none }
  if app.phase is :countdown(left) { return "Ready... {left.ceil_div(race.ticks_per_second)}" }
  if app.phase is not :racing { return none }

  boat = app.heat.own_boat()
  if app.heat.race.ticks < race.ticks_per_second { return "Go!" }
  if boat.drops_left == 0 { return "No drops left. Glide!" }
  if wrong_way(boat.hull) is some(warning) { return warning }

  // This goes by the exact shade, so that it comes at the same soap on every terminal.
  ahead = boat.hull.position + boat.hull.forward() * lookahead
  if Film(app.heat.race.surface).shade_at(ahead) >= thick_soap {
    return "Thick soap. Find cleaner water"
  }

  new_lap(boat)
}

// Tells a boat that faces back along the course which turn is the shorter.
fn wrong_way(boat: Hull) -> Text? {
  course = basin.course_direction(boat.position)
  if boat.forward().dot(course) >= wrong_way_cosine { return none }

  // Dead astern is left, whichever way the sine of the heading was rounded.
  is_right_shorter = boat.rightward().dot(course) > 1e-9
  if is_right_shorter { "Wrong way! Turn right: → or D" } else { "Wrong way! Turn left: ← or A" }
}

fn new_lap(boat: Boat) -> Text? {
  is_lap_new = boat.lap() > 1 and boat.progress % race.marks_per_lap < lap_call_marks
  if not is_lap_new { return none }
  if boat.lap() == race.laps { "Last lap" } else { "Lap {boat.lap()}" }
}
