// The screen and the rivals see the same film.
import colors { ColorSupport }
import vectors { vec2 }
import extra/tui
import ./heat { Heat, heat_of, pilot_of }
import ./hull { Hull, Side }
import ./picture
import ./pilot { Pilot }
import ./race { Boat, Entry }
import ./sketch
import ./view

// The least soap in a cell that has this shade.
fn soap_for(shade: Shade) -> Size {
  var soap = 0
  while shade_of(soap) < shade { soap += 1 }
  soap
}

// A heat on water that's clean but for a patch of one shade, just ahead of the player.
pub fn with_patch(shade: Shade, look: Look) -> Heat {
  soap = basin.centers.map(point => {
    is_in_patch = 38.0 < point.x < 41.0 and 25.0 < point.y < 33.0
    if is_in_patch { soap_for(shade) } else { 0 }
  })

  heat_of(race.race_on(water.water_of(soap), vec2(35.5, 28.5)), look)
}

fn next_drop(take rival: Pilot, seen: Film, boats: [Boat; race.boat_count], entry: Entry) -> Side {
  loop {
    if rival.decide(seen, boats, entry) is some(side) { return side }
  }
}

// The side of each rival's next drop, from many places and headings on the way to the patch.
fn choices(heat: Heat) -> List<Side> {
  var sides = List<Side>(), boats = copy heat.race.boats
  seen = heat.film()
  for entry in 1..race.boat_count {
    rival = pilot_of(heat, entry)
    for at in 0..400 {
      position = vec2(24.0 + 2.0 * F64(at % 5), 27.0 + F64(at / 5 % 8))
      boats[entry].hull = Hull { position, heading: F64(at / 40 - 5) / 10.0 }
      sides.push(next_drop(rival, seen, boats, entry))
    }
  }

  sides
}

fn drawn(heat: Heat) -> List<List<tui.Run>> {
  var frame = tui.Frame.new((80, 21))
  if heat.look is :plain { sketch.draw(edit frame, heat) } else { picture.draw(edit frame, heat) }
  frame.runs()
}

test "in plain characters, patches of shades 8 and 11 are alike to the player and the rivals" {
  set_time_limit(120s)
  (thinner, thicker) = (with_patch(8, :plain), with_patch(11, :plain))
  expect choices(thinner) == choices(thicker)
  expect choices(thinner) != choices(with_patch(0, :plain))
  expect drawn(thinner) == drawn(thicker)
  expect drawn(thinner).any(runs => runs.any(run => run.text.contains("▒▒▒")))
}

test "in color, patches of shades 8 and 11 differ to the player and the rivals" {
  set_time_limit(120s)
  look = each(Look.full_color, Look.color_256)
  expect choices(with_patch(8, look)) != choices(with_patch(11, look))
  expect drawn(with_patch(8, look)) != drawn(with_patch(11, look))
}

test "on any terminal, two shades are alike to the rivals just when they're drawn alike" {
  set_time_limit(120s)
  palette = each(ColorSupport.all)
  heats = List.filled_by(16, shade => with_patch(shade, view.look_for(palette)))

  // This is what reaches the terminal, once each color has become the nearest that it has.
  sent = heats.map(heat => drawn(heat).map(runs => tui.format_runs(runs, palette)))
  for thicker in 0..16 {
    for thinner in 0..thicker {
      is_alike_to_rivals = heats[thinner].film() == heats[thicker].film()
      expect is_alike_to_rivals == (sent[thinner] == sent[thicker])
    }
  }
}
