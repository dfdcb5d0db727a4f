import colors
import extra/tui { Run }

fn lightness(paint: Paint) -> F64 { paint.dot(vec3(0.3, 0.59, 0.11)) }

test "a thicker film is always lighter" {
  look = each(Look.full_color, Look.color_256)
  for shade in 0..film.thickest {
    expect lightness(film_paint(shade, look)) < lightness(film_paint(shade + 1, look))
  }
}

test "each boat is painted where it is" {
  heat = Heat(1, :keen)
  for entry, boat in heat.race.boats {
    expect pixel(heat, heat.film(), boat.hull.position, 1.0) == boat_paints[entry]
  }
}

test "the water is painted in the shade that the rivals see" {
  var heat = Heat(1, :ruthless, each(Look.full_color, Look.color_256))
  for _ in 0..400 { heat.tick() }
  seen = heat.film()
  upper_straight = basin.centers.filter(point => point.y < 20.0 and 20.0 < point.x < 60.0)
  expect upper_straight.any(point => seen.shade_at(point) > 2)
  for point in upper_straight {
    expect water_paint(heat, seen, point) == film_paint(seen.shade_at(point), heat.look)
  }
}

// The red, green and blue of one of the 256 colors, as xterm shows them.
pub fn rgb_of(color: Color) -> (Int, Int, Int) {
  :numbered(number) = color else panic("{color} isn't one of the 256")
  (at, levels) = (Int(number) - 16, [0, 95, 135, 175, 215, 255])
  if at < 216 { return (levels[at / 36], levels[at / 6 % 6], levels[at % 6]) }
  grey = 8 + 10 * (at - 216)
  (grey, grey, grey)
}

// How a paint comes out with 256 colors, in Oklab, where equal distances look about equal.
fn shown_in_256(paint: Paint) -> Paint {
  var pane = tui.Pane.new(2, 1, 0)
  run = Run { text: "x", style: Style { color: color_of(paint) } }
  _ = pane.push(tui.format_runs([run], :ansi256).bytes)
  (red, green, blue) = rgb_of(pane.row(0)[0].style.color)
  (light, a, b) = colors.rgb(u8(red), u8(green), u8(blue)).to_oklab()
  vec3(light, a, b)
}

test "with 256 colors, every boat stands out on every shade, on both sides of its fold" {
  for entry, boat in Heat(1, :keen).race.boats {
    for shade in 0..=film.thickest {
      under = film_paint(shade, :color_256)
      for (across, least) in [(0.0, 0.15), (0.5, 0.1)] {
        point = boat.hull.position + boat.hull.rightward() * across
        painted = with_boat(under, boat, boat_paints[entry], point, 1.0)
        expect (shown_in_256(painted) - shown_in_256(under)).length() > least
      }
    }
  }
}

test "with 256 colors, a boat that has gone soggy still shows on every shade" {
  for entry, boat in Heat(1, :keen).race.boats {
    soggy = Boat { ..boat, status: :stranded }
    for shade in 0..=film.thickest {
      under = film_paint(shade, :color_256)
      painted = with_boat(under, soggy, boat_paints[entry], boat.hull.position, 1.0)
      expect (shown_in_256(painted) - shown_in_256(under)).length() > 0.05
    }
  }
}
