import colors
import extra/tui { Run }
import ./app { App }
import ./harness { game_of }

fn lightness(paint: Paint) -> F64 { paint.dot(vec3(0.3, 0.59, 0.11)) }

test "a thicker film is always lighter" {
  look = each(Look.full_color, Look.color_256)
  for shade in 0..film.thickest {
    expect lightness(film_paint(shade, look)) < lightness(film_paint(shade + 1, look))
  }
}

test "each boat is painted where it is" {
  heat = Heat(1, :keen)
  for entry, boat in heat.race.boats {
    expect pixel(heat, heat.film(), boat.hull.position, 1.0) == boat_paints[entry]
  }
}

test "the water is painted in the shade that the rivals see" {
  var heat = Heat(1, :ruthless, each(Look.full_color, Look.color_256))
  for _ in 0..400 { heat.tick() }
  seen = heat.film()
  upper_straight = basin.centers.filter(point => point.y < 20.0 and 20.0 < point.x < 60.0)
  expect upper_straight.any(point => seen.shade_at(point) > 2)
  for point in upper_straight {
    expect water_paint(heat, seen, point) == film_paint(seen.shade_at(point), heat.look)
  }
}

// The red, green and blue of one of the 256 colors, as xterm shows them.
pub fn rgb_of(color: Color) -> (Int, Int, Int) {
  :numbered(number) = color else panic("{color} isn't one of the 256")
  (at, levels) = (Int(number) - 16, [0, 95, 135, 175, 215, 255])
  if at < 216 { return (levels[at / 36], levels[at / 6 % 6], levels[at % 6]) }
  grey = 8 + 10 * (at - 216)
  (grey, grey, grey)
}

// How a paint comes out with 256 colors, in Oklab, where equal distances look about equal.
fn shown_in_256(paint: Paint) -> Paint {
  var pane = tui.Pane.new(2, 1, 0)
  run = Run { text: "x", style: Style { color: color_of(paint) } }
  _ = pane.push(tui.format_runs([run], :ansi256).bytes)
  (red, green, blue) = rgb_of(pane.row(0)[0].style.color)
  (light, a, b) = colors.rgb(u8(red), u8(green), u8(blue)).to_oklab()
  vec3(light, a, b)
}

test "with 256 colors, every boat stands out on every shade, on both sides of its fold" {
  for entry, boat in Heat(1, :keen).race.boats {
    for shade in 0..=film.thickest {
      under = film_paint(shade, :color_256)
      for (across, least) in [(0.0, 0.15), (0.5, 0.1)] {
        point = boat.hull.position + boat.hull.rightward() * across
        painted = with_boat(under, boat, boat_paints[entry], point, 1.0)
        expect (shown_in_256(painted) - shown_in_256(under)).length() > least
      }
    }
  }
}

test "with 256 colors, a boat that has gone soggy still shows on every shade" {
  for entry, boat in Heat(1, :keen).race.boats {
    soggy = Boat { ..boat, status: :stranded }
    for shade in 0..=film.thickest {
      under = film_paint(shade, :color_256)
      painted = with_boat(under, soggy, boat_paints[entry], boat.hull.position, 1.0)
      expect (shown_in_256(painted) - shown_in_256(under)).length() > 0.05
    }
  }
}

// Whether a boat, the dots ahead of it, the tap, the drain or the line may be drawn over a point.
pub fn may_be_covered(app: App, point: Point) -> Bool {
  app.heat.race.boats.any(boat => (boat.hull.position - point).length() < 4.5)
    or (app.heat.own_boat().hull.position - point).length() < 10.0
    or (current.tap - point).length() < 7.0
    or (current.drain - point).length() <= current.mouth_radius
    or (basin.distance_along(point) - race.line_distance).abs() < 1.0
}

// The color of each pixel, row by row. Each character holds an upper pixel and a lower one.
pub fn pixels_of(frame: Frame) -> List<List<tui.Color>> {
  var pixels = List<List<tui.Color>>()
  for runs in frame.runs() {
    var upper = List<tui.Color>(), lower = List<tui.Color>()
    for run in runs {
      for mark in run.text.chars {
        upper.push(if mark == '▀' { run.style.color } else { run.style.background })
        lower.push(run.style.background)
      }
    }

    pixels.push(upper)
    pixels.push(lower)
  }

  pixels
}

test "a screen of 80 by 24 shows each open cell in its own color for the shade that rivals see" {
  set_time_limit(120s)
  expect Set.of(List.filled_by(16, shade => film_color(shade, :full_color))).size == 16

  var game = game_of(App(1))
  game.app.obey(:confirm)
  for _ in 0..900 { game.app.tick() }

  pixels = pixels_of(game.frame())
  seen = Film(game.app.heat.race.surface)
  open = basin.centers.filter(point => not may_be_covered(game.app, point))
  expect open.size > basin.cell_count * 2 / 3 and open.count(point => seen.shade_at(point) > 2) > 50
  for point in open {
    // The basin starts below the top line and one pixel of margin.
    color = pixels[point.y.to_int_clamped() + 3][point.x.to_int_clamped()]
    expect color == film_color(seen.shade_at(point), :full_color)
  }
}
