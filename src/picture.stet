// Paints the basin in color. Each character is two square pixels, one above the other.
import vectors { vec2, vec3 }
import extra/tui { Color, Frame, Style }
import ./basin { Point }
import ./current
import ./film { Film, Look }
import ./heat { Heat }
import ./hull { Hull }
import ./race { Boat, Entry }
import ./viewport { Viewport }
import ./water

// Red, green and blue, each from 0 to 255.
type Paint = vectors.Vec3<F64>

const table_top: Paint = vec3(18.0, 18.0, 22.0)
const enamel: Paint = vec3(150.0, 146.0, 136.0)
const island: Paint = vec3(58.0, 56.0, 54.0)
const brass: Paint = vec3(205.0, 160.0, 70.0)
const white: Paint = vec3(255.0, 255.0, 255.0)
const black: Paint = vec3(0.0, 0.0, 0.0)

// The film runs through these as it thickens. Each is lighter than the last, so that it can be read
// without telling the hues apart.
const film_paints: [Paint; 6] = [
  vec3(6.0, 28.0, 72.0),
  vec3(14.0, 78.0, 112.0),
  vec3(52.0, 104.0, 150.0),
  vec3(124.0, 108.0, 176.0),
  vec3(190.0, 126.0, 180.0),
  vec3(236.0, 184.0, 204.0),
]

// With 256 colors, the nearest to those would run some shades together. So each shade has its own
// paint there, which is exactly one of the 256, and is again lighter than the last.
const film_paints_256: [Paint; film.thickest + 1] = [
  vec3(0.0, 0.0, 95.0),
  vec3(0.0, 0.0, 135.0),
  vec3(0.0, 0.0, 175.0),
  vec3(0.0, 0.0, 215.0),
  vec3(0.0, 95.0, 175.0),
  vec3(0.0, 95.0, 215.0),
  vec3(95.0, 95.0, 215.0),
  vec3(135.0, 95.0, 215.0),
  vec3(175.0, 95.0, 215.0),
  vec3(175.0, 95.0, 255.0),
  vec3(175.0, 135.0, 215.0),
  vec3(215.0, 135.0, 215.0),
  vec3(215.0, 135.0, 255.0),
  vec3(255.0, 135.0, 255.0),
  vec3(215.0, 175.0, 255.0),
  vec3(255.0, 175.0, 215.0),
]

const boat_paints: [Paint; race.boat_count] = [
  white,
  vec3(255.0, 84.0, 60.0),
  vec3(96.0, 232.0, 96.0),
  vec3(255.0, 204.0, 32.0),
]

pub fn boat_color(entry: Entry) -> Color { color_of(boat_paints[entry]) }

pub fn film_color(shade: film.Shade, look: Look) -> Color { color_of(film_paint(shade, look)) }

pub fn draw(edit frame: Frame, heat: Heat) {
  view = Viewport(frame.columns, frame.rows)
  seen = heat.film()
  for row in 0..frame.rows {
    for column in 0..frame.columns {
      upper = color_of(pixel(heat, seen, view.point_at(column, 2 * row), view.pixel_size))
      lower = color_of(pixel(heat, seen, view.point_at(column, 2 * row + 1), view.pixel_size))
      if upper == lower {
        frame.put(column, row, " ", Style { background: lower })
      } else {
        frame.put(column, row, "▀", Style { color: upper, background: lower })
      }
    }
  }
}

fn pixel(heat: Heat, seen: Film, point: Point, size: F64) -> Paint {
  var paint = if basin.is_water(point) { water_paint(heat, seen, point) } else { land_paint(point) }
  if is_spout(point) { paint = brass }
  if heat.own_boat().status is :racing {
    paint = paint.mix(white, 0.55 * sight_cover(heat.own_boat().hull, point, size))
  }

  // The player's boat is painted last, so that it's never hidden.
  for entry, boat in reverse heat.race.boats {
    paint = with_boat(paint, boat, boat_paints[entry], point, size)
  }

  paint
}

fn land_paint(point: Point) -> Paint {
  radius = basin.radius_at(point)
  if radius < basin.inner_radius - 1.0 { return island }
  if radius > basin.outer_radius + 1.0 { table_top } else { enamel }
}

fn is_spout(point: Point) -> Bool {
  offset = point - current.tap
  1.0 < offset.x < 5.0 and offset.y.abs() < 1.0
}

fn water_paint(heat: Heat, seen: Film, point: Point) -> Paint {
  var paint = film_paint(seen.blended_shade_at(point), heat.look)

  // The drain, the ripple from the last drip, and the checkered line.
  from_drain = (point - current.drain).length()
  if from_drain <= current.mouth_radius {
    return if from_drain < 1.3 { black } else { brass * 0.6 }
  }

  age = F64(heat.race.surface.since_drip) / F64(water.drip_ticks)
  if age < 1.0 and ((point - current.tap).length() - 6.0 * age).abs() < 0.7 {
    paint = paint.mix(vec3(170.0, 220.0, 255.0), 0.7 * (1.0 - age))
  }

  if (basin.distance_along(point) - race.line_distance).abs() < 1.0 {
    is_light = (point.x.floor() + point.y.floor()).floor_mod(2.0) == 0.0
    paint = paint.mix(if is_light { white } else { black }, 0.25)
  }

  paint
}

fn film_paint(shade: film.Shade, look: Look) -> Paint {
  if look is :color_256 { return film_paints_256[shade] }

  step = film.thickest / (film_paints.size - 1)
  below = min(shade / step, film_paints.size - 2)
  film_paints[below].mix(film_paints[below + 1], F64(shade - below * step) / F64(step))
}

// How much of a pixel the dots ahead of the player's bow cover. They show where it's turning to.
fn sight_cover(boat: Hull, point: Point, size: F64) -> F64 {
  if (point - boat.position).length() > 11.0 or not basin.is_water(point) { return 0.0 }
  ahead = boat.settled_forward()
  var cover = 0.0
  for distance in [4.5, 6.5, 8.5] {
    off = (boat.position + ahead * distance - point).abs().max_abs_component()
    if off < max(size / 2.0, 0.3) { cover = 1.0 }
  }

  cover
}

// Paints a hull over `under`. Its edges are blended, so that it moves and turns smoothly.
fn with_boat(under: Paint, boat: Boat, paint: Paint, point: Point, size: F64) -> Paint {
  offset = point - boat.hull.position
  if offset.length() > hull.half_length + 2.0 * size { return under }
  along = offset.dot(boat.hull.forward())
  across = offset.dot(boat.hull.rightward())

  // It's widest behind its middle, so that the bow can be told from the stern.
  taper = min((hull.half_length + 0.5 - along) / 3.2, (hull.half_length + along) / 0.9)
  inside = min(min(taper, 1.0) * hull.half_beam - across.abs(), hull.half_length + along)
  cover = (inside / size * 1.6 + 0.5).clamp(0.0, 1.0)

  // One side of the fold is in shade, and a boat that's out of the race has gone soggy.
  lit = if across > 0.3 { paint * 0.82 } else { paint }
  under.mix(lit, if boat.status is :stranded { cover * 0.45 } else { cover })
}

fn color_of(paint: Paint) -> Color { :rgb(channel(paint.x), channel(paint.y), channel(paint.z)) }

fn channel(level: F64) -> u8 { u8(level.round().to_int_clamped(0, 255)) }
