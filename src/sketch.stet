// Draws the basin in characters alone, for a terminal with too few colors to show the film.
import math { tau }
import extra/tui { Frame, Style }
import ./basin { Point }
import ./current
import ./film { Film, Shade }
import ./heat { Heat, name_of, player }
import ./hull { Hull }
import ./race
import ./viewport { Viewport }

// Clockwise from pointing right, as headings are.
const arrows: [Str; 8] = ["→", "↘", "↓", "↙", "←", "↖", "↑", "↗"]

pub table film_mark(shade: Shade) -> Str {
  0       => " "
  1..=2   => "."
  3..=4   => ":"
  5..=7   => "░"
  8..=11  => "▒"
  12..=15 => "▓"
}

// Visible soap never looks like clean water.
claim every shade: Shade { (film_mark(shade) == film_mark(0)) == (shade == 0) }

// A rival knows which mark a cell has, and no more.
claim every a: Shade, b: Shade {
  (film_mark(a) == film_mark(b)) == (film.shown_shade(:plain, a) == film.shown_shade(:plain, b))
}

claim every shade: Shade {
  film_mark(film.shown_shade(:plain, shade)) == film_mark(shade)
}

pub fn draw(edit frame: Frame, heat: Heat) {
  view = Viewport(frame.columns, frame.rows)
  seen = heat.film()
  for row in 0..frame.rows {
    for column in 0..frame.columns {
      point = view.point_at(column, 2 * row).mix(view.point_at(column, 2 * row + 1), 0.5)
      frame.put(column, row, mark_at(seen, point, view.pixel_size), Style {})
    }
  }

  put_at(edit frame, view, current.tap, "T", Style { bold: true })
  put_at(edit frame, view, current.drain, "O", Style { bold: true })

  // A boat is its initial, with an arrow for its bow. The player's is drawn last, and stands out.
  for entry, boat in reverse heat.race.boats {
    style = Style { bold: true, reverse: entry == player }
    bow = boat.hull.position + boat.hull.forward() * (2.0 * view.pixel_size)
    put_at(edit frame, view, boat.hull.position, name_of(entry).first_bytes(1), style)
    put_at(edit frame, view, bow, arrow(boat.hull), style)
  }
}

fn mark_at(seen: Film, point: Point, size: F64) -> Str {
  if not basin.is_water(point) {
    return if (point - basin.afloat(point, 0.0)).length() <= 2.0 * size { "#" } else { " " }
  }

  past_line = basin.distance_along(point) - race.line_distance
  if 0.0 <= past_line < size { "|" } else { film_mark(seen.blended_shade_at(point)) }
}

fn put_at(edit frame: Frame, view: Viewport, point: Point, text: Str, style: Style) {
  (column, row) = view.character_at(point)
  frame.put(column, row, text, style)
}

fn arrow(boat: Hull) -> Str {
  eighths = (boat.heading / tau * 8.0).round().to_int() else panic("a boat has no heading")
  arrows[eighths.floor_mod(8)]
}

test "an arrow points the way that the bow does" {
  position = basin.point_at(0.0, 12.0)
  expect [0.1, -0.8, -1.5, 3.0, 7.0].map(heading => arrow(Hull { position, heading })).join("")
    == "→↗↑←↘"
}
