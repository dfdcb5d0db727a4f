import vectors { vec2 }
import ./app { App }
import ./harness { game_of }
import ./picture { may_be_covered }

test "without colors, the boats and the film can still be seen" {
  var game = game_of(App(1, :plain))
  start = game.play("\r")
  for boat in ["Y →", "R →", "M →", "G →"] { expect start.contains(boat) }

  for _ in 0..300 { game.app.tick() }
  basin_rows = game.screen().lines()[1..22].join("\n")
  expect basin_rows.count("░") > 20 and not basin_rows.contains("▀")
}

test "without colors, the marks follow the shades that rivals see" {
  set_time_limit(120s)
  var game = game_of(App(1, :plain))
  game.app.obey(:confirm)
  for _ in 0..900 { game.app.tick() }

  (rows, seen) = (game.screen().lines().map(line => line.char_list()), game.app.heat.film())
  var marks = Set<Text>()
  for upper in basin.centers {
    (column, y, lower) =
      (upper.x.to_int_clamped(), upper.y.to_int_clamped(), upper + vec2(0.0, 1.0))
    if y % 2 == 0 or not basin.is_water(lower) or may_be_covered(game.app, upper) { continue }

    // A character stands for two cells.
    mark = film_mark((seen.shade_at(upper) + seen.shade_at(lower) + 1) / 2)
    expect "{rows[(y + 3) / 2].get(column) else ' '}" == mark
    marks.add(mark)
  }

  expect marks.size >= 4
}
