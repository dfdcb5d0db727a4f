import random
import ./app { stranded }
import ./basin
import ./current
import ./film { Film }
import ./harness { game_of, left, page_down, page_up, right }
import ./heat
import ./pilot { Pilot }

test "the title explains the keys, and lets the level be chosen" {
  var game = game_of(App(1))
  expect game.screen().contains("drop on the left") and game.screen().contains("[1 gentle]")
  expect game.play("2").contains("[2 keen]") and game.play("1").contains("[1 gentle]")
  expect game.play("3").contains("[3 ruthless]")
  expect not game.play("\r").contains("Regatta")
}

test "on a short screen, Page Down shows the rest of the title" {
  var game = game_of(App(1), (80, 12))
  expect not game.screen().contains("Enter race")
  expect game.play(page_down).contains("Enter race")
}

test "at 40 by 12, the title says that there's more, and its pages name every key" {
  var game = game_of(App(1), (40, 12)), first = game.screen()
  expect first.contains("Page Down shows more")

  pages = game.pages()
  words = pages.join(" ").words().list().join(" ")
  for phrase in [
    "← or A drop on the left: push on and turn left",
    "→ or D drop on the right: push on and turn right",
    "Rivals: [1 gentle] 2 keen 3 ruthless",
    "M switches: [single race] regatta",
    "Enter race Q quit",
  ] {
    expect words.contains(phrase)
  }

  last = game.screen()
  expect last.contains("Page Up goes back") and game.play(page_down) == last
  expect game.play(page_up.repeat(pages.size - 1)) == first and game.play(page_up) == first
}

test "a box that fits says nothing of pages, even if it was paged before the screen grew" {
  var game = game_of(App(1), (40, 12)), fresh = game_of(App(1))
  _ = game.pages()
  game.session.resize((80, 24))
  expect game.screen() == fresh.screen() and not game.screen().contains("Page")
}

test "each steering key spends a drop, and turns the boat its way" {
  (key, turn) = each((left, -1.0), ("a", -1.0), ("A", -1.0), (right, 1.0), ("d", 1.0))
  var game = game_of(App(1))
  _ = game.play("\r", 60)
  expect game.play(key, 3).contains("Drops 119")
  expect game.app.heat.own_boat().hull.heading.sign() == turn
}

test "left and right struck together both fall, in that order" {
  var game = game_of(App(1))
  _ = game.play("\r", 60)
  expect game.play(left + right, 3).contains("Drops 119")
  expect game.app.heat.own_boat().hull.heading < 0.0
  expect game.play("", 3).contains("Drops 118")
}

test "Space, P or Esc pauses, with no timer left running, and R then starts again" {
  var game = game_of(App(1))
  _ = game.play("\r", 60)
  _ = game.play(left, 1)
  expect game.play(each(" ", "p", "P", "\x1b")).contains("Paused")
    and game.session.next_timeout() is none
  expect game.play("r").contains("Drops 120")
}

test "a pause holds the countdown, which then carries on from where it was" {
  var game = game_of(App(1))
  expect game.play("\r", 30).contains("Ready... 2")
  expect game.play(" ", 100).contains("Paused") and game.app.heat.race.ticks == 0
  expect game.play(" ", 29).contains("Ready... 1")
  expect game.play("", 1).contains("Go!")
}

test "however late the timer is, the race moves on by one tick" {
  var game = game_of(App(1))
  _ = game.play("\r", 60)
  for _ in 0..4 {
    game.session.advance(2s)
    _ = game.screen()
  }

  expect game.app.heat.race.ticks == 4 and game.screen().contains("0:00.20")
}

test "while the terminal is behind, the race waits, and it doesn't catch up afterward" {
  (ticks, shown, next) = each((39, "Ready... 2", "Ready... 1"), (80, "0:01.00", "0:01.05"))
  var game = game_of(App(1)), before = game.play("\r", ticks)
  expect before.contains(shown)

  game.is_terminal_behind = true
  expect game.play("", 40) == before

  game.is_terminal_behind = false
  expect game.screen() == before and game.play("", 1).contains(next)
}

test "while the terminal is behind, a pause or Q takes effect from the last frame" {
  (key, heading) = each((" ", "Paused"), ("q", "Quit this race?"))
  var game = game_of(App(1))
  _ = game.play("\r", 80)
  game.is_terminal_behind = true
  _ = game.play("", 20)
  expect game.play(key).contains(heading) and game.screen().contains("0:01.00")
}

test "the countdown points out the player's boat" {
  var game = game_of(App(1))
  expect game.play("\r").contains("Ready... 3") and game.screen().contains("You >")
  expect game.play("", 60).contains("Go!") and not game.screen().contains("You >")
}

test "a player who holds a key down is warned, and ends up out of soap" {
  set_time_limit(120s)
  var game = game_of(App(1)), calls = Set<Text>()
  game.app.obey(:confirm)
  while game.app.phase is not :results {
    game.app.obey(:drop(:right))
    game.app.tick()
    calls.add(island.call(game.app) else "")
  }

  expect calls.has("Wrong way! Turn left: ← or A") and calls.has("Wrong way! Turn right: → or D")
  expect calls.has("No drops left. Glide!")
  expect game.screen().contains("Out of soap") and game.screen().contains("     You   out of soap")
}

test "a player who dawdles is told each lap, and that the rivals came first" {
  set_time_limit(120s)
  var game = game_of(App(1)), stand_in = Pilot(:purist, :keen, random.new(1)), calls = Set<Text>()
  game.app.obey(:confirm)
  while game.app.phase is not :results {
    race_now = game.app.heat.race
    if race_now.ticks > 120 * race.ticks_per_second {
      if stand_in.decide(game.app.heat.film(), race_now.boats, heat.player) is some(side) {
        game.app.obey(:drop(side))
      }
    }

    game.app.tick()
    calls.add(island.call(game.app) else "")
  }

  expect calls.has("Lap 2") and calls.has("Last lap")
  expect game.screen().contains("You came 4th") and game.screen().contains("4th  You   ")
}

test "every screen can be drawn at any size" {
  size = each((1, 1), (0, 0), (7, 4), (40, 12), (300, 5), (10, 90), (250, 70))
  var game = game_of(App(1, each(Look.all)), size)
  for keys in ["", "\r"] { _ = game.play(keys, 1) }
  for _ in 0..100 { game.app.tick() }
  for keys in ["a", "q", "n", " "] { _ = game.play(keys, 1) }
  expect game.app.phase is :paused(_)
}

test "every line of every box can be read on a screen of any height, or a narrow one" {
  set_time_limit(120s)
  var app = App(1)
  (commands, way_out) = each(
    (List<Command>(), "Q quit"),
    ([:confirm, :pause], "Q quit"),
    ([:confirm, :quit], "Y quit"),
    ([:confirm], "Q quit"),
    ([:switch_format, :confirm, :pause, :go_to_title], "Y quit to the title"),
  )
  for command in commands { app.obey(command) }
  while app.is_running() and app.phase is not :results {
    app.obey(:drop(:right))
    app.tick()
  }

  var tall = game_of(app, (80, 30))
  whole = tall.screen()
  lines = whole.lines().filter_map(line => line.split_text("│").get(1))
  expect lines.any(line => line.contains(way_out))
  for rows in 3..20 {
    var game = game_of(app, (80, rows)), read = game.screen()
    for _ in lines { read.add(game.play(page_down)) }
    for line in lines { expect read.contains(line.trim()) }
  }

  // On a narrow screen, the hint leads to every word, and none is cut short.
  for size in [(40, 12), (40, 3), (40, 4), (30, 8), (24, 24)] {
    var game = game_of(app, size), read = game.pages().join(" ")
    for word in lines.join(" ").words() { expect read.words().has(word) }
    expect not read.contains("…")
  }
}

test "without colors, the boats and the film can still be seen" {
  var game = game_of(App(1, :plain))
  start = game.play("\r")
  for boat in ["Y →", "R →", "M →", "G →"] { expect start.contains(boat) }

  for _ in 0..300 { game.app.tick() }
  basin_rows = game.screen().lines()[1..22].join("\n")
  expect basin_rows.count("░") > 20 and not basin_rows.contains("▀")
}

// Whether a boat, the dots ahead of it, the tap, the drain or the line may be drawn over a point.
pub fn may_be_covered(app: App, point: basin.Point) -> Bool {
  app.heat.race.boats.any(boat => (boat.hull.position - point).length() < 4.5)
    or (app.heat.own_boat().hull.position - point).length() < 10.0
    or (current.tap - point).length() < 7.0
    or (current.drain - point).length() <= current.mouth_radius
    or (basin.distance_along(point) - race.line_distance).abs() < 1.0
}

// The color of each pixel, row by row. Each character holds an upper pixel and a lower one.
pub fn pixels_of(frame: Frame) -> List<List<tui.Color>> {
  var pixels = List<List<tui.Color>>()
  for runs in frame.runs() {
    var upper = List<tui.Color>(), lower = List<tui.Color>()
    for run in runs {
      for mark in run.text.chars {
        upper.push(if mark == '▀' { run.style.color } else { run.style.background })
        lower.push(run.style.background)
      }
    }

    pixels.push(upper)
    pixels.push(lower)
  }

  pixels
}

test "a screen of 80 by 24 shows each open cell in its own color for the shade that rivals see" {
  set_time_limit(120s)
  expect Set.of(List.filled_by(16, shade => picture.film_color(shade, :full_color))).size == 16

  var game = game_of(App(1))
  game.app.obey(:confirm)
  for _ in 0..900 { game.app.tick() }

  pixels = pixels_of(game.frame())
  seen = Film(game.app.heat.race.surface)
  open = basin.centers.filter(point => not may_be_covered(game.app, point))
  expect open.size > basin.cell_count * 2 / 3 and open.count(point => seen.shade_at(point) > 2) > 50
  for point in open {
    // The basin starts below the top line and one pixel of margin.
    color = pixels[point.y.to_int_clamped() + 3][point.x.to_int_clamped()]
    expect color == picture.film_color(seen.shade_at(point), :full_color)
  }
}

test "without colors, the marks follow the shades that rivals see" {
  set_time_limit(120s)
  var game = game_of(App(1, :plain))
  game.app.obey(:confirm)
  for _ in 0..900 { game.app.tick() }

  (rows, seen) = (game.screen().lines().map(line => line.char_list()), game.app.heat.film())
  var marks = Set<Text>()
  for upper in basin.centers {
    (column, y, lower) =
      (upper.x.to_int_clamped(), upper.y.to_int_clamped(), upper + vec2(0.0, 1.0))
    if y % 2 == 0 or not basin.is_water(lower) or may_be_covered(game.app, upper) { continue }

    // A character stands for two cells.
    mark = sketch.film_mark((seen.shade_at(upper) + seen.shade_at(lower) + 1) / 2)
    expect "{rows[(y + 3) / 2].get(column) else ' '}" == mark
    marks.add(mark)
  }

  expect marks.size >= 4
}

test "M switches between a single race and a regatta, wherever the level can be chosen" {
  var game = game_of(each(App(1), stranded()))
  expect game.screen().contains("[single race]") and game.play("m").contains("[regatta]")
  expect game.play("M").contains("[single race]") and not game.screen().contains("[regatta]")
  expect game.play("m\r").contains("Heat 1/4")
}
