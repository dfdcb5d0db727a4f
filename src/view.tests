// A Session runs the view with no terminal.
import random
import ./heat
import ./pilot { Pilot }

const left = "\x1b[D"
const right = "\x1b[C"

type Game { app: App, session: ui.Session, has_colors: Bool = true }

fn game_of(take app: App, size: (Int, Int) = (80, 24)) -> Game {
  Game { app, session: ui.Session.new(size) }
}

fn Game.screen(edit self) -> Text {
  @session
    .render((edit provider) => with ui.View = edit provider { show(edit @app, @has_colors) })
    .text()
}

// Types the keys, lets some ticks pass, and returns the text on the screen.
fn Game.play(edit self, keys: Str, ticks: Int = 0) -> Text {
  @session.send_keys(keys)
  for _ in 0..ticks {
    _ = @screen()
    @session.advance(50ms)
  }

  @screen()
}

test "the title explains the keys, and lets the level be chosen" {
  var game = game_of(App(1))
  expect game.screen().contains("drop on the left") and game.screen().contains("[1 gentle]")
  expect game.play("3").contains("[3 ruthless]")
  expect not game.play("\r").contains("Regatta")
}

test "each steering key spends a drop, and turns the boat its way" {
  (key, turn) = each((left, -1.0), ("a", -1.0), ("A", -1.0), (right, 1.0), ("d", 1.0))
  var game = game_of(App(1))
  _ = game.play("\r", 60)
  expect game.play(key, 3).contains("Drops 119")
  expect game.app.heat.own_boat().hull.heading.sign() == turn
}

test "Space pauses, with no timer left running, and R then starts again" {
  var game = game_of(App(1))
  _ = game.play("\r", 60)
  _ = game.play(left, 1)
  expect game.play(" ").contains("Paused") and game.session.next_timeout() is none
  expect game.play("r").contains("Drops 120")
}

test "Q quits from anywhere" {
  var game = game_of(App(1))
  _ = game.play(each("", "\r"))
  _ = game.play("q")
  expect game.session.has_quit()
}

test "the countdown points out the player's boat" {
  var game = game_of(App(1))
  expect game.play("\r").contains("Ready... 3") and game.screen().contains("You >")
  expect game.play("", 60).contains("Go!") and not game.screen().contains("You >")
}

test "a player who holds a key down is warned, and ends up out of soap" {
  set_time_limit(120s)
  var game = game_of(App(1)), calls = Set<Text>()
  game.app.obey(:confirm)
  while game.app.phase is not :results {
    game.app.obey(:drop(:right))
    game.app.tick()
    calls.add(scoreboard.call(game.app) else "")
  }

  expect calls.has("Wrong way! Turn round") and calls.has("No drops left. Glide!")
  expect game.screen().contains("Out of soap") and game.screen().contains("4th  You   out of soap")
}

test "a player who steers well wins, and is shown the results" {
  set_time_limit(120s)
  var game = game_of(App(1)), stand_in = Pilot(:spoiler, :ruthless, random.new(1))
  game.app.obey(:confirm)
  while game.app.phase is not :results {
    if stand_in.decide(game.app.heat.film(), game.app.heat.race.boats, heat.player) is some(side) {
      game.app.obey(:drop(side))
    }

    game.app.tick()
  }

  screen = game.screen()
  expect screen.contains("You win!") and screen.contains("Lap 3/3   1st")
  expect screen.contains("still on lap")
}

test "every screen can be drawn at any size" {
  var game = game_of(App(1), each((1, 1), (0, 0), (7, 4), (40, 12), (300, 5), (10, 90), (250, 70)))
  game.has_colors = each(true, false)
  for keys in ["", "\r"] { _ = game.play(keys, 1) }
  for _ in 0..100 { game.app.tick() }
  for keys in ["a", " "] { _ = game.play(keys, 1) }
  expect game.app.phase is :paused
}

test "without colors, the boats and the film can still be seen" {
  var game = game_of(App(1))
  game.has_colors = false
  start = game.play("\r")
  for boat in ["Y →", "R →", "M →", "G →"] { expect start.contains(boat) }

  for _ in 0..300 { game.app.tick() }
  basin_rows = game.screen().lines()[1..22].join("\n")
  expect basin_rows.count("░") > 20 and not basin_rows.contains("▀")
}
