// The keys that choose, steer and pause, and the timer. leaving.tests has those that leave.
import ./app { stranded }
import ./harness { game_of, left, right }

test "the title explains the keys, and lets the level be chosen" {
  var game = game_of(App(1))
  expect game.screen().contains("drop on the left") and game.screen().contains("[1 gentle]")
  expect game.play("2").contains("[2 keen]") and game.play("1").contains("[1 gentle]")
  expect game.play("3").contains("[3 ruthless]")
  expect not game.play("\r").contains("Regatta")
}

test "M switches between a single race and a regatta, wherever the level can be chosen" {
  var game = game_of(each(App(1), stranded()))
  expect game.screen().contains("[single race]") and game.play("m").contains("[regatta]")
  expect game.play("M").contains("[single race]") and not game.screen().contains("[regatta]")
  expect game.play("m\r").contains("Heat 1/4")
}

test "each steering key spends a drop, and turns the boat its way" {
  (key, turn) = each((left, -1.0), ("a", -1.0), ("A", -1.0), (right, 1.0), ("d", 1.0))
  var game = game_of(App(1))
  _ = game.play("\r", 60)
  expect game.play(key, 3).contains("Drops 119")
  expect game.app.heat.own_boat().hull.heading.sign() == turn
}

test "left and right struck together both fall, in that order" {
  var game = game_of(App(1))
  _ = game.play("\r", 60)
  expect game.play(left + right, 3).contains("Drops 119")
  expect game.app.heat.own_boat().hull.heading < 0.0
  expect game.play("", 3).contains("Drops 118")
}

test "Space, P or Esc pauses, with no timer left running, and R then starts again" {
  var game = game_of(App(1))
  _ = game.play("\r", 60)
  _ = game.play(left, 1)
  expect game.play(each(" ", "p", "P", "\x1b")).contains("Paused")
    and game.session.next_timeout() is none
  expect game.play("r").contains("Drops 120")
}

test "a pause holds the countdown, which then carries on from where it was" {
  var game = game_of(App(1))
  expect game.play("\r", 30).contains("Ready... 2")
  expect game.play(" ", 100).contains("Paused") and game.app.heat.race.ticks == 0
  expect game.play(" ", 29).contains("Ready... 1")
  expect game.play("", 1).contains("Go!")
}

test "however late the timer is, the race moves on by one tick" {
  var game = game_of(App(1))
  _ = game.play("\r", 60)
  for _ in 0..4 {
    game.session.advance(2s)
    _ = game.screen()
  }

  expect game.app.heat.race.ticks == 4 and game.screen().contains("0:00.20")
}

test "while the terminal is behind, the race waits, and it doesn't catch up afterward" {
  (ticks, shown, next) = each((39, "Ready... 2", "Ready... 1"), (80, "0:01.00", "0:01.05"))
  var game = game_of(App(1)), before = game.play("\r", ticks)
  expect before.contains(shown)

  game.is_terminal_behind = true
  expect game.play("", 40) == before

  game.is_terminal_behind = false
  expect game.screen() == before and game.play("", 1).contains(next)
}

test "while the terminal is behind, a pause or Q takes effect from the last frame" {
  (key, heading) = each((" ", "Paused"), ("q", "Quit this race?"))
  var game = game_of(App(1))
  _ = game.play("\r", 80)
  game.is_terminal_behind = true
  _ = game.play("", 20)
  expect game.play(key).contains(heading) and game.screen().contains("0:01.00")
}

test "every screen can be drawn at any size" {
  size = each((1, 1), (0, 0), (7, 4), (40, 12), (300, 5), (10, 90), (250, 70))
  var game = game_of(App(1, each(Look.all)), size)
  for keys in ["", "\r"] { _ = game.play(keys, 1) }
  for _ in 0..100 { game.app.tick() }
  for keys in ["a", "q", "n", " "] { _ = game.play(keys, 1) }
  expect game.app.phase is :paused(_)
}
