import random
import ./app { App, after_heats, regatta_at, squander, stranded }
import ./film { Look }
import ./harness { Game, game_of }
import ./heat { raced }
import ./pilot { Pilot }
import ./points { gold, moss, ruby, you }
import ./water

// The boats that the open box gives a place, as in "1st  Moss".
fn Game.placed(edit self) -> List<Text> {
  @box_lines()
    .filter(line => ["1st", "2nd", "3rd", "4th"].has(line.first_bytes(3)))
    .map(line => "{line.first_bytes(9).trim()}")
}

test "until the race has ended, the results give a place only to finishers" {
  set_time_limit(120s)
  var game = game_of(stranded())
  expect game.placed() == [] and game.box_lines().count(line => line.contains("on lap")) == 4

  while not game.app.heat.race.boats.any(boat => boat.status is :finished(_)) { game.app.tick() }
  winner = heat.name_of(game.app.heat.race.standings()[0])
  expect game.placed() == ["1st  {winner}"]

  while game.app.is_running() { game.app.tick() }
  expect game.placed().size == 4 and game.screen().contains("4th  You   out of soap")
}

test "a player who steers well wins, and is shown the results" {
  set_time_limit(120s)
  var game = game_of(App(1)), stand_in = Pilot(:spoiler, :ruthless, random.new(1))
  game.app.obey(:confirm)
  while game.app.phase is not :results {
    if stand_in.decide(game.app.heat.film(), game.app.heat.race.boats, heat.player) is some(side) {
      game.app.obey(:drop(side))
    }

    game.app.tick()
  }

  screen = game.screen()
  expect screen.contains("You win!") and screen.contains("Lap 3/3   1st")
  expect screen.contains("still on lap")
}

test "the player is told of a win only if nobody finished sooner" {
  set_time_limit(120s)
  verdicts = ["You win!", "You came 2nd", "You came 3rd", "You came 4th"]
  var places_seen = Set<Int>()
  for seed in 0..6 {
    heat = raced(seed, :keen, :keen)
    :finished(own_tick) = heat.own_boat().status else continue
    sooner = heat.race.boats.count(boat => boat.status is :finished(tick) and tick < own_tick)
    expect verdict(heat) == verdicts[sooner]
    places_seen.add(sooner)
  }

  expect places_seen.size >= 3
}

test "a heat is scored once it has ended, and the next starts on its water" {
  set_time_limit(120s)
  var game = game_of(App(3))
  _ = game.play("m3\r")
  squander(edit game.app)
  expect game.screen().contains("0:35.75") and game.placed() == []
  expect not game.screen().contains("Total") and game.screen().contains("Enter skip the wait")

  is_skipped = each(false, true)
  if is_skipped {
    _ = game.play("\r")
  } else {
    while game.app.is_running() { game.app.tick() }
  }

  lines = game.box_lines()
  for at, start in [
    "1st  Moss  1:00.85", "2nd  Ruby  1:03.95", "3rd  Gold  1:20.05", "4th  You   out",
  ] {
    expect lines[at].starts_with(start)
  }

  expect lines[5..] == [
    "Heat  1  2  3  4  Total",
    "1st  Moss  5  -  -  -      5",
    "2nd  Ruby  3  -  -  -      3",
    "3rd  Gold  2  -  -  -      2",
    "4th  You   0  -  -  -      0",
    "",
    "Enter start heat 2    Q quit    T title",
  ]
  expect game.screen().contains("Heat 1/4") and game.session.next_timeout() is none

  (table_screen, ended) = (game.screen(), game.app.heat.race)
  expect ended.ticks == 1601 and ended.surface.drops == 463
  expect 100 * water.soap_per_drop < ended.surface.soap.sum() < 102 * water.soap_per_drop
  if not is_skipped { game.session.advance(60s) }
  expect game.play("1mr") == table_screen

  start = game.play("\r")
  expect start.contains("Heat 2/4") and start.contains("0:00.00") and start.count(" 120") == 5
  expect game.app.level == :ruthless
  expect game.play("", 60).contains("Go!") and game.app.heat.race.surface == ended.surface
}

test "the final table names the winner and the tie-break, and Enter and Y start afresh" {
  var game = game_of(regatta_at(:final_table))
  expect game.screen().contains("You win the regatta!") and game.screen().contains("Heat 4/4")
  expect game.box_lines()[7..12] == [
    "1st  You   5  0  5  2     12",
    "2nd  Ruby  3  3  3  3     12",
    "3rd  Gold  1  2  2  5     10",
    "4th  Moss  2  5  1  1      9",
    "Tie: You above Ruby on heats won, 2 to 0",
  ]

  expect game.play("\ry").contains("Heat 1/4") and game.app.heat.race.surface.soap.sum() == 0
  expect game.app.regatta?.ended_heats(game.app.heat.race) == []
}

test "the table shows each tie that the latest heat settled" {
  var game =
    game_of(after_heats([race.ended([you, ruby, moss, gold]), race.ended([ruby, you, gold, moss])]))
  expect game.box_lines().filter(line => line.starts_with("Tie")) == [
    "Tie: Ruby above You on place in heat 2, 1st to 2nd",
    "Tie: Gold above Moss on place in heat 2, 3rd to 4th",
  ]
}

test "the tallest table fits 80 by 24 in any look, and can all be read at 40 by 12" {
  app = after_heats(List.filled(4, race.ended([], out: [moss, you, gold, ruby])), each(Look.all))
  var game = game_of(app), narrow = game_of(app, (40, 12))
  screen = game.screen()
  expect screen.contains("Moss wins the regatta") and screen.count("Tie:") == 3
  expect screen.contains("Enter race    Q quit    T title") and screen.contains("Heat 4/4")
  expect not screen.contains("Page") and not screen.contains("…")

  read = narrow.pages().join(" ")
  for word in game.box_lines().join(" ").words() { expect read.words().has(word) }
}
