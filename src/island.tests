import math { pi }
import random
import vectors { vec2 }
import ./film { Look, with_patch }
import ./harness { game_of }
import ./heat
import ./pilot { Pilot }

const turn_left = "Wrong way! Turn left: ← or A"
const turn_right = "Wrong way! Turn right: → or D"

test "on the lower straight, a bow that points left and up turns right, and down turns left" {
  position = vec2(40.0, 32.0)
  (up, down) = (Hull { position, heading: pi + 0.1 }, Hull { position, heading: pi - 0.1 })
  expect up.forward().y < 0.0 and wrong_way(up) == turn_right
  expect down.forward().y > 0.0 and wrong_way(down) == turn_left
}

test "all round the basin, the call names the shorter turn, and left when dead astern" {
  for distance in 0..155 {
    position = basin.point_at(F64(distance), 12.0)
    course = basin.course_direction(position)
    for half_turns in [-3.0, -1.0, 1.0, 3.0] {
      // A turn to the right adds to the heading.
      astern = course.y.atan2(course.x) + half_turns * pi
      expect wrong_way(Hull { position, heading: astern }) == turn_left
      for off in [0.001, 1.2] {
        expect wrong_way(Hull { position, heading: astern + off }) == turn_right
        expect wrong_way(Hull { position, heading: astern - off }) == turn_left
      }

      expect wrong_way(Hull { position, heading: astern + 1.3 }) is none
    }
  }
}

test "the countdown points out the player's boat" {
  var game = game_of(App(1))
  expect game.play("\r").contains("Ready... 3") and game.screen().contains("You >")
  expect game.play("", 60).contains("Go!") and not game.screen().contains("You >")
}

test "a player who holds a key down is warned, and ends up out of soap" {
  set_time_limit(120s)
  var game = game_of(App(1)), calls = Set<Text>()
  game.app.obey(:confirm)
  while game.app.phase is not :results {
    game.app.obey(:drop(:right))
    game.app.tick()
    calls.add(call(game.app) else "")
  }

  expect calls.has("Wrong way! Turn left: ← or A") and calls.has("Wrong way! Turn right: → or D")
  expect calls.has("No drops left. Glide!")
  expect game.screen().contains("Out of soap") and game.screen().contains("     You   out of soap")
}

test "a player who dawdles is told each lap, and that the rivals came first" {
  set_time_limit(120s)
  var game = game_of(App(1)), stand_in = Pilot(:purist, :keen, random.new(1)), calls = Set<Text>()
  game.app.obey(:confirm)
  while game.app.phase is not :results {
    race_now = game.app.heat.race
    if race_now.ticks > 120 * race.ticks_per_second {
      if stand_in.decide(game.app.heat.film(), race_now.boats, heat.player) is some(side) {
        game.app.obey(:drop(side))
      }
    }

    game.app.tick()
    calls.add(call(game.app) else "")
  }

  expect calls.has("Lap 2") and calls.has("Last lap")
  expect game.screen().contains("You came 4th") and game.screen().contains("4th  You   ")
}

test "the player is warned of the same thick soap on every terminal" {
  (shade, look) = (each(9, 10), each(Look.all))
  called = call(app.racing_in(with_patch(shade, look)))
  expect (called == "Thick soap. Find cleaner water") == (shade == 10)
}
