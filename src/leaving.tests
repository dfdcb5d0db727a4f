// Leaving a race or a regatta, as the player sees it: the questions, then Q, then T, and then Enter
// at the final table.
import ./app { App, RegattaMoment, races_like, regatta_at, squander, stranded, unfinished_moments }
import ./harness { Game, game_of, left, page_down, page_up, right }
import ./heat { Heat, line_up }

const ways_to_say_no: List<Text> = ["n", "N", " ", "p", "P", "\x1b", "\r"]

// From a box's second page, asks a question by the first of `keys`, and tries each way to say no.
// The other keys, and Page Up, are pressed while it's up.
fn Game.expect_every_no_to_go_back(edit self, keys: Str, question: [Str]) {
  before = @play(page_down)
  for no in ways_to_say_no {
    asking = @play(keys + page_up, 3)
    expect question.all(shown => asking.contains(shown)) and asking.count("╭") == 1
    expect @session.next_timeout() is none
    expect @play(no) == before and not @session.has_quit()
  }
}

test "Y and N do nothing until the question is asked" {
  var game = game_of(App(3))
  (keys, ticks) = each(("", 0), ("\r", 0), ("\r", 70), ("\r ", 0))
  before = game.play(keys, ticks)
  expect game.play(each("y", "Y", "n", "N")) == before and not game.session.has_quit()
}

test "each way of saying no carries the countdown on from where it was" {
  var game = game_of(App(3))
  expect game.play("\r", 30).contains("Ready... 2")
  expect game.play("q", 100).contains("Quit this race?")
  expect game.play(each(ways_to_say_no)).contains("Ready... 2")
  expect game.play("", 29).contains("Ready... 1") and game.play("", 1).contains("Go!")
  expect not game.session.has_quit()
}

test "Q quits at once at the title and in a pause" {
  var game = game_of(App(1))
  _ = game.play(each("", "\r "))
  _ = game.play(each("q", "Q"))
  expect game.session.has_quit()
}

test "Q quits at once at the results, where Y and N do nothing" {
  var game = game_of(stranded()), before = game.screen()
  expect game.play("yYnN") == before and not game.session.has_quit()
  _ = game.play("q")
  expect game.session.has_quit()
}

test "in mid-race, Q stops the clock and asks, whatever else is pressed" {
  var game = game_of(App(3))
  expect game.play("\r", 160).contains("0:05.00   Drops 120")
  asking = game.play("qQadr" + left + right + "R2", 60)
  expect asking.contains("Quit this race?") and asking.contains("0:05.00")
  expect asking.contains("Y quit") and asking.contains("N, Space, P, Esc or Enter carry on")
  expect game.session.next_timeout() is none

  expect game.play("n", 20).contains("0:06.00   Drops 120") and not game.session.has_quit()
}

// Q or a steering key, and how many ticks pass after it.
data Slip { key: SlipKey, ticks: SlipTicks }
type SlipKey = Int where 0 <= it < 8
type SlipTicks = Int where 0 <= it <= 2

test "Q and the steering keys never quit a race" (start: u8, slips: [Slip; 8]) {
  set_time_limit(120s)
  var game = game_of(App(3), (40, 12))
  game.app.obey(:confirm)
  for _ in 0..start / 2 { game.app.tick() }
  for slip in slips {
    _ = game.play(["q", "Q", "a", "A", "d", "D", left, right][slip.key], slip.ticks)
    expect not game.session.has_quit()
  }
}

test "in a regatta's pause, R isn't offered and does nothing, and Q asks" {
  var game = game_of(regatta_at(:table_after_first_heat))
  _ = game.play("\r", 70)
  paused = game.play(" ")
  expect paused.contains("Heat 2/4")
  expect game.box_lines() == ["Space carry on    Q quit    T title"]
  expect game.play("rqq", 20).contains("Quit this regatta?") and not game.session.has_quit()
  expect game.play("n", 20) == paused
}

test "all through a regatta, Q stops the clock and asks, and a no goes back to the same page" {
  set_time_limit(120s)
  var game = game_of(regatta_at(each(RegattaMoment.all)), (40, 12))
  game.expect_every_no_to_go_back("qQrm1ad", ["Quit this regatta?"])
  _ = game.play("qy")
  expect game.session.has_quit()
}

// Whether the screen is, to the last color, that of a game just opened with this seed and these
// keys.
fn Game.looks_just_opened(edit self, seed: Int, keys: Str) -> Bool {
  var fresh = game_of(App(seed))
  _ = fresh.play(keys)
  @frame().runs() == fresh.frame().runs()
}

test "T goes from a pause to the title, where the boats stand in the lanes of the next start" {
  set_time_limit(120s)
  var game = game_of(App(3))
  _ = game.play("3\r")
  for _ in 0..260 { game.app.tick() }
  expect game.play(" ").contains("T title") and game.screen().contains("0:10.00")

  title = game.play(each("t", "T"))
  expect title.contains("[3 ruthless]") and title.contains("[single race]")
  expect title.contains("0:00.00   Drops 120") and not title.contains("T title")
  expect game.looks_just_opened(4, "3") and line_up(game.app.heat) == "Ruby, Gold, Moss, You"

  expect game.play("tT") == title
  expect game.play("\r").contains("Ready... 3")
    and line_up(game.app.heat) == "Ruby, Gold, Moss, You"
}

test "T leaves a paused countdown, only a start uses up a draw, and Q then quits at once" {
  var game = game_of(App(3))
  expect game.play("\r", 10).contains("Ready") and game.play(" ").contains("T title")
  _ = game.play("t\r t")
  expect game.looks_just_opened(5, "") and line_up(game.app.heat) == "You, Gold, Ruby, Moss"
  _ = game.play("q")
  expect game.session.has_quit()
}

test "T leaves the results while the rivals race on, and keeps what was chosen there" {
  set_time_limit(120s)
  var game = game_of(App(3))
  _ = game.play("3\r")
  squander(edit game.app)
  expect game.screen().contains("0:35.75") and game.screen().contains("T title")
  expect game.app.is_running()

  title = game.play("2mt")
  expect title.contains("[2 keen]") and title.contains("[regatta]") and not title.contains("Heat")
  expect game.play("", 20) == title and game.session.next_timeout() is none
  expect game.looks_just_opened(4, "2m")

  expect game.play("\r").contains("Heat 1/4") and game.app.heat.race.surface.soap.sum() == 0
  expect races_like(edit game.app, Heat(4, :keen))
}

test "T leaves the final table at once, and none of its points reach the next regatta" {
  var game = game_of(regatta_at(:final_table))
  expect game.screen().contains("T title")
  title = game.play("t")
  expect title.contains("[regatta]") and not title.contains("Heat")
  expect game.looks_just_opened(4, "3m")

  var quitter = game_of(game.app)
  _ = quitter.play("q")
  expect quitter.session.has_quit()

  expect game.play("\r").contains("Heat 1/4") and line_up(game.app.heat) == "Ruby, Gold, Moss, You"
  expect game.app.regatta?.ended_heats(game.app.heat.race) == []
}

test "a key that was waiting doesn't fall in the race after the title" {
  var game = game_of(App(3))
  _ = game.play("\r", 60)
  _ = game.play("ada", each(0, 1))
  expect game.play(" t\r", 80).contains("0:01.00   Drops 120")
}

test "T goes to the title's first page, and the next race is still in plain characters" {
  var game = game_of(App(3, :plain), (40, 12)), fresh = game_of(App(4, :plain), (40, 12))
  expect game.pages().size > 1
  for keys in each<List<Text>>(["\r", " ", "t"], ["\r t"]) { _ = game.play(keys) }
  expect game.screen() == fresh.screen() and game.screen().contains("Page Down shows more")
  expect game.play("\r", 70) == fresh.play("\r", 70) and not game.screen().contains("▀")
}

// An unfinished regatta at each of its pauses and results.
fn held_regatta() -> App {
  regatta_at(each(unfinished_moments().filter(moment => moment.is_held)))
}

test "in an unfinished regatta, T stops the clock and asks, and a no goes back to the same page" {
  set_time_limit(120s)
  var game = game_of(held_regatta(), (40, 12))
  game.expect_every_no_to_go_back("tTqrm1ad", ["Quit this regatta?", "Y quit to the title"])
}

test "T and then Y leaves an unfinished regatta for the title, and nothing of it comes along" {
  set_time_limit(120s)
  var game = game_of(held_regatta())
  expect game.screen().contains("T title") and not game.screen().contains("Page")
  _ = game.play(each("ty", "TY"))
  expect game.looks_just_opened(4, "3m") and not game.session.has_quit()

  expect game.play("\r").contains("Heat 1/4") and game.app.regatta?.earlier == []
  expect races_like(edit game.app, Heat(4, :ruthless))
}

test "T doesn't change the question that Q asked, so Y still quits" {
  var game = game_of(regatta_at(each(:first_countdown_paused, :table_after_third_heat)))
  var asking = game.play("q")
  expect game.play("t") == asking and not asking.contains("title")
  _ = game.play("y")
  expect game.session.has_quit()
}

test "T does nothing in a regatta's countdown or its racing" {
  var game = game_of(regatta_at(each(:first_countdown, :first_heat_racing))), before = game.screen()
  expect game.play("ty") == before and game.app.is_running()
}

test "at the final table, Enter asks, and a no goes back to the same page" {
  var game = game_of(regatta_at(:final_table), (40, 12))
  game.expect_every_no_to_go_back("\rtTqrm1ad", ["Leave this table?"])
  expect game.app.level == :ruthless and game.app.format == :regatta
}

test "one Enter too many after the last heat asks, and only Y then leaves the final table" {
  set_time_limit(120s)
  var game = game_of(App(3)), final_table = ""
  _ = game.play("3m\r")
  for number in 1..=4 {
    expect game.screen().contains("Heat {number}/4")
    squander(edit game.app)
    expect game.screen().contains("Enter skip the wait")
    final_table = game.play("\r", 3)
    _ = game.play("\r")
  }

  expect game.screen().contains("Leave this table?") and game.screen().contains("Y race")
  for _ in 0..21 { _ = game.play("\r") }
  expect game.screen() == final_table and final_table.contains("wins the regatta")
  expect game.box_lines().has("4th  You   0  0  0  0      0")

  expect game.play("\rqt1").contains("Leave this table?") and not game.session.has_quit()
  expect game.play("n") == final_table and final_table.contains("[3 ruthless]")

  expect game.play("2\ry").contains("Heat 1/4")
    and line_up(game.app.heat) == "Ruby, Gold, Moss, You"
  expect game.app.heat.race.surface.soap.sum() == 0 and game.app.regatta?.earlier == []
  expect races_like(edit game.app, Heat(4, :keen))
}
