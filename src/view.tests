import random
import ./app { after_heats, new_regatta, regatta_at, squander, stranded }
import ./basin
import ./current
import ./film { Film }
import ./harness { Game, game_of, left, page_down, page_up, right }
import ./heat
import ./pilot { Pilot }
import ./points { gold, moss, ruby, you }
import ./water

test "the title explains the keys, and lets the level be chosen" {
  var game = game_of(App(1))
  expect game.screen().contains("drop on the left") and game.screen().contains("[1 gentle]")
  expect game.play("2").contains("[2 keen]") and game.play("1").contains("[1 gentle]")
  expect game.play("3").contains("[3 ruthless]")
  expect not game.play("\r").contains("Regatta")
}

test "on a short screen, Page Down shows the rest of the title" {
  var game = game_of(App(1), (80, 12))
  expect not game.screen().contains("Enter race")
  expect game.play(page_down).contains("Enter race")
}

test "at 40 by 12, the title says that there's more, and its pages name every key" {
  var game = game_of(App(1), (40, 12)), first = game.screen()
  expect first.contains("Page Down shows more")

  pages = game.pages()
  words = pages.join(" ").words().list().join(" ")
  for phrase in [
    "← or A drop on the left: push on and turn left",
    "→ or D drop on the right: push on and turn right",
    "Rivals: [1 gentle] 2 keen 3 ruthless",
    "M switches: [single race] regatta",
    "Enter race Q quit",
  ] {
    expect words.contains(phrase)
  }

  last = game.screen()
  expect last.contains("Page Up goes back") and game.play(page_down) == last
  expect game.play(page_up.repeat(pages.size - 1)) == first and game.play(page_up) == first
}

test "a box that fits says nothing of pages, even if it was paged before the screen grew" {
  var game = game_of(App(1), (40, 12)), fresh = game_of(App(1))
  _ = game.pages()
  game.session.resize((80, 24))
  expect game.screen() == fresh.screen() and not game.screen().contains("Page")
}

test "each steering key spends a drop, and turns the boat its way" {
  (key, turn) = each((left, -1.0), ("a", -1.0), ("A", -1.0), (right, 1.0), ("d", 1.0))
  var game = game_of(App(1))
  _ = game.play("\r", 60)
  expect game.play(key, 3).contains("Drops 119")
  expect game.app.heat.own_boat().hull.heading.sign() == turn
}

test "left and right struck together both fall, in that order" {
  var game = game_of(App(1))
  _ = game.play("\r", 60)
  expect game.play(left + right, 3).contains("Drops 119")
  expect game.app.heat.own_boat().hull.heading < 0.0
  expect game.play("", 3).contains("Drops 118")
}

test "Space, P or Esc pauses, with no timer left running, and R then starts again" {
  var game = game_of(App(1))
  _ = game.play("\r", 60)
  _ = game.play(left, 1)
  expect game.play(each(" ", "p", "P", "\x1b")).contains("Paused")
    and game.session.next_timeout() is none
  expect game.play("r").contains("Drops 120")
}

test "a pause holds the countdown, which then carries on from where it was" {
  var game = game_of(App(1))
  expect game.play("\r", 30).contains("Ready... 2")
  expect game.play(" ", 100).contains("Paused") and game.app.heat.race.ticks == 0
  expect game.play(" ", 29).contains("Ready... 1")
  expect game.play("", 1).contains("Go!")
}

test "however late the timer is, the race moves on by one tick" {
  var game = game_of(App(1))
  _ = game.play("\r", 60)
  for _ in 0..4 {
    game.session.advance(2s)
    _ = game.screen()
  }

  expect game.app.heat.race.ticks == 4 and game.screen().contains("0:00.20")
}

test "while the terminal is behind, the race waits, and it doesn't catch up afterward" {
  (ticks, shown, next) = each((39, "Ready... 2", "Ready... 1"), (80, "0:01.00", "0:01.05"))
  var game = game_of(App(1)), before = game.play("\r", ticks)
  expect before.contains(shown)

  game.is_terminal_behind = true
  expect game.play("", 40) == before

  game.is_terminal_behind = false
  expect game.screen() == before and game.play("", 1).contains(next)
}

test "while the terminal is behind, a pause or Q takes effect from the last frame" {
  (key, heading) = each((" ", "Paused"), ("q", "Quit this race?"))
  var game = game_of(App(1))
  _ = game.play("\r", 80)
  game.is_terminal_behind = true
  _ = game.play("", 20)
  expect game.play(key).contains(heading) and game.screen().contains("0:01.00")
}

test "the countdown points out the player's boat" {
  var game = game_of(App(1))
  expect game.play("\r").contains("Ready... 3") and game.screen().contains("You >")
  expect game.play("", 60).contains("Go!") and not game.screen().contains("You >")
}

test "a player who holds a key down is warned, and ends up out of soap" {
  set_time_limit(120s)
  var game = game_of(App(1)), calls = Set<Text>()
  game.app.obey(:confirm)
  while game.app.phase is not :results {
    game.app.obey(:drop(:right))
    game.app.tick()
    calls.add(island.call(game.app) else "")
  }

  expect calls.has("Wrong way! Turn left: ← or A") and calls.has("Wrong way! Turn right: → or D")
  expect calls.has("No drops left. Glide!")
  expect game.screen().contains("Out of soap") and game.screen().contains("     You   out of soap")
}

// The boats that the open box gives a place, as in "1st  Moss".
fn Game.placed(edit self) -> List<Text> {
  @box_lines()
    .filter(line => ["1st", "2nd", "3rd", "4th"].has(line.first_bytes(3)))
    .map(line => "{line.first_bytes(9).trim()}")
}

test "until the race has ended, the results give a place only to finishers" {
  set_time_limit(120s)
  var game = game_of(stranded())
  expect game.placed() == [] and game.box_lines().count(line => line.contains("on lap")) == 4

  while not game.app.heat.race.boats.any(boat => boat.status is :finished(_)) { game.app.tick() }
  winner = heat.name_of(game.app.heat.race.standings()[0])
  expect game.placed() == ["1st  {winner}"]

  while game.app.is_running() { game.app.tick() }
  expect game.placed().size == 4 and game.screen().contains("4th  You   out of soap")
}

test "a player who steers well wins, and is shown the results" {
  set_time_limit(120s)
  var game = game_of(App(1)), stand_in = Pilot(:spoiler, :ruthless, random.new(1))
  game.app.obey(:confirm)
  while game.app.phase is not :results {
    if stand_in.decide(game.app.heat.film(), game.app.heat.race.boats, heat.player) is some(side) {
      game.app.obey(:drop(side))
    }

    game.app.tick()
  }

  screen = game.screen()
  expect screen.contains("You win!") and screen.contains("Lap 3/3   1st")
  expect screen.contains("still on lap")
}

test "a player who dawdles is told each lap, and that the rivals came first" {
  set_time_limit(120s)
  var game = game_of(App(1)), stand_in = Pilot(:purist, :keen, random.new(1)), calls = Set<Text>()
  game.app.obey(:confirm)
  while game.app.phase is not :results {
    race_now = game.app.heat.race
    if race_now.ticks > 120 * race.ticks_per_second {
      if stand_in.decide(game.app.heat.film(), race_now.boats, heat.player) is some(side) {
        game.app.obey(:drop(side))
      }
    }

    game.app.tick()
    calls.add(island.call(game.app) else "")
  }

  expect calls.has("Lap 2") and calls.has("Last lap")
  expect game.screen().contains("You came 4th") and game.screen().contains("4th  You   ")
}

test "every screen can be drawn at any size" {
  size = each((1, 1), (0, 0), (7, 4), (40, 12), (300, 5), (10, 90), (250, 70))
  var game = game_of(App(1, each(Look.all)), size)
  for keys in ["", "\r"] { _ = game.play(keys, 1) }
  for _ in 0..100 { game.app.tick() }
  for keys in ["a", "q", "n", " "] { _ = game.play(keys, 1) }
  expect game.app.phase is :paused(_)
}

test "every line of every box can be read on a screen of any height, or a narrow one" {
  set_time_limit(120s)
  var app = App(1)
  (commands, way_out) = each(
    (List<Command>(), "Q quit"),
    ([:confirm, :pause], "Q quit"),
    ([:confirm, :quit], "Y quit"),
    ([:confirm], "Q quit"),
    ([:switch_format, :confirm, :pause, :go_to_title], "Y quit to the title"),
  )
  for command in commands { app.obey(command) }
  while app.is_running() and app.phase is not :results {
    app.obey(:drop(:right))
    app.tick()
  }

  var tall = game_of(app, (80, 30))
  whole = tall.screen()
  lines = whole.lines().filter_map(line => line.split_text("│").get(1))
  expect lines.any(line => line.contains(way_out))
  for rows in 3..20 {
    var game = game_of(app, (80, rows)), read = game.screen()
    for _ in lines { read.add(game.play(page_down)) }
    for line in lines { expect read.contains(line.trim()) }
  }

  // On a narrow screen, the hint leads to every word, and none is cut short.
  for size in [(40, 12), (40, 3), (40, 4), (30, 8), (24, 24)] {
    var game = game_of(app, size), read = game.pages().join(" ")
    for word in lines.join(" ").words() { expect read.words().has(word) }
    expect not read.contains("…")
  }
}

test "without colors, the boats and the film can still be seen" {
  var game = game_of(App(1, :plain))
  start = game.play("\r")
  for boat in ["Y →", "R →", "M →", "G →"] { expect start.contains(boat) }

  for _ in 0..300 { game.app.tick() }
  basin_rows = game.screen().lines()[1..22].join("\n")
  expect basin_rows.count("░") > 20 and not basin_rows.contains("▀")
}

// Whether a boat, the dots ahead of it, the tap, the drain or the line may be drawn over a point.
pub fn may_be_covered(app: App, point: basin.Point) -> Bool {
  app.heat.race.boats.any(boat => (boat.hull.position - point).length() < 4.5)
    or (app.heat.own_boat().hull.position - point).length() < 10.0
    or (current.tap - point).length() < 7.0
    or (current.drain - point).length() <= current.mouth_radius
    or (basin.distance_along(point) - race.line_distance).abs() < 1.0
}

// The color of each pixel, row by row. Each character holds an upper pixel and a lower one.
pub fn pixels_of(frame: Frame) -> List<List<tui.Color>> {
  var pixels = List<List<tui.Color>>()
  for runs in frame.runs() {
    var upper = List<tui.Color>(), lower = List<tui.Color>()
    for run in runs {
      for mark in run.text.chars {
        upper.push(if mark == '▀' { run.style.color } else { run.style.background })
        lower.push(run.style.background)
      }
    }

    pixels.push(upper)
    pixels.push(lower)
  }

  pixels
}

test "a screen of 80 by 24 shows each open cell in its own color for the shade that rivals see" {
  set_time_limit(120s)
  expect Set.of(List.filled_by(16, shade => picture.film_color(shade, :full_color))).size == 16

  var game = game_of(App(1))
  game.app.obey(:confirm)
  for _ in 0..900 { game.app.tick() }

  pixels = pixels_of(game.frame())
  seen = Film(game.app.heat.race.surface)
  open = basin.centers.filter(point => not may_be_covered(game.app, point))
  expect open.size > basin.cell_count * 2 / 3 and open.count(point => seen.shade_at(point) > 2) > 50
  for point in open {
    // The basin starts below the top line and one pixel of margin.
    color = pixels[point.y.to_int_clamped() + 3][point.x.to_int_clamped()]
    expect color == picture.film_color(seen.shade_at(point), :full_color)
  }
}

test "without colors, the marks follow the shades that rivals see" {
  set_time_limit(120s)
  var game = game_of(App(1, :plain))
  game.app.obey(:confirm)
  for _ in 0..900 { game.app.tick() }

  (rows, seen) = (game.screen().lines().map(line => line.char_list()), game.app.heat.film())
  var marks = Set<Text>()
  for upper in basin.centers {
    (column, y, lower) =
      (upper.x.to_int_clamped(), upper.y.to_int_clamped(), upper + vec2(0.0, 1.0))
    if y % 2 == 0 or not basin.is_water(lower) or may_be_covered(game.app, upper) { continue }

    // A character stands for two cells.
    mark = sketch.film_mark((seen.shade_at(upper) + seen.shade_at(lower) + 1) / 2)
    expect "{rows[(y + 3) / 2].get(column) else ' '}" == mark
    marks.add(mark)
  }

  expect marks.size >= 4
}

test "M switches between a single race and a regatta, wherever the level can be chosen" {
  var game = game_of(each(App(1), stranded()))
  expect game.screen().contains("[single race]") and game.play("m").contains("[regatta]")
  expect game.play("M").contains("[single race]") and not game.screen().contains("[regatta]")
  expect game.play("m\r").contains("Heat 1/4")
}

test "the top line of a regatta has the heat and the drops, even at 40 by 12" {
  var wide = game_of(new_regatta()), narrow = game_of(new_regatta(), (40, 12))
  expect wide.screen().starts_with(" Heat 1/4   Lap 1/3   1st   0:00.00   Drops 120 ")
  expect wide.screen().contains(" 0 to spare")
  expect narrow.screen().starts_with(" Heat 1/4 Lap 1/3 1st 0:00.00 Drops 120")
}

test "a heat is scored once it has ended, and the next starts on its water" {
  set_time_limit(120s)
  var game = game_of(App(3))
  _ = game.play("m3\r")
  squander(edit game.app)
  expect game.screen().contains("0:35.75") and game.placed() == []
  expect not game.screen().contains("Total") and game.screen().contains("Enter skip the wait")

  is_skipped = each(false, true)
  if is_skipped {
    _ = game.play("\r")
  } else {
    while game.app.is_running() { game.app.tick() }
  }

  lines = game.box_lines()
  for at, start in [
    "1st  Moss  1:00.85", "2nd  Ruby  1:03.95", "3rd  Gold  1:20.05", "4th  You   out",
  ] {
    expect lines[at].starts_with(start)
  }

  expect lines[5..] == [
    "Heat  1  2  3  4  Total",
    "1st  Moss  5  -  -  -      5",
    "2nd  Ruby  3  -  -  -      3",
    "3rd  Gold  2  -  -  -      2",
    "4th  You   0  -  -  -      0",
    "",
    "Enter start heat 2    Q quit    T title",
  ]
  expect game.screen().contains("Heat 1/4") and game.session.next_timeout() is none

  (table_screen, ended) = (game.screen(), game.app.heat.race)
  expect ended.ticks == 1601 and ended.surface.drops == 463
  expect 100 * water.soap_per_drop < ended.surface.soap.sum() < 102 * water.soap_per_drop
  if not is_skipped { game.session.advance(60s) }
  expect game.play("1mr") == table_screen

  start = game.play("\r")
  expect start.contains("Heat 2/4") and start.contains("0:00.00") and start.count(" 120") == 5
  expect game.app.level == :ruthless
  expect game.play("", 60).contains("Go!") and game.app.heat.race.surface == ended.surface
}

test "the final table names the winner and the tie-break, and Enter and Y start afresh" {
  var game = game_of(regatta_at(:final_table))
  expect game.screen().contains("You win the regatta!") and game.screen().contains("Heat 4/4")
  expect game.box_lines()[7..12] == [
    "1st  You   5  0  5  2     12",
    "2nd  Ruby  3  3  3  3     12",
    "3rd  Gold  1  2  2  5     10",
    "4th  Moss  2  5  1  1      9",
    "Tie: You above Ruby on heats won, 2 to 0",
  ]

  expect game.play("\ry").contains("Heat 1/4") and game.app.heat.race.surface.soap.sum() == 0
  expect game.app.regatta?.ended_heats(game.app.heat.race) == []
}

test "the table shows each tie that the latest heat settled" {
  var game =
    game_of(after_heats([race.ended([you, ruby, moss, gold]), race.ended([ruby, you, gold, moss])]))
  expect game.box_lines().filter(line => line.starts_with("Tie")) == [
    "Tie: Ruby above You on place in heat 2, 1st to 2nd",
    "Tie: Gold above Moss on place in heat 2, 3rd to 4th",
  ]
}

test "the tallest table fits 80 by 24 in any look, and can all be read at 40 by 12" {
  app = after_heats(List.filled(4, race.ended([], out: [moss, you, gold, ruby])), each(Look.all))
  var game = game_of(app), narrow = game_of(app, (40, 12))
  screen = game.screen()
  expect screen.contains("Moss wins the regatta") and screen.count("Tie:") == 3
  expect screen.contains("Enter race    Q quit    T title") and screen.contains("Heat 4/4")
  expect not screen.contains("Page") and not screen.contains("…")

  read = narrow.pages().join(" ")
  for word in game.box_lines().join(" ").words() { expect read.words().has(word) }
}

// The top line, the line of boats and the line of keys, on a terminal this wide.
fn lines_around(app: App, columns: Int, rows: Int = 24) -> [Text; 3] {
  var game = game_of(app, (columns, rows))
  lines = game.frame().runs().map(runs => runs.map(run => run.text).join(""))
  [lines[0].trim_end(), lines[rows - 2].trim_end(), lines[rows - 1].trim_end()]
}

fn squeezed(line: Str) -> Text { line.words().list().join(" ") }

test "where there's room, the lines around the basin have everything" {
  var app = App(3, :plain)
  app.obey(:confirm)
  expect lines_around(app, 72) == [
    " Lap 1/3   1st   0:00.00   Drops 120 ████████████████████ 0 to spare",
    " 1st You  120     2nd Gold 120     3rd Moss 120     4th Ruby 120",
    " ← → or A D drop   Space pause   Q quit     clean  ..::░░░▒▒▒▒▓▓▓▓ soapy",
  ]
}

test "a narrow terminal shows all four boats with their drops, and cuts nothing short" {
  var app = App(3)
  for command in [Command.choose(:ruthless), :confirm] { app.obey(command) }
  for columns in [40, 45, 46] {
    [_, boats, keys] = lines_around(app, columns)
    expect squeezed(boats) == "You 120 Gold 120 Moss 120 Ruby 120" and keys.ends_with("Q quit")
  }

  expect lines_around(app, 60)[0].ends_with(" 0 to spare")
  top = lines_around(new_regatta(), 40, 12)[0]
  for shown in ["Heat 1/4", "0:00.00", "Drops 120"] { expect top.contains(shown) }
}

test "as the terminal narrows, each line gives things up at these widths" {
  var app = App(3)
  for command in [Command.choose(:ruthless), :confirm] { app.obey(command) }

  expect lines_around(app, 53)[0].ends_with("Drops 120 █████ 0 to spare")
  for columns in [52, 48] {
    expect lines_around(app, columns)[0].ends_with("Drops 120  0 to spare")
  }

  expect lines_around(app, 47)[0].ends_with("Drops 120")

  expect lines_around(app, 55)[1] == " 1st You  120  2nd Gold 120  3rd Moss 120  4th Ruby 120"
  for columns in [54, 39] {
    expect lines_around(app, columns)[1] == " You  120  Gold 120  Moss 120  Ruby 120"
  }

  expect lines_around(app, 38)[1].ends_with("Moss 120")

  for (columns, end) in [(72, "soapy"), (71, "Q quit"), (39, "Q quit"), (38, "Space pause")] {
    expect lines_around(app, columns)[2].ends_with(end)
  }
}

test "a player who's out is 120 short, in red, and Enter starts the next race at once" {
  set_time_limit(120s)
  var game = game_of(App(3))
  _ = game.play("3\r")
  squander(edit game.app)
  top = lines_around(game.app, 80)[0]
  expect top.ends_with("0:35.75   Drops 0 {"░".repeat(20)} 120 short")
  expect game.frame().runs()[0].first_where(run => run.text.contains("120 short"))?.style.color
    == :red

  expect game.app.is_running() and game.play("\r").contains("Ready... 3")
  expect squeezed(lines_around(game.app, 80)[1])
    == "1st You 120 2nd Moss 120 3rd Gold 120 4th Ruby 120"
}

// Whether the line is some of these phrases, each whole and in their order, and nothing else.
fn is_made_of(line: Str, phrases: [Text]) -> Bool {
  var rest = line.words().map(word => "{word} ").join("")
  for phrase in phrases { rest = "{rest.trim_prefix("{phrase} ")}" }
  rest.is_empty()
}

// The parts of a line that two or more spaces set apart.
fn phrases_of(line: Str) -> List<Text> {
  line.split_text("  ").map(squeezed).filter(phrase => not phrase.is_empty())
}

fn without_gauge(line: Str) -> Text { line.replace("█", " ").replace("░", " ") }

test "at any width, the lines around the basin show whole phrases, and what matters most" (
  ticks: u32,
  tallies: [race.Tally; 4],
  is_regatta: Bool,
  look: Look,
) {
  set_time_limit(120s)
  under_way = heat.heat_of(race.tallied(ticks, tallies), look)
  shown = if is_regatta { app.racing_in_regatta(under_way) } else { app.racing_in(under_way) }
  [wide_top, wide_boats, wide_keys] = lines_around(shown, 120, 4)

  // These end with the clock, the drops and whether they'll last.
  own = phrases_of(without_gauge(wide_top))
  [time, drops, outlook] = own.last_items(3) else panic("the top line is too short")
  boats =
    under_way.race.standings().map(entry => "{heat.name_of(entry)} {tallies[entry].drops_left}")
  placed_boats = List.filled_by(8, at => if at % 2 == 0 {
    "{["1st", "2nd", "3rd", "4th"][at / 2]}"
  } else {
    boats[at / 2]
  })

  key_phrases = phrases_of(wide_keys)
  whole_keys = key_phrases[..3] + [key_phrases[3..].join(" ")]

  for columns in 0..=90 {
    [top, order, keys] = lines_around(shown, columns, 4)
    expect is_made_of(without_gauge(top), own)
    expect is_made_of(order, placed_boats) and is_made_of(keys, whole_keys)
    expect without_gauge(top) == top or top.ends_with(outlook)
    if columns >= 40 {
      expect top.contains(time) and top.contains(drops) and top.contains("Heat 1/4") == is_regatta
      for boat in boats { expect squeezed(order).contains(boat) }
    }

    // A line that fits is all there. Below 80 columns, a regatta's top line has single spaces.
    full_top = if is_regatta and columns < 80 { " {squeezed(wide_top)}" } else { wide_top }
    for (line, full) in [(top, full_top), (order, wide_boats), (keys, wide_keys)] {
      if full.char_count() <= columns { expect line == full }
    }
  }
}
