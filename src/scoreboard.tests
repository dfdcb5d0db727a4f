import ./app { Command, new_regatta, squander }
import ./harness { game_of }

// The top line, the line of boats and the line of keys, on a terminal this wide.
fn lines_around(app: App, columns: Int, rows: Int = 24) -> [Text; 3] {
  var game = game_of(app, (columns, rows))
  lines = game.frame().runs().map(runs => runs.map(run => run.text).join(""))
  [lines[0].trim_end(), lines[rows - 2].trim_end(), lines[rows - 1].trim_end()]
}

fn squeezed(line: Str) -> Text { line.words().list().join(" ") }

// Whether the line is some of these phrases, each whole and in their order, and nothing else.
fn is_made_of(line: Str, phrases: [Text]) -> Bool {
  var rest = line.words().map(word => "{word} ").join("")
  for phrase in phrases { rest = "{rest.trim_prefix("{phrase} ")}" }
  rest.is_empty()
}

// The parts of a line that two or more spaces set apart.
fn phrases_of(line: Str) -> List<Text> {
  line.split_text("  ").map(squeezed).filter(phrase => not phrase.is_empty())
}

fn without_gauge(line: Str) -> Text { line.replace("█", " ").replace("░", " ") }

test "where there's room, the lines around the basin have everything" {
  var app = App(3, :plain)
  app.obey(:confirm)
  expect lines_around(app, 72) == [
    " Lap 1/3   1st   0:00.00   Drops 120 ████████████████████ 0 to spare",
    " 1st You  120     2nd Gold 120     3rd Moss 120     4th Ruby 120",
    " ← → or A D drop   Space pause   Q quit     clean  ..::░░░▒▒▒▒▓▓▓▓ soapy",
  ]
}

test "the top line of a regatta has the heat and the drops, even at 40 by 12" {
  var wide = game_of(new_regatta()), narrow = game_of(new_regatta(), (40, 12))
  expect wide.screen().starts_with(" Heat 1/4   Lap 1/3   1st   0:00.00   Drops 120 ")
  expect wide.screen().contains(" 0 to spare")
  expect narrow.screen().starts_with(" Heat 1/4 Lap 1/3 1st 0:00.00 Drops 120")
}

test "a player who's out is 120 short, in red, and Enter starts the next race at once" {
  set_time_limit(120s)
  var game = game_of(App(3))
  _ = game.play("3\r")
  squander(edit game.app)
  top = lines_around(game.app, 80)[0]
  expect top.ends_with("0:35.75   Drops 0 {"░".repeat(20)} 120 short")
  expect game.frame().runs()[0].first_where(run => run.text.contains("120 short"))?.style.color
    == :red

  expect game.app.is_running() and game.play("\r").contains("Ready... 3")
  expect squeezed(lines_around(game.app, 80)[1])
    == "1st You 120 2nd Moss 120 3rd Gold 120 4th Ruby 120"
}

test "a narrow terminal shows all four boats with their drops, and cuts nothing short" {
  var app = App(3)
  for command in [Command.choose(:ruthless), :confirm] { app.obey(command) }
  for columns in [40, 45, 46] {
    [_, boats, keys] = lines_around(app, columns)
    expect squeezed(boats) == "You 120 Gold 120 Moss 120 Ruby 120" and keys.ends_with("Q quit")
  }

  expect lines_around(app, 60)[0].ends_with(" 0 to spare")
  top = lines_around(new_regatta(), 40, 12)[0]
  for shown in ["Heat 1/4", "0:00.00", "Drops 120"] { expect top.contains(shown) }
}

test "as the terminal narrows, each line gives things up at these widths" {
  var app = App(3)
  for command in [Command.choose(:ruthless), :confirm] { app.obey(command) }

  expect lines_around(app, 53)[0].ends_with("Drops 120 █████ 0 to spare")
  for columns in [52, 48] {
    expect lines_around(app, columns)[0].ends_with("Drops 120  0 to spare")
  }

  expect lines_around(app, 47)[0].ends_with("Drops 120")

  expect lines_around(app, 55)[1] == " 1st You  120  2nd Gold 120  3rd Moss 120  4th Ruby 120"
  for columns in [54, 39] {
    expect lines_around(app, columns)[1] == " You  120  Gold 120  Moss 120  Ruby 120"
  }

  expect lines_around(app, 38)[1].ends_with("Moss 120")

  for (columns, end) in [(72, "soapy"), (71, "Q quit"), (39, "Q quit"), (38, "Space pause")] {
    expect lines_around(app, columns)[2].ends_with(end)
  }
}

test "at any width, the lines around the basin show whole phrases, and what matters most" (
  ticks: u32,
  tallies: [race.Tally; 4],
  is_regatta: Bool,
  look: Look,
) {
  set_time_limit(120s)
  under_way = heat.heat_of(race.tallied(ticks, tallies), look)
  shown = if is_regatta { app.racing_in_regatta(under_way) } else { app.racing_in(under_way) }
  [wide_top, wide_boats, wide_keys] = lines_around(shown, 120, 4)

  // These end with the clock, the drops and whether they'll last.
  own = phrases_of(without_gauge(wide_top))
  [time, drops, outlook] = own.last_items(3) else panic("the top line is too short")
  boats =
    under_way.race.standings().map(entry => "{heat.name_of(entry)} {tallies[entry].drops_left}")
  placed_boats = List.filled_by(8, at => if at % 2 == 0 {
    "{["1st", "2nd", "3rd", "4th"][at / 2]}"
  } else {
    boats[at / 2]
  })

  key_phrases = phrases_of(wide_keys)
  whole_keys = key_phrases[..3] + [key_phrases[3..].join(" ")]

  for columns in 0..=90 {
    [top, order, keys] = lines_around(shown, columns, 4)
    expect is_made_of(without_gauge(top), own)
    expect is_made_of(order, placed_boats) and is_made_of(keys, whole_keys)
    expect without_gauge(top) == top or top.ends_with(outlook)
    if columns >= 40 {
      expect top.contains(time) and top.contains(drops) and top.contains("Heat 1/4") == is_regatta
      for boat in boats { expect squeezed(order).contains(boat) }
    }

    // A line that fits is all there. Below 80 columns, a regatta's top line has single spaces.
    full_top = if is_regatta and columns < 80 { " {squeezed(wide_top)}" } else { wide_top }
    for (line, full) in [(top, full_top), (order, wide_boats), (keys, wide_keys)] {
      if full.char_count() <= columns { expect line == full }
    }
  }
}
