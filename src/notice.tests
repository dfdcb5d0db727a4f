import ./app { App, Command }
import ./harness { game_of, page_down, page_up }

test "on a short screen, Page Down shows the rest of the title" {
  var game = game_of(App(1), (80, 12))
  expect not game.screen().contains("Enter race")
  expect game.play(page_down).contains("Enter race")
}

test "at 40 by 12, the title says that there's more, and its pages name every key" {
  var game = game_of(App(1), (40, 12)), first = game.screen()
  expect first.contains("Page Down shows more")

  pages = game.pages()
  words = pages.join(" ").words().list().join(" ")
  for phrase in [
    "← or A drop on the left: push on and turn left",
    "→ or D drop on the right: push on and turn right",
    "Rivals: [1 gentle] 2 keen 3 ruthless",
    "M switches: [single race] regatta",
    "Enter race Q quit",
  ] {
    expect words.contains(phrase)
  }

  last = game.screen()
  expect last.contains("Page Up goes back") and game.play(page_down) == last
  expect game.play(page_up.repeat(pages.size - 1)) == first and game.play(page_up) == first
}

test "a box that fits says nothing of pages, even if it was paged before the screen grew" {
  var game = game_of(App(1), (40, 12)), fresh = game_of(App(1))
  _ = game.pages()
  game.session.resize((80, 24))
  expect game.screen() == fresh.screen() and not game.screen().contains("Page")
}

test "every line of every box can be read on a screen of any height, or a narrow one" {
  set_time_limit(120s)
  var app = App(1)
  (commands, way_out) = each(
    (List<Command>(), "Q quit"),
    ([:confirm, :pause], "Q quit"),
    ([:confirm, :quit], "Y quit"),
    ([:confirm], "Q quit"),
    ([:switch_format, :confirm, :pause, :go_to_title], "Y quit to the title"),
  )
  for command in commands { app.obey(command) }
  while app.is_running() and app.phase is not :results {
    app.obey(:drop(:right))
    app.tick()
  }

  var tall = game_of(app, (80, 30))
  whole = tall.screen()
  lines = whole.lines().filter_map(line => line.split_text("│").get(1))
  expect lines.any(line => line.contains(way_out))
  for rows in 3..20 {
    var game = game_of(app, (80, rows)), read = game.screen()
    for _ in lines { read.add(game.play(page_down)) }
    for line in lines { expect read.contains(line.trim()) }
  }

  // On a narrow screen, the hint leads to every word, and none is cut short.
  for size in [(40, 12), (40, 3), (40, 4), (30, 8), (24, 24)] {
    var game = game_of(app, size), read = game.pages().join(" ")
    for word in lines.join(" ").words() { expect read.words().has(word) }
    expect not read.contains("…")
  }
}
