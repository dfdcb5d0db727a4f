// Plays the game by its keys, for the tests of the screen. A Session runs the view with no
// terminal.
import extra/term_ui as ui
import extra/tui { Frame }
import ./app { App }
import ./view

pub const left = "\x1b[D"
pub const right = "\x1b[C"
pub const page_up = "\x1b[5~"
pub const page_down = "\x1b[6~"

pub data Game { app: App, session: ui.Session, is_terminal_behind: Bool = false }

pub fn game_of(take app: App, size: (Int, Int) = (80, 24)) -> Game {
  Game { app, session: ui.Session.new(size) }
}

pub fn Game.frame(edit self) -> Frame {
  @session.render((edit provider) => with ui.View = edit provider {
    view.show(edit @app, @is_terminal_behind)
  })
}

pub fn Game.screen(edit self) -> Text { @frame().text() }

// Types the keys, lets some ticks pass, and returns the text on the screen.
pub fn Game.play(edit self, keys: Str, ticks: Int = 0) -> Text {
  @session.send_keys(keys)
  for _ in 0..ticks {
    _ = @screen()
    @session.advance(50ms)
  }

  @screen()
}

// The lines inside the open box.
pub fn Game.box_lines(edit self) -> List<Text> {
  @screen().lines().filter_map(line => line.split_text("│").get(1)).map(line => "{line.trim()}")
}

// The open box on each of its pages, going on for just as long as it says that there's more.
pub fn Game.pages(edit self) -> List<Text> {
  var pages: List<Text> = [@box_lines().join("\n")]
  while @screen().contains("Page Down shows more") {
    _ = @play(page_down)
    pages.push(@box_lines().join("\n"))
    expect pages.size < 100
  }

  pages
}
