// Keeps track of whether the terminal has taken all that was drawn. term_ui doesn't say, and after
// half a second it runs its timers whether or not it can draw.
import screen_io { ScreenIo }

pub shared port Backlog = Draws { begin, end, is_waiting }

pub type Draws { under_way: Size = 0 }

pub fn Draws.new() -> Draws { Draws {} }

fn Draws.begin(edit self) { @under_way += 1 }

fn Draws.end(edit self) { @under_way -= 1 }

pub fn Draws.is_waiting(self) -> Bool { @under_way > 0 }

// Passes everything on to the screen, and tells the Backlog of each draw.
pub data WatchedScreen {}

pub WatchedScreen is ScreenIo {
  forward size, palette, is_full_screen, hold, release, write, read, wait_for_resize, suspend

  fn draw(self, text: Str) -> ScreenIo.draw {
    Backlog.begin()
    outcome = ScreenIo.draw(text)
    Backlog.end()
    outcome
  }
}
