// regatta
//
// Races paper boats on drops of soap, until the player quits.
import cli
import colors { ColorSupport }
import io
import screen_io { ScreenIo }
import terminal
import extra/term_ui as ui
import ./app { App }
import ./backlog { Backlog, Draws, WatchedScreen }
import ./view

// The Soap Boat Regatta: race a paper boat three laps on drops of soap.
data Options {
  seed: u32?,  // draw the same lanes and rivals' timing as another run with this seed
}

Options is cli.Cli

// How long the program has to finish after a signal such as SIGTERM.
const time_to_stop = 5s

// The colors that the terminal can show. Outside tmux, `terminal.palette` gives every "screen" just
// 16, whatever the rest of its name says. With NO_COLOR it gives fewer, and that stands.
fn terminal_palette() -> ColorSupport {
  reported = terminal.palette(:output)
  term = Env.get("TERM") else return reported
  is_screen_256 = term.starts_with("screen") and term.ends_with("-256color")
  if is_screen_256 and reported is :ansi16 { :ansi256 } else { reported }
}

// Takes over the terminal, runs the view until it ends, and then puts the terminal back.
fn run_on_screen(edit app: App, palette: ColorSupport) -> ui.Ending {
  (ending, received) = terminal.full_screen(time_to_stop, screen => with ScreenIo = screen.io() {
    with Backlog = Draws(), ScreenIo = WatchedScreen {} {
      ui.run(
        edit app,
        // With Alt keys, an Esc and a quick steering key would be read as one key, and not pause.
        ui.Options { uses_mouse: false, uses_alt: false, palette },
        (edit draft, edit provider) => with ui.View = edit provider {
          view.show(edit draft, is_terminal_behind: Backlog.is_waiting())
        },
      )
    }
  })

  // If a signal stopped the program, it exits by that signal once main has returned.
  if received is some(signal) { Signals.exit_with_signal(signal) }
  ending
}

fn main() -> u8 {
  options = cli.read<Options>("regatta") catch e { return cli.report(e) }
  palette = terminal_palette()
  var app = App(options.seed else Random.below(1 << 32), view.look_for(palette))
  ending = run_on_screen(edit app, palette) catch e {
    return io.report(1, "regatta: can't use the terminal: {e}")
  }

  match ending {
    :quit => 0
    :interrupted => 130  // as a shell reports Ctrl-C
  }
}
