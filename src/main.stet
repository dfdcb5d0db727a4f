// regatta
//
// Races paper boats on drops of soap, until the player quits.
import cli
import io
import screen_io { ScreenIo }
import terminal
import extra/term_ui as ui
import ./app { App }
import ./backlog { Backlog, Draws, WatchedScreen }
import ./view

// The Soap Boat Regatta: race a paper boat three laps on drops of soap.
data Options {
  seed: u32?,  // draw the same lanes and rivals' timing as another run with this seed
}

Options is cli.Cli

// How long the program has to finish after a signal such as SIGTERM.
const time_to_stop = 5s

// Takes over the terminal, runs the view until it ends, and then puts the terminal back.
fn run_on_screen(edit app: App) -> ui.Ending {
  (ending, received) = terminal.full_screen(time_to_stop, screen => with ScreenIo = screen.io() {
    with Backlog = Draws(), ScreenIo = WatchedScreen {} {
      ui.run(
        edit app,
        // With Alt keys, an Esc and a quick steering key would be read as one key, and not pause.
        ui.Options { uses_mouse: false, uses_alt: false },
        (edit draft, edit provider) => with ui.View = edit provider {
          view.show(edit draft, is_terminal_behind: Backlog.is_waiting())
        },
      )
    }
  })

  // If a signal stopped the program, it exits by that signal once main has returned.
  if received is some(signal) { Signals.exit_with_signal(signal) }
  ending
}

fn main() -> u8 {
  options = cli.read<Options>("regatta") catch e { return cli.report(e) }
  var app = App(options.seed else Random.below(1 << 32), view.look_for(terminal.palette(:output)))
  ending = run_on_screen(edit app) catch e {
    return io.report(1, "regatta: can't use the terminal: {e}")
  }

  match ending {
    :quit => 0
    :interrupted => 130  // as a shell reports Ctrl-C
  }
}
