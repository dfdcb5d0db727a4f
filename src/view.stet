// What the screen shows, and what each key does.
import colors { ColorSupport }
import vectors { vec2 }
import extra/term_ui as ui
import extra/tui { Frame, Key, Style }
import ./app { App, Command }
import ./boxes
import ./film { Look }
import ./picture
import ./race
import ./scoreboard
import ./sketch
import ./viewport { Viewport }
import ./island

pub table look_for(palette: ColorSupport) -> Look {
  :true_color                    => :full_color
  :ansi256                       => :color_256
  :ansi16 or :no_color or :plain => :plain
}

table command_for(key: Key) -> Command? {
  :left or :char('a' | 'A')         => :drop(:left)
  :right or :char('d' | 'D')        => :drop(:right)
  :char('1')                        => :choose(:gentle)
  :char('2')                        => :choose(:keen)
  :char('3')                        => :choose(:ruthless)
  :char('m' | 'M')                  => :switch_format
  :enter                            => :confirm
  :escape or :char(' ' | 'p' | 'P') => :pause
  :char('r' | 'R')                  => :restart
  :char('t' | 'T')                  => :go_to_title
  :char('q' | 'Q')                  => :quit
  :char('y' | 'Y')                  => :yes
  :char('n' | 'N')                  => :no
  else                              => none
}

// This runs again after every key or timer, so it changes the state only inside a handler.
pub fn show(edit app: App, is_terminal_behind: Bool) {
  ui.intercept_keys(event => {
    :key(key, :plain) = event else return false

    // Other keys go on to the open box, which Page Up and Page Down scroll.
    command = command_for(key) else return false
    if app.obey(command) is :quit { ui.quit() }
    true
  })

  // A beat that finds the terminal behind is dropped, so that nothing happens unseen.
  if app.is_running() and ui.every("tick", 1s / race.ticks_per_second) and not is_terminal_behind {
    app.tick()
  }

  ui.with_size((columns, rows) => {
    scoreboard.top_line(app, columns)
    ui.canvas((edit frame) => {
      match app.heat.look {
        :full_color | :color_256 => picture.draw(edit frame, app.heat)
        :plain => sketch.draw(edit frame, app.heat)
      }

      put_signs(edit frame, app)
    })

    scoreboard.order_line(app.heat, columns)
    scoreboard.key_line(app.heat.look)
    if boxes.open_box(app) is some(box) { box.show((columns, rows), is_covered: app.is_asking()) }
    if app.question is some(asked) { boxes.question(app, asked).show((columns, rows)) }
  })
}

// Writes the call on the island, and points out the player's boat before the start.
fn put_signs(edit frame: Frame, app: App) {
  view = Viewport(frame.columns, frame.rows)
  style = Style { bold: true, reverse: true }
  if island.call(app) is some(text) {
    column = (frame.columns - tui.display_width(text)) / 2 - 1
    frame.put(column, (frame.rows - 1) / 2, " {text} ", style)
  }

  if app.phase is :countdown(_) and not app.is_asking() {
    (column, row) = view.character_at(app.heat.own_boat().hull.position - vec2(3.0, 0.0))
    frame.put(column - 5, row, "You >", style)
  }
}
