// What the screen shows, and what each key does.
import colors { ColorSupport }
import vectors { vec2 }
import extra/term_ui as ui
import extra/tui { Frame, Key, Style }
import ./app { App, Command }
import ./film { Look }
import ./picture
import ./pilot { Level }
import ./race
import ./scoreboard
import ./sketch
import ./viewport { Viewport }

pub table look_for(palette: ColorSupport) -> Look {
  :true_color                    => :full_color
  :ansi256                       => :color_256
  :ansi16 or :no_color or :plain => :plain
}

table command_for(key: Key) -> Command? {
  :left or :char('a' | 'A')         => :drop(:left)
  :right or :char('d' | 'D')        => :drop(:right)
  :char('1')                        => :choose(:gentle)
  :char('2')                        => :choose(:keen)
  :char('3')                        => :choose(:ruthless)
  :enter                            => :confirm
  :escape or :char(' ' | 'p' | 'P') => :pause
  :char('r' | 'R')                  => :restart
  :char('q' | 'Q')                  => :quit
  :char('y' | 'Y')                  => :yes
  :char('n' | 'N')                  => :no
  else                              => none
}

// This runs again after every key or timer, so it changes the state only inside a handler.
pub fn show(edit app: App) {
  ui.intercept_keys(event => {
    :key(key, :plain) = event else return false

    // Other keys go on to the open box, which Page Up and Page Down scroll.
    command = command_for(key) else return false
    if app.quits_on(command) { ui.quit() } else { app.obey(command) }
    true
  })

  if app.is_running() and ui.every("tick", 1s / race.ticks_per_second) { app.tick() }

  scoreboard.top_line(app.heat)
  ui.canvas((edit frame) => {
    match app.heat.look {
      :full_color | :color_256 => picture.draw(edit frame, app.heat)
      :plain => sketch.draw(edit frame, app.heat)
    }

    put_signs(edit frame, app)
  })

  scoreboard.order_line(app.heat)
  scoreboard.key_line(app.heat.look)

  match app.phase {
    :title => title(app.level)
    :paused(_) => box("Paused", () => ui.label("Space carry on    R start again    Q quit"))
    :asking(_) =>
      box("Quit this race?", () => ui.label("Y quit    N, Space, P, Esc or Enter carry on"))
    :results => box(scoreboard.verdict(app.heat), () => {
      scoreboard.results(app.heat)
      next_race(app.level)
    })
    :countdown(_) | :racing => {}
  }
}

// Writes the call on the island, and points out the player's boat before the start.
fn put_signs(edit frame: Frame, app: App) {
  view = Viewport(frame.columns, frame.rows)
  style = Style { bold: true, reverse: true }
  if scoreboard.call(app) is some(text) {
    column = (frame.columns - tui.display_width(text)) / 2 - 1
    frame.put(column, (frame.rows - 1) / 2, " {text} ", style)
  }

  if app.phase is :countdown(_) {
    (column, row) = view.character_at(app.heat.own_boat().hull.position - vec2(3.0, 0.0))
    frame.put(column - 5, row, "You >", style)
  }
}

fn box(heading: Str, children: fn()) {
  ui.dialog(heading, heading, width: :fixed(64), gap: 1, children)
}

fn title(level: Level) {
  box("The Soap Boat Regatta", () => {
    ui.text(
      "Race your paper boat three laps, counterclockwise. A drop of soap behind it lets the "
        + "cleaner water ahead pull it on."
    )
    ui.column(() => {
      ui.label("← or A   drop on the left:  push on and turn left", style: Style { bold: true })
      ui.label("→ or D   drop on the right: push on and turn right", style: Style { bold: true })
    })

    ui.text(
      "Take turns to go straight. You have {race.drops_per_boat} drops, as each rival does, and "
        + "they do little where there's soap already. Find clean water, and foul theirs. The tap "
        + "rinses the outside lane first."
    )
    next_race(level)
  })
}

fn next_race(chosen: Level) {
  ui.column(() => {
    ui.row(gap: 2, () => {
      ui.label("Rivals:")
      for level in Level.all {
        text = "{Int(level) + 1} {level.name}"
        is_chosen = level == chosen
        ui.label(if is_chosen { "[{text}]" } else { " {text} " }, style: Style {
          reverse: is_chosen,
        })
      }
    })

    ui.label("Enter race    Q quit")
  })
}
