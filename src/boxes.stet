// What each box says, and which one is open.
import extra/tui { Run, Style }
import ./app { App }
import ./notice { Line, Notice, blank, keys, text }
import ./pilot { Level }
import ./race
import ./scoreboard

const bold = Style { bold: true }

// The question covers this box, if it's asked.
pub fn open_box(app: App) -> Notice? {
  match app.phase {
    :title => title(app)
    :paused(_) => Notice {
      heading: "Paused",
      lines: [keys(["Space carry on", "R start again", "Q quit"])],
    }
    :results => Notice {
      heading: scoreboard.verdict(app.heat),
      lines: scoreboard.results(app.heat) + [blank()] + next_race(app),
    }
    :countdown(_) | :racing => none
  }
}

pub fn question() -> Notice {
  Notice {
    heading: "Quit this race?",
    lines: [keys(["Y quit", "N, Space, P, Esc or Enter carry on"])],
  }
}

fn title(app: App) -> Notice {
  lines: List<Line> = [
    text(
      "Race your paper boat three laps, counterclockwise. A drop of soap behind it lets the "
        + "cleaner water ahead pull it on."
    ),
    blank(),
    text("← or A   drop on the left:  push on and turn left", bold),
    text("→ or D   drop on the right: push on and turn right", bold),
    blank(),
    text(
      "Take turns to go straight. You have {race.drops_per_boat} drops, as each rival does, and "
        + "they do little where there's soap already. Find clean water, and foul theirs. The tap "
        + "rinses the outside lane first."
    ),
    blank(),
  ]
  Notice { heading: "The Soap Boat Regatta", lines: lines + next_race(app) }
}

fn next_race(app: App) -> List<Line> {
  levels = Level.all.map(level => option("{Int(level) + 1} {level.name}", level == app.level))
  [choice("Rivals:", levels), keys(["Enter race", "Q quit"])]
}

fn choice(label: Str, options: [Run]) -> Line {
  Line { phrases: [[Run { text: label }]] + options.map(run => [run]), gap: 2 }
}

fn option(name: Str, is_chosen: Bool) -> Run {
  Run { text: if is_chosen { "[{name}]" } else { " {name} " }, style: Style { reverse: is_chosen } }
}
