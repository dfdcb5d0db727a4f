// What each box says, and which one is open.
import extra/tui { Run, Style }
import ./app { App, Question, Format }
import ./labels { bold }
import ./notice { Line, Notice, blank, keys, text }
import ./pilot { Level }
import ./points
import ./race
import ./regatta { Regatta }
import ./results

// The question covers this box, if it's asked.
pub fn open_box(app: App) -> Notice? {
  match app.phase {
    :title => title(app)
    :paused(_) => paused(app)
    :results => if app.regatta is some(regatta) {
      heat_results(app, regatta)
    } else {
      race_results(app)
    }
    :countdown(_) | :racing => none
  }
}

pub fn question(app: App, asked: Question) -> Notice {
  quitting = if app.regatta is none { "Quit this race?" } else { "Quit this regatta?" }
  (heading, yes) = match asked {
    :quit_program => (quitting, "Y quit")
    :quit_to_title => (quitting, "Y quit to the title")
    :leave_table => ("Leave this table?", "Y race")
  }

  Notice { heading, lines: [keys([yes, "N, Space, P, Esc or Enter carry on"])] }
}

fn paused(app: App) -> Notice {
  offered = if app.regatta is none {
    keys(["Space carry on", "R start again", "Q quit", "T title"])
  } else {
    keys(["Space carry on", "Q quit", "T title"])
  }

  Notice { heading: "Paused", lines: [offered] }
}

fn race_results(app: App) -> Notice {
  Notice {
    heading: results.verdict(app.heat),
    lines: results.times(app.heat) + [blank()] + next_race(app),
  }
}

// The heat's times, and once it has ended, the table.
fn heat_results(app: App, regatta: Regatta) -> Notice {
  heading = "Heat {regatta.heat_number()}: {results.verdict(app.heat)}"
  times = results.times(app.heat) + [blank()]
  if not app.heat.race.is_over() {
    return Notice { heading, lines: times + [keys(["Enter skip the wait", "Q quit", "T title"])] }
  }

  rows = points.table_of(regatta.ended_heats(app.heat.race))
  lines = times + results.points_table(rows) + [blank()]
  if not regatta.is_over(app.heat.race) {
    next = "Enter start heat {regatta.heat_number() + 1}"
    return Notice { heading, lines: lines + [keys([next, "Q quit", "T title"])] }
  }

  Notice {
    heading: results.regatta_verdict(rows[0].entry),
    lines: [text(heading)] + lines + next_race(app),
  }
}

fn title(app: App) -> Notice {
  lines: List<Line> = [
    text(
      "Race your paper boat three laps, counterclockwise. A drop of soap behind it lets the "
        + "cleaner water ahead pull it on."
    ),
    blank(),
    text("← or A   drop on the left:  push on and turn left", bold),
    text("→ or D   drop on the right: push on and turn right", bold),
    blank(),
    text(
      "Take turns to go straight. You have {race.drops_per_boat} drops, as each rival does, and "
        + "they do little where there's soap already. Find clean water, and foul theirs. The tap "
        + "rinses the outside lane first."
    ),
    blank(),
  ]
  Notice { heading: "The Soap Boat Regatta", lines: lines + next_race(app) }
}

fn next_race(app: App) -> List<Line> {
  levels = Level.all.map(level => option("{Int(level) + 1} {level.name}", level == app.level))
  formats = Format.all.map(format => option(format.title, format == app.format))
  offered = if app.phase is :title {
    keys(["Enter race", "Q quit"])
  } else {
    keys(["Enter race", "Q quit", "T title"])
  }

  [choice("Rivals:", levels), choice("M switches:", formats), offered]
}

fn choice(label: Str, options: [Run]) -> Line {
  Line { phrases: [[Run { text: label }]] + options.map(run => [run]), gap: 2 }
}

fn option(name: Str, is_chosen: Bool) -> Run {
  Run { text: if is_chosen { "[{name}]" } else { " {name} " }, style: Style { reverse: is_chosen } }
}
