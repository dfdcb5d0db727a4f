// What each box says, and which one is open.
import extra/tui { Style }
import ./app { App, Question, Format }
import ./labels { bold }
import ./notice { Line, Notice, blank, keys, text }
import ./phrase { Phrase, words }
import ./pilot { Level }
import ./points
import ./race
import ./regatta { Regatta }
import ./results

// The question covers this box, if it's asked.
pub fn open_box(app: App) -> Notice? {
  match app.phase {
    :title => title(app)
    :paused(_) => paused(app)
    :results => if app.regatta is some(regatta) {
      heat_results(app, regatta)
    } else {
      race_results(app)
    }
    :countdown(_) | :racing => none
  }
}

pub fn question(app: App, asked: Question) -> Notice {
  quitting = if app.regatta is none { "Quit this race?" } else { "Quit this regatta?" }
  (heading, yes) = match asked {
    :quit_program => (quitting, "Y quit")
    :quit_to_title => (quitting, "Y quit to the title")
    :leave_table => ("Leave this table?", "Y race")
  }

  Notice { heading, lines: [keys([yes, "N, Space, P, Esc or Enter carry on"])] }
}

fn paused(app: App) -> Notice {
  offered = if app.regatta is none {
    offer(app, ["Space carry on", "R start again"])
  } else {
    offer(app, ["Space carry on"])
  }

  Notice { heading: "Paused", lines: [offered] }
}

fn race_results(app: App) -> Notice {
  Notice {
    heading: results.verdict(app.heat),
    lines: results.times(app.heat) + [blank()] + next_race(app),
  }
}

// The heat's times, and once it has ended, the table.
fn heat_results(app: App, regatta: Regatta) -> Notice {
  heading = "Heat {regatta.heat_number()}: {results.verdict(app.heat)}"
  times = results.times(app.heat) + [blank()]
  stage = regatta.stage(app.heat.race)
  if stage is :heat_under_way {
    return Notice { heading, lines: times + [offer(app, ["Enter skip the wait"])] }
  }

  rows = points.table_of(regatta.ended_heats(app.heat.race))
  lines = times + results.points_table(rows) + [blank()]
  if stage is :between_heats {
    next = "Enter start heat {regatta.heat_number() + 1}"
    return Notice { heading, lines: lines + [offer(app, [next])] }
  }

  Notice {
    heading: results.regatta_verdict(rows[0].entry),
    lines: [text(heading)] + lines + next_race(app),
  }
}

fn title(app: App) -> Notice {
  lines: List<Line> = [
    text(
      "Race your paper boat three laps, counterclockwise. A drop of soap behind it lets the "
        + "cleaner water ahead pull it on."
    ),
    blank(),
    text("← or A   drop on the left:  push on and turn left", bold),
    text("→ or D   drop on the right: push on and turn right", bold),
    blank(),
    text(
      "Take turns to go straight. You have {race.drops_per_boat} drops, as each rival does, and "
        + "they do little where there's soap already. Find clean water, and foul theirs. The tap "
        + "rinses the outside lane first."
    ),
    blank(),
  ]
  Notice { heading: "The Soap Boat Regatta", lines: lines + next_race(app) }
}

fn next_race(app: App) -> List<Line> {
  levels = Level.all.map(level => option("{Int(level) + 1} {level.name}", level == app.level))
  formats = Format.all.map(format => option(format.title, format == app.format))
  [choice("Rivals:", levels), choice("M switches:", formats), offer(app, ["Enter race"])]
}

// A box's own keys, and then the ways out, which every box has.
fn offer(app: App, own: [Str]) -> Line {
  var offered = own + ["Q quit"]
  if app.phase is not :title { offered.push("T title") }
  keys(offered)
}

fn choice(label: Str, options: [Phrase]) -> Line {
  Line { phrases: [words(label)] + options, gap: 2 }
}

fn option(name: Str, is_chosen: Bool) -> Phrase {
  words(if is_chosen { "[{name}]" } else { " {name} " }, Style { reverse: is_chosen })
}
