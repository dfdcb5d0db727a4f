// The words and numbers around the basin.
import extra/term_ui as ui
import extra/tui { Run, Style }
import ./app { App }
import ./basin
import ./film { Film, Look }
import ./heat { Heat, name_of, player }
import ./hull { Hull }
import ./notice { Line }
import ./picture
import ./points { Row }
import ./race { Boat, Entry }
import ./regatta { heat_count }
import ./sketch

const places: [Str; race.boat_count] = ["1st", "2nd", "3rd", "4th"]

const widest_gauge = 20
const narrowest_gauge = 5
const bold = Style { bold: true }
const muted = Style { dim: true }

// Words and numbers that are shown together or not at all.
type Phrase = List<Run>

pub fn own_place(heat: Heat) -> Str { places[heat.race.place_of(player)] }

// Which heat it is, if any, and the player's lap, place, time and drops.
pub fn top_line(app: App, columns: Size) {
  boat = app.heat.own_boat()
  ticks = if boat.status is :finished(tick) { tick } else { app.heat.race.ticks }
  var which_heat = List<Phrase>()
  if app.regatta is some(regatta) {
    which_heat.push([Run { text: "Heat {regatta.heat_number()}/{heat_count}", style: bold }])
  }

  standing: List<Phrase> = [
    [Run { text: "Lap {boat.lap()}/{race.laps}", style: bold }],
    [Run { text: own_place(app.heat), style: bold }],
  ]
  time_and_drops: List<Phrase> = [
    [Run { text: clock(ticks) }],
    [Run { text: "Drops {boat.drops_left}" }],
  ]

  // On a narrow screen the gaps close up, so that the heat doesn't push the drops out of sight. If
  // that isn't enough, the lap and the place make way.
  gap = if app.regatta is not none and columns < 80 { 1 } else { 3 }
  var facts = spaced(which_heat + standing + time_and_drops, gap)
  if width_of(facts) > columns { facts = spaced(which_heat + time_and_drops, gap) }
  line(facts + [outlook(boat, room: columns - width_of(facts))])
}

// Whether the drops will last, after a gauge that takes what room the words leave.
fn outlook(boat: Boat, room: Int) -> Phrase {
  spare = spare_drops(boat)
  style = Style { color: if spare < 0 { :red } else { :cyan } }
  words = if spare < 0 { " {-spare} short" } else { " {spare} to spare" }
  left = room - 1 - words.size
  cells = if left < narrowest_gauge { 0 } else { min(left, widest_gauge) }
  filled = (boat.drops_left * cells).ceil_div(race.drops_per_boat)
  [
    Run { text: " " },
    Run { text: "█".repeat(filled), style },
    Run { text: "░".repeat(cells - filled), style: muted },
    Run { text: words, style },
  ]
}

// How many more drops a boat has than if it had spent them evenly along the course.
fn spare_drops(boat: Boat) -> Int {
  remaining = race.finish_mark - boat.progress.clamp(0, race.finish_mark)
  boat.drops_left - remaining * race.drops_per_boat / race.finish_mark
}

// Every boat in its order, with the drops that it has left. On a narrow screen the gaps close up,
// and then the places go.
pub fn order_line(heat: Heat, columns: Size) {
  var placed = List<Phrase>(), unplaced = List<Phrase>()
  for place, entry in heat.race.standings() {
    drops = Run { text: "{heat.race.boats[entry].drops_left}".pad_start(4) }
    placed.push([Run { text: "{places[place]} ", style: muted }, name_run(entry), drops])
    unplaced.push([name_run(entry), drops])
  }

  var boats = spaced(placed, 5)
  if width_of(boats) > columns { boats = spaced(placed, 2) }
  if width_of(boats) > columns { boats = spaced(unplaced, 2) }
  line(boats)
}

// The keys, and what the shades of the film mean.
pub fn key_line(look: Look) {
  var film_key: List<Run> = [Run { text: "     clean ", style: muted }]
  for shade in 0..=film.thickest {
    film_key.push(
      if look is :plain {
        Run { text: sketch.film_mark(shade) }
      } else {
        Run { text: " ", style: Style { background: picture.film_color(shade, look) } }
      }
    )
  }

  film_key.push(Run { text: " soapy", style: muted })
  keys: List<Phrase> =
    ["← → or A D drop", "Space pause", "Q quit"].map(text => [Run { text, style: muted }])
  line(spaced(keys, 3) + [film_key])
}

pub fn results(heat: Heat) -> List<Line> {
  var lines = List<Line>()
  for place, entry in heat.race.standings() {
    runs: List<Run> = [
      Run { text: if heat.race.has_place(entry) { "{places[place]}  " } else { "     " } },
      name_run(entry),
      Run { text: "  {outcome(heat.race.boats[entry])}" },
    ]
    lines.push(Line { phrases: [runs] })
  }

  lines
}

pub fn verdict(heat: Heat) -> Text {
  if heat.own_boat().status is :stranded { return "Out of soap" }
  if heat.race.standings()[0] == player { "You win!" } else { "You came {own_place(heat)}" }
}

pub fn regatta_verdict(winner: Entry) -> Text {
  if winner == player { "You win the regatta!" } else { "{name_of(winner)} wins the regatta" }
}

// Each boat's points for each heat and its total, and then how any ties were broken.
pub fn points_table(rows: [Row]) -> List<Line> {
  numbers = List.filled_by(heat_count, at => "  {at + 1}").join("")
  var lines: List<Line> = [notice.text("     Heat{numbers}  Total", muted)]
  for place, row in rows {
    cells = row.points.map(won => "  {won}").join("") + "  -".repeat(heat_count - row.points.size)
    runs: List<Run> = [
      Run { text: "{places[place]}  " },
      name_run(row.entry),
      Run { text: cells },
      Run { text: "{row.total}".pad_start(7), style: bold },
    ]
    lines.push(Line { phrases: [runs] })
  }

  for at in 1..rows.size {
    if tie_note(rows[at - 1], rows[at]) is some(note) { lines.push(notice.text(note)) }
  }

  lines
}

fn tie_note(above: Row, below: Row) -> Text? {
  reason = match try points.tie_break(above, below) {
    :heats_won => "heats won, {above.wins} to {below.wins}"
    :latest_heat => "place in heat {above.points.size}, "
      + "{places[above.latest_place]} to {places[below.latest_place]}"
  }

  "Tie: {name_of(above.entry)} above {name_of(below.entry)} on {reason}"
}

fn outcome(boat: Boat) -> Text {
  match boat.status {
    :finished(tick) => "{clock(tick)}  with {boat.drops_left.with_noun("drop", "drops")} left"
    :stranded => "out of soap on lap {boat.lap()}"
    :racing => "still on lap {boat.lap()}"
  }
}

// What the player most needs to be told now, if anything.
pub fn call(app: App) -> Text? {
  if app.is_asking() { return none }
  if app.phase is :countdown(left) { return "Ready... {left.ceil_div(race.ticks_per_second)}" }
  if app.phase is not :racing { return none }

  boat = app.heat.own_boat()
  if app.heat.race.ticks < race.ticks_per_second { return "Go!" }
  if boat.drops_left == 0 { return "No drops left. Glide!" }
  if wrong_way(boat.hull) is some(warning) { return warning }

  // This goes by the exact shade, so that it comes at the same soap on every terminal.
  if Film(app.heat.race.surface).shade_at(boat.hull.position + boat.hull.forward() * 4.0) >= 10 {
    return "Thick soap. Find cleaner water"
  }

  is_lap_new = boat.lap() > 1 and boat.progress % race.marks_per_lap < race.marks_per_lap / 8
  if not is_lap_new { return none }
  if boat.lap() == race.laps { "Last lap" } else { "Lap {boat.lap()}" }
}

// Tells a boat that faces back along the course which turn is the shorter.
fn wrong_way(boat: Hull) -> Text? {
  course = basin.course_direction(boat.position)
  if boat.forward().dot(course) >= -0.3 { return none }

  // Dead astern is left, whichever way the sine of the heading was rounded.
  is_right_shorter = boat.rightward().dot(course) > 1e-9
  if is_right_shorter { "Wrong way! Turn right: → or D" } else { "Wrong way! Turn left: ← or A" }
}

fn name_run(entry: Entry) -> Run {
  // The player's boat is white, which wouldn't show on a light background.
  color: tui.Color = if entry == player { :usual } else { picture.boat_color(entry) }
  Run { text: name_of(entry).pad_end(4), style: Style { color, bold: true } }
}

// Puts a margin before the first phrase, and `gap` spaces before each of the others.
fn spaced(phrases: [Phrase], gap: Size) -> List<Phrase> {
  List.filled_by(
    phrases.size,
    at => [Run { text: " ".repeat(if at == 0 { 1 } else { gap }) }] + phrases[at],
  )
}

fn width_of(phrases: [Phrase]) -> Int { phrases.sum(phrase => tui.row_width(phrase)) }

// Shows as many of the phrases as fit, from the first.
fn line(phrases: [Phrase]) {
  ui.canvas(height: :fixed(1), (edit frame) => {
    var runs = List<Run>()
    for phrase in phrases {
      if tui.row_width(runs) + tui.row_width(phrase) > frame.columns { break }
      runs.extend(phrase)
    }

    frame.put_row(0, 0, runs)
  })
}

fn clock(ticks: Size) -> Text {
  hundredths = ticks * 100 / race.ticks_per_second
  "{hundredths / 6000}:{(hundredths / 100 % 60).zero_pad(2)}.{(hundredths % 100).zero_pad(2)}"
}

expect clock(0) == "0:00.00" and clock(1501) == "1:15.05"

test "drops are to spare if they'd last at an even rate" {
  boat = Heat(1, :keen).own_boat()
  expect spare_drops(boat) == 0
  expect spare_drops(Boat { ..boat, progress: 15_000, drops_left: 70 }) == 10
  expect spare_drops(Boat { ..boat, progress: 15_000, drops_left: 45 }) == -15
}
