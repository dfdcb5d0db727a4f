// The three lines of words and numbers above and below the basin.
import extra/term_ui as ui
import extra/tui { Run, Style }
import ./app { App }
import ./film { Look, Shade }
import ./heat { Heat }
import ./labels { bold, clock, muted, name_run, own_place, places }
import ./phrase { Phrase, after_gap, words }
import ./picture
import ./race { Boat }
import ./regatta { heat_count }
import ./sketch

// The spaces at the start of a line, and between the parts of one phrase.
const margin = 1
const word_gap = 1

const widest_gauge = 20
const narrowest_gauge = 5

// Which heat it is, if any, and the player's lap, place, time and drops.
pub fn top_line(app: App, columns: Size) {
  boat = app.heat.own_boat()
  ticks = if boat.status is :finished(tick) { tick } else { app.heat.race.ticks }
  var which_heat = List<Phrase>()
  if app.regatta is some(regatta) {
    which_heat.push(words("Heat {regatta.heat_number()}/{heat_count}", bold))
  }

  standing: List<Phrase> = [
    words("Lap {boat.lap()}/{race.laps}", bold),
    words(own_place(app.heat), bold),
  ]
  time_and_drops: List<Phrase> = [words(clock(ticks)), words("Drops {boat.drops_left}")]

  // On a narrow screen the gaps close up, so that the heat doesn't push the drops out of sight. If
  // that isn't enough, the lap and the place make way.
  gap = if app.regatta is not none and columns < 80 { 1 } else { 3 }
  var facts = spaced(which_heat + standing + time_and_drops, gap)
  if width_of(facts) > columns { facts = spaced(which_heat + time_and_drops, gap) }
  line(facts + [outlook(boat, room: columns - width_of(facts))])
}

// Whether the drops will last, after a gauge that takes what room the words leave.
fn outlook(boat: Boat, room: Int) -> Phrase {
  spare = spare_drops(boat)
  style = Style { color: if spare < 0 { :red } else { :cyan } }
  verdict = if spare < 0 { "{-spare} short" } else { "{spare} to spare" }
  bar = gauge(boat.drops_left, room: room - 2 * word_gap - verdict.size, style: style)
  after_gap(word_gap, bar) + after_gap(word_gap, words(verdict, style), style)
}

// However few cells it has, it stands for all of a boat's drops.
fn gauge(drops_left: Size, room: Int, style: Style) -> Phrase {
  cells = if room < narrowest_gauge { 0 } else { min(room, widest_gauge) }
  filled = (drops_left * cells).ceil_div(race.drops_per_boat)
  [Run { text: "█".repeat(filled), style }, Run { text: "░".repeat(cells - filled), style: muted }]
}

// How many more drops a boat has than if it had spent them evenly along the course.
fn spare_drops(boat: Boat) -> Int {
  remaining = race.finish_mark - boat.progress.clamp(0, race.finish_mark)
  boat.drops_left - remaining * race.drops_per_boat / race.finish_mark
}

// Every boat in its order, with the drops that it has left. On a narrow screen the gaps close up,
// and then the places go.
pub fn order_line(heat: Heat, columns: Size) {
  var placed = List<Phrase>(), unplaced = List<Phrase>()
  for place, entry in heat.race.standings() {
    drops = Run { text: "{heat.race.boats[entry].drops_left}".pad_start(4) }
    placed.push([Run { text: "{places[place]} ", style: muted }, name_run(entry), drops])
    unplaced.push([name_run(entry), drops])
  }

  var boats = spaced(placed, 5)
  if width_of(boats) > columns { boats = spaced(placed, 2) }
  if width_of(boats) > columns { boats = spaced(unplaced, 2) }
  line(boats)
}

// The keys, and what the shades of the film mean.
pub fn key_line(look: Look) {
  keys = ["← → or A D drop", "Space pause", "Q quit"].map(key => words(key, muted))
  line(spaced(keys, 3) + [after_gap(5, film_key(look), muted)])
}

fn film_key(look: Look) -> Phrase {
  shades = List.filled_by(film.thickest + 1, shade => swatch(shade, look))
  words("clean", muted)
    + after_gap(word_gap, shades, muted)
    + after_gap(word_gap, words("soapy", muted), muted)
}

fn swatch(shade: Shade, look: Look) -> Run {
  if look is :plain { return Run { text: sketch.film_mark(shade) } }
  Run { text: " ", style: Style { background: picture.film_color(shade, look) } }
}

// Puts the margin before the first phrase, and `gap` spaces before each of the others.
fn spaced(take phrases: List<Phrase>, gap: Size) -> List<Phrase> {
  var all = List<Phrase>()
  for at, phrase in take phrases {
    all.push(after_gap(if at == 0 { margin } else { gap }, phrase))
  }

  all
}

fn width_of(phrases: [Phrase]) -> Int { phrases.sum(phrase => tui.row_width(phrase)) }

// Shows as many of the phrases as fit, from the first.
fn line(phrases: [Phrase]) {
  ui.canvas(height: :fixed(1), (edit frame) => {
    var runs = List<Run>()
    for phrase in phrases {
      if tui.row_width(runs) + tui.row_width(phrase) > frame.columns { break }
      runs.extend(phrase)
    }

    frame.put_row(0, 0, runs)
  })
}

test "drops are to spare if they'd last at an even rate" {
  boat = Heat(1, :keen).own_boat()
  expect spare_drops(boat) == 0
  expect spare_drops(Boat { ..boat, progress: 15_000, drops_left: 70 }) == 10
  expect spare_drops(Boat { ..boat, progress: 15_000, drops_left: 45 }) == -15
}
