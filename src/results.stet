// What the boxes of results say: the verdict, each boat's time, and a regatta's points.
import extra/tui { Run }
import ./heat { Heat, name_of, player }
import ./labels { bold, clock, muted, name_run, own_place, places }
import ./notice { Line }
import ./phrase { Phrase }
import ./points { Row }
import ./race { Boat, Entry }
import ./regatta { heat_count }

// Each boat in its order, with its time or how far it has got.
pub fn times(heat: Heat) -> List<Line> {
  var lines = List<Line>()
  for place, entry in heat.race.standings() {
    boat: Phrase = [
      Run { text: if heat.race.has_place(entry) { "{places[place]}  " } else { "     " } },
      name_run(entry),
      Run { text: "  {outcome(heat.race.boats[entry])}" },
    ]
    lines.push(Line { phrases: [boat] })
  }

  lines
}

pub fn verdict(heat: Heat) -> Text {
  if heat.own_boat().status is :stranded { return "Out of soap" }
  if heat.race.standings()[0] == player { "You win!" } else { "You came {own_place(heat)}" }
}

pub fn regatta_verdict(winner: Entry) -> Text {
  if winner == player { "You win the regatta!" } else { "{name_of(winner)} wins the regatta" }
}

// Each boat's points for each heat and its total, and then how any ties were broken.
pub fn points_table(rows: [Row]) -> List<Line> {
  numbers = List.filled_by(heat_count, at => "  {at + 1}").join("")
  var lines: List<Line> = [notice.text("     Heat{numbers}  Total", muted)]
  for place, row in rows {
    cells = row.points.map(won => "  {won}").join("") + "  -".repeat(heat_count - row.points.size)
    boat: Phrase = [
      Run { text: "{places[place]}  " },
      name_run(row.entry),
      Run { text: cells },
      Run { text: "{row.total}".pad_start(7), style: bold },
    ]
    lines.push(Line { phrases: [boat] })
  }

  for at in 1..rows.size {
    if tie_note(rows[at - 1], rows[at]) is some(note) { lines.push(notice.text(note)) }
  }

  lines
}

fn tie_note(above: Row, below: Row) -> Text? {
  reason = match try points.tie_break(above, below) {
    :heats_won => "heats won, {above.wins} to {below.wins}"
    :latest_heat => "place in heat {above.points.size}, "
      + "{places[above.latest_place]} to {places[below.latest_place]}"
  }

  "Tie: {name_of(above.entry)} above {name_of(below.entry)} on {reason}"
}

fn outcome(boat: Boat) -> Text {
  match boat.status {
    :finished(tick) => "{clock(tick)}  with {boat.drops_left.with_noun("drop", "drops")} left"
    :stranded => "out of soap on lap {boat.lap()}"
    :racing => "still on lap {boat.lap()}"
  }
}
