// The table of a regatta. It's worked out afresh from the heats that have ended, so there's no
// running score for a heat to be added to twice.
import ./race { Entry, Place, Race }

const points_by_place: [Size; race.boat_count] = [5, 3, 2, 1]

pub data Row { entry: Entry, points: List<Size>, total: Size, wins: Size, latest_place: Place }

pub type TieBreak = heats_won | latest_heat

// The boats from first to last.
pub fn table_of(heats: [Race]) -> List<Row> {
  require not heats.is_empty()

  List
    .filled_by(race.boat_count, entry => row_of(heats, entry))
    .sorted_by(row => (-row.total, -row.wins, row.latest_place))
}

fn row_of(heats: [Race], entry: Entry) -> Row {
  require not heats.is_empty()

  points = heats.map(heat => points_in(heat, entry))
  Row {
    entry,
    total: points.sum(),
    points,
    wins: heats.count(heat => has_finished(heat, entry) and heat.place_of(entry) == 0),
    latest_place: heats[heats.size - 1].place_of(entry),
  }
}

fn points_in(heat: Race, entry: Entry) -> Size {
  if has_finished(heat, entry) { points_by_place[heat.place_of(entry)] } else { 0 }
}

fn has_finished(heat: Race, entry: Entry) -> Bool { heat.boats[entry].status is :finished(_) }

// What put one row above another, if their totals didn't.
pub fn tie_break(above: Row, below: Row) -> TieBreak? {
  if above.total != below.total { return none }
  if above.wins != below.wins { :heats_won } else { :latest_heat }
}
