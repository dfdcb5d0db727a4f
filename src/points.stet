// The table of a regatta. It's worked out afresh from the heats that have ended, so there's no
// running score for a heat to be added to twice.
import ./race { Entry, Place, Race }

const points_by_place: [Size; race.boat_count] = [5, 3, 2, 1]

pub data Row { entry: Entry, points: List<Size>, total: Size, wins: Size, latest_place: Place }

pub type TieBreak = heats_won | latest_heat

// The boats from first to last.
pub fn table_of(heats: [Race]) -> List<Row> {
  require not heats.is_empty()
  claim result.size == 4 and every entry in 0..4 { result.any(row => row.entry == entry) }
  claim every row in result { is_earned(row, heats) }
  claim every later in 0..4 {
    every earlier in 0..later { not outranks(result[later], result[earlier]) }
  }

  List
    .filled_by(race.boat_count, entry => row_of(heats, entry))
    .sorted_by(row => (-row.total, -row.wins, row.latest_place))
}

// The claims spell out the points, so that a slip in the constant can't change them too.
spec fn points_due(heat: Race, entry: Entry) -> Int {
  if heat.boats[entry].status is not :finished(_) { return 0 }
  match heat.place_of(entry) {
    0 => 5
    1 => 3
    2 => 2
    else => 1
  }
}

spec fn is_earned(row: Row, heats: [Race]) -> Bool {
  row.points.size == heats.size > 0
    and every at in 0..heats.size { row.points[at] == points_due(heats[at], row.entry) }
    and row.total == row.points.sum()
    and row.wins == heats.count(heat => points_due(heat, row.entry) == 5)
    and row.latest_place == heats[heats.size - 1].place_of(row.entry)
}

spec fn outranks(a: Row, b: Row) -> Bool {
  if a.total != b.total { return a.total > b.total }
  if a.wins != b.wins { a.wins > b.wins } else { a.latest_place < b.latest_place }
}

// Finishing always pays, and pays more than finishing later or being out.
pub proof fn sooner_earns_more(heat: Race, sooner: Entry, later: Entry) {
  claim if heat.boats[sooner].status is :finished(tick)
      and not (heat.boats[later].status is :finished(other) and other <= tick) {
    points_in(heat, sooner) > points_in(heat, later)
  }
}

fn row_of(heats: [Race], entry: Entry) -> Row {
  require not heats.is_empty()
  claim result.entry == entry and is_earned(result, heats)

  points = heats.map(heat => points_in(heat, entry))
  Row {
    entry,
    total: points.sum(),
    points,
    wins: heats.count(heat => has_finished(heat, entry) and heat.place_of(entry) == 0),
    latest_place: heats[heats.size - 1].place_of(entry),
  }
}

fn points_in(heat: Race, entry: Entry) -> Size {
  if has_finished(heat, entry) { points_by_place[heat.place_of(entry)] } else { 0 }
}

fn has_finished(heat: Race, entry: Entry) -> Bool { heat.boats[entry].status is :finished(_) }

// What put one row above another, if their totals didn't.
pub fn tie_break(above: Row, below: Row) -> TieBreak? {
  if above.total != below.total { return none }
  if above.wins != below.wins { :heats_won } else { :latest_heat }
}
