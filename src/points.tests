import ./heat { name_of }
import ./race { ended }

pub const you: Entry = 0
pub const ruby: Entry = 1
pub const moss: Entry = 2
pub const gold: Entry = 3

// The heats of a regatta that the player wins on heats won.
pub fn close_regatta() -> List<Race> {
  [
    ended([you, ruby, moss, gold]),
    ended([moss, ruby, gold], out: [you]),
    ended([you, ruby, gold, moss]),
    ended([gold, ruby, you, moss]),
  ]
}

fn totals(rows: [Row]) -> Text {
  rows.map(row => "{name_of(row.entry)} {row.total}").join(", ")
}

fn tie_breaks(rows: [Row]) -> List<TieBreak?> {
  List.filled_by(3, at => tie_break(rows[at], rows[at + 1]))
}

test "finishers get 5, 3, 2 and 1, and a tie goes to the boat that won more heats" {
  rows = table_of(close_regatta())
  expect totals(rows) == "You 12, Ruby 12, Gold 10, Moss 9"
  expect rows.map(row => row.points) == [[5, 0, 5, 2], [3, 3, 3, 3], [1, 2, 2, 5], [2, 5, 1, 1]]
  expect tie_breaks(rows) == [:heats_won, none, none]
}

test "boats that are level on heats won too are ranked by the latest heat" {
  rows = table_of([ended([you, ruby, moss, gold]), ended([ruby, you, gold, moss])])
  expect totals(rows) == "Ruby 8, You 8, Gold 3, Moss 3"
  expect tie_breaks(rows) == [:latest_heat, none, :latest_heat]
}

test "if all four are out, nobody has a point or a win, and they stand by how far they got" {
  rows = table_of([ended([], out: [moss, you, gold, ruby])])
  expect totals(rows) == "Moss 0, You 0, Gold 0, Ruby 0" and rows.all(row => row.wins == 0)
  expect tie_breaks(rows) == [:latest_heat, :latest_heat, :latest_heat]
}

test "getting farthest in a heat that nobody finished doesn't count in a later tie" {
  heats = [ended([], out: [moss, you, gold, ruby]), ended([you], out: [ruby, gold, moss])]
  expect totals(table_of(heats)) == "You 5, Ruby 0, Gold 0, Moss 0"
}
