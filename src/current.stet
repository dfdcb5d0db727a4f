// The slow flow of the surface from the tap to the drain, both ways round the island.
import vectors { vec2 }
import ./basin { Cell, Point }

pub const tap: Point = vec2(75.0, 20.0)
pub const drain: Point = vec2(10.0, 20.0)

// The tap's splash and the drain's mouth are both this big.
pub const mouth_radius = 2.0

pub const tap_cells: List<Cell> = cells_around(tap)
pub const drain_cells: List<Cell> = cells_around(drain)

// The area of clean surface that the tap adds in a tick, in cells, while a drip is spreading.
const tap_flow = 3.6

pub const whole = 4096
pub type Portion = Int where 0 <= it <= whole

// While a drip is spreading, this portion of the soap in `from` is carried to `to` in each tick.
pub data Stream { from: Cell, to: Cell, portion: Portion }

pub const streams: List<Stream> = find_streams()

fn cells_around(point: Point) -> List<Cell> {
  basin.centers
    .filter(center => (center - point).length() <= mouth_radius)
    .map(center => basin.cell_at(center))
}

// How easily water flows between two cells. The basin is deepest by its outer wall, so the long way
// round is the first to be rinsed.
fn depth(a: Cell, b: Cell) -> F64 {
  (basin.radius_at(basin.centers[a].mix(basin.centers[b], 0.5)) / basin.outer_radius).powi(2)
}

fn find_streams() -> List<Stream> {
  levels = water_levels()
  basin.links.map(((a, b)) => {
    flow = (levels[a] - levels[b]) * depth(a, b)
    portion = (flow.abs() * F64(whole)).round().to_int(0, whole) else panic("the tap is too strong")
    if flow > 0.0 { Stream { from: a, to: b, portion } } else { Stream { from: b, to: a, portion } }
  })
}

// Finds the levels at which as much water leaves each cell as enters it, so that the flow doesn't
// heap soap up anywhere. Each round moves every level a little past where its neighbors would put
// it, which settles far sooner than moving it exactly there.
fn water_levels() -> List<F64> {
  var inflow = List.filled(basin.cell_count, 0.0)
  for cell in tap_cells { inflow[cell] = tap_flow / F64(tap_cells.size) }
  for cell in drain_cells { inflow[cell] = -tap_flow / F64(drain_cells.size) }

  var neighbors = List.filled(basin.cell_count, List<(Cell, F64)>())
  for (a, b) in basin.links {
    neighbors[a].push((b, depth(a, b)))
    neighbors[b].push((a, depth(a, b)))
  }

  var levels = List.filled(basin.cell_count, 0.0)
  for _ in 0..200 {
    for cell, around in neighbors {
      var pressure = inflow[cell], total_depth = 0.0
      for (other, link_depth) in around {
        pressure += levels[other] * link_depth
        total_depth += link_depth
      }

      levels[cell] += 1.95 * (pressure / total_depth - levels[cell])
    }
  }

  levels
}

test "as much water leaves each cell as enters it, apart from the tap and the drain" {
  var gain = List.filled(basin.cell_count, 0)
  for stream in streams {
    gain[stream.from] -= stream.portion
    gain[stream.to] += stream.portion
  }

  for cell, amount in gain {
    if tap_cells.has(cell) {
      expect amount < 0
    } else if drain_cells.has(cell) {
      expect amount > 0
    } else {
      expect amount.abs() <= 2  // Each of a cell's four streams is rounded.
    }
  }
}
