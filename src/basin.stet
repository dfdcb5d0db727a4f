// The shape of the basin: a ring of water around a long island, and its division into cells.
//
// Lengths are in cells, with x to the right and y down. The ring is every point whose distance from
// a level line, the spine, is between two radii. Boats race counterclockwise.
import math { pi }
import vectors { vec2 }

part proofs/afloat

pub type Point = vectors.Vec2<F64>

pub const width = 80
pub const height = 40
pub const inner_radius = 5.0
pub const outer_radius = 19.0

const spine_left = 20.0
const spine_right = 60.0
const spine_y = 20.0
const straight = spine_right - spine_left

// The distance along the course is measured on the middle lane, from the left end of the lower
// straight, where the start line is.
pub const middle_radius = (inner_radius + outer_radius) / 2.0
const bend = pi * middle_radius
pub const lap_length = 2.0 * (straight + bend)

// The step from the nearest point of the spine to `point`.
pub fn from_spine(point: Point) -> Point {
  point - vec2(point.x.clamp(spine_left, spine_right), spine_y)
}

pub fn radius_at(point: Point) -> F64 { from_spine(point).length() }

pub fn is_water(point: Point) -> Bool { inner_radius <= radius_at(point) <= outer_radius }

// How far round the lap a point is, from 0 to `lap_length`.
pub fn distance_along(point: Point) -> F64 {
  out = from_spine(point)
  if out.x > 0.0 { return straight + out.x.atan2(out.y) * middle_radius }
  if out.x < 0.0 {
    return 2.0 * straight + bend + (-out.x).atan2(-out.y) * middle_radius
  }

  if out.y > 0.0 { point.x - spine_left } else { straight + bend + spine_right - point.x }
}

// The point that is `distance` round the course, in the lane at `radius`.
pub fn point_at(distance: F64, radius: F64) -> Point {
  along = distance.floor_mod(lap_length)
  if along < lap_length / 2.0 { return point_in_first_half(along, radius) }

  // The second half of the lap is the first half, turned about the center of the basin.
  vec2(spine_left + spine_right, 2.0 * spine_y)
    - point_in_first_half(along - lap_length / 2.0, radius)
}

fn point_in_first_half(along: F64, radius: F64) -> Point {
  if along <= straight { return vec2(spine_left + along, spine_y + radius) }
  angle = (along - straight) / middle_radius
  vec2(spine_right + radius * angle.sin(), spine_y + radius * angle.cos())
}

// The way that the race goes at a point on the water.
pub fn course_direction(point: Point) -> Point {
  -from_spine(point).normalize_or_zero().perpendicular()
}

// A step of up to three cells each way, which is several times what a racing boat covers in a tick.
pub spec fn is_short(step: Point) -> Bool { step.x.abs() <= 3.0 and step.y.abs() <= 3.0 }

// Whether a point is about the basin, and far enough from the spine to be on one side of it.
pub spec fn is_near_water(point: Point) -> Bool {
  point.x.abs() <= 85.0 and point.y.abs() <= 85.0 and radius_at(point) >= 0.1
}

// The nearest point to `point` that is at least `margin` from both walls.
pub fn afloat(point: Point, margin: F64) -> Point {
  claim if is_near_water(point) and 1.0 <= margin <= 2.0 { is_water(result) } by {
    lands_on_water(point, radius_at(point).clamp(inner_radius + margin, outer_radius - margin))
  }

  out = from_spine(point)
  direction = out.normalize() else vec2(0.0, 1.0)  // On the spine itself, both sides are as near.
  radius = out.length().clamp(inner_radius + margin, outer_radius - margin)
  point + direction * (radius - out.length())
}

// Only the water has cells, so there's nowhere on land for soap to go.
pub const cell_count = centers.size
pub type Cell = Int where 0 <= it < cell_count

// The middle of each cell.
pub const centers: List<Point> = grid_centers().filter(point => is_water(point))

// For each square of the grid, row by row, its cell. A square of land has the nearest cell.
const cells_by_square: List<Cell> = grid_centers().map(point => nearest_cell(point))

// Each pair of cells that share a side, with the left or upper one first.
pub const links: List<(Cell, Cell)> = find_links()

fn grid_centers() -> List<Point> {
  List.filled_by(width * height, at => vec2(F64(at % width) + 0.5, F64(at / width) + 0.5))
}

fn nearest_cell(point: Point) -> Cell {
  // A point that's this far from the walls is always in a square of water.
  wet = if is_water(point) { point } else { afloat(point, 0.75) }
  square = (wet.y.floor(), wet.x.floor())
  centers.partition_point(center => (center.y.floor(), center.x.floor()) < square)
}

fn find_links() -> List<(Cell, Cell)> {
  var found = List<(Cell, Cell)>()
  for step in [vec2(1.0, 0.0), vec2(0.0, 1.0)] {
    for cell, center in centers {
      if is_water(center + step) { found.push((cell, cell_at(center + step))) }
    }
  }

  found
}

// The cell in this column and row. On land or off the grid, it's the nearest cell of water, so that
// a wall never passes for clean water.
pub fn cell_in(column: Int, row: Int) -> Cell {
  cells_by_square[row.clamp(0, height - 1) * width + column.clamp(0, width - 1)]
}

pub fn cell_at(point: Point) -> Cell {
  cell_in(point.x.to_int_clamped(0, width), point.y.to_int_clamped(0, height))
}

// A point lies among four cells, and each has a share in it, out of `whole_share`.
const share_steps = 16
pub const whole_share = share_steps * share_steps

pub fn shares_of(point: Point) -> [(Cell, Size); 4] {
  (column, right) = split_coordinate(point.x, width)
  (row, below) = split_coordinate(point.y, height)
  (left, above) = (share_steps - right, share_steps - below)
  [
    (cell_in(column, row), left * above),
    (cell_in(column + 1, row), right * above),
    (cell_in(column, row + 1), left * below),
    (cell_in(column + 1, row + 1), right * below),
  ]
}

// The last column or row whose middle is before `at`, and how many steps past that middle it is.
fn split_coordinate(at: F64, size: Size) -> (Size, Size) {
  claim result.1 < share_steps

  steps = ((at - 0.5) * F64(share_steps)).round().to_int_clamped(0, size * share_steps)
  (steps / share_steps, steps % share_steps)
}
