// Fits the basin into the middle of a part of the screen, as large as it will go. A character is
// one pixel wide and two tall.
import vectors { vec2 }
import ./basin { Point }

pub type Viewport { pub readonly pixel_size: F64, top_left: Point }

pub fn Viewport.new(columns: Size, rows: Size) -> Viewport {
  (across, down) = (F64(max(columns, 1)), F64(2 * max(rows, 1)))
  pixel_size = max(F64(basin.width) / across, F64(basin.height) / down)

  // The margin is a whole number of pixels, so that at full size each pixel is exactly one cell.
  spare = vec2(across, down) - vec2(F64(basin.width), F64(basin.height)) / pixel_size
  Viewport { pixel_size, top_left: -(spare / 2.0).map(F64.round) * pixel_size }
}

// The point in the middle of a pixel.
pub fn Viewport.point_at(self, x: Int, y: Int) -> Point {
  @top_left + vec2(F64(x) + 0.5, F64(y) + 0.5) * @pixel_size
}

// The column and row of the character that shows a point.
pub fn Viewport.character_at(self, point: Point) -> (Int, Int) {
  pixels = (point - @top_left) / @pixel_size
  (pixels.x.to_int_clamped(), (pixels.y / 2.0).to_int_clamped())
}

test "in 80 columns and 20 rows, each pixel is one cell" {
  expect Viewport(80, 20).point_at(3, 7) == vec2(3.5, 7.5)
  expect Viewport(80, 20).character_at(vec2(3.5, 7.5)) == (3, 3)
}

test "all of the water is in view at any size" (columns: u8, rows: u8) {
  view = Viewport(Int(columns) + 20, Int(rows) + 10)
  for point in [vec2(1.0, 1.0), vec2(79.0, 39.0)] {
    (column, row) = view.character_at(point)
    expect 0 <= column <= Int(columns) + 20 and 0 <= row <= Int(rows) + 10
  }
}
