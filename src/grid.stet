// A rectangle of values, one for each pixel, in rows from the top left.
import parallel
import vectors { Vec2, vec2 }

pub data Grid<T> { width: Size, height: Size, cells: List<T> }
  where width > 0, height > 0, cells.size == width * height

// Pixel (x, y) covers the square from (x, y) to (x + 1, y + 1).
pub fn center(x: Int, y: Int) -> Vec2<F64> { vec2(F64(x) + 0.5, F64(y) + 0.5) }

pub inline fn filled_by<T>(width: Size, height: Size, cell: pure fn(Int, Int) -> T) -> Grid<T> {
  cells = parallel.filled_by(width * height, index => cell(index % width, index / width))
  Grid { width, height, cells }
}

pub fn Grid.at<T: Copy>(self, x: Int, y: Int) -> T {
  require 0 <= x < @width, 0 <= y < @height

  @cells[y * @width + x]
}

// The index in `cells` of the pixel that covers `point`, or none if it's off the grid.
pub inline fn Grid.index_under(self, point: Vec2<F64>) -> Int? {
  x = try point.x.floor().to_int(0, @width - 1)
  y = try point.y.floor().to_int(0, @height - 1)
  y * @width + x
}

// The four pixels whose centers surround a point on the grid, each as its index and its share of a
// bilinear blend. In the outermost half pixel, the edge's pixels stand in for the missing ones.
pub inline fn Grid.surrounding(self, point: Vec2<F64>) -> [(Int, F32); 4] {
  (x, y) = (max(point.x - 0.5, 0.0), max(point.y - 0.5, 0.0))
  (left, top) = (x.to_int_clamped(0, @width - 1), y.to_int_clamped(0, @height - 1))
  (right, bottom) = (min(left + 1, @width - 1), min(top + 1, @height - 1))
  (across, down) = (F32(x - F64(left)), F32(y - F64(top)))
  [
    (top * @width + left, (1.0 - across) * (1.0 - down)),
    (top * @width + right, across * (1.0 - down)),
    (bottom * @width + left, (1.0 - across) * down),
    (bottom * @width + right, across * down),
  ]
}
