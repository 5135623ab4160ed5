// Keeps a rough tally of what's drawn where, so that a new mark can go where it hides least.
import vectors { Vec2 }
import ./grid { Grid }

// How bad it is to cover a cell of each.
pub const line = 1
pub const mark = 100
pub const words = 10_000

// In the sheet's units.
const cell_size = 3.0

pub type Clutter { weights: Grid<Int> }

fn cell_at(length: F64) -> Int {
  (length / cell_size).floor().to_int() else panic("a length is finite")
}

pub fn Clutter.new(extent: Vec2<F64>) -> Clutter {
  // Even a sliver of a map is one cell across.
  Clutter {
    weights: grid.filled_by(max(cell_at(extent.x), 1), max(cell_at(extent.y), 1), (_, _) => 0),
  }
}

// Visits each cell that a box touches, by its index, or none if it's off the map.
inline fn each_cell(
  width: Size,
  height: Size,
  center: Vec2<F64>,
  size: Vec2<F64>,
  visit: fn(Int?),
) {
  (low, high) = (center - size / 2.0, center + size / 2.0)
  (left, right) = (cell_at(low.x), cell_at(high.x))
  for y in cell_at(low.y)..=cell_at(high.y) {
    for x in left..=right {
      visit(if 0 <= x < width and 0 <= y < height { y * width + x } else { none })
    }
  }
}

pub fn Clutter.add(edit self, center: Vec2<F64>, size: Vec2<F64>, weight: Int) {
  (width, height) = (@weights.width, @weights.height)
  each_cell(width, height, center, size, cell => {
    if cell is some(index) { @weights.cells[index] += weight }
  })
}

// What a box would hide. To be cut by the map's edge is as bad as to hide words.
pub fn Clutter.under(self, center: Vec2<F64>, size: Vec2<F64>) -> Int {
  var total = 0
  each_cell(@weights.width, @weights.height, center, size, cell => {
    total += if cell is some(index) { @weights.cells[index] } else { words }
  })

  total
}
