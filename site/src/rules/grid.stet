// The map is a rectangle of square cells, numbered in rows from the top left. A place on it is
// measured in cells, so the middle of the first one is (0.5, 0.5).
import shading { Vec2, smoothstep, vec2 }

pub const columns = 120
pub const rows = 80
pub const cell_count = columns * rows

// Heights of ground and depths of water are whole numbers, with this many to a meter.
pub const meter = 10_000
pub const sea_level = 4 * meter

pub type Cell = Int where 0 <= it < cell_count

pub fn cell_at(column: Int, row: Int) -> Cell {
  require 0 <= column < columns and 0 <= row < rows

  row * columns + column
}

pub fn column_of(cell: Cell) -> Int { cell % columns }
pub fn row_of(cell: Cell) -> Int { cell / columns }

// The cells along the map's edge are always open sea, and no tool reaches them.
pub fn is_on_edge(cell: Cell) -> Bool {
  (column, row) = (column_of(cell), row_of(cell))
  column == 0 or column == columns - 1 or row == 0 or row == rows - 1
}

// The four cells that share a side with one that isn't on the edge.
pub fn sides_of(cell: Cell) -> [Cell; 4] { [cell - columns, cell - 1, cell + 1, cell + columns] }

pub fn center_of(cell: Cell) -> Vec2 { vec2(F32(column_of(cell)) + 0.5, F32(row_of(cell)) + 0.5) }

// The cell that a place is in, or the nearest one if it's off the map.
pub fn cell_under(place: Vec2) -> Cell {
  cell_at(place.x.to_int_clamped(0, columns - 1), place.y.to_int_clamped(0, rows - 1))
}

pub fn in_meters(amount: Int) -> F32 { F32(amount) / F32(meter) }
pub fn from_meters(meters: F32) -> Int { (meters * F32(meter)).round().to_int_clamped() }

// The cells of a round patch, apart from any on the map's edge. Each comes with a weight, which
// eases from 1.0 in the middle to 0.0 at `radius`.
pub fn patch(center: Vec2, radius: F32) -> List<(Cell, F32)> {
  claim if radius > 0 {
    every (cell, _) in result { is_within(cell, center, radius) }
  }

  (first, last) = (cell_under(center - radius), cell_under(center + radius))
  var cells = List<(Cell, F32)>()
  for row in row_of(first)..=row_of(last) {
    for column in column_of(first)..=column_of(last) {
      cell = cell_at(column, row)
      weight = smoothstep(radius, 0, (center_of(cell) - center).length())
      if weight > 0 and not is_on_edge(cell) { cells.push((cell, weight)) }
    }
  }

  cells
}

// ## What the claims mean

// Whether two cells share a side, for the claims about shores, streams, gaps and floods. It also
// counts the end of one row as beside the start of the next, as a search does that steps by 1. That
// does no harm there, since both cells are on the edge, which is all one sea. Water that runs is
// held to the stricter `flow.share_a_side`.
pub spec fn are_side_by_side(a: Int, b: Int) -> Bool {
  (a - b).abs() == 1 or (a - b).abs() == columns
}

// Whether two cells touch only at a corner. This wraps round the edge in the same way.
pub spec fn are_corner_to_corner(a: Int, b: Int) -> Bool {
  (a - b).abs() == columns - 1 or (a - b).abs() == columns + 1
}

// Whether the middle of a cell is inside a circle.
pub spec fn is_within(cell: Cell, center: Vec2, radius: F32) -> Bool {
  (center_of(cell) - center).length() < radius
}
