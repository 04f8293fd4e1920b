// Decides which cells are under a lake or the sea. Puddles and running streams count as land, or
// else every lake that overflowed would be part of the sea.
import ./grid { Cell, cell_count, columns, meter }
import ./land { Land }
import ./water { Water }

// A cell floods at one depth and dries at a lesser one, so that a shore doesn't flicker.
pub const flooding_depth = meter * 12 / 100
pub const drying_depth = meter * 6 / 100

pub fn wet_cells(land: Land, water: Water, were_wet: [Bool]) -> List<Bool> {
  claim result.size == cell_count and every cell in 0..cell_count {
    result[cell]
      == (grid.is_on_edge(cell)
        or stands_at(land, water, cell, if were_wet[cell] { 6 } else { 12 }))
  }

  claim are_current(land, water, result)

  List.filled_by(cell_count, cell => {
    needed = if were_wet[cell] { drying_depth } else { flooding_depth }
    grid.is_on_edge(cell)
      or (water.depths[cell] >= needed and standing_depth(land, water, cell) >= needed)
  })
}

// The depth of the water that isn't about to run off to a neighbor.
fn standing_depth(land: Land, water: Water, cell: Cell) -> Int {
  var level = water.surface(land, cell)
  for side in grid.sides_of(cell) { level = min(level, water.surface(land, side)) }
  level - land.heights[cell]
}

// ## What the claims mean

// Whether the shores are up to date, whatever they were before.
pub spec fn are_current(land: Land, water: Water, wet: [Bool]) -> Bool {
  wet.size == cell_count and every cell in 0..cell_count {
    wet[cell]
      == (grid.is_on_edge(cell) or stands_at(land, water, cell, if wet[cell] { 6 } else { 12 }))
  }
}

// Whether a cell has this many centimeters of water, and all four sides hold it in.
pub spec fn stands_at(land: Land, water: Water, cell: Int, centimeters: Int) -> Bool {
  columns <= cell < cell_count - columns
    and every near in [cell, cell - columns, cell - 1, cell + 1, cell + columns] {
      land.heights[near] + water.depths[near] >= land.heights[cell] + centimeters * meter / 100
    }
}
