// The ground. Earth that's dug goes into a barrow, and only what's in the barrow can be heaped up.
import ./grid { Cell, cell_count, meter }

pub const max_height = 16 * meter

pub type Height = Int where 0 <= it <= max_height

// `first_heights` is the ground as the map began, and `earth` is how much there was to begin with.
// Other modules can't write these fields, so every tool has to work through `dig` and `heap`.
pub type Land {
  pub readonly first_heights: List<Height>,
  pub readonly heights: List<Height>,
  pub readonly barrow: Int,
  pub readonly earth: Int,
}
  claim @heights.size == cell_count and @first_heights.size == cell_count
  claim @barrow >= 0
  // All of the earth is in the ground or in the barrow.
  claim @heights.sum() + @barrow == @earth

pub fn Land.new(take heights: List<Height>, barrow: Size) -> Land {
  require heights.size == cell_count
  claim result.first_heights == result.heights

  Land.resume(heights, heights, barrow)
}

// Land that may have been worked since its map began.
pub fn Land.resume(
  take first_heights: List<Height>,
  take heights: List<Height>,
  barrow: Size,
) -> Land {
  require first_heights.size == cell_count and heights.size == cell_count

  earth = heights.sum() + barrow
  Land { first_heights, heights, barrow, earth }
}

// How far a cell is above its first height, and how far below.
pub fn Land.excess(self, cell: Cell) -> Size { max(@heights[cell] - @first_heights[cell], 0) }
pub fn Land.shortfall(self, cell: Cell) -> Size { max(@first_heights[cell] - @heights[cell], 0) }

// Moves earth from a cell to the barrow, as far down as the bedrock, and returns how much.
pub fn Land.dig(edit self, cell: Cell, wanted: Size) -> ignorable Size {
  claim @earth == old @earth and @first_heights == old @first_heights
  claim result == min(wanted, old @heights[cell])
  claim @heights[cell] == old @heights[cell] - result
  claim every other in 0..cell_count { other == cell or @heights[other] == old @heights[other] }

  amount = min(wanted, @heights[cell])
  @heights[cell] -= amount
  @barrow += amount
  amount
}

// Moves earth from the barrow to a cell, while there's earth and room for it.
pub fn Land.heap(edit self, cell: Cell, wanted: Size) {
  claim @earth == old @earth and @first_heights == old @first_heights
  claim @heights[cell] == min(old @heights[cell] + min(wanted, old @barrow), max_height)
  claim every other in 0..cell_count { other == cell or @heights[other] == old @heights[other] }

  amount = min(min(wanted, @barrow), max_height - @heights[cell])
  @heights[cell] += amount
  @barrow -= amount
}

// Moves earth straight from one cell to another.
pub fn Land.shift(edit self, from: Cell, to: Cell, wanted: Size) {
  claim @earth == old @earth and @first_heights == old @first_heights and @barrow == old @barrow

  @heap(to, @dig(from, min(wanted, max_height - @heights[to])))
}
