// All of the water on the map, and an account of where every drop has gone.
import ./flow
import ./grid { Cell, cell_count, sea_level }
import ./land { Land }

// Other modules can't write these fields, so no weather or tool can cook the books.
pub type Water {
  pub readonly depths: List<Int>,
  pub readonly rained: Int,
  pub readonly evaporated: Int = 0,
  pub readonly drained: Int = 0,
}
  claim @depths.size == cell_count and every depth in @depths { depth >= 0 }
  claim @evaporated >= 0 and @drained >= 0
  // Rain equals the water that's stored, evaporated or drained.
  claim @rained == @depths.sum() + @evaporated + @drained

// The map begins dry, so even the sea is counted as rain.
pub fn Water.new() -> Water { Water { depths: List.filled(cell_count, 0), rained: 0 } }

// Water that was saved. The rain is whatever balances its books.
pub fn Water.resume(take depths: List<Int>, evaporated: Size, drained: Size) -> Water {
  proved require depths.size == cell_count and every depth in depths { depth >= 0 }

  rained = depths.sum() + evaporated + drained
  Water { depths, rained, evaporated, drained }
}

pub fn Water.stored(self) -> Int {
  claim result == @rained - @evaporated - @drained

  @depths.sum()
}

// The height of the water's surface, or of the ground where it's dry.
pub fn Water.surface(self, land: Land, cell: Cell) -> Int { land.heights[cell] + @depths[cell] }

pub fn Water.rain_on(edit self, cell: Cell, amount: Size) {
  claim @rained == old @rained + amount and @depths[cell] == old @depths[cell] + amount
  claim @evaporated == old @evaporated and @drained == old @drained
  claim every other in 0..cell_count { other == cell or @depths[other] == old @depths[other] }

  @depths[cell] += amount
  @rained += amount
}

// Takes up to `amount` from every cell. The sun can't reach water that's below sea level.
pub fn Water.evaporate(edit self, land: Land, amount: Size) {
  claim @rained == old @rained and @drained == old @drained
  claim every cell in 0..cell_count {
    @depths[cell] == max(old @depths[cell] - amount, (old self).below_the_sea(land, cell))
  }

  for cell in 0..cell_count {
    taken = min(amount, @above_the_sea(land, cell))
    @depths[cell] -= taken
    @evaporated += taken
  }
}

// Whatever stands above sea level at the edge of the map runs off it.
pub fn Water.drain(edit self, land: Land) {
  claim @rained == old @rained and @evaporated == old @evaporated
  claim every cell in 0..cell_count {
    @depths[cell]
      == if grid.is_on_edge(cell) {
        (old self).below_the_sea(land, cell)
      } else {
        old @depths[cell]
      }
  }

  for cell in 0..cell_count {
    if not grid.is_on_edge(cell) { continue }
    taken = @above_the_sea(land, cell)
    @depths[cell] -= taken
    @drained += taken
  }
}

fn Water.above_the_sea(self, land: Land, cell: Cell) -> Int {
  (@surface(land, cell) - sea_level).clamp(0, @depths[cell])
}

// How much of a cell's water is no higher than sea level.
spec fn Water.below_the_sea(self, land: Land, cell: Cell) -> Int {
  min(@depths[cell], max(sea_level - land.heights[cell], 0))
}

pub fn Water.run(edit self, land: Land) {
  claim @rained == old @rained and @evaporated == old @evaporated and @drained == old @drained
  claim flow.stays_in(land.heights, old @depths, @depths)

  flow.run(edit @depths, land.heights)
}
