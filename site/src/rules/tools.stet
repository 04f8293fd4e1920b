// The tools that move earth. One that's held is applied once a tick, which is 30 times a second
// whether time is stopped, at normal speed or in fast forward.
import shading { Vec2 }
import ./grid { Cell, cell_count, meter }
import ./land { Land }

pub type Spade = dig | heap | push | smooth | restore

// One tick's use of a spade, which has moved `from` one place `to` another since the last tick. A
// stroke, which is a whole press, makes one of these after another.
pub data Sweep { spade: Spade, from: Vec2, to: Vec2, radius: F32 }

// The height that's dug, heaped or restored in a tick at the middle of the brush.
const bite = meter * 14 / 100

// A quick sweep is broken into dabs that are no farther apart than this, so it leaves no gaps.
const dab_spacing: F32 = 1

pub fn Sweep.apply(self, edit land: Land) {
  // No tool makes or destroys earth.
  claim land.heights.sum() + land.barrow == (old land).heights.sum() + (old land).barrow
  claim land.first_heights == (old land).first_heights

  // Restore takes no cell farther from its first height or past it, and stays inside the brush.
  claim if @spade == :restore { only_nears_first(land, old land) }
  claim if @spade == :restore and @radius > 0 {
    every cell in 0..cell_count {
      land.heights[cell] == (old land).heights[cell] or @covers(cell)
    }
  }

  travel = @to - @from
  dabs = @dabs()
  for dab in 1..dabs + 1 {
    patch = grid.patch(@place_of(dab), @radius)
    match @spade {
      :dig => dig(edit land, patch)
      :heap => heap(edit land, patch)
      :push => push(edit land, patch, travel / F32(dabs))
      :smooth => smooth(edit land, patch)
      :restore => restore(edit land, patch)
    }
  }
}

fn Sweep.dabs(self) -> Int {
  ((@to - @from).length() / dab_spacing).ceil().to_int_clamped(1, 200)
}

fn Sweep.place_of(self, dab: Int) -> Vec2 { @from.mix(@to, F32(dab) / F32(@dabs())) }

fn share(amount: Int, weight: F32) -> Size {
  (F32(amount) * weight).to_int_clamped(0, land.max_height)
}

fn dig(edit land: Land, patch: [(Cell, F32)]) {
  claim is_same_map(land, old land)

  for (cell, weight) in patch { land.dig(cell, share(bite, weight)) }
}

// The last of the barrow is spread over the whole patch, and not tipped on its first few cells.
fn heap(edit land: Land, patch: [(Cell, F32)]) {
  claim is_same_map(land, old land)

  wanted = patch.sum(((_, weight)) => share(bite, weight))
  thinned = if land.barrow < wanted { (bite * land.barrow).ceil_div(wanted) } else { bite }
  for (cell, weight) in patch { land.heap(cell, share(thinned, weight)) }
}

// Like a plow, this leaves a furrow behind it and a bank ahead.
fn push(edit land: Land, patch: [(Cell, F32)], travel: Vec2) {
  claim is_same_map(land, old land)

  for (cell, weight) in patch {
    for side in grid.sides_of(cell) {
      forward = (grid.center_of(side) - grid.center_of(cell)).dot(travel)
      if forward <= 0 or grid.is_on_edge(side) { continue }
      slope = land.heights[cell] - land.heights[side]
      land.shift(cell, side, share(2 * meter + slope / 2, forward * weight * 0.9))
    }
  }
}

fn smooth(edit land: Land, patch: [(Cell, F32)]) {
  claim is_same_map(land, old land)

  for (cell, weight) in patch {
    for side in grid.sides_of(cell) {
      if grid.is_on_edge(side) { continue }
      land.shift(cell, side, share(land.heights[cell] - land.heights[side], weight * 0.2))
    }
  }
}

// Mounds sink first, so that their earth can fill the pits beside them. If the barrow then has too
// little, each pit gets the same part of what it's due.
fn restore(edit land: Land, patch: [(Cell, F32)]) {
  claim is_same_map(land, old land) and only_nears_first(land, old land)
  claim every cell in 0..cell_count {
    land.heights[cell] == (old land).heights[cell] or any (under, _) in patch { under == cell }
  }

  for (cell, weight) in patch { land.dig(cell, min(share(bite, weight), land.excess(cell))) }

  barrow = land.barrow
  wanted = patch.sum(((cell, weight)) => refill(land, cell, weight))
  for (cell, weight) in patch {
    due = refill(land, cell, weight)
    land.heap(cell, if barrow < wanted { (due * barrow).ceil_div(wanted) } else { due })
  }
}

fn refill(land: Land, cell: Cell, weight: F32) -> Size {
  min(share(bite, weight), land.shortfall(cell))
}

// ## What the claims mean

spec fn is_same_map(after: Land, before: Land) -> Bool {
  after.earth == before.earth and after.first_heights == before.first_heights
}

// Whether each cell is between where it was and its first height.
pub spec fn only_nears_first(after: Land, before: Land) -> Bool {
  every cell in 0..cell_count {
    before.heights[cell] <= after.heights[cell] <= before.first_heights[cell]
      or before.heights[cell] >= after.heights[cell] >= before.first_heights[cell]
  }
}

// Whether the middle of a cell is inside the brush at one of a sweep's dabs.
pub spec fn Sweep.covers(self, cell: Cell) -> Bool {
  any dab in 1..@dabs() + 1 { grid.is_within(cell, @place_of(dab), @radius) }
}
