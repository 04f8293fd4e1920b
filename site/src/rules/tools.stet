// The tools that move earth. Each is applied once a step, for as long as it's held.
import shading { Vec2 }
import ./grid { Cell, meter }
import ./land { Land }

pub type Spade = dig | heap | push | smooth | restore

// One step's use of a spade, which has moved `from` one place `to` another since the last step.
pub data Stroke { spade: Spade, from: Vec2, to: Vec2, radius: F32 }

// The height that's dug, heaped or restored in a step at the middle of the brush.
const bite = meter * 14 / 100

// A quick sweep is broken into dabs that are no farther apart than this, so it leaves no gaps.
const dab_spacing: F32 = 1

pub fn Stroke.apply(self, edit land: Land) {
  // No tool makes or destroys earth.
  claim land.heights.sum() + land.barrow == (old land).heights.sum() + (old land).barrow

  travel = @to - @from
  dabs = (travel.length() / dab_spacing).ceil().to_int_clamped(1, 200)
  for dab in 1..dabs + 1 {
    patch = grid.patch(@from.mix(@to, F32(dab) / F32(dabs)), @radius)
    match @spade {
      :dig => dig(edit land, patch)
      :heap => heap(edit land, patch)
      :push => push(edit land, patch, travel / F32(dabs))
      :smooth => smooth(edit land, patch)
      :restore => restore(edit land, patch)
    }
  }
}

fn share(amount: Int, weight: F32) -> Size {
  (F32(amount) * weight).to_int_clamped(0, land.max_height)
}

fn dig(edit land: Land, patch: [(Cell, F32)]) {
  claim land.earth == (old land).earth

  for (cell, weight) in patch { land.dig(cell, share(bite, weight)) }
}

// The last of the barrow is spread over the whole patch, and not tipped on its first few cells.
fn heap(edit land: Land, patch: [(Cell, F32)]) {
  claim land.earth == (old land).earth

  wanted = patch.sum(((_, weight)) => share(bite, weight))
  thinned = if land.barrow < wanted { (bite * land.barrow).ceil_div(wanted) } else { bite }
  for (cell, weight) in patch { land.heap(cell, share(thinned, weight)) }
}

// Like a plow, this leaves a furrow behind it and a bank ahead.
fn push(edit land: Land, patch: [(Cell, F32)], travel: Vec2) {
  claim land.earth == (old land).earth

  for (cell, weight) in patch {
    for side in grid.sides_of(cell) {
      forward = (grid.center_of(side) - grid.center_of(cell)).dot(travel)
      if forward <= 0 or grid.is_on_edge(side) { continue }
      slope = land.heights[cell] - land.heights[side]
      land.shift(cell, side, share(2 * meter + slope / 2, forward * weight * 0.9))
    }
  }
}

fn smooth(edit land: Land, patch: [(Cell, F32)]) {
  claim land.earth == (old land).earth

  for (cell, weight) in patch {
    for side in grid.sides_of(cell) {
      if grid.is_on_edge(side) { continue }
      land.shift(cell, side, share(land.heights[cell] - land.heights[side], weight * 0.2))
    }
  }
}

// Mounds sink first, so that their earth can fill the pits beside them. If the barrow then has too
// little, each pit gets the same part of what it's due.
fn restore(edit land: Land, patch: [(Cell, F32)]) {
  claim land.earth == (old land).earth

  for (cell, weight) in patch { land.dig(cell, min(share(bite, weight), land.excess(cell))) }

  barrow = land.barrow
  wanted = patch.sum(((cell, weight)) => refill(land, cell, weight))
  for (cell, weight) in patch {
    due = refill(land, cell, weight)
    land.heap(cell, if barrow < wanted { (due * barrow).ceil_div(wanted) } else { due })
  }
}

fn refill(land: Land, cell: Cell, weight: F32) -> Size {
  min(share(bite, weight), land.shortfall(cell))
}
