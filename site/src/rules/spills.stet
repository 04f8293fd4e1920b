// Finds the lakes that are overflowing, by following the water that leaves them.
import ./flow
import ./grid { Cell, cell_count }
import ./land { Land }
import ./survey { Survey }
import ./water { Water }

// `from` and `into` are regions of the survey, and `gap` is the highest ground on the way.
pub data Spill { from: Int, into: Int, gap: Cell }

// Less water than this in one go is just a lake settling.
const trickle = 4

// There's one spill for each pair of regions, at the lowest of their gaps.
pub fn find(land: Land, water: Water, survey: Survey) -> List<Spill> {
  var spills = Map<(Int, Int), Spill>()
  for cell in 0..cell_count {
    from = survey.labels[cell]
    if from == 0 or not survey.wet[cell] { continue }
    for bank in grid.sides_of(cell) {
      if survey.wet[bank] or passing(land, water, cell, bank) < trickle { continue }
      (mouth, gap) = follow(land, water, survey, bank) else continue
      spill = Spill { from, into: survey.labels[mouth], gap }
      if spill.into == from { continue }
      edit known = spills.get_or_insert((from, spill.into), spill)
      if land.heights[gap] < land.heights[known.gap] { known = spill }
    }
  }

  spills.values()
}

// Follows the strongest stream to a lake or the sea, and returns where it gets there and the
// highest cell on the way. The surface falls at each move, so it can't go round in circles.
fn follow(land: Land, water: Water, survey: Survey, start: Cell) -> (Cell, Cell)? {
  var at = start, gap = start
  while not survey.wet[at] {
    if land.heights[at] > land.heights[gap] { gap = at }
    here = at
    next = try grid.sides_of(here).max_by(side => passing(land, water, here, side))
    if passing(land, water, here, next) < trickle { return none }
    at = next
  }

  (at, gap)
}

fn passing(land: Land, water: Water, from: Cell, to: Cell) -> Int {
  flow.passing(land.heights[from], water.depths[from], land.heights[to], water.depths[to])
}
