// Finds the lakes that are overflowing, by following the water that leaves them.
import ./flow
import ./gaps
import ./grid { Cell, cell_count }
import ./land { Land }
import ./survey { Survey }
import ./water { Water }

// `from` and `into` are regions of the survey, and `gap` is the lowest one between them.
pub data Spill { from: Int, into: Int, gap: Cell }

// Less water than this in one go is just a lake settling.
const trickle = 4

// There's one spill for each pair of regions. The streams only show which pairs those are, since
// the strongest often runs over higher ground than it has to.
pub fn find(land: Land, water: Water, survey: Survey) -> List<Spill> {
  claim every spill in result {
    gaps.is_lowest_gap(land, survey, spill.from, spill.into, spill.gap)
  }

  var spills = List<Spill>()
  for cell in 0..cell_count {
    from = survey.labels[cell]
    if from == 0 or not survey.wet[cell] { continue }
    for bank in grid.sides_of(cell) {
      if survey.wet[bank] or passing(land, water, cell, bank) < trickle { continue }
      into = survey.labels[follow(land, water, survey, bank) else continue]
      if into == from or spills.any(known => known.from == from and known.into == into) { continue }
      gap = gaps.lowest_between(land, survey, from, into) else panic("a stream is a dry way")
      spills.push(Spill { from, into, gap })
    }
  }

  spills
}

// Follows the strongest stream to a lake or the sea, and returns where it gets there. The surface
// falls at each move, so it can't go round in circles.
fn follow(land: Land, water: Water, survey: Survey, start: Cell) -> Cell? {
  var at = start
  while not survey.wet[at] {
    here = at
    next = try grid.sides_of(here).max_by(side => passing(land, water, here, side))
    if passing(land, water, here, next) < trickle { return none }
    at = next
  }

  at
}

fn passing(land: Land, water: Water, from: Cell, to: Cell) -> Int {
  flow.passing(land.heights[from], water.depths[from], land.heights[to], water.depths[to])
}
