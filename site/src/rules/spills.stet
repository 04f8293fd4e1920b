// Finds the lakes that are overflowing, by following the water that leaves them.
import ./flow
import ./gaps
import ./grid { Cell, cell_count, columns, meter }
import ./land { Land }
import ./survey { Survey }
import ./water { Water }

// `from` and `into` are regions of the survey, and `gap` is the lowest one between them.
pub data Spill { from: Int, into: Int, gap: Cell }

// Less water than this in one go is just a lake settling.
const trickle = 4

// There's one spill for each pair of regions. The streams only show which pairs those are, since
// the strongest often runs over higher ground than it has to.
pub fn find(land: Land, water: Water, survey: Survey) -> List<Spill> {
  claim every spill in result {
    is_spilling(land, water, survey, spill.from, spill.into)
      and gaps.is_lowest_gap(land, survey, spill.from, spill.into, spill.gap)
  }

  // None is missed.
  claim every from in 0..survey.regions.size {
    every into in 0..survey.regions.size {
      if is_spilling(land, water, survey, from, into) {
        any spill in result { spill.from == from and spill.into == into }
      }
    }
  }

  var spills = List<Spill>()
  for cell in 0..cell_count {
    from = survey.labels[cell]
    if from == 0 or not survey.wet[cell] { continue }
    for bank in grid.sides_of(cell) {
      if survey.wet[bank] or passing(land, water, cell, bank) < trickle { continue }
      into = survey.labels[follow(land, water, survey, bank) else continue]
      if into == from or spills.any(known => known.from == from and known.into == into) { continue }
      gap = gaps.lowest_between(land, survey, from, into) else panic("a stream is a dry way")
      spills.push(Spill { from, into, gap })
    }
  }

  spills
}

// Follows the strongest stream to a lake or the sea, and returns where it gets there. The surface
// falls at each move, so it can't go round in circles.
fn follow(land: Land, water: Water, survey: Survey, start: Cell) -> Cell? {
  var at = start
  while not survey.wet[at] {
    here = at
    next = try grid.sides_of(here).max_by(side => passing(land, water, here, side))
    if passing(land, water, here, next) < trickle { return none }
    at = next
  }

  at
}

fn passing(land: Land, water: Water, from: Cell, to: Cell) -> Int {
  flow.passing(land.heights[from], water.depths[from], land.heights[to], water.depths[to])
}

// Whether enough water is passing from a cell to its neighbor to make a stream.
fn runs(land: Land, water: Water, from: Cell, to: Cell) -> Bool {
  claim if result {
    water.depths[from] > 0 and water.surface(land, from) > water.surface(land, to)
  }

  // A centimeter of water with a centimeter to fall is always enough.
  claim if water.depths[from] >= meter / 100
      and water.surface(land, from) - water.surface(land, to) >= meter / 100 {
    result
  }

  passing(land, water, from, to) >= trickle
}

// ## What the claims mean

// Whether any stream at all runs out of one body of water and into another.
pub spec fn is_spilling(land: Land, water: Water, survey: Survey, from: Int, into: Int) -> Bool {
  from != into and any stream: Stream {
    stream.leaves(land, water, survey, from) and feeds(land, water, survey, stream.end(), into)
  }
}

spec data Stream { cells: List<Cell> }

spec fn Stream.end(self) -> Cell { @cells[@cells.size - 1] }

// Whether water runs out of a region, and over each of these cells of land in turn.
spec fn Stream.leaves(self, land: Land, water: Water, survey: Survey, from: Int) -> Bool {
  @cells.size > 0
    and is_fed_by(land, water, survey, @cells[0], from)
    and (every cell in @cells { not survey.wet[cell] })
    and every k in 1..@cells.size { runs_across(land, water, @cells[k - 1], @cells[k]) }
}

spec fn is_fed_by(land: Land, water: Water, survey: Survey, cell: Cell, region: Int) -> Bool {
  any side: Cell {
    survey.wet[side] and survey.labels[side] == region and runs_across(land, water, side, cell)
  }
}

spec fn feeds(land: Land, water: Water, survey: Survey, cell: Cell, region: Int) -> Bool {
  any side: Cell {
    survey.wet[side] and survey.labels[side] == region and runs_across(land, water, cell, side)
  }
}

spec fn runs_across(land: Land, water: Water, from: Cell, to: Cell) -> Bool {
  ((from - to).abs() == 1 or (from - to).abs() == columns) and runs(land, water, from, to)
}
