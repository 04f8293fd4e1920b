// Finds the waters that are overflowing, by following every stream that leaves them.
import ./flow
import ./gaps
import ./grid { Cell, are_side_by_side, cell_count, meter }
import ./land { Land }
import ./survey { Survey }
import ./water { Water }

part proofs/streams

// `from` and `into` are regions of the survey, and `gap` is the lowest one between them.
pub data Spill { from: Int, into: Int, gap: Cell }

// Less water than this in one go is just a lake settling.
const trickle = 4

// There's one spill for each pair of regions. The streams only show which pairs those are, since
// they often run over higher ground than they have to.
pub fn find(land: Land, water: Water, survey: Survey) -> List<Spill> {
  claim every spill in result {
    is_spilling(land, water, survey, spill.from, spill.into)
      and gaps.is_lowest_gap(land, survey, spill.from, spill.into, spill.gap)
  }

  // None is missed.
  claim every from in 0..survey.regions.size {
    every into in 0..survey.regions.size {
      if is_spilling(land, water, survey, from, into) {
        any spill in result { spill.from == from and spill.into == into }
      }
    }
  }

  var spills = List<Spill>()
  for from, banks in fed_banks(land, water, survey) {
    invariant every spill in spills {
      is_spilling(land, water, survey, spill.from, spill.into)
        and gaps.is_lowest_gap(land, survey, spill.from, spill.into, spill.gap)
    }

    invariant every done in 0..from {
      every into in 0..survey.regions.size {
        if is_spilling(land, water, survey, done, into) {
          any spill in spills { spill.from == done and spill.into == into }
        }
      }
    }

    reached = mouths(land, water, survey, from, banks)
    for at, into in reached {
      invariant every k in 0..at {
        any spill in spills { spill.from == from and spill.into == reached[k] }
      }

      gap = gaps.lowest_between(land, survey, from, into) else panic("a stream is a dry way")
      spills.push(Spill { from, into, gap })
    }
  }

  spills
}

// For each region, the cells of land that its water is running onto.
fn fed_banks(land: Land, water: Water, survey: Survey) -> List<List<Cell>> {
  claim result.size == survey.regions.size
  claim every region, banks in result {
    are_fed_banks(land, water, survey, region, banks, cell_count)
  }

  var found = List.filled(survey.regions.size, List<Cell>())
  for cell in 0..cell_count {
    invariant every region, banks in found {
      are_fed_banks(land, water, survey, region, banks, cell)
    }

    if survey.wet[cell] { continue }
    sides = grid.sides_of(cell)
    for k, side in sides {
      invariant every region, banks in found {
        are_fed_banks(land, water, survey, region, banks, cell)
      }

      invariant every j in 0..k {
        if survey.wet[sides[j]] and is_running(land, water, sides[j], cell) {
          found[survey.labels[sides[j]]].has(cell)
        }
      }

      if survey.wet[side] and runs(land, water, side, cell) {
        found[survey.labels[side]].push(cell)
      }
    }
  }

  found
}

// The other regions that the streams from these banks get to, by any of their branches.
fn mouths(land: Land, water: Water, survey: Survey, from: Int, banks: [Cell]) -> List<Int> {
  proved require are_fed_banks(land, water, survey, from, banks, cell_count)
  claim every into: Int {
    result.has(into) == is_spilling(land, water, survey, from, into)
  }

  var pending: List<Cell> = copy banks, followed = Set<Cell>(), found = List<Int>()
  proof streams_begin(land, water, survey, from, banks)
  while pending.pop() is some(cell) {
    // The search only goes where a stream does.
    invariant every waiting in pending { has_stream(land, water, survey, from, waiting) }
    invariant every into in found { is_spilling(land, water, survey, from, into) }

    // It loses no bank, and no branch of a stream that it has followed.
    invariant every bank in banks { followed.has(bank) or pending.has(bank) }
    invariant every done in followed {
      is_traced(land, water, survey, from, done, followed, pending, found)
    }

    if followed.has(cell) { continue }
    followed.add(cell)
    sides = grid.sides_of(cell)
    for k, side in sides {
      invariant every waiting in pending { has_stream(land, water, survey, from, waiting) }
      invariant every into in found { is_spilling(land, water, survey, from, into) }
      invariant every bank in banks { followed.has(bank) or pending.has(bank) }
      invariant every done in followed {
        done == cell or is_traced(land, water, survey, from, done, followed, pending, found)
      }

      invariant every j in 0..k {
        if is_running(land, water, cell, sides[j]) {
          is_met(survey, from, sides[j], followed, pending, found)
        }
      }

      if not runs(land, water, cell, side) { continue }
      into = survey.labels[side]
      if not survey.wet[side] {
        proof stream_goes_on(land, water, survey, from, cell, side)
        pending.push(side)
      } else if into != from and not found.has(into) {
        found.push(into)
      }
    }
  }

  proof streams_are_traced(land, water, survey, from, followed, pending, found)
  found
}

// Whether enough water is passing from a cell to its neighbor to make a stream.
fn runs(land: Land, water: Water, from: Cell, to: Cell) -> Bool {
  claim result == is_running(land, water, from, to)
  claim if result {
    water.depths[from] > 0 and water.surface(land, from) > water.surface(land, to)
  }

  // A centimeter of water with a centimeter to fall is always enough.
  claim if water.depths[from] >= meter / 100
      and water.surface(land, from) - water.surface(land, to) >= meter / 100 {
    result
  }

  flow.passing(land.heights[from], water.depths[from], land.heights[to], water.depths[to])
    >= trickle
}

// ## What the claims mean

// Whether any stream at all runs out of one body of water and into another.
pub spec fn is_spilling(land: Land, water: Water, survey: Survey, from: Int, into: Int) -> Bool {
  from != into and any stream: Stream {
    stream.leaves(land, water, survey, from) and feeds(land, water, survey, stream.end, into)
  }
}

spec data Stream { cells: List<Cell>, end: Cell }

// Whether water runs out of a region, and over each of these cells of land in turn.
spec fn Stream.leaves(self, land: Land, water: Water, survey: Survey, from: Int) -> Bool {
  @cells.size > 0
    and @cells[@cells.size - 1] == @end
    and is_fed_by(land, water, survey, @cells[0], from)
    and (every cell in @cells { not survey.wet[cell] })
    and every k in 1..@cells.size { runs_across(land, water, @cells[k - 1], @cells[k]) }
}

spec fn is_fed_by(land: Land, water: Water, survey: Survey, cell: Cell, region: Int) -> Bool {
  any side in 0..cell_count {
    survey.wet[side] and survey.labels[side] == region and runs_across(land, water, side, cell)
  }
}

spec fn feeds(land: Land, water: Water, survey: Survey, cell: Cell, region: Int) -> Bool {
  any side in 0..cell_count {
    survey.wet[side] and survey.labels[side] == region and runs_across(land, water, cell, side)
  }
}

spec fn runs_across(land: Land, water: Water, from: Cell, to: Cell) -> Bool {
  are_side_by_side(from, to) and is_running(land, water, from, to)
}

spec fn is_running(land: Land, water: Water, from: Cell, to: Cell) -> Bool {
  flow.rate(land.heights[from], water.depths[from], land.heights[to], water.depths[to]) >= trickle
}
