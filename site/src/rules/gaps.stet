// Finds the lowest gap between two bodies of water. Of all the ways from one to the other, take the
// one that climbs least high. The gap is its highest cell.
import ./arrangement { least_area }
import ./grid { Cell, are_side_by_side, cell_count, columns }
import ./land { Height, Land, max_height }
import ./survey { Survey }

part proofs/frontier

// Which ways to try from the region `from`. Those that lead `into` a given region keep to dry land.
// With none given, they lead to the sea or any other lake that counts, and may cross the rest.
data Search { from: Int, into: Int? }

// The highest cell of a way, and the region that the way leads into.
pub data Gap { cell: Cell, into: Int }

// A cell that has been reached, and the highest one on the way there.
data Lead { cell: Cell, height: Height, gap: Cell }

fn is_lower(a: Lead, b: Lead) -> Bool { a.height < b.height }

// There's no gap if no land joins the two regions.
pub fn lowest_between(land: Land, survey: Survey, from: Int, into: Int) -> Cell? {
  claim match result {
    some(gap) => is_lowest_gap(land, survey, from, into, gap)
    none => every_way_climbs_to(land, survey, Search { from, into }, max_height + 1)
  }

  lowest(land, survey, Search { from, into })?.cell
}

// A lake's lowest way to the sea, or to another lake that's large enough to count. Past the gap,
// ways to several may go no higher, and it's the one that an overflow would take.
pub fn lowest_way_out(land: Land, survey: Survey, lake: Int) -> Gap {
  claim is_lowest_way_out(land, survey, lake, result)
  claim overflows_into(land, survey, lake, result.into)

  lowest(land, survey, Search { from: lake, into: none }) else panic("the sea surrounds every lake")
}

// It spreads out from the banks as a rising flood would, always to the lowest cell next.
fn lowest(land: Land, survey: Survey, search: Search) -> Gap? {
  claim match result {
    some(gap) => is_answer(land, survey, search, gap)
    none => every_way_climbs_to(land, survey, search, max_height + 1)
  }

  claim if result is some(gap) { is_first_touched(land, survey, search, gap.into) }

  var leads = Heap<Lead>(), is_reached = List.filled(cell_count, false)
  for cell in 0..cell_count {
    invariant is_frontier(survey, search, is_reached, leads.items(), [])

    if not is_bank(survey, cell, search.from) { continue }
    is_reached[cell] = true
    proof way_begins(land, survey, search, cell)
    leads.push(Lead { cell, height: land.heights[cell], gap: cell }, is_lower)
  }

  spec var level = 0
  spec var overflow = Overflow { cells: [] }
  while leads.peek() is not none {
    invariant is_reached.size == cell_count and is_heap(leads.items(), is_lower)
    invariant every lead in leads.items() { is_sound(land, survey, search, lead, level) }

    // No way can stay below `level`, the highest ground that the flood has had to cover.
    invariant every_way_climbs_to(land, survey, search, level)

    // The cells that have been taken are an overflow that has yet to touch water.
    invariant overflow.spreads(land, survey, search)
    invariant is_frontier(survey, search, is_reached, leads.items(), overflow.cells)
    invariant every done in overflow.cells { is_spent(survey, search, is_reached, done) }

    spec waiting = leads.items()
    lead = leads.pop(is_lower) else break
    proof ways_cross_frontier(land, survey, search, is_reached, waiting, overflow, lead.height)
    proof overflow_goes_on(land, survey, search, is_reached, waiting, overflow, lead.cell)
    spec level = max(level, lead.height)
    spec overflow = Overflow { cells: overflow.cells + [lead.cell] }
    sides = grid.sides_of(lead.cell)
    for k, cell in sides {
      invariant is_frontier(survey, search, is_reached, leads.items(), overflow.cells)
      invariant every j in 0..k {
        is_reached[sides[j]] or not is_open(survey, search, sides[j])
      }

      into = survey.labels[cell]
      if search.ends_in(survey, into) {
        proof way_arrives(land, survey, search, lead, into, level)
        return Gap { cell: lead.gap, into }
      }

      if is_reached[cell] or not search.may_cross(survey, cell) { continue }
      is_reached[cell] = true
      height = land.heights[cell]
      gap = if height > land.heights[lead.gap] { cell } else { lead.gap }
      proof way_goes_on(land, survey, search, lead, Lead { cell, height, gap })
      leads.push(Lead { cell, height, gap }, is_lower)
    }
  }

  // No lead is left, so no way gets through at any height.
  proof ways_cross_frontier(land, survey, search, is_reached, [], overflow, max_height + 1)
  none
}

fn Search.ends_in(self, survey: Survey, region: Int) -> Bool {
  claim result == is_goal(survey, self, region)

  if @into is some(into) { return region == into }
  region != @from and survey.regions[region].is_water() and not is_puddle(survey, region)
}

fn Search.may_cross(self, survey: Survey, cell: Cell) -> Bool {
  claim result == is_open(survey, self, cell)

  region = survey.labels[cell]
  not survey.wet[cell] or (@into is none and region != @from and is_puddle(survey, region))
}

fn is_puddle(survey: Survey, water: Int) -> Bool {
  water != 0 and survey.regions[water].area < least_area
}

fn is_bank(survey: Survey, cell: Cell, region: Int) -> Bool {
  labels = survey.labels
  not survey.wet[cell]
    and (labels[cell - columns] == region
      or labels[cell - 1] == region
      or labels[cell + 1] == region
      or labels[cell + columns] == region)
}

// ## What the claims mean

// There's a dry way between the regions whose highest cell is `gap`, and none that's lower.
pub spec fn is_lowest_gap(land: Land, survey: Survey, from: Int, into: Int, gap: Cell) -> Bool {
  is_answer(land, survey, Search { from, into }, Gap { cell: gap, into })
}

// There's a way out of the lake by this gap and into that water, and no way out stays lower.
pub spec fn is_lowest_way_out(land: Land, survey: Survey, lake: Int, gap: Gap) -> Bool {
  is_answer(land, survey, Search { from: lake, into: none }, gap)
}

// An overflow from the lake touches that water before any other that counts. If cells are equally
// low, or one touches two waters, this may be true of several.
pub spec fn overflows_into(land: Land, survey: Survey, lake: Int, into: Int) -> Bool {
  is_first_touched(land, survey, Search { from: lake, into: none }, into)
}

spec fn is_answer(land: Land, survey: Survey, search: Search, gap: Gap) -> Bool {
  is_goal(survey, search, gap.into)
    and every_way_climbs_to(land, survey, search, land.heights[gap.cell])
    and any way: Way {
      way.leaves(survey, search)
        and is_beside(survey, way.cells[way.cells.size - 1], gap.into)
        and way.peaks_at(land, gap.cell)
    }
}

spec fn every_way_climbs_to(land: Land, survey: Survey, search: Search, height: Int) -> Bool {
  every way: Way {
    if way.leaves(survey, search) and is_end(survey, search, way.cells[way.cells.size - 1]) {
      any cell in way.cells { land.heights[cell] >= height }
    }
  }
}

spec fn is_first_touched(land: Land, survey: Survey, search: Search, into: Int) -> Bool {
  is_goal(survey, search, into) and any overflow: Overflow {
    overflow.cells.size > 0
      and overflow.spreads(land, survey, search)
      and is_beside(survey, overflow.cells[overflow.cells.size - 1], into)
      and every k in 0..overflow.cells.size - 1 { not is_end(survey, search, overflow.cells[k]) }
  }
}

// Whether a way may lead into this region.
spec fn is_goal(survey: Survey, search: Search, region: Int) -> Bool {
  match search.into {
    some(into) => region == into
    none => region != search.from
      and survey.regions.get(region) is some(other)
      and other.is_water()
      and (region == 0 or other.area >= 6)
  }
}

// Whether a way may cross this cell.
spec fn is_open(survey: Survey, search: Search, cell: Cell) -> Bool {
  not survey.wet[cell]
    or (search.into is none
      and survey.labels[cell] != search.from
      and not is_goal(survey, search, survey.labels[cell]))
}

spec fn is_start(survey: Survey, search: Search, cell: Cell) -> Bool {
  not survey.wet[cell] and is_beside(survey, cell, search.from)
}

spec fn is_end(survey: Survey, search: Search, cell: Int) -> Bool {
  any side in 0..cell_count {
    are_side_by_side(cell, side) and is_goal(survey, search, survey.labels[side])
  }
}

spec data Way { cells: List<Cell> }

// Whether it starts on a bank, and goes over open cells from side to side, as water would.
spec fn Way.leaves(self, survey: Survey, search: Search) -> Bool {
  @cells.size > 0
    and is_start(survey, search, @cells[0])
    and (every cell in @cells { is_open(survey, search, cell) })
    and every k in 1..@cells.size { are_side_by_side(@cells[k - 1], @cells[k]) }
}

spec fn Way.peaks_at(self, land: Land, gap: Cell) -> Bool {
  @cells.has(gap) and every cell in @cells { land.heights[cell] <= land.heights[gap] }
}

// The cells that an overflow covers, in order.
spec data Overflow { cells: List<Cell> }

// Whether each cell is beside what's been covered, and no uncovered one that's beside it is lower.
spec fn Overflow.spreads(self, land: Land, survey: Survey, search: Search) -> Bool {
  every k, cell in @cells { is_next(land, survey, search, @cells[..k], cell) }
}

spec fn is_next(land: Land, survey: Survey, search: Search, covered: [Cell], cell: Cell) -> Bool {
  borders(survey, search, covered, cell) and every other in 0..cell_count {
    if borders(survey, search, covered, other) and not covered.has(other) {
      land.heights[cell] <= land.heights[other]
    }
  }
}

spec fn borders(survey: Survey, search: Search, covered: [Cell], cell: Cell) -> Bool {
  is_open(survey, search, cell)
    and (is_start(survey, search, cell) or any done in covered { are_side_by_side(done, cell) })
}

spec fn is_beside(survey: Survey, cell: Int, region: Int) -> Bool {
  any side in 0..cell_count {
    are_side_by_side(cell, side) and survey.labels[side] == region
  }
}
