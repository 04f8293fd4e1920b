// Finds the lowest gap between two bodies of water. Of all the ways over dry land from one to the
// other, take the one that climbs least high. The gap is its highest cell.
import ./grid { Cell, cell_count, columns }
import ./land { Height, Land, max_height }
import ./survey { Survey }

part proofs/frontier

// A dry cell that has been reached, and the highest one on the way there.
data Lead { cell: Cell, height: Height, gap: Cell }

fn is_lower(a: Lead, b: Lead) -> Bool { a.height < b.height }

// It spreads out from the banks of `from` as a rising flood would, always to the lowest cell next.
// There's no gap if no land joins the two regions.
pub fn lowest_between(land: Land, survey: Survey, from: Int, into: Int) -> Cell? {
  claim match result {
    some(gap) => is_lowest_gap(land, survey, from, into, gap)
    none => every_way_climbs_to(land, survey, from, into, max_height + 1)
  }

  var leads = Heap<Lead>(), is_reached = List.filled(cell_count, false)
  for cell in 0..cell_count {
    invariant is_reached.size == cell_count and is_heap(leads.items(), is_lower)
    invariant every lead in leads.items() { is_sound(land, survey, from, lead, 0) }
    invariant every other in 0..cell {
      if is_bank(survey, other, from) { is_reached[other] }
    }

    invariant is_frontier(survey, into, is_reached, leads.items(), -1)

    if not is_bank(survey, cell, from) { continue }
    is_reached[cell] = true
    proof way_begins(land, survey, from, cell)
    leads.push(Lead { cell, height: land.heights[cell], gap: cell }, is_lower)
  }

  spec var level = 0
  while leads.peek() is not none {
    invariant is_reached.size == cell_count and is_heap(leads.items(), is_lower)
    invariant every lead in leads.items() { is_sound(land, survey, from, lead, level) }

    // No way can stay below `level`, the highest ground that the flood has had to cover.
    invariant every_way_climbs_to(land, survey, from, into, level)

    spec waiting = leads.items()
    spec reached = is_reached
    lead = leads.pop(is_lower) else break
    proof ways_cross_frontier(land, survey, from, into, reached, waiting, lead.height)
    spec level = max(level, lead.height)
    if is_bank(survey, lead.cell, into) {
      proof way_arrives(land, survey, from, into, lead, level)
      return lead.gap
    }

    sides = grid.sides_of(lead.cell)
    for k, cell in sides {
      invariant is_frontier(survey, into, is_reached, leads.items(), lead.cell)
      invariant every j in 0..k { survey.wet[sides[j]] or is_reached[sides[j]] }

      if survey.wet[cell] or is_reached[cell] { continue }
      is_reached[cell] = true
      height = land.heights[cell]
      gap = if height > land.heights[lead.gap] { cell } else { lead.gap }
      proof way_goes_on(land, survey, from, lead, Lead { cell, height, gap })
      leads.push(Lead { cell, height, gap }, is_lower)
    }
  }

  proof ways_cross_frontier(land, survey, from, into, is_reached, leads.items(), max_height + 1)
  none
}

fn is_bank(survey: Survey, cell: Cell, region: Int) -> Bool {
  labels = survey.labels
  not survey.wet[cell]
    and (labels[cell - columns] == region
      or labels[cell - 1] == region
      or labels[cell + 1] == region
      or labels[cell + columns] == region)
}

// ## What the claims mean

// There's a dry way between the regions whose highest cell is `gap`, and none that's lower.
pub spec fn is_lowest_gap(land: Land, survey: Survey, from: Int, into: Int, gap: Cell) -> Bool {
  every_way_climbs_to(land, survey, from, into, land.heights[gap])
    and any way: Way { way.joins(survey, from, into) and way.peaks_at(land, gap) }
}

spec fn every_way_climbs_to(land: Land, survey: Survey, from: Int, into: Int, height: Int) -> Bool {
  every way: Way {
    if way.joins(survey, from, into) {
      any cell in way.cells { land.heights[cell] >= height }
    }
  }
}

spec data Way { cells: List<Cell> }

spec fn Way.joins(self, survey: Survey, from: Int, into: Int) -> Bool {
  @leaves(survey, from) and is_beside(survey, @cells[@cells.size - 1], into)
}

// Whether it starts beside a region, and goes over dry cells from side to side, as water would.
spec fn Way.leaves(self, survey: Survey, from: Int) -> Bool {
  @cells.size > 0
    and is_beside(survey, @cells[0], from)
    and (every cell in @cells { not survey.wet[cell] })
    and every k in 1..@cells.size { are_side_by_side(@cells[k - 1], @cells[k]) }
}

spec fn Way.peaks_at(self, land: Land, gap: Cell) -> Bool {
  @cells.has(gap) and every cell in @cells { land.heights[cell] <= land.heights[gap] }
}

spec fn is_beside(survey: Survey, cell: Int, region: Int) -> Bool {
  any side in 0..cell_count {
    are_side_by_side(cell, side) and survey.labels[side] == region
  }
}

spec fn are_side_by_side(a: Int, b: Int) -> Bool { (a - b).abs() == 1 or (a - b).abs() == columns }
