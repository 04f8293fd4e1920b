// Why the search in gaps.stet finds the lowest gap. Each lead has a way to it, and the leads make a
// frontier that every way has to cross. They're also just the cells that an overflow could cover
// next, so taking the lowest each time is following one.
part of gaps

spec fn is_sound(land: Land, survey: Survey, search: Search, lead: Lead, level: Int) -> Bool {
  is_open(survey, search, lead.cell)
    and lead.height == land.heights[lead.cell]
    and land.heights[lead.gap] <= max(level, lead.height)
    and has_way(land, survey, search, lead.cell, lead.gap)
}

spec fn has_way(land: Land, survey: Survey, search: Search, to: Cell, gap: Cell) -> Bool {
  any way: Way {
    way.leaves(survey, search) and way.cells[way.cells.size - 1] == to and way.peaks_at(land, gap)
  }
}

// Each cell that has been reached is still a lead or has been covered, and each lead is beside what
// has been covered.
spec fn is_frontier(
  survey: Survey,
  search: Search,
  is_reached: [Bool],
  leads: [Lead],
  covered: [Cell],
) -> Bool {
  is_reached.size == cell_count
    and (every lead in leads { borders(survey, search, covered, lead.cell) })
    and every cell in 0..cell_count {
      if is_reached[cell] {
        (any lead in leads { lead.cell == cell }) or covered.has(cell)
      }
    }
}

spec fn is_spent(survey: Survey, search: Search, is_reached: [Bool], cell: Int) -> Bool {
  is_reached.size == cell_count
    and not is_end(survey, search, cell)
    and every side in 0..cell_count {
      if are_side_by_side(cell, side) { is_reached[side] or not is_open(survey, search, side) }
    }
}

proof fn way_begins(land: Land, survey: Survey, search: Search, bank: Cell) {
  require is_start(survey, search, bank)
  claim has_way(land, survey, search, bank, bank)

  way = Way { cells: [bank] }
  prove way.leaves(survey, search) and way.peaks_at(land, bank)
}

proof fn way_goes_on(land: Land, survey: Survey, search: Search, lead: Lead, next: Lead) {
  require has_way(land, survey, search, lead.cell, lead.gap)
  require is_open(survey, search, next.cell) and are_side_by_side(lead.cell, next.cell)
  require next.gap
    == if land.heights[next.cell] > land.heights[lead.gap] { next.cell } else { lead.gap }
  claim has_way(land, survey, search, next.cell, next.gap)

  prove every way: Way {
    if way.leaves(survey, search)
        and way.cells[way.cells.size - 1] == lead.cell
        and way.peaks_at(land, lead.gap) {
      has_way(land, survey, search, next.cell, next.gap)
    }
  } by {
    longer = Way { cells: way.cells + [next.cell] }
    prove longer.leaves(survey, search) and longer.peaks_at(land, next.gap)
  }
}

// Any way has to pass through one of the leads, so it climbs as high as the lowest of them.
proof fn ways_cross_frontier(
  land: Land,
  survey: Survey,
  search: Search,
  is_reached: [Bool],
  leads: [Lead],
  overflow: Overflow,
  height: Int,
) {
  require is_frontier(survey, search, is_reached, leads, overflow.cells)
  require every done in overflow.cells { is_spent(survey, search, is_reached, done) }
  require every cell in 0..cell_count {
    if is_start(survey, search, cell) { is_reached[cell] }
  }

  require every lead in leads { land.heights[lead.cell] >= height }
  claim every_way_climbs_to(land, survey, search, height)
}

proof fn way_arrives(
  land: Land,
  survey: Survey,
  search: Search,
  lead: Lead,
  into: Int,
  level: Int,
) {
  require has_way(land, survey, search, lead.cell, lead.gap) and is_beside(survey, lead.cell, into)
  require every_way_climbs_to(land, survey, search, level) and land.heights[lead.gap] <= level
  require is_goal(survey, search, into)
  claim is_answer(land, survey, search, Gap { cell: lead.gap, into })
}

// Any uncovered cell beside the overflow is a lead, so the lowest lead may be covered next.
proof fn overflow_goes_on(
  land: Land,
  survey: Survey,
  search: Search,
  is_reached: [Bool],
  leads: [Lead],
  overflow: Overflow,
  next: Cell,
) {
  require overflow.spreads(land, survey, search) and borders(survey, search, overflow.cells, next)
  require is_frontier(survey, search, is_reached, leads, overflow.cells)
  require every done in overflow.cells { is_spent(survey, search, is_reached, done) }
  require every cell in 0..cell_count {
    if is_start(survey, search, cell) { is_reached[cell] }
  }

  require every lead in leads { land.heights[lead.cell] >= land.heights[next] }
  claim Overflow { cells: overflow.cells + [next] }.spreads(land, survey, search)
}
