// Why the search in spills.stet finds every stream, and no others. Each cell that it comes to has a
// stream, and it doesn't stop until no water runs on from those cells to any other.
part of spills

// Whether `banks` are all fed by the region, and include all such cells before `until`.
spec fn are_fed_banks(
  land: Land,
  water: Water,
  survey: Survey,
  region: Int,
  banks: [Cell],
  until: Int,
) -> Bool {
  (every bank in banks {
    not survey.wet[bank] and is_fed_by(land, water, survey, bank, region)
  })
    and every cell: Cell {
      if cell < until and not survey.wet[cell] and is_fed_by(land, water, survey, cell, region) {
        banks.has(cell)
      }
    }
}

spec fn has_stream(land: Land, water: Water, survey: Survey, from: Int, to: Cell) -> Bool {
  any stream: Stream {
    stream.leaves(land, water, survey, from) and stream.end == to
  }
}

// Whether the search has met each neighbor that this cell's water runs to.
spec fn is_traced(
  land: Land,
  water: Water,
  survey: Survey,
  from: Int,
  cell: Cell,
  followed: Set<Cell>,
  pending: [Cell],
  found: [Int],
) -> Bool {
  every side: Cell {
    if runs_across(land, water, cell, side) { is_met(survey, from, side, followed, pending, found) }
  }
}

spec fn is_met(
  survey: Survey,
  from: Int,
  cell: Cell,
  followed: Set<Cell>,
  pending: [Cell],
  found: [Int],
) -> Bool {
  if survey.wet[cell] {
    survey.labels[cell] == from or found.has(survey.labels[cell])
  } else {
    followed.has(cell) or pending.has(cell)
  }
}

proof fn streams_begin(land: Land, water: Water, survey: Survey, from: Int, banks: [Cell]) {
  require are_fed_banks(land, water, survey, from, banks, cell_count)
  claim every bank in banks { has_stream(land, water, survey, from, bank) }

  prove every bank in banks { has_stream(land, water, survey, from, bank) } by {
    stream = Stream { cells: [bank], end: bank }
    prove stream.leaves(land, water, survey, from) and stream.end == bank
  }
}

proof fn stream_goes_on(
  land: Land,
  water: Water,
  survey: Survey,
  from: Int,
  cell: Cell,
  next: Cell,
) {
  require has_stream(land, water, survey, from, cell)
  require not survey.wet[next] and runs_across(land, water, cell, next)
  claim has_stream(land, water, survey, from, next)

  prove every stream: Stream {
    if stream.leaves(land, water, survey, from) and stream.end == cell {
      has_stream(land, water, survey, from, next)
    }
  } by {
    longer = Stream { cells: stream.cells + [next], end: next }
    prove longer.leaves(land, water, survey, from) and longer.end == next
  }
}

proof fn streams_are_traced(
  land: Land,
  water: Water,
  survey: Survey,
  from: Int,
  followed: Set<Cell>,
  pending: [Cell],
  found: [Int],
) {
  require pending.is_empty()
  require every cell: Cell {
    if not survey.wet[cell] and is_fed_by(land, water, survey, cell, from) { followed.has(cell) }
  }

  require every done in followed {
    is_traced(land, water, survey, from, done, followed, pending, found)
  }

  claim every stream: Stream {
    if stream.leaves(land, water, survey, from) { followed.has(stream.end) }
  }
}
