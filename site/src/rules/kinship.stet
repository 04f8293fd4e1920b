// Works out what became of each lake and island between two surveys, from the cells they share.
import ./grid { Cell }
import ./survey { Survey }

// Cells that were in the region `before` and are now in the region `after`, of the same kind.
// `columns` and `rows` are the sums of theirs.
pub data Overlap { before: Int, after: Int, area: Int = 0, columns: Int = 0, rows: Int = 0 }

pub fn Overlap.middle(self) -> Cell { grid.cell_at(@columns / @area, @rows / @area) }

// The largest come first, except that the sea is always the sea.
pub fn overlaps(before: Survey, after: Survey) -> List<Overlap> {
  claim result.size > 0 and result[0].before == 0 and result[0].after == 0
  claim every overlap in result { is_between(overlap, before, after) }

  // There's an overlap for just those pairs that share a cell.
  claim every overlap in result {
    any cell in 0..grid.cell_count { holds(overlap, before, after, cell) }
  }

  claim every cell in 0..grid.cell_count {
    before.wet[cell] != after.wet[cell]
      or any overlap in result { holds(overlap, before, after, cell) }
  }

  var found = List<Overlap>(), positions = Map<(Int, Int), Size>(), at: Size = 0
  for cell in 0..grid.cell_count {
    invariant if cell == 0 {
      found.is_empty()
    } else {
      found.size > 0 and found[0].before == 0 and found[0].after == 0
    }

    invariant every pair, k in positions {
      k < found.size and found[k].before == pair.0 and found[k].after == pair.1
    }

    invariant every done in 0..cell {
      before.wet[done] != after.wet[done]
        or any k in 0..found.size { holds(found[k], before, after, done) }
    }

    if before.wet[cell] != after.wet[cell] { continue }
    (was, now) = (before.labels[cell], after.labels[cell])

    // Most cells are in the same overlap as the last one, and need no looking up.
    if found.is_empty() or found[at].before != was or found[at].after != now {
      at = positions.get_or_insert((was, now), found.size)
      if at == found.size { found.push(Overlap { before: was, after: now }) }
    }

    edit overlap = found[at]
    overlap.area += 1
    overlap.columns += grid.column_of(cell)
    overlap.rows += grid.row_of(cell)
  }

  spec unsorted = found
  found[1..].sort_by(overlap => -overlap.area)

  // Sorting loses none of them.
  prove every k in 1..unsorted.size { found[1..].has(unsorted[1..][k - 1]) }
  found
}

// What an overlap means for the names. A region's name goes to its largest part, unless that has
// inherited another already.
pub type Bond =
  // The new region carries on the old one's name.
  | same
  // The new region has no name to inherit, and came mostly from this old one.
  | split
  // The old region has no heir, and went mostly into this new one.
  | merger
  // Both are accounted for, but some cells passed between them, as in a split and a merger at once.
  | transfer

// Gives each overlap its bond, in order.
pub fn bonds(overlaps: [Overlap]) -> List<Bond> {
  claim result.size == overlaps.size

  // Each region is settled once, so no name is inherited twice, and no region inherits two.
  claim are_bonds_of(overlaps, result)

  var bonds = List<Bond>(), olds = Set<Int>(), news = Set<Int>()
  for at, overlap in overlaps {
    invariant every region: Int {
      olds.has(region) == (any k in 0..at { overlaps[k].before == region })
        and news.has(region) == (any k in 0..at { overlaps[k].after == region })
    }

    bonds.push(bond(olds.has(overlap.before), news.has(overlap.after)))
    olds.add(overlap.before)
    news.add(overlap.after)
  }

  bonds
}

table bond(is_old_settled: Bool, is_new_settled: Bool) -> Bond {
  false | false => :same
  true  | false => :split
  false | true  => :merger
  true  | true  => :transfer
}

// ## What the claims mean

// Whether it's from a region of one survey to a region of the same kind in the other.
pub spec fn is_between(overlap: Overlap, before: Survey, after: Survey) -> Bool {
  0 <= overlap.before < before.regions.size
    and 0 <= overlap.after < after.regions.size
    and before.regions[overlap.before].is_water() == after.regions[overlap.after].is_water()
}

// Whether this is one of the cells that the overlap's two regions share.
pub spec fn holds(overlap: Overlap, before: Survey, after: Survey, cell: Cell) -> Bool {
  before.labels[cell] == overlap.before and after.labels[cell] == overlap.after
}

// Whether this bond says what became of the old region.
pub spec fn settles_old(bond: Bond) -> Bool { bond is :same | :merger }

// Whether this bond says where the new region came from.
pub spec fn settles_new(bond: Bond) -> Bool { bond is :same | :split }

// Each region that has an overlap is settled by its first, and by no other.
pub spec fn are_bonds_of(overlaps: [Overlap], bonds: [Bond]) -> Bool {
  bonds.size == overlaps.size and every at, overlap in overlaps {
    settles_old(bonds[at]) == (every k in 0..at { overlaps[k].before != overlap.before })
      and settles_new(bonds[at]) == (every k in 0..at { overlaps[k].after != overlap.after })
  }
}
