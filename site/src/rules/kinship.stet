// Works out what became of each lake and island between two surveys, from the cells they share.
import ./grid { Cell }
import ./survey { Survey }

// Cells that were in the region `before` and are now in the region `after`, of the same kind.
// `columns` and `rows` are the sums of theirs.
pub data Overlap { before: Int, after: Int, area: Int = 0, columns: Int = 0, rows: Int = 0 }

pub fn Overlap.middle(self) -> Cell { grid.cell_at(@columns / @area, @rows / @area) }

// The largest come first, except that the sea is always the sea.
pub fn overlaps(before: Survey, after: Survey) -> List<Overlap> {
  var found = List<Overlap>(), positions = Map<(Int, Int), Size>(), at: Size = 0
  for cell in 0..grid.cell_count {
    if before.wet[cell] != after.wet[cell] { continue }
    (was, now) = (before.labels[cell], after.labels[cell])

    // Most cells are in the same overlap as the last one, and need no looking up.
    if found.is_empty() or found[at].before != was or found[at].after != now {
      at = positions.get_or_insert((was, now), found.size)
      if at == found.size { found.push(Overlap { before: was, after: now }) }
    }

    edit overlap = found[at]
    overlap.area += 1
    overlap.columns += grid.column_of(cell)
    overlap.rows += grid.row_of(cell)
  }

  found[1..].sort_by(overlap => -overlap.area)
  found
}

// What an overlap means for the names. A region's name goes to its largest part, unless that has
// inherited another already.
pub type Bond =
  // The new region carries on the old one's name.
  | same
  // The new region has no name to inherit, and came mostly from this old one.
  | split
  // The old region has no heir, and went mostly into this new one.
  | merger
  // Both are accounted for, but some cells passed between them, as in a split and a merger at once.
  | transfer

// Gives each overlap its bond, in order.
pub fn bonds(overlaps: [Overlap]) -> List<Bond> {
  claim result.size == overlaps.size

  // No name is inherited twice, and no region inherits two.
  claim inherits_once(overlaps, result)

  var bonds = List<Bond>(), olds = Set<Int>(), news = Set<Int>()
  for at, overlap in overlaps {
    invariant every k in 0..at {
      if bonds[k] == :same { olds.has(overlaps[k].before) and news.has(overlaps[k].after) }
    }

    bonds.push(bond(olds.has(overlap.before), news.has(overlap.after)))
    olds.add(overlap.before)
    news.add(overlap.after)
  }

  bonds
}

table bond(is_old_settled: Bool, is_new_settled: Bool) -> Bond {
  false | false => :same
  true  | false => :split
  false | true  => :merger
  true  | true  => :transfer
}

spec fn inherits_once(overlaps: [Overlap], bonds: [Bond]) -> Bool {
  bonds.size == overlaps.size and every later in 0..bonds.size {
    every earlier in 0..later {
      if bonds[earlier] == :same and bonds[later] == :same {
        overlaps[earlier].before != overlaps[later].before
          and overlaps[earlier].after != overlaps[later].after
      }
    }
  }
}
