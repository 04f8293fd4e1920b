// How the lineage's height is shared among its rows, and which of them get a name. Rows are evenly
// spaced while each has room for one. After that, those with no name are squeezed.

// Heights are in units of which a name takes this many.
pub const name_height = 120

// Names stop when they'd squeeze the other rows to less than this, and to under a third of all.
const least_height = name_height / 4

pub type Height = Int where it >= 2 * name_height

pub data Row { middle: Int, is_named: Bool }

// `areas` has the area of the lake or island in each row, or none where the line has ended.
pub fn lay_out(areas: [Size?], chosen: Int?, height: Height) -> List<Row> {
  claim result.size == areas.size and are_clear(result, height)
  claim are_fairly_named(result.map(row => row.is_named), areas, chosen)

  // Where there's room for all, none is left out.
  claim if height >= max(areas.size + 1, 8) * name_height {
    every k, area in areas { result[k].is_named == (area is not none) }
  }

  // One row's worth is left for the margins, and a few lines aren't spread over the whole height.
  slots = max(areas.size + 1, 8)
  tall = max(height / slots, name_height)
  var room = areas.size
  while room * tall + min((slots - room) * least_height, height / 3) > height { room -= 1 }

  stack(pick(areas, chosen, room), slots, tall, height)
}

// Which rows get a name, if there's room for this many.
fn pick(areas: [Size?], chosen: Int?, room: Int) -> List<Bool> {
  claim result.size == areas.size and result.count(is_named => is_named) <= max(room, 0)
  claim if room >= min(areas.size, 1) { are_fairly_named(result, areas, chosen) }
  claim if room >= areas.size {
    every k, area in areas { result[k] == (area is not none) }
  }

  ranked = List
    .filled_by(areas.size, k => k)
    .filter(k => areas[k] is not none)
    .sorted_by(k => (k != chosen, -Int(areas[k] else 0)))

  var are_named = List.filled(areas.size, false)
  for rank, k in ranked {
    invariant every row, is_named in are_named {
      is_named == ranked[..min(rank, max(room, 0))].has(row)
    }

    if rank < room { are_named[k] = true }
  }

  are_named
}

// A row that's named is `tall`, and the other slots share what's left of the height.
fn stack(are_named: [Bool], slots: Int, tall: Int, height: Height) -> List<Row> {
  proved require are_named.size < slots and tall >= name_height
  proved require are_named.count(is_named => is_named) * tall <= height
  claim result.map(row => row.is_named) == are_named and are_clear(result, height)

  count = are_named.count(is_named => is_named)
  thin = (height - count * tall) / (slots - count)
  var rows = List<Row>(), top = thin / 2
  for at, is_named in are_named {
    spec to_come = are_named[at..].count(later => later)

    invariant 0 <= top and top + to_come * tall + (are_named.size - at - to_come) * thin <= height
    invariant are_clear(rows, top)

    own = if is_named { tall } else { thin }
    rows.push(Row { middle: top + own / 2, is_named })
    top += own
  }

  rows
}

// ## What the claims mean

// No name is cut off, or overlaps another.
spec fn are_clear(rows: [Row], height: Int) -> Bool {
  every lower, row in rows {
    if row.is_named {
      name_height / 2 <= row.middle <= height - name_height / 2 and every upper in 0..lower {
        if rows[upper].is_named { row.middle - rows[upper].middle >= name_height }
      }
    }
  }
}

// The chosen one is never left out, and of the rest, none is left out before a smaller one.
spec fn are_fairly_named(are_named: [Bool], areas: [Size?], chosen: Int?) -> Bool {
  are_named.size == areas.size and every k, area in areas {
    match area {
      none => not are_named[k]
      some(_) if k == chosen => are_named[k]
      some(own) => if are_named[k] {
        every other, larger in areas {
          if (larger else 0) > own { are_named[other] }
        }
      }
    }
  }
}
