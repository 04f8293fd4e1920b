// Works out what ground a lake or the sea would cover, if it stood at some other level.
import ./grid { Cell, are_side_by_side, cell_count, columns }
import ./land { Land }
import ./survey { Survey }

part proofs/channels

// For each cell, whether it's in the lake, or is lower than `level` and joined to the lake by
// shared sides through cells that are too. The bed of another lake is ground like any other.
pub fn extent(land: Land, survey: Survey, lake: Int, level: Int) -> List<Bool> {
  claim result.size == cell_count
    and every cell in 0..cell_count { result[cell] == reaches(land, survey, lake, level, cell) }

  var is_covered = survey.labels.map(label => label == lake), pending = List<Cell>()
  for cell in 0..cell_count {
    invariant every waiting in pending { is_covered[waiting] }
    invariant every done in 0..cell { not is_covered[done] or pending.has(done) }

    if is_covered[cell] { pending.push(cell) }
  }

  proof channels_begin(land, survey, lake, level)
  while pending.pop() is some(cell) {
    invariant is_sound(land, survey, lake, level, is_covered, pending)
    invariant every done in 0..cell_count {
      if is_covered[done] {
        pending.has(done) or has_spread(land, level, is_covered, done)
      }
    }

    // A step can wrap from one edge to the other, which does no harm, since all of it is one sea.
    sides = [cell - columns, cell - 1, cell + 1, cell + columns]
    for k, side in sides {
      invariant is_sound(land, survey, lake, level, is_covered, pending) and is_covered[cell]
      invariant every done in 0..cell_count {
        if is_covered[done] and done != cell {
          pending.has(done) or has_spread(land, level, is_covered, done)
        }
      }

      invariant every j in 0..k {
        if 0 <= sides[j] < cell_count and land.heights[sides[j]] < level { is_covered[sides[j]] }
      }

      if 0 <= side < cell_count and not is_covered[side] and land.heights[side] < level {
        proof channel_goes_on(land, survey, lake, level, cell, side)
        is_covered[side] = true
        pending.push(side)
      }
    }
  }

  proof channels_are_covered(land, survey, lake, level, is_covered)
  is_covered
}

// ## What the claims mean

pub spec fn reaches(land: Land, survey: Survey, lake: Int, level: Int, cell: Int) -> Bool {
  any channel: Channel {
    channel.runs(land, survey, lake, level) and channel.cells.last() == cell
  }
}

spec data Channel { cells: List<Cell> }

// Whether it starts in the lake, and goes from side to side over ground that's lower than `level`.
spec fn Channel.runs(self, land: Land, survey: Survey, lake: Int, level: Int) -> Bool {
  @cells.size > 0 and survey.labels[@cells[0]] == lake and every k in 1..@cells.size {
    are_side_by_side(@cells[k - 1], @cells[k]) and land.heights[@cells[k]] < level
  }
}
