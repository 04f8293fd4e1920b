// Why the search in flood.stet covers just the ground that floods. Each cell that it covers has a
// channel to it, and once nothing is pending, no channel leads out of what's covered.
part of flood

spec fn is_sound(
  land: Land,
  survey: Survey,
  lake: Int,
  level: Int,
  is_covered: [Bool],
  pending: [Cell],
) -> Bool {
  is_covered.size == cell_count
    and (every waiting in pending { is_covered[waiting] })
    and every cell in 0..cell_count {
      if is_covered[cell] {
        reaches(land, survey, lake, level, cell)
      } else {
        survey.labels[cell] != lake
      }
    }
}

// Whether all the low ground beside a cell is covered.
spec fn has_spread(land: Land, level: Int, is_covered: [Bool], cell: Int) -> Bool {
  is_covered.size == cell_count and every side in 0..cell_count {
    if are_side_by_side(cell, side) and land.heights[side] < level { is_covered[side] }
  }
}

proof fn channels_begin(land: Land, survey: Survey, lake: Int, level: Int) {
  claim every cell in 0..cell_count {
    if survey.labels[cell] == lake { reaches(land, survey, lake, level, cell) }
  } by {
    channel = Channel { cells: [cell] }
    prove channel.runs(land, survey, lake, level) and channel.cells.last() == cell
  }
}

proof fn channel_goes_on(
  land: Land,
  survey: Survey,
  lake: Int,
  level: Int,
  cell: Cell,
  side: Cell,
) {
  require reaches(land, survey, lake, level, cell)
  require are_side_by_side(cell, side) and land.heights[side] < level
  claim reaches(land, survey, lake, level, side)

  prove every channel: Channel {
    if channel.runs(land, survey, lake, level) and channel.cells.last() == cell {
      reaches(land, survey, lake, level, side)
    }
  } by {
    longer = Channel { cells: channel.cells + [side] }
    prove longer.runs(land, survey, lake, level) and longer.cells.last() == side
  }
}

proof fn channels_are_covered(
  land: Land,
  survey: Survey,
  lake: Int,
  level: Int,
  is_covered: [Bool],
) {
  require is_covered.size == cell_count and every cell in 0..cell_count {
    if is_covered[cell] {
      has_spread(land, level, is_covered, cell)
    } else {
      survey.labels[cell] != lake
    }
  }

  claim every cell in 0..cell_count {
    if reaches(land, survey, lake, level, cell) { is_covered[cell] }
  }

  // A channel starts in the lake, and each of its cells covers the next.
  prove every channel: Channel {
    if channel.runs(land, survey, lake, level) {
      every k in 0..channel.cells.size { is_covered[channel.cells[k]] }
    }
  }
}
