// Why a parent surrounds its child, though the survey only looks at the cell above each region.
//
// Take any two regions that touch. The shore between them has no loose ends, so it has an inside:
// the cells from which a line going north crosses it an odd number of times. Each region is wholly
// inside or wholly outside, and the sea is outside. Unless the two are parent and child, every
// region is on the same side as its parent, and so they're all outside. But the two are on opposite
// sides of their own shore.
part of survey

// All that the survey's loop establishes.
spec fn is_labeled(wet: [Bool], labels: [Int], regions: [Region]) -> Bool {
  wet.size == labels.size == cell_count
    and (every cell in 0..columns { wet[cell] and labels[cell] == 0 })
    and (every cell in 0..cell_count {
      0 <= labels[cell] < regions.size and regions[labels[cell]].is_water() == wet[cell]
    })
    and follows_joins(wet, labels)
    and is_connected(wet, labels, regions)
    and is_tree(regions)
    and lies_below_parents(labels, regions)
}

// The shore between two regions.
spec data Shore { lake: Int, island: Int }

spec fn is_crossed(labels: [Int], shore: Shore, a: Int, b: Int) -> Bool {
  0 <= a < labels.size
    and 0 <= b < labels.size
    and ((labels[a] == shore.lake and labels[b] == shore.island)
      or (labels[a] == shore.island and labels[b] == shore.lake))
}

spec fn is_inside(labels: [Int], shore: Shore, cell: Int) -> Bool {
  decreases max(cell, 0)

  cell >= columns
    and is_inside(labels, shore, cell - columns) != is_crossed(labels, shore, cell - columns, cell)
}

spec fn is_shore(regions: [Region], shore: Shore) -> Bool {
  0 <= shore.lake < regions.size
    and 0 <= shore.island < regions.size
    and regions[shore.lake].is_water()
    and not regions[shore.island].is_water()
}

proof fn edge_is_one_region(wet: [Bool], labels: [Int]) {
  require wet.size == cell_count and follows_joins(wet, labels)
  require every cell in 0..cell_count {
    if grid.is_on_edge(cell) { wet[cell] }
  }

  claim every cell in 0..cell_count {
    if grid.is_on_edge(cell) { labels[cell] == labels[0] }
  }

  prove every cell in 0..cell_count {
    if grid.is_on_edge(cell) { labels[cell] == labels[0] }
  } by {
    edge_leads_to_corner(wet, labels, cell)
  }
}

proof fn edge_leads_to_corner(wet: [Bool], labels: [Int], cell: Cell) {
  require wet.size == cell_count and follows_joins(wet, labels)
  require every other in 0..cell_count {
    if grid.is_on_edge(other) { wet[other] }
  }

  require grid.is_on_edge(cell)
  claim labels[cell] == labels[0]
  decreases cell

  if cell == 0 { return }
  earlier = if grid.is_on_edge(cell - 1) { cell - 1 } else { cell - columns }
  edge_leads_to_corner(wet, labels, earlier)
}

// Going east, the side changes just where the shore is crossed, as it does going south. That's
// because a shore that enters a square of four cells also leaves it.
proof fn side_changes_eastward(
  wet: [Bool],
  labels: [Int],
  regions: [Region],
  shore: Shore,
  cell: Int,
) {
  require is_labeled(wet, labels, regions) and is_shore(regions, shore)
  require 0 <= cell < cell_count - 1
  claim (is_inside(labels, shore, cell) != is_inside(labels, shore, cell + 1))
    == is_crossed(labels, shore, cell, cell + 1)
  decreases cell

  if cell >= columns {
    side_changes_eastward(wet, labels, regions, shore, cell - columns)
  } else if cell == columns - 1 {
    prove labels[0] == labels[cell]
  }
}

proof fn joins_stay_on_one_side(
  wet: [Bool],
  labels: [Int],
  regions: [Region],
  shore: Shore,
  a: Int,
  b: Int,
) {
  require is_labeled(wet, labels, regions) and is_shore(regions, shore)
  require are_joined(wet, a, b) and a < b
  claim is_inside(labels, shore, a) == is_inside(labels, shore, b)

  side_changes_eastward(
    wet,
    labels,
    regions,
    shore,
    if b == a + columns - 1 { b - columns } else { a },
  )
}

proof fn regions_stay_on_one_side(wet: [Bool], labels: [Int], regions: [Region], shore: Shore) {
  require is_labeled(wet, labels, regions) and is_shore(regions, shore)
  claim every cell in 0..cell_count {
    is_inside(labels, shore, cell) == is_inside(labels, shore, regions[labels[cell]].first)
  }

  marks: List<Int> =
    List.filled_by(cell_count, cell => if is_inside(labels, shore, cell) { 1 } else { 0 })
  prove every a in 0..cell_count {
    every b in 0..cell_count {
      if are_joined(wet, a, b) { is_inside(labels, shore, a) == is_inside(labels, shore, b) }
    }
  } by {
    joins_stay_on_one_side(wet, labels, regions, shore, min(a, b), max(a, b))
  }

  prove follows_joins(wet, marks)
}

proof fn all_are_outside(wet: [Bool], labels: [Int], regions: [Region], shore: Shore, cell: Cell) {
  require is_labeled(wet, labels, regions) and is_shore(regions, shore)
  require not are_kin(regions, shore.lake, shore.island)
  claim not is_inside(labels, shore, cell)
  decreases labels[cell]

  regions_stay_on_one_side(wet, labels, regions, shore)
  first = regions[labels[cell]].first
  if labels[cell] == 0 {
    prove not is_inside(labels, shore, 0)
  } else {
    all_are_outside(wet, labels, regions, shore, first - columns)
  }
}

proof fn sides_are_kin(wet: [Bool], labels: [Int], regions: [Region], a: Cell, b: Cell) {
  require is_labeled(wet, labels, regions) and (b == a + 1 or b == a + columns)
  claim are_kin(regions, labels[a], labels[b])

  if wet[a] != wet[b] and not are_kin(regions, labels[a], labels[b]) {
    shore = Shore {
      lake: labels[if wet[a] { a } else { b }],
      island: labels[if wet[a] { b } else { a }],
    }

    all_are_outside(wet, labels, regions, shore, a)
    all_are_outside(wet, labels, regions, shore, b)
    side_changes_eastward(wet, labels, regions, shore, a)
  }
}

// Two cells that meet at a corner both share a side with a third, which is joined to one of them.
proof fn touching_are_kin(wet: [Bool], labels: [Int], regions: [Region], a: Cell, b: Cell) {
  require is_labeled(wet, labels, regions) and are_touching(wet, a, b) and a < b
  claim are_kin(regions, labels[a], labels[b])

  if b == a + 1 or b == a + columns {
    // These two share a side themselves.
    sides_are_kin(wet, labels, regions, a, b)
  } else {
    between = if b == a + columns + 1 { a + 1 } else if a > 0 { a - 1 } else { b + 1 }
    sides_are_kin(wet, labels, regions, min(a, between), max(a, between))
    sides_are_kin(wet, labels, regions, min(b, between), max(b, between))
  }
}

proof fn regions_touch_only_kin(wet: [Bool], labels: [Int], regions: [Region]) {
  require is_labeled(wet, labels, regions)
  claim touches_only_kin(wet, labels, regions)

  prove every a in 0..cell_count {
    every b in 0..cell_count {
      if are_touching(wet, a, b) { are_kin(regions, labels[a], labels[b]) }
    }
  } by {
    touching_are_kin(wet, labels, regions, min(a, b), max(a, b))
  }
}

// Whether a region is `outer` or one of its descendants.
spec fn is_within(regions: [Region], region: Int, outer: Int) -> Bool {
  decreases max(region, 0)

  if region == outer { return true }
  parent = regions.get(region)?.parent else return false
  parent < region and is_within(regions, parent, outer)
}

// A walk can only get out from a region and its descendants by stepping onto that region's parent.
proof fn leaves_by_parent(survey: Survey, walk: [Cell], child: Int, parent: Size) {
  require walk.size > 0 and survey.regions.get(child)?.parent == parent
  require is_within(survey.regions, survey.labels[walk[0]], child)
  require every k in 1..walk.size { are_touching(survey.wet, walk[k - 1], walk[k]) }
  require grid.is_on_edge(walk[walk.size - 1])
  claim any cell in walk { survey.labels[cell] == parent }
  decreases walk.size

  if walk.size > 1 and survey.labels[walk[1]] != parent {
    leaves_by_parent(survey, walk[1..], child, parent)
  }
}
