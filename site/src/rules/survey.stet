// Works out the lakes and islands from which cells are wet, and which of them encloses which.
//
// Water is joined only across a side, while land is joined across a corner too. So where two
// diagonals cross, the land always wins. That's what makes the regions a tree.
import ./grid { Cell, are_corner_to_corner, are_side_by_side, cell_count, columns }

part proofs/enclosure

// A body of water or of land. `depth` counts the shores between it and the open sea, so it's even
// for water and odd for land. `first` is its first cell in reading order.
pub data Region { parent: Size?, depth: Size, first: Cell, area: Size }

pub fn Region.is_water(self) -> Bool { @depth % 2 == 0 }

// `labels` has the position in `regions` of each cell's region. The sea is at position 0.
pub type Survey {
  pub readonly wet: List<Bool>,
  pub readonly labels: List<Int>,
  pub readonly regions: List<Region>,
}
  claim @wet.size == cell_count and @labels.size == cell_count and @regions.size > 0
  claim is_tree(@regions) and lies_below_parents(@labels, @regions)
  // Every wet cell is in the sea or a lake, and every dry one is in an island.
  claim every cell in 0..cell_count {
    0 <= @labels[cell] < @regions.size and @regions[@labels[cell]].is_water() == @wet[cell]
  }
  // Cells that are joined are in the same region, and no others are.
  claim follows_joins(@wet, @labels)
  claim is_connected(@wet, @labels, @regions)
  claim every at, region in @regions { region.area == @labels.count(label => label == at) }
  // The edge of the map is all sea.
  claim every cell in 0..cell_count {
    if grid.is_on_edge(cell) { @labels[cell] == 0 }
  }
  // Each shore lies between a region and its parent.
  claim touches_only_kin(@wet, @labels, @regions)

const unlabeled = -1

// The steps to a cell's neighbors, with the four sides before the four corners. A step can wrap
// from one edge of the map to the other, which does no harm, since all of the edge is one sea.
const steps: [Int; 8] = [
  -1,
  1,
  -columns,
  columns,
  -columns - 1,
  -columns + 1,
  columns - 1,
  columns + 1,
]

pub fn Survey.new(take wet: List<Bool>) -> Survey {
  require wet.size == cell_count
  require every cell in 0..cell_count {
    if grid.is_on_edge(cell) { wet[cell] }
  }

  claim result.wet == old wet

  var labels = List.filled(cell_count, unlabeled), regions = List<Region>()
  for first in 0..cell_count {
    invariant every cell in 0..first { labels[cell] != unlabeled }
    invariant every cell in 0..cell_count {
      labels[cell] == unlabeled
        or (0 <= labels[cell] < regions.size and regions[labels[cell]].is_water() == wet[cell])
    }

    invariant follows_joins(wet, labels) and is_connected(wet, labels, regions)

    if labels[first] != unlabeled { continue }

    // All of the top row is joined to the sea, so any other region has a cell above it.
    prove if first > 0 { are_joined(wet, first - 1, first) or first > columns }

    // That cell was labeled without reaching this one, so it's of the other kind. Nothing of this
    // region is higher on the map, so it belongs to what encloses it.
    prove if first > 0 { not are_joined(wet, first - columns, first) }
    parent: Size? = if first == 0 { none } else { labels[first - columns] }
    depth = if parent is some(outer) { regions[outer].depth + 1 } else { 0 }
    area = flood(edit labels, wet, first, regions.size)
    regions.push(Region { parent, depth, first, area })
  }

  proof edge_is_one_region(wet, labels)
  proof regions_touch_only_kin(wet, labels, regions)
  Survey { wet, labels, regions }
}

// Gives `label` to all the cells that can be reached from `start`, and returns how many there are.
fn flood(edit labels: List<Int>, wet: [Bool], start: Cell, label: Size) -> Size {
  proved require labels.size == cell_count and wet.size == cell_count
  proved require labels[start] == unlabeled and every other in labels { other < label }
  proved require follows_joins(wet, labels)
  claim labels.size == cell_count and labels[start] == label
  claim has_only_spread(wet, old labels, labels, start, label)
  claim follows_joins(wet, labels)
  claim result == labels.count(other => other == label)
  claim every earlier in 0..label {
    labels.count(other => other == earlier) == (old labels).count(other => other == earlier)
  }

  labels[start] = label
  var pending: List<Cell> = [start], area: Size = 0
  while pending.pop() is some(cell) {
    // Each cell that has the label is waiting its turn, or has passed the label on.
    invariant every waiting in pending { labels[waiting] == label }
    invariant every done in 0..cell_count {
      if labels[done] == label { pending.has(done) or is_surrounded(wet, labels, done) }
    }

    invariant area + pending.size == labels.count(other => other == label)

    area += 1
    for k in 0..if wet[cell] { 4 } else { 8 } {
      invariant labels.size == cell_count and labels[start] == label and labels[cell] == label
      invariant every done in 0..cell_count {
        if labels[done] == label and done != cell {
          pending.has(done) or is_surrounded(wet, labels, done)
        }
      }

      invariant every j in 0..k {
        if are_joined(wet, cell, cell + steps[j]) { labels[cell + steps[j]] != unlabeled }
      }

      invariant area + pending.size == labels.count(other => other == label)

      next = cell + steps[k]
      if 0 <= next < cell_count and labels[next] == unlabeled and wet[next] == wet[cell] {
        prove are_joined(wet, cell, next)
        labels[next] = label
        pending.push(next)
      }
    }
  }

  area
}

pub fn Survey.region_at(self, cell: Cell) -> Region { @regions[@labels[cell]] }

// A parent surrounds its child: every walk from the child to the edge of the map crosses it.
pub proof fn parent_surrounds(survey: Survey, walk: [Cell], parent: Size) {
  require walk.size > 0 and survey.region_at(walk[0]).parent == parent
  require every k in 1..walk.size { are_touching(survey.wet, walk[k - 1], walk[k]) }
  require grid.is_on_edge(walk[walk.size - 1])
  claim any cell in walk { survey.labels[cell] == parent }

  leaves_by_parent(survey, walk, survey.labels[walk[0]], parent)
}

// ## What the claims mean

// Only the sea has no parent. Each other region has one, which comes before it and is one shore
// nearer to the sea. So a lake's parent is an island, and an island's is a lake or the sea.
pub spec fn is_tree(regions: [Region]) -> Bool {
  every at, region in regions {
    match region.parent {
      none => at == 0 and region.depth == 0
      some(parent) => parent < at and region.depth == regions[parent].depth + 1
    }
  }
}

// Each region has its `first` cell, and its parent has the cell just above that.
spec fn lies_below_parents(labels: [Int], regions: [Region]) -> Bool {
  labels.size == cell_count and every at, region in regions {
    labels[region.first] == at
      and if region.parent is some(parent) {
        region.first >= columns and labels[region.first - columns] == parent
      }
  }
}

spec fn are_joined(wet: [Bool], a: Int, b: Int) -> Bool {
  0 <= a < wet.size
    and 0 <= b < wet.size
    and wet[a] == wet[b]
    and (are_side_by_side(a, b) or (are_corner_to_corner(a, b) and not wet[a]))
}

// Whether a walk may step from one cell to the other. It may cut a corner, unless that's from water
// to water.
spec fn are_touching(wet: [Bool], a: Int, b: Int) -> Bool {
  0 <= a < wet.size
    and 0 <= b < wet.size
    and (are_side_by_side(a, b) or (are_corner_to_corner(a, b) and not (wet[a] and wet[b])))
}

spec fn touches_only_kin(wet: [Bool], labels: [Int], regions: [Region]) -> Bool {
  labels.size == wet.size and every a in 0..wet.size {
    every b in 0..wet.size {
      if are_touching(wet, a, b) { are_kin(regions, labels[a], labels[b]) }
    }
  }
}

// Whether two regions are the same, or one is the other's parent.
spec fn are_kin(regions: [Region], a: Int, b: Int) -> Bool {
  0 <= a < regions.size
    and 0 <= b < regions.size
    and (a == b or regions[a].parent == b or regions[b].parent == a)
}

// Whether any two cells that are joined have the same mark.
spec fn follows_joins(wet: [Bool], marks: [Int]) -> Bool {
  marks.size == wet.size and every a in 0..wet.size {
    every b in 0..wet.size {
      if are_joined(wet, a, b) { marks[a] == marks[b] }
    }
  }
}

// A region is all in one piece if no marking that follows the joins can tell its cells apart.
spec fn is_connected(wet: [Bool], labels: [Int], regions: [Region]) -> Bool {
  every marks: List<Int> {
    if follows_joins(wet, marks) and labels.size == wet.size == cell_count {
      every cell, label in labels {
        if 0 <= label < regions.size { marks[cell] == marks[regions[label].first] }
      }
    }
  }
}

// Whether the only cells to change have gone from no label to `label`, and are of a piece with
// `start`.
spec fn has_only_spread(wet: [Bool], before: [Int], after: [Int], start: Cell, label: Int) -> Bool {
  wet.size == before.size == after.size == cell_count
    and (every cell in 0..cell_count {
      after[cell] == before[cell]
        or (before[cell] == unlabeled and after[cell] == label and wet[cell] == wet[start])
    })
    and every marks: List<Int> {
      if follows_joins(wet, marks) {
        every cell in 0..cell_count {
          if after[cell] == label { marks[cell] == marks[start] }
        }
      }
    }
}

// Whether all the cells that are joined to this one have labels.
spec fn is_surrounded(wet: [Bool], labels: [Int], cell: Int) -> Bool {
  every next in 0..labels.size {
    if are_joined(wet, cell, next) { labels[next] != unlabeled }
  }
}
