// An arrangement of lakes and islands that can be asked for, and whether a map has it.
import ./survey { Region }

part proofs/survival

// A region has to cover this many cells to count, so that a puddle won't pass for a lake.
pub const least_area = 6

// How many are wanted at each depth, inside each one of the depth before. So [1, 2, 1] is an island
// that has two lakes, each with an island. Anything else on the map is neither here nor there.
pub data Arrangement { counts: List<Size> }

// Whether the regions of a survey have this arrangement somewhere among them.
pub fn Arrangement.is_met_by(self, regions: [Region]) -> Bool {
  proved require survey.is_tree(regions)
  claim result == encloses(regions, 0, @counts)

  @is_met_down_to(@counts.size, regions)
}

// How many of its depths are there, counting from the outside.
pub fn Arrangement.depths_met(self, regions: [Region]) -> Int {
  proved require survey.is_tree(regions)
  claim 0 <= result <= @counts.size
  claim every depth in 1..=result { encloses(regions, 0, @counts[..depth]) }
  claim result == @counts.size or not encloses(regions, 0, @counts[..result + 1])

  var depth = 0
  while depth < @counts.size and @is_met_down_to(depth + 1, regions) { depth += 1 }
  depth
}

// For each region, whether it has a part in the arrangement. If there are more than enough to
// choose from, they all do.
pub fn Arrangement.parts(self, regions: [Region]) -> List<Bool> {
  proved require survey.is_tree(regions)
  claim result.size == regions.size
  claim every at, is_part in result { is_part == has_part(regions, at, @counts) }

  are_good = @good_regions(@counts.size, regions)
  var parts = List<Bool>()
  for at, region in regions {
    is_held = if region.parent is some(parent) { parts[parent] } else { true }
    parts.push(is_held and region.depth <= @counts.size and are_good[at])
  }

  parts
}

fn Arrangement.is_met_down_to(self, deepest: Int, regions: [Region]) -> Bool {
  proved require survey.is_tree(regions) and 0 <= deepest <= @counts.size
  claim result == encloses(regions, 0, @counts[..deepest])

  @good_regions(deepest, regions).first() == true
}

// For each region, whether it's large enough and encloses all that one at its depth should. A child
// always comes after its parent, so going backward settles each region's children first.
fn Arrangement.good_regions(self, deepest: Int, regions: [Region]) -> List<Bool> {
  proved require survey.is_tree(regions) and 0 <= deepest <= @counts.size
  spec counts = @counts[..deepest]
  claim result.size == regions.size and every at, region in regions {
    result[at] == encloses(regions, at, counts[min(region.depth, deepest)..])
  }

  var good_children = List.filled(regions.size, 0), are_good = List.filled(regions.size, false)
  for at, region in reverse regions {
    invariant every k, outer in regions {
      good_children[k]
        == children_enclosing(regions, k, counts[min(outer.depth + 1, deepest)..], at)
    }

    wanted = if region.depth < deepest { @counts[region.depth] } else { 0 }
    is_good = region.area >= least_area and good_children[at] >= wanted

    // All of its children have been counted by now.
    prove is_good == encloses(regions, at, counts[min(region.depth, deepest)..])
    are_good[at] = is_good
    if is_good and region.parent is some(parent) { good_children[parent] += 1 }
  }

  are_good
}

// Nothing passes for an arrangement without a region of a fair size at its full depth.
pub proof fn reaches_full_depth(regions: [Region], at: Int, counts: [Size]) {
  require survey.is_tree(regions) and encloses(regions, at, counts) and not counts.has(0)
  claim any region in regions {
    region.depth == regions[at].depth + counts.size and region.area >= 6
  }

  decreases counts.size

  if counts.is_empty() { return }
  prove every child in 0..regions.size {
    if regions[child].parent == at and encloses(regions, child, counts[1..]) {
      any region in regions {
        region.depth == regions[at].depth + counts.size and region.area >= 6
      }
    }
  } by {
    reaches_full_depth(regions, child, counts[1..])
  }
}

// An arrangement can't fall unless one of its parts drops out. `places` says where each region of
// `before` is in `after`, and is -1 for one that has gone.
pub proof fn stands_while_parts_stay(
  before: [Region],
  after: [Region],
  places: [Int],
  counts: [Size],
) {
  require all_parts_stay(before, after, places, counts)
  require encloses(before, 0, counts) and places[0] == 0
  claim encloses(after, 0, counts)

  part_survives(before, after, places, counts, 0)
}

// ## What the claims mean

// Whether each region that has a part keeps a place of its own, a fair size and its parent.
pub spec fn all_parts_stay(
  before: [Region],
  after: [Region],
  places: [Int],
  counts: [Size],
) -> Bool {
  survey.is_tree(before)
    and survey.is_tree(after)
    and places.size == before.size
    and every at, place in places {
      if has_part(before, at, counts) {
        0 <= place < after.size
          and (every later in at + 1..places.size { places[later] != place })
          and after[place].area >= least_area
          and if before[at].parent is some(parent) { after[place].parent == places[parent] }
      }
    }
}

// Whether the region `at` is large enough to count, and has at least `counts[0]` children that each
// enclose the rest of `counts`.
pub spec fn encloses(regions: [Region], at: Int, counts: [Size]) -> Bool {
  decreases 2 * (regions.size - at)

  0 <= at < regions.size
    and regions[at].area >= least_area
    and (counts.is_empty() or children_enclosing(regions, at, counts[1..], at + 1) >= counts[0])
}

// Whether a region stands for one of those that are asked for, as do all that enclose it.
pub spec fn has_part(regions: [Region], at: Int, counts: [Size]) -> Bool {
  decreases max(at, 0)

  region = regions.get(at) else return false
  region.depth <= counts.size
    and encloses(regions, at, counts[region.depth..])
    and if region.parent is some(parent) { parent < at and has_part(regions, parent, counts) }
}

// How many of the regions from `from` on are children of `parent`, and enclose `counts`.
spec fn children_enclosing(regions: [Region], parent: Int, counts: [Size], from: Int) -> Int {
  decreases 2 * (regions.size - from) + 1
  claim result >= 0
  claim result == 0 or any child in from..regions.size {
    regions[child].parent == parent and encloses(regions, child, counts)
  }

  if not 0 <= from < regions.size { return 0 }
  Int(regions[from].parent == parent and encloses(regions, from, counts))
    + children_enclosing(regions, parent, counts, from + 1)
}
