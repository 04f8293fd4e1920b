// An arrangement of lakes and islands that can be asked for, and whether a map has it.
import ./survey { Region }

// A region has to cover this many cells to count, so that a puddle won't pass for a lake.
pub const least_area = 6

// How many are wanted at each depth, inside each one of the depth before. So [1, 2, 1] is an island
// that has two lakes, each with an island. Anything else on the map is neither here nor there.
pub data Arrangement { counts: List<Size> }

// Whether the regions of a survey have this arrangement somewhere among them.
pub fn Arrangement.is_met_by(self, regions: [Region]) -> Bool {
  @is_met_down_to(@counts.size, regions)
}

// How many of its depths are there, counting from the outside.
pub fn Arrangement.depths_met(self, regions: [Region]) -> Int {
  var depth = 0
  while depth < @counts.size and @is_met_down_to(depth + 1, regions) { depth += 1 }
  depth
}

// A child always comes after its parent, so going backward settles each region's children first.
fn Arrangement.is_met_down_to(self, deepest: Int, regions: [Region]) -> Bool {
  var good_children = List.filled(regions.size, 0)
  for at, region in reverse regions {
    wanted = if region.depth < deepest { @counts[region.depth] } else { 0 }
    is_good = region.area >= least_area and good_children[at] >= wanted
    parent = region.parent else return is_good
    if is_good { good_children[parent] += 1 }
  }

  false
}
