import ./commissions { Commission }

// A tree from each region's parent, with the sea left out. All are large, but for those listed.
fn tree(parents: [Size], small: [Int] = []) -> List<Region> {
  var regions: List<Region> = [Region { parent: none, depth: 0, first: 0, area: 99 }]
  for parent in parents {
    area = if small.has(regions.size) { least_area - 1 } else { least_area }
    regions.push(Region { parent, depth: regions[parent].depth + 1, first: 0, area })
  }

  regions
}

fn spectacles() -> Arrangement { Arrangement { counts: [1, 2, 1] } }

test "each lake needs an island of its own" {
  expect spectacles().is_met_by(tree([0, 1, 1, 2, 3]))
  expect not spectacles().is_met_by(tree([0, 1, 1, 2, 2]))
  expect spectacles().depths_met(tree([0, 1, 1, 2, 2])) == 2
}

test "the lakes have to be on the same island" {
  expect not spectacles().is_met_by(tree([0, 0, 1, 2, 3, 4]))
  expect spectacles().depths_met(tree([0, 0, 1, 2, 3, 4])) == 1
}

test "a speck doesn't count, and nothing extra does any harm" {
  expect not spectacles().is_met_by(tree([0, 1, 1, 2, 3], small: [5]))
  expect spectacles().is_met_by(tree([0, 1, 1, 2, 3, 0, 1, 4], small: [7, 8]))
}

expect spectacles().depths_met(tree([])) == 0

// The slow and obvious way, from the sea inward.
fn holds(regions: [Region], at: Int, counts: [Size]) -> Bool {
  wanted = counts.first() else return true
  children = List.filled_by(regions.size, k => k).filter(k => regions[k].parent == at)
  children.count(k => regions[k].area >= least_area and holds(regions, k, counts[1..])) >= wanted
}

test "it agrees with a search from the sea inward" (picks: [u8], small: [u8], wanted: [Bool]) {
  regions = tree(
    List.filled_by(picks.size, k => Int(picks[k]) % (k + 1)),
    small: small.map(k => Int(k) + 1),
  )
  counts: List<Size> = wanted[..min(wanted.size, 4)].map(is_pair => if is_pair { 2 } else { 1 })
  expect Arrangement { counts }.is_met_by(regions) == holds(regions, 0, counts)
}

// Adds what `counts` asks for inside the region `at`.
fn graft(edit parents: List<Size>, at: Size, counts: [Size]) {
  wanted = counts.first() else return
  for _ in 0..wanted {
    parents.push(at)
    graft(edit parents, parents.size, counts[1..])
  }
}

// A card that doesn't name the sea is satisfied in any water.
test "a commission is met just where its card allows" (
  commission: Commission,
  picks: [u8],
  pick: u8,
) {
  brief = commission.brief()
  var parents = List.filled_by(picks.size, k => Size(Int(picks[k]) % (k + 1)))
  graft(edit parents, Int(pick) % (parents.size + 1), brief.counts)
  regions = tree(parents)
  waters = List.filled_by(regions.size, at => at).filter(at => regions[at].depth % 2 == 0)
  allowed = if brief.request.contains("in the sea") { waters[..1] } else { waters[..] }
  expect commission.goal().is_met_by(regions) == allowed.any(at => holds(regions, at, brief.counts))
}
