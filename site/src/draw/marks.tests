import ../rules/commissions { Commission }

// Quill Loch is spilling into the sea, but not by the lowest way.
test "left alone, Spectacles has no arrow at a lowest gap that has dried out" {
  var world = Commission.spectacles.world()
  while world.time < 1147 { world.step() }
  gap = grid.cell_at(56, 34)
  expect world.family.overflows.any(overflow => overflow.gap == gap and overflow.last_seen == 1147)
  expect world.water.depths[gap] == 0
  expect not arrows(world).any(arrow => arrow.at == grid.center_of(gap))
}
