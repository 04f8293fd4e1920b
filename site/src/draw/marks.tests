import ../rules/commissions { Commission }
import ../rules/play { run_until }
import ../rules/seasons

// Quill Loch is spilling into the sea, but not by the lowest way.
test "left alone, Spectacles has no arrow at a lowest gap that has dried out" {
  var world = Commission.spectacles.world()
  run_until(edit world, 1147)
  gap = grid.cell_at(56, 34)
  expect world.family.running_spills.any(spill => spill.gap == gap and spill.last_seen == 1147)
  expect world.water.depths[gap] == 0
  expect not arrows(world).any(arrow => arrow.at == grid.center_of(gap))
}

test "through a year on each map, arrows stand only in water, and mark each gap that's running" {
  set_time_limit(3m)
  var world = Commission.all[each(0..7)].world()
  for _ in 0..seasons.year_steps {
    world.step()
    marked = arrows(world).map(arrow => grid.cell_under(arrow.at))
    expect marked.all(cell => world.water.depths[cell] > 0)
    for spill in world.family.running_spills {
      if spill.last_seen == world.time and world.water.depths[spill.gap] > 0 {
        expect marked.has(spill.gap)
      }
    }
  }
}
