// Restore on the commissions' own maps, with time stopped.
import shading { Vec2 }
import ./commissions { Commission }
import ./grid { cell_at, meter, sea_level }
import ./tools { Spade, Sweep }
import ./world { World }

fn middle(column: Int, row: Int) -> Vec2 { grid.center_of(cell_at(column, row)) }

// Holds a spade still while time is stopped, so the water settles but there's no weather.
fn hold_paused(edit world: World, spade: Spade, at: Vec2, radius: F32, ticks: Int) {
  for _ in 0..ticks {
    world.sculpt(Sweep { spade, from: at, to: at, radius })
    world.settle()
  }
}

fn height(world: World, column: Int, row: Int) -> Int { world.land.heights[cell_at(column, row)] }

// Whether a cell is this far above sea level, give or take a centimeter.
fn is_at(world: World, column: Int, row: Int, centimeters: Int) -> Bool {
  (height(world, column, row) - sea_level - centimeters * meter / 100).abs() <= meter / 100
}

test "a pit rises as fast as it was dug, and stops at its first heights" {
  set_time_limit(2m)
  fresh = Commission.castaway.world()
  var world = copy fresh
  expect is_at(world, 28, 24, 553) and is_at(world, 30, 24, 569)
  hold_paused(edit world, :dig, middle(28, 24), 4, 10)
  expect is_at(world, 28, 24, 413) and is_at(world, 30, 24, 499)
  hold_paused(edit world, :restore, middle(28, 24), 4, 4)
  expect is_at(world, 28, 24, 469) and is_at(world, 30, 24, 527)
  for ticks in [6, 30] {
    hold_paused(edit world, :restore, middle(28, 24), 4, ticks)
    expect world.land == fresh.land
  }
}

test "a heaped island sinks, and its pit stays until that's restored too" {
  set_time_limit(2m)
  fresh = Commission.castaway.world()
  var world = copy fresh
  expect is_at(world, 60, 41, -83)
  hold_paused(edit world, :dig, middle(28, 24), 6, 30)
  hold_paused(edit world, :heap, middle(60, 41), 4, 40)
  expect is_at(world, 60, 41, 477) and world.family.survey.region_at(cell_at(60, 41)).depth == 3

  hold_paused(edit world, :restore, middle(60, 41), 6, 60)
  expect is_at(world, 60, 41, -83) and is_at(world, 28, 24, 133)
  expect world.family.survey.region_at(cell_at(60, 41)).depth == 2
  expect world.family.survey.regions.all(region => region.depth < 3)

  hold_paused(edit world, :restore, middle(28, 24), 9, 60)
  expect world.land == fresh.land
}

test "one stroke fills a furrow and sinks its bank" {
  set_time_limit(2m)
  fresh = Commission.knoll.world()
  var world = copy fresh
  for column in 98..102 {
    (from, to) = (middle(column, 40), middle(column + 1, 40))
    world.sculpt(Sweep { spade: :push, from, to, radius: 3 })
    world.settle()
  }

  expect height(world, 99, 40) < height(fresh, 99, 40)
  expect height(world, 103, 40) > height(fresh, 103, 40)
  hold_paused(edit world, :restore, middle(100, 40), 9, 60)
  expect world.land == fresh.land
}

test "a small brush restores only the part of a pit that's under it" {
  set_time_limit(2m)
  var world = Commission.knoll.world()
  hold_paused(edit world, :dig, middle(100, 40), 4, 10)
  expect is_at(world, 100, 40, 203) and is_at(world, 101, 40, 197) and is_at(world, 102, 40, 207)
  hold_paused(edit world, :restore, middle(100, 40), 2, 60)
  expect is_at(world, 100, 40, 343) and is_at(world, 101, 40, 315) and is_at(world, 102, 40, 207)
}
