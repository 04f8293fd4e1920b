import ./grid { cell_at, meter }
import ./landscape { basin, hill }
import ./play { hold, put_cloud, run_until }

// An island with a wide, shallow lake in the middle.
fn pond(cloud_count: Size) -> World {
  ovals = [hill(60, 40, 36, 28, 9), basin(60, 40, 20, 14, 6, 7.2)]
  World(Landscape { seed: 1, ovals }, cloud_count)
}

const middle = cell_at(60, 40)

test "a landscape begins with its sea, its islands and its lakes" {
  world = pond(0)
  large = world.family.survey.regions.filter(region => region.area > 50)
  expect large.map(region => region.depth) == [0, 1, 2]
  expect meter * 72 / 10 < world.water.surface(world.land, middle) < meter * 74 / 10
  expect world.water.surface(world.land, 0) == grid.sea_level
}

test "a lake rises in the wet season and falls in the dry, while the sea stays put" {
  var world = pond(0)
  start = world.water.depths[middle]
  run_until(edit world, seasons.season_steps)
  flooded = world.water.depths[middle]
  expect flooded > start + meter / 5

  run_until(edit world, seasons.year_steps)
  expect world.water.depths[middle] < flooded - meter / 2
  expect (world.water.surface(world.land, cell_at(8, 40)) - grid.sea_level).abs() < meter / 50
  expect world.water.evaporated > 0 and world.water.drained > 0
}

test "earth that's heaped in a lake becomes an island" {
  var world = pond(0)
  hold(edit world, :heap, 60.5, 40.5, 4, 30)
  expect world.family.survey.region_at(middle).depth == 3
}

test "the nearest cloud is the one that's sent, and it fills the lake" {
  var world = pond(2), unwatered = pond(0)
  expect world.nearest_cloud(vec2(60, 79)) == 1 and unwatered.nearest_cloud(vec2(60, 79)) is none
  put_cloud(edit world, 1, 60.5, 40.5)
  run_until(edit world, 600)
  run_until(edit unwatered, 600)
  expect world.water.depths[middle] > unwatered.water.depths[middle] + meter / 5
}

// The pond's rim has a notch in the east, and a slightly higher one in the west.
fn notched_pond() -> World {
  ovals = [
    hill(60, 40, 30, 24, 10),
    hill(36, 40, 16, 4, 8.6),
    hill(84, 40, 16, 4, 7.4),
    basin(60, 40, 14, 11, 5.5, 7),
  ]
  World(Landscape { seed: 1, ovals }, 1)
}

test "a lake under a cloud spills at its lowest gap, stays a lake, and stops when the cloud goes" {
  var world = notched_pond()
  lake = world.family.member(world.family.survey.labels[middle])
  put_cloud(edit world, 0, 60.5, 40.5)
  run_until(edit world, seasons.season_steps)

  // The stream forks on its way down, so there can be more than one spill.
  running = world.family.running_spills.filter(spill => spill.from == lake)
  expect running.all(spill => grid.column_of(spill.gap) > 70)
  expect running.any(spill => spill.into.id == 0)
  expect world.family.chronicle.events.count(
    event => event.sentence() == "{lake.name()} spilled into The Sea"
  ) == 1
  expect world.family.survey.region_at(middle).depth == 2

  put_cloud(edit world, 0, 0, 0)
  run_until(edit world, seasons.season_steps + 600)
  expect world.family.running_spills.is_empty()
}

test "the trial runs while the goal stands, and a spade starts it over" {
  var world = pond(0)
  world.goal = Arrangement { counts: [1, 1] }
  run_until(edit world, start_time + 10)
  expect world.trial.wet_steps == 10

  world.sculpt(Sweep { spade: :dig, from: vec2(5, 5), to: vec2(5, 5), radius: 2 })
  expect world.trial.wet_steps == 0

  world.goal = Arrangement { counts: [1, 1, 1] }
  world.step()
  expect world.trial.wet_steps == 0
}

test "moving a cloud doesn't start the trial over" {
  var world = pond(1)
  world.goal = Arrangement { counts: [1, 1] }
  run_until(edit world, start_time + 10)
  world.moor_cloud(0, vec2(5, 5))
  world.glide_clouds()
  world.step()
  world.free_clouds()
  expect world.trial.wet_steps == 11
}

type Deed = sculpt(spade: tools.Spade, from: (u8, u8), to: (u8, u8), steps: u8) | moor(u8, u8)

fn place(at: (u8, u8)) -> Vec2 { vec2(F32(at.0) / 2, F32(at.1) / 3) }

// An untidy player: a few long, heavy strokes anywhere, on and off the map.
test "whatever is done to a world, its lineage has just those on the map, and each tie" (
  deeds: [Deed; 4],
) {
  set_time_limit(2m)
  var world = pond(1)
  for deed in deeds {
    match deed {
      :moor(x, y) => world.moor_cloud(0, place((x, y)))
      :sculpt(spade, from, to, steps) => for _ in 0..Int(steps) % 12 + 1 {
        world.sculpt(Sweep { spade, from: place(from), to: place(to), radius: F32(2 + steps % 8) })
        world.glide_clouds()
        world.step()
      }
    }

    expect world.lineage.living.keys().sorted() == world.family.ids.sorted()
    shared = world.family.chronicle.events.filter(event => event.change.other() is not none)
    tied = world.lineage.ties.map(tie => tie.event)
    expect tied.size >= shared.size and tied[tied.size - shared.size..] == shared
    expect world.water.depths.sum() + world.water.evaporated + world.water.drained
      == world.water.rained
  }
}
