import random
import shading { vec2 }
import ./commissions { Commission }
import ./grid { meter, sea_level }
import ./play { id_of, put_cloud, run_until }
import ./saved_map { SavedMap }
import ./tools { Spade, Sweep }
import ./world { World }

// A lake's low water, level and high water, to the nearest centimeter above the sea.
fn figures(world: World, name: Str) -> List<Int> {
  record = world.levels.of(id_of(world, name)) else panic("{name} has no record")
  [record.low_water(), record.level, record.high_water()].map(
    height => (height - sea_level + meter / 200).floor_div(meter / 100)
  )
}

test "a record begins as the map opens, and is kept though nobody looks at it" {
  set_time_limit(1m)
  var world = Commission.castaway.world()
  expect figures(world, "Quill Loch") == [205, 205, 205]
  run_until(edit world, 1800)
  expect figures(world, "Quill Loch") == [201, 201, 289]

  resumed = SavedMap(:castaway, world).world()
  lake = resumed.family.member(resumed.family.survey.labels[grid.cell_at(60, 41)])
  expect figures(resumed, lake.name()) == [201, 201, 201]
}

test "a season drops out of the record as the third one after it begins" {
  set_time_limit(1m)
  var world = Commission.castaway.world()
  put_cloud(edit world, 0, 60, 41)
  run_until(edit world, 900)
  put_cloud(edit world, 0, 2, 2)
  run_until(edit world, 3599)
  expect figures(world, "Quill Loch")[2] == 304
  world.step()
  expect figures(world, "Quill Loch")[2] == 269
}

// The slow and obvious way: every level that each name has had, with the time.
type Diary = Map<Size, List<(Int, Int)>>

fn compare(edit diary: Diary, world: World) {
  var surfaces = Map<Size, List<Int>>()
  for cell in 0..cell_count {
    if not world.family.survey.wet[cell] { continue }
    id = world.family.ids[world.family.survey.labels[cell]]
    surfaces.get_or_insert(id, []).push(world.land.heights[cell] + world.water.depths[cell])
  }

  expect world.levels.records.keys().sorted() == surfaces.keys().sorted()
  for id, heights in surfaces {
    level = heights.sum() / heights.size
    edit lines = diary.get_or_insert(id, [])
    lines.push((world.time, level))
    recent = lines.filter(line => line.0 / 900 + 2 >= world.time / 900).map(line => line.1)
    record = world.levels.of(id) else panic("a lake has no record")
    expect record.level == level
    expect record.low_water() == recent.min() and record.high_water() == recent.max()
  }
}

test "records agree with a diary of every level, through splits, mergers, spades and clouds" {
  set_time_limit(5m)
  var chance = random.new(each(1, 2)), world = Commission.knoll.world(), diary = Diary()
  compare(edit diary, world)
  while world.time < 3700 {
    if chance.below(60) == 0 {
      at = vec2(F32(chance.below(120)), F32(chance.below(80)))
      spade = Spade.all[chance.below(Spade.all.size)]
      world.sculpt(Sweep { spade, from: at, to: at + 9, radius: 5 })

      compare(edit diary, world)
      world.settle()
      compare(edit diary, world)
      put_cloud(edit world, chance.below(2), at.x, at.y)
    }

    world.step()
    compare(edit diary, world)
  }

  lakes = world.family.chronicle.events.filter(event => event.who.is_water())
  expect lakes.any(event => event.change is :split_from(_))
  expect lakes.any(event => event.change is :merged_into(_))
}
