import ./maps
import ./play { hold, without_first_heights }
import ./tools { Spade, Sweep }

test "a map that's read back has the same shores and goal, and the same weather ahead of it" {
  set_time_limit(2m)
  commission = Commission.all[each(0..7)]
  var world = commission.world()
  world.moor_cloud(0, vec2(54, 40))
  for spade in Spade.all {
    world.sculpt(Sweep { spade, from: vec2(30, 30), to: vec2(70, 45), radius: 5 })
    for _ in 0..20 {
      world.glide_clouds()
      world.step()
    }
  }

  var resumed = json.decode<SavedMap>(json.encode(SavedMap(commission, world))).world()
  expect resumed.family.survey == world.family.survey and resumed.goal == world.goal
  for _ in 0..50 {
    world.step()
    resumed.step()
  }

  expect resumed.land == world.land and resumed.water == world.water
}

test "a save that has lost a cell, or has too deep a one, isn't read" {
  text = json.encode(SavedMap(none, Commission.knoll.world()))
  expect json.try_decode<SavedMap>(text) is not none
  for (sound, damaged) in [
    (`"heights":[16000,`, `"heights":[`),
    (`"first_heights":[16000,`, `"first_heights":[`),
    (`"first_heights":[16000,`, `"first_heights":[-1,`),
    (`"wet":[true,`, `"wet":[`),
    (`"depths":[24000,`, `"depths":[`),
    (`"depths":[24000,`, `"depths":[9000000000000,`),
  ] {
    expect json.try_decode<SavedMap>(text.replace(sound, damaged)) is none
  }
}

fn read_back(text: Str) -> World { json.decode<SavedMap>(text).world() }

fn dug(take world: World) -> World {
  hold(edit world, :dig, 28, 24, 4, 10)
  world
}

test "open water that's read back has the first heights that it began with" {
  set_time_limit(2m)
  fresh = World(maps.archipelago(7), 3)
  resumed = read_back(json.encode(SavedMap(none, dug(fresh))))
  expect resumed.land.first_heights == fresh.land.heights
  expect resumed.land.heights != fresh.land.heights
}

test "a commission that was saved with no first heights has those that it begins with" {
  set_time_limit(2m)
  commission = Commission.all[each(0..7)]
  fresh = commission.world()
  world = dug(fresh)
  resumed = read_back(without_first_heights(json.encode(SavedMap(commission, world))))
  expect resumed.land.first_heights == fresh.land.heights
  expect resumed.land == world.land and resumed.water == world.water
}

test "open water that was saved with no first heights has its saved ground, from then on" {
  set_time_limit(2m)
  world = dug(World(maps.archipelago(7), 3))
  resumed = read_back(without_first_heights(json.encode(SavedMap(none, world))))
  expect resumed.land.first_heights == resumed.land.heights == world.land.heights

  later = read_back(json.encode(SavedMap(none, dug(resumed))))
  expect later.land.first_heights == world.land.heights and later.land.heights != world.land.heights
}
