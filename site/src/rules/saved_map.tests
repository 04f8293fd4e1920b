import ./tools { Spade, Stroke }

test "a map that's read back has the same shores and goal, and the same weather ahead of it" {
  set_time_limit(2m)
  commission = Commission.all[each(0..7)]
  var world = commission.world()
  world.moor_cloud(0, vec2(54, 40))
  for spade in Spade.all {
    world.sculpt(Stroke { spade, from: vec2(30, 30), to: vec2(70, 45), radius: 5 })
    for _ in 0..20 {
      world.glide_clouds()
      world.step()
    }
  }

  var resumed = json.decode<SavedMap>(json.encode(SavedMap(commission, world))).world()
  expect resumed.family.survey == world.family.survey and resumed.goal == world.goal
  for _ in 0..50 {
    world.step()
    resumed.step()
  }

  expect resumed.land == world.land and resumed.water == world.water
}

test "a save that has lost a cell, or has too deep a one, isn't read" {
  text = json.encode(SavedMap(none, Commission.knoll.world()))
  expect json.try_decode<SavedMap>(text) is not none
  for (sound, damaged) in [
    (`"heights":[16000,`, `"heights":[`),
    (`"wet":[true,`, `"wet":[`),
    (`"depths":[24000,`, `"depths":[`),
    (`"depths":[24000,`, `"depths":[9000000000000,`),
  ] {
    expect json.try_decode<SavedMap>(text.replace(sound, damaged)) is none
  }
}
