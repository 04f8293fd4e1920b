import ./grid { cell_at }

test "a cloud rains under itself, and harder in the wet season" {
  cloud = Cloud { at: vec2(30.5, 20.5), seed: 0 }
  var wet = Water(), dry = Water()
  cloud.rain(edit wet, seasons.season_steps / 2)
  cloud.rain(edit dry, seasons.season_steps * 3 / 2)
  expect wet.depths[cell_at(30, 20)] > dry.depths[cell_at(30, 20)] > 0
  expect wet.depths[cell_at(38, 20)] == 0
}

test "a free cloud crosses the map and comes round again" {
  var cloud = Cloud { at: vec2(100, 20), seed: 1 }
  for time in 0..1000 { cloud.drift(time) }
  expect 0 < cloud.at.x < 20
}

test "a moored cloud goes to its mooring and stays, but can't be taken off the map" {
  var cloud = Cloud { at: vec2(100, 20), seed: 1 }
  cloud.moor(vec2(-50, 30))
  for time in 0..1000 {
    cloud.glide()
    cloud.drift(time)
  }

  expect (cloud.at - vec2(0, 30)).length() < 0.01
}

test "a cloud is never seen to jump" {
  var cloud = Cloud { at: vec2(100, 20), seed: 1 }
  expect cloud.presence() == 1
  for time in 0..1000 {
    before = cloud
    cloud.drift(time)
    expect cloud.at.x > before.at.x or before.presence() + cloud.presence() < 0.01
  }
}
