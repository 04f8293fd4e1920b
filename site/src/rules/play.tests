// Ways to play a map, for tests.
import shading { Vec2, vec2 }
import ./commissions { Commission }
import ./tools { Spade, Sweep }
import ./world { World }

pub fn run_until(edit world: World, time: Size) {
  while world.time < time { world.step() }
}

// Drags a spade through these places as a person would, one to a step, while time runs.
pub fn drag(edit world: World, spade: Spade, radius: F32, path: [Vec2]) {
  for k in 1..path.size {
    world.sculpt(Sweep { spade, from: path[k - 1], to: path[k], radius })
    world.step()
  }
}

// Holds a spade still while time runs.
pub fn hold(edit world: World, spade: Spade, x: F32, y: F32, radius: F32, steps: Int) {
  drag(edit world, spade, radius, List.filled(steps + 1, vec2(x, y)))
}

// Moors a cloud at a place, and lets it glide for a second, which brings it within 4 mm. It never
// quite arrives, so the fingerprints in commissions.tests depend on this number of glides.
pub fn put_cloud(edit world: World, cloud: Size, x: F32, y: F32) {
  world.moor_cloud(cloud, vec2(x, y))
  for _ in 0..30 { world.glide_clouds() }
}

// A save's text as it was written before there were first heights.
pub fn without_first_heights(text: Str) -> Text {
  (before, some(rest)) = text.cut_text(`"first_heights":[`) else panic("the save has none")
  (_, some(after)) = rest.cut_text("],") else panic("they have no end")
  before + after
}

// The id of whoever on the map has this name.
pub fn id_of(world: World, name: Str) -> Size {
  members = List.filled_by(world.family.ids.size, region => world.family.member(region))
  members.first_where(member => member.name() == name)?.id else panic("{name} isn't on the map")
}

// Castaway, with an island that's heaped for this many steps late in the first dry season.
pub fn castaway_with_island(steps: Int) -> World {
  var world = Commission.castaway.world()
  run_until(edit world, 1650)
  hold(edit world, :dig, 28, 24, 6, 25)
  hold(edit world, :heap, 60, 41, 5, steps)
  run_until(edit world, world.time + 10)
  world
}
