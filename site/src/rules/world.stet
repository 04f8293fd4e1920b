// The whole world, and what happens to it in one step.
import shading { Vec2, vec2 }
import ./arrangement { Arrangement }
import ./clouds { Cloud }
import ./family { Family }
import ./grid { cell_count }
import ./land { Land }
import ./landscape { Landscape }
import ./lineage { Lineage }
import ./seasons
import ./shores
import ./spills
import ./survey { Survey }
import ./tools { Stroke }
import ./trial { Trial }
import ./water { Water }

pub type World {
  pub readonly land: Land,
  pub readonly water: Water,
  pub readonly family: Family,
  pub readonly lineage: Lineage,
  pub readonly clouds: List<Cloud>,
  pub readonly time: Size = 0,
  pub readonly goal: Arrangement?,
  pub readonly trial: Trial = Trial(),
}

// A world is first seen once the rains are under way, and its puddles have had time to form.
const start_time = seasons.season_steps / 6

pub fn World.new(landscape: Landscape, cloud_count: Size, take goal: Arrangement? = none) -> World {
  (land, water) = landscape.build()
  first = Family(Survey(shores.wet_cells(land, water, List.filled(cell_count, false))))
  var world = World {
    land,
    water,
    lineage: Lineage(first, 0),
    family: first,
    clouds: [],
    goal: none,
  }

  for _ in 0..start_time { world.step() }

  // History begins now, with no record of those first puddles forming.
  family = Family(world.family.survey)
  clouds = List.filled_by(cloud_count, k => {
    Cloud { at: vec2(12 + F32(k) * 41, if k % 2 == 0 { 19 } else { 70 }), seed: F32(k) }
  })

  World { ..world, lineage: Lineage(family, start_time), family, clouds, goal }
}

pub fn World.step(edit self) {
  // Weather moves no earth.
  claim identical(@land, old @land)

  @time += 1
  for edit cloud in @clouds {
    cloud.drift(@time)
    cloud.rain(edit @water, @time)
  }

  drizzle = seasons.drizzle(@time)
  for cell in 0..cell_count { @water.rain_on(cell, drizzle) }
  @water.evaporate(@land, seasons.evaporation(@time))
  @settle()
  if @goal is some(goal) {
    @trial.count(seasons.season_at(@time), goal.is_met_by(@family.survey.regions))
  }
}

// Lets the water run for a moment, with no weather.
pub fn World.settle(edit self) {
  @water.run(@land)
  @water.drain(@land)
  @resurvey()
  @family.note_spills(spills.find(@land, @water, @family.survey), @time)
  @lineage.catch_up(@family, @time)
}

pub fn World.sculpt(edit self, stroke: Stroke) {
  // Water rides on the ground that's moved, so none is made or lost.
  claim identical(@water, old @water)
  claim @land.heights.sum() + @land.barrow == (old @land).heights.sum() + (old @land).barrow

  stroke.apply(edit @land)
  @trial.start_over()
  @resurvey()
  @lineage.catch_up(@family, @time)
}

// The position in `clouds` of the one that's nearest to a place.
pub fn World.nearest_cloud(self, place: Vec2) -> Size? {
  nearest = try @clouds.min_by(cloud => (cloud.at - place).length())
  @clouds.find(nearest)
}

pub fn World.moor_cloud(edit self, cloud: Size, place: Vec2) { @clouds[cloud].moor(place) }

pub fn World.free_clouds(edit self) {
  for edit cloud in @clouds { cloud.mooring = none }
}

// Clouds follow the hand even while time is stopped, so this isn't part of a step.
pub fn World.glide_clouds(edit self) {
  for edit cloud in @clouds { cloud.glide() }
}

fn World.resurvey(edit self) {
  wet = shores.wet_cells(@land, @water, @family.survey.wet)
  if wet != @family.survey.wet { @family.follow(Survey(wet), @time) }
}
