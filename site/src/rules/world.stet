// The whole world, and what happens to it in one step.
import shading { Vec2, vec2 }
import ./clouds { Cloud }
import ./family { Family }
import ./grid { cell_count }
import ./land { Land }
import ./landscape { Landscape }
import ./seasons
import ./shores
import ./spills
import ./survey { Survey }
import ./tools { Stroke }
import ./water { Water }

pub type World {
  pub readonly land: Land,
  pub readonly water: Water,
  pub readonly family: Family,
  pub readonly clouds: List<Cloud>,
  pub readonly time: Size,
}

// A world begins once the first wet season is under way.
const start_time = seasons.season_steps / 6

pub fn World.new(landscape: Landscape, cloud_count: Size) -> World {
  (land, water) = landscape.build()
  survey = Survey(shores.wet_cells(land, water, List.filled(cell_count, false)))
  clouds = List.filled_by(cloud_count, k => {
    Cloud { at: vec2(12 + F32(k) * 41, if k % 2 == 0 { 19 } else { 70 }), seed: F32(k) }
  })

  World { land, water, family: Family(survey), clouds, time: start_time }
}

pub fn World.step(edit self) {
  // Weather moves no earth.
  claim identical(@land, old @land)

  @time += 1
  for edit cloud in @clouds {
    cloud.drift(@time)
    cloud.rain(edit @water, @time)
  }

  drizzle = seasons.drizzle(@time)
  for cell in 0..cell_count { @water.rain_on(cell, drizzle) }
  @water.evaporate(@land, seasons.evaporation(@time))
  @water.run(@land)
  @water.drain(@land)
  @resurvey()
  @family.note_spills(spills.find(@land, @water, @family.survey), @time)
}

pub fn World.sculpt(edit self, stroke: Stroke) {
  // Water rides on the ground that's moved, so none is made or lost.
  claim identical(@water, old @water)
  claim @land.heights.sum() + @land.barrow == (old @land).heights.sum() + (old @land).barrow

  stroke.apply(edit @land)
  @resurvey()
}

// The position in `clouds` of the one that's nearest to a place.
pub fn World.nearest_cloud(self, place: Vec2) -> Size? {
  nearest = try @clouds.min_by(cloud => (cloud.at - place).length())
  @clouds.find(nearest)
}

pub fn World.moor_cloud(edit self, cloud: Size, place: Vec2) { @clouds[cloud].moor(place) }

pub fn World.free_clouds(edit self) {
  for edit cloud in @clouds { cloud.mooring = none }
}

// Clouds follow the hand even while time is stopped, so this isn't part of a step.
pub fn World.glide_clouds(edit self) {
  for edit cloud in @clouds { cloud.glide() }
}

fn World.resurvey(edit self) {
  wet = shores.wet_cells(@land, @water, @family.survey.wet)
  if wet != @family.survey.wet { @family.follow(Survey(wet), @time) }
}
