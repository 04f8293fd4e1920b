// The whole world, and what happens to it in one step.
import shading { vec2 }
import ./clouds { Cloud }
import ./grid { cell_count }
import ./land { Land }
import ./landscape { Landscape }
import ./seasons
import ./shores
import ./survey { Survey }
import ./water { Water }

pub type World {
  pub readonly land: Land,
  pub readonly water: Water,
  pub readonly survey: Survey,
  pub readonly clouds: List<Cloud>,
  pub readonly time: Size,
}

// A world begins once the first wet season is under way.
const start_time = seasons.season_steps / 6

pub fn World.new(landscape: Landscape, cloud_count: Size) -> World {
  (land, water) = landscape.build()
  survey = Survey(shores.wet_cells(land, water, List.filled(cell_count, false)))
  clouds = List.filled_by(cloud_count, k => {
    Cloud { at: vec2(12 + F32(k) * 41, if k % 2 == 0 { 11 } else { 68 }), seed: F32(k) }
  })

  World { land, water, survey, clouds, time: start_time }
}

pub fn World.step(edit self) {
  // Weather moves no earth.
  claim identical(@land, old @land)

  @time += 1
  for edit cloud in @clouds {
    cloud.drift(@time)
    cloud.rain(edit @water, @time)
  }

  drizzle = seasons.drizzle(@time)
  for cell in 0..cell_count { @water.rain_on(cell, drizzle) }
  @water.evaporate(@land, seasons.evaporation(@time))
  @water.run(@land)
  @water.drain(@land)
  @resurvey()
}

fn World.resurvey(edit self) {
  wet = shores.wet_cells(@land, @water, @survey.wet)
  if wet != @survey.wet { @survey = Survey(wet) }
}
