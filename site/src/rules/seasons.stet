// The calendar. Time is counted in steps, and each year is a wet season and then a dry one.
import math { tau }
import shading { mix, sin, smoothstep }

pub const steps_per_second = 30
pub const season_steps = 30 * steps_per_second
pub const year_steps = 2 * season_steps

pub table Season | title: Str {
  wet            | "Wet season"
  dry            | "Dry season"
}

pub fn season_at(time: Size) -> Season {
  if time % year_steps < season_steps { :wet } else { :dry }
}

pub fn year_at(time: Size) -> Int { time / year_steps + 1 }

// How much of the year has gone, from 0.0 to 1.0.
pub fn part_of_year(time: Size) -> F32 { F32(time % year_steps) / F32(year_steps) }

// This is 1.0 through most of the wet season and 0.0 through most of the dry.
pub fn wetness(time: Size) -> F32 { smoothstep(-0.6, 0.6, sin(part_of_year(time) * tau)) }

// The depth of water that falls on every cell in a step. Over a year it's less than the sun takes,
// so a lake needs a cloud, or plenty of land that slopes toward it.
pub fn drizzle(time: Size) -> Size { seasonal(time, 0, 7) }

// The depth of water that the sun takes from every cell in a step.
pub fn evaporation(time: Size) -> Size { seasonal(time, 13, 1) }

// The depth of water that falls in a step under the middle of a cloud.
pub fn downpour(time: Size) -> Size { seasonal(time, 100, 170) }

fn seasonal(time: Size, when_dry: F32, when_wet: F32) -> Size {
  mix(when_dry, when_wet, wetness(time)).round().to_int_clamped(0, 1000)
}
