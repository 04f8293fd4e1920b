// Rain clouds. One drifts with the wind until someone moves it, and then it stays where it's put.
import shading { Vec2, sin, smoothstep, vec2 }
import ./grid { columns, rows }
import ./seasons
import ./water { Water }

pub const radius: F32 = 7

// The wind's speed, in cells for each step.
const wind: F32 = 0.055

// `seed` gives each cloud its own shape and its own path.
pub data Cloud { at: Vec2, seed: F32, mooring: Vec2? = none }

pub fn Cloud.drift(edit self, time: Size) {
  if @mooring is not none { return }
  @at += vec2(1, 0.6 * sin(F32(time % 100_000) * 0.003 + @seed * 2)) * wind

  // It comes back from the west once it has faded away.
  if @at.x > columns + 2 * radius { @at.x = -2 * radius }
  @at.y = @at.y.clamp(radius, rows - radius)
}

// A cloud fades from 1.0 to 0.0 as it leaves the map.
pub fn Cloud.presence(self) -> F32 {
  smoothstep(2 * radius, radius / 2, max(-@at.x, @at.x - columns))
}

// Moves a moored cloud part of the way to its mooring.
pub fn Cloud.glide(edit self) {
  if @mooring is some(mooring) { @at = @at.mix(mooring, 0.3) }
}

pub fn Cloud.moor(edit self, place: Vec2) {
  @mooring = place.max(Vec2.zero()).min(vec2(columns, rows))
}

pub fn Cloud.rain(self, edit water: Water, time: Size) {
  heaviest = F32(seasons.downpour(time))
  for (cell, weight) in grid.patch(@at, radius) {
    water.rain_on(cell, (heaviest * weight).to_int_clamped(0, 1000))
  }
}
