// Makes land and water from a few ovals, which noise then roughens into something like a map.
import shading { Vec2, abs, direction, mix, noise, smoothstep, vec2 }
import ./grid { Cell, cell_count, columns, rows }
import ./land { Height, Land }
import ./water { Water }

// An oval in which the ground is brought to `height` meters. Later ones are laid over earlier ones.
// If it has a `level`, it begins with water up to there.
pub data Oval { center: Vec2, radii: Vec2, height: F32, level: F32? = none }

pub fn hill(x: F32, y: F32, across: F32, down: F32, height: F32) -> Oval {
  Oval { center: vec2(x, y), radii: vec2(across, down), height }
}

pub fn basin(x: F32, y: F32, across: F32, down: F32, floor: F32, level: F32) -> Oval {
  Oval { center: vec2(x, y), radii: vec2(across, down), height: floor, level }
}

// `seed` chooses the noise, and `barrow` is how many cubic meters of loose earth there are.
pub data Landscape { seed: F32, ovals: List<Oval>, barrow: Size = 300 }

const sea_floor: F32 = 1.6

pub fn Landscape.build(self) -> (Land, Water) {
  var heights = List<Height>(), water = Water()
  for cell in 0..cell_count {
    (ground, level) = @ground_and_level(grid.center_of(cell))
    height = grid.from_meters(ground).clamp(0, land.max_height)
    heights.push(height)
    water.rain_on(cell, max(grid.from_meters(level) - height, 0))
  }

  (Land(heights, @barrow * grid.meter), water)
}

fn Landscape.ground_and_level(self, place: Vec2) -> (F32, F32) {
  bent = place + vec2(@bumps(place / 12), @bumps(place / 12 + 40)) * 6
  var ground = sea_floor, level = grid.in_meters(grid.sea_level)
  for oval in @ovals {
    outside = oval.distance_to(bent)
    slope = min(oval.narrowest() * 0.6, 6.5)
    ground = mix(ground, oval.height, smoothstep(slope, -slope, outside))
    if outside < slope * 0.5 { level = oval.level else level }
  }

  // High ground has ridges, and everything sinks into the sea before the edge of the map.
  ridges = (0.35 - abs(@bumps(place / 11 + 120))) * smoothstep(6.5, 9, ground) * 1.7
  rugged = ground + @bumps(place / 7 + 80) * 0.75 + ridges
  to_edge = min(min(place.x, columns - place.x), min(place.y, rows - place.y))
  (mix(sea_floor, rugged, smoothstep(0.5, 6, to_edge)), level)
}

// Noise at three sizes, from about -1.0 to 1.0. Each is turned so that their grids don't line up.
fn Landscape.bumps(self, place: Vec2) -> F32 {
  var at = place + vec2(17.3, 5.7) * @seed, sum: F32 = 0, strength: F32 = 1.1
  for _ in 0..3 {
    at = at.rotate(direction(0.6))
    sum += (noise(at) - 0.5) * strength
    (at, strength) = (at * 2.1, strength * 0.52)
  }

  sum
}

fn Oval.narrowest(self) -> F32 { min(@radii.x, @radii.y) }

// Roughly how far a place is outside the oval, which is negative inside it.
fn Oval.distance_to(self, place: Vec2) -> F32 {
  (((place - @center) / @radii).length() - 1) * @narrowest()
}
