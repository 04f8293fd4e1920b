// The shader that paints land and water, in the manner of a hand-colored relief map.
import graphics { Fragment }
import shading {
  Rgb, Vec2, abs, exp, floor, fract, noise, random, rgb, saturate, sin, smoothstep, srgb, step,
  vec2,
}
import ../rules/grid { columns, rows }
import ./chart { Chart, Spot }

// `time` is in seconds, `wetness` goes from 0.0 in the dry season to 1.0 in the wet, and `pixel`
// is the size of one in cells.
pub data Mood { time: F32, wetness: F32, pixel: F32 }

const sand = srgb(0xf3e3b5)
const straw = srgb(0xd9b877)
const foam = srgb(0xf4fbff)
const shallows = srgb(0xa8f5e6)
pub const ink = srgb(0x14283c)
const shade = rgb(0.42, 0.5, 0.72)

pub fn color_at(pixel: Fragment, chart: Chart, mood: Mood) -> Rgb {
  // A slight wobble hides the grid. It's too gentle to tear or join anything.
  flat = pixel.position_2d()
  place = flat + (vec2(noise(flat * 0.9), noise(flat * 0.9 + 31)) - 0.5) * 0.42
  spot = chart.spot(place)

  // This is how far the place is from the shore in pixels, and is positive on the water.
  offshore = spot.shore / max(pixel.derivative(_ => spot.shore).length(), 0.0001)
  color = land(spot, place, mood).mix(water(spot, place, offshore, mood), saturate(offshore + 0.5))
  inked = color
    .mix(ink, 0.55 * smoothstep(1.3, 0.2, abs(offshore + 0.6)))
    .mix(shallows, border(flat, mood) * 0.14)

  // What's selected is paler, with a bright rim. Stripes would look like a gauge's hatching.
  pale = spot.land_tint.mix(spot.water_tint, saturate(offshore + 0.5)).mix(foam, 0.4)
  rim = smoothstep(4.5, 2.5, abs(offshore)) * smoothstep(1, 2, abs(offshore))
  inked.mix(inked.mix(pale, 0.45).mix(foam, rim * 0.8), smoothstep(0.3, 0.7, spot.selection))
}

// A dashed line shows how far the tools reach.
fn border(place: Vec2, mood: Mood) -> F32 {
  middle = vec2(columns, rows) / 2
  outside = (place - middle).abs() - (middle - 1)
  smoothstep(1, 0.3, abs(max(outside.x, outside.y)) / mood.pixel)
    * step(0.5, fract((place.x + place.y) / 2))
}

fn land(spot: Spot, place: Vec2, mood: Mood) -> Rgb {
  // Grass turns to straw in the dry season, and the banks of a lake stay fresh the longest.
  meadow = noise(place * 0.22) * 0.6 + noise(place * 1.7) * 0.4
  parched = (1 - mood.wetness) * smoothstep(-0.3, -1.4, spot.shore) * (0.2 + meadow * 0.55)
  var color = spot.land_tint.mix(straw, parched) * (0.68 + meadow * 0.2 + spot.ground * 0.035)
  color = color.mix(sand, 0.85 * smoothstep(-0.5, -0.2, spot.shore + (meadow - 0.5) * 0.3))
  color *= 1 - 0.16 * contour(spot.ground, spot.slope, mood)

  sunward = saturate(0.62 + (spot.slope.x + spot.slope.y) * 0.5 - spot.shadow * 0.3)
  color *= shade.mix(rgb(1.35, 1.28, 1.12), sunward)
  color.mix(running_water(spot, place, mood), 0.8 * smoothstep(0.003, 0.028, spot.stream))
}

// A thin line at each half meter of height.
fn contour(height: F32, slope: Vec2, mood: Mood) -> F32 {
  pixels_away = abs(fract(height * 2) - 0.5) / (2 * max(slope.length(), 0.02) * mood.pixel)
  smoothstep(1, 0.2, pixels_away) * smoothstep(0.3, 0.12, slope.length() * mood.pixel * 2)
}

// Bands of white water travel down the contours.
fn running_water(spot: Spot, place: Vec2, mood: Mood) -> Rgb {
  rush = sin((spot.ground + spot.depth) * 9 + mood.time * 7 + noise(place * 1.6) * 9)
  srgb(0x6cc8e0).mix(foam, smoothstep(0.2, 1, rush) * smoothstep(0.03, 0.4, spot.slope.length()))
}

fn water(spot: Spot, place: Vec2, offshore: F32, mood: Mood) -> Rgb {
  // The two layers of noise are turned, so that neither shows its grid.
  drift = vec2(0.31, 0.17) * mood.time
  swell = noise(place.rotate(vec2(0.8, 0.6)) * 0.5 + drift)
  chop = noise(place.rotate(vec2(0.28, -0.96)) * 0.7 - drift)
  shallowness = exp(-spot.depth * 0.95)
  deep = spot.water_tint * spot.water_tint.mix(rgb(0.4, 0.6, 0.8), 0.55)
    * (0.6 + noise(place * 0.06 + drift * 0.1) * 0.24)
  var color = deep.mix(spot.water_tint.mix(shallows, 0.25), shallowness)

  // Sunlight makes a bright net on the shallows.
  color += foam * (saturate(1 - abs(swell - chop) * 5).powi(4) * shallowness * shallowness * 0.2)
  color = color.mix(shallows, wavelet(place, mood) * smoothstep(0.5, 1.4, spot.depth) * 0.3)

  // Waves roll in along the lines of depth, and break at the shore.
  wave = smoothstep(0.8, 1, sin(spot.depth * 7 + mood.time * 1.3 + swell * 2.2))
  surf =
    wave * smoothstep(1.5, 0.2, spot.depth) * 0.22 + smoothstep(2 + chop * 3, 0.8, offshore) * 0.6
  color.mix(foam, surf) * rgb(1, 1, 1).mix(shade, spot.shadow * 0.6)
}

// The little curls with which a mapmaker fills open water. Each square of a lattice has one, which
// comes and goes in its own time.
fn wavelet(place: Vec2, mood: Mood) -> F32 {
  square = (place / vec2(6, 4)).map(floor)
  seed = square.x.to_int_clamped(-999, 999) * 2003 + square.y.to_int_clamped(-999, 999) * 2
  life = fract(mood.time * 0.14 + random(seed))
  middle = (square + vec2(0.25 + life * 0.2 + random(seed + 1) * 0.3, 0.2 + random(-seed) * 0.6))
    * vec2(6, 4)
  offset = place - middle
  pixels_away = abs(offset.y - abs(sin(offset.x * 2.6)) * 0.28) / mood.pixel
  smoothstep(1.2, 0.2, pixels_away) * smoothstep(1.3, 0.7, abs(offset.x))
    * saturate(sin(life * 6.28) * 1.5)
}
