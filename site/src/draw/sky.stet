// Clouds and rain. A cloud is drawn a little north of where it rains, as if seen from an angle, so
// that it doesn't hide what it's filling.
import gpu
import graphics { RenderPass }
import math { tau }
import shading {
  Quad, Rgba, Vec2, abs, direction, exp, fract, ln, mix, noise, random, saturate, sin, smoothstep,
  sqrt, srgb, vec2, white,
}
import ../rules/clouds { Cloud }
import ../rules/grid { columns, rows }
import ./surface { Mood }

const altitude: F32 = 9

// A press that misses a cloud by less than this still takes it.
const slack: F32 = 0.5

const drops_per_cloud = 110
const drizzle_drops = 420

const rain_color = srgb(0xdff3ff)

data Puff { at: Vec2, seed: F32, is_moored: Bool, presence: F32 }

fn Puff.new(cloud: Cloud) -> Puff {
  Puff {
    at: cloud.at,
    seed: cloud.seed,
    is_moored: cloud.mooring is not none,
    presence: cloud.presence(),
  }
}

// One raindrop after another falls somewhere within `spread` of `center`.
data Drop { center: Vec2, spread: F32, seed: Int, fall: F32, strength: F32 }

// Clouds are drawn with this `opacity`, so that they can get out of the way of a spade.
pub fn draw(edit pass: RenderPass, overhead: [Cloud], opacity: F32, mood: Mood) {
  puffs = gpu.Buffer.of(overhead.map(cloud => Puff(cloud)))
  pass.draw_quads(
    puffs,
    :alpha,
    puff => Quad.square(puff.at, clouds.radius * 1.3),
    (pixel, puff) => puff.shadow(pixel.position_2d() - puff.at, mood),
  )
  pass.draw_quads(
    gpu.Buffer.of(drops(overhead, mood)),
    :alpha,
    drop => Quad.square(drop.position(mood), 1),
    (pixel, drop) => drop.color(pixel.uv * 2 - 1, mood),
  )
  pass.draw_quads(
    puffs,
    :alpha,
    puff => Quad.rectangle(puff.center(mood.time), vec2(20, 14), 0),
    (pixel, puff) => puff.color(pixel.position_2d() - puff.center(mood.time), opacity, mood),
  )
}

// ## Which cloud is pressed

type Contact = on | beside | clear

// How a press lies to one cloud. `distance` is from its middle, in the units of `grid.meter`.
data Aim { contact: Contact, distance: Int }

// The position in `overhead` of the cloud that's drawn at a place, in the picture that has this
// `time` and `wetness`.
pub fn cloud_at(overhead: [Cloud], place: Vec2, time: F32, wetness: F32) -> Size? {
  best_of(overhead.map(cloud => Puff(cloud).aim(place, time, wetness)))
}

fn Puff.aim(self, place: Vec2, time: F32, wetness: F32) -> Aim {
  offset = place - @center(time)
  inside = @thickness(offset / plumpness(wetness), time)
  contact: Contact = if @presence < 0.05 or inside < -slack {
    :clear
  } else if inside < 0 {
    :beside
  } else {
    :on
  }

  Aim { contact, distance: grid.from_meters(offset.length()) }
}

fn best_of(aims: [Aim]) -> Size? {
  claim (result is none) == aims.all(aim => aim.contact == :clear)
  claim if result is some(taken) { taken < aims.size and aims[taken].contact != :clear }

  // A press on a cloud takes no cloud that it isn't on, and none whose middle is farther.
  claim every aim in aims {
    if aim.contact == :on and result is some(taken) {
      aims[taken].contact == :on and aims[taken].distance <= aim.distance
    }
  }

  touched = List.filled_by(aims.size, k => Size(k)).filter(k => aims[k].contact != :clear)
  touched.min_by(k => (aims[k].contact == :beside, aims[k].distance))
}

// ## Clouds

fn Puff.center(self, time: F32) -> Vec2 {
  @at + vec2(0, sin(time * 0.8 + @seed * 2) * 0.25 - altitude)
}

fn plumpness(wetness: F32) -> F32 { mix(0.8, 1.08, wetness) }

// A moored cloud has a dashed ring round the ground that it waters.
fn Puff.shadow(self, offset: Vec2, mood: Mood) -> Rgba {
  distance = offset.length() / clouds.radius
  dashes = smoothstep(-0.2, 0.2, sin(offset.y.atan2(offset.x) * 22 + mood.time))
  ring = smoothstep(1.4, 0.4, abs(distance - 0.85) * clouds.radius / mood.pixel) * dashes
  dark = srgb(0x10203c).with_alpha(smoothstep(1.1, 0.3, distance) * 0.24 * @presence)
  dark.mix(white.with_alpha(0.8), if @is_moored { ring } else { 0 })
}

// How far a point is inside the cloud, which is a row of round billows that melt together.
fn Puff.thickness(self, offset: Vec2, time: F32) -> F32 {
  var sum: F32 = 0.000_001
  for k in 0..7 {
    (along, phase) = (F32(k) / 3 - 1, F32(k) * 2.4 + @seed * 3.7)
    size = 2.7 - abs(along) * 1.25 + sin(phase + time * 0.35) * 0.4
    center = vec2(along * 5.2, 2 - size - (1 - along * along) * (0.5 + sin(phase * 1.7) * 0.9))
    sum += exp((size - (offset - center).length()) * 4)
  }

  ln(sum) / 4 + (noise(offset * 0.9 + time * 0.15) - 0.5) * 0.35
}

// A cloud is plump and gray in the wet season, and small and white in the dry.
fn Puff.color(self, offset: Vec2, opacity: F32, mood: Mood) -> Rgba {
  at = offset / plumpness(mood.wetness)
  inside = @thickness(at, mood.time)
  sunward =
    saturate((inside - @thickness(at - vec2(0.45, 0.7), mood.time)) * 0.55 + 0.62 - at.y * 0.13)
  underside = srgb(0xc3cfe6).mix(srgb(0x8797bd), mood.wetness)
  underside.mix(white, sunward).with_alpha(smoothstep(-0.05, 0.22, inside) * opacity * @presence)
}

// ## Rain

fn drops(overhead: [Cloud], mood: Mood) -> List<Drop> {
  var all = List<Drop>()
  for cloud in overhead {
    for k in 0..drops_per_cloud {
      strength =
        saturate((mix(0.4, 1.1, mood.wetness) - F32(k) / drops_per_cloud) * 10) * cloud.presence()
      all.push(Drop { center: cloud.at, spread: 5.2, seed: all.size, fall: altitude - 2, strength })
    }
  }

  for _ in 0..drizzle_drops {
    center = vec2(columns, rows) / 2
    all.push(Drop { center, spread: 78, seed: all.size, fall: 4, strength: mood.wetness * 0.5 })
  }

  all
}

// The whole part counts the drops that have fallen, and the rest is the age of this one. It falls
// for the first half of its life, and is a ripple for the second.
fn Drop.life(self, mood: Mood) -> F32 { mood.time * 1.2 + random(@seed) }

fn Drop.position(self, mood: Mood) -> Vec2 {
  life = @life(mood)
  seed = @seed *% 7919 +% life.to_int_clamped(0, 1_000_000) *% 2
  landing = direction(random(seed) * tau) * (sqrt(random(seed +% 1)) * @spread)
  height = max(1 - fract(life) * 2, 0) * (@fall + landing.y / @spread * 3)
  @center + landing - vec2(height * 0.08, height)
}

fn Drop.color(self, offset: Vec2, mood: Mood) -> Rgba {
  age = fract(@life(mood)) * 2 - 1
  from_streak = abs(offset.x - offset.y * 0.08)
  from_ripple = abs((offset * vec2(1, 1.35)).length() - age * 0.75)
  pixels_away = (if age < 0 { from_streak } else { from_ripple }) / mood.pixel
  fade = if age < 0 { saturate(offset.y + 0.7) * smoothstep(-1, -0.8, age) } else { 1 - age }
  rain_color.with_alpha(smoothstep(1.1, 0.2, pixels_away) * fade * @strength * 0.7)
}
