// A flag marks the most deeply nested island, and gulls circle over it.
import gpu
import graphics { RenderPass }
import shading {
  Quad, Rgba, Vec2, abs, direction, random, saturate, sin, smoothstep, srgb, vec2, white,
}
import ../rules/arrangement { least_area }
import ../rules/census { Entry }
import ../rules/grid
import ./surface { Mood }

const gull_count = 7

// The flag stands a little above the island's name. The gulls take a while to follow it.
pub type Landmark { flag: Vec2? = none, roost: Vec2 = vec2(0, 0) }

pub fn Landmark.new() -> Landmark { Landmark {} }

// Only an island in a lake is worth a flag.
pub fn Landmark.update(edit self, entries: [Entry], elapsed: F32) {
  islands = entries.filter(
    entry => not entry.member.is_water() and entry.member.depth > 1 and entry.area >= least_area
  )
  deepest = islands.max_by(entry => (entry.member.depth, entry.area))
  @flag = deepest.map(
    entry => grid.center_of(entry.anchor) - vec2(0, if entry.room >= 5 { 1 } else { 0 })
  )
  if @flag is some(flag) { @roost = @roost.mix(flag, saturate(elapsed * 0.4)) }
}

pub fn Landmark.draw(self, edit pass: RenderPass, mood: Mood) {
  if @flag is some(foot) {
    pass.draw_quads(
      gpu.Buffer.of([foot]),
      :alpha,
      at => Quad.square(at - vec2(0, 2), 3),
      (pixel, at) => flag_color(pixel.position_2d() - at, mood),
    )
  }

  gulls = List.filled_by(gull_count, k => {
    turn = mood.time * (0.25 + random(k) * 0.2) + F32(k) * 2.2
    Gull { at: @roost + direction(turn) * vec2(1.4, 0.8) * (5 + random(k + 50) * 7), phase: F32(k) }
  })

  pass.draw_quads(
    gpu.Buffer.of(gulls),
    :alpha,
    gull => Quad.square(gull.at, 1),
    (pixel, gull) => gull.color(pixel.position_2d() - gull.at, mood),
  )
}

// `offset` is from the foot of the pole.
fn flag_color(offset: Vec2, mood: Mood) -> Rgba {
  from_pole = max(abs(offset.x) - 0.09, abs(offset.y + 2) - 2)
  flutter = sin(offset.x * 2.6 - mood.time * 6)
  from_cloth =
    max(-offset.x, abs(offset.y + 3.2 + flutter * offset.x * 0.08) - (2.6 - offset.x) * 0.3)
  color = if from_pole < from_cloth {
    srgb(0x3a2a20)
  } else {
    srgb(0xe8283c) * (0.85 + flutter * 0.2)
  }

  color.with_alpha(smoothstep(0.6, -0.6, min(from_pole, from_cloth) / mood.pixel))
}

data Gull { at: Vec2, phase: F32 }

fn Gull.color(self, offset: Vec2, mood: Mood) -> Rgba {
  span = abs(offset.x)
  wing = -sin(span * 2.6) * 0.25 - span * sin(mood.time * 5 + @phase * 2) * 0.3
  outside = abs(offset.y - wing) - 0.14 * (1 - span)
  plumage = white.mix(srgb(0x303848), smoothstep(0.55, 0.75, span))
  plumage.with_alpha(smoothstep(0.8, -0.4, outside / mood.pixel) * smoothstep(0.95, 0.85, span))
}
