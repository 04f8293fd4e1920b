// Little woods, which are tinged with the color of their island. They keep no state: a tree stands
// wherever its spot is dry and not too steep.
import gpu
import graphics { RenderPass }
import shading { Quad, Rgba, Vec2, abs, noise, random, saturate, sin, smoothstep, srgb, vec2 }
import ../rules/grid { columns, rows }
import ./chart { Chart }
import ./surface { Mood }

// `character` is a random number from 0.0 to 1.0, which sets its size, its shade and its kind.
data Tree { at: Vec2, character: F32 }

pub type Woods { trees: gpu.Buffer<Tree> }

pub fn Woods.new() -> Woods {
  var trees = List<Tree>()
  for k in 0..9000 {
    at = vec2(random(3 * k) * columns, random(3 * k + 1) * rows)
    character = random(3 * k + 2)
    density = smoothstep(0.5, 0.78, noise(at * 0.13 + 5) * 0.7 + noise(at * 0.37) * 0.3)
    if random(-k) < density * 0.85 + 0.015 { trees.push(Tree { at, character }) }
  }

  // The nearer ones are drawn last.
  trees.sort_by(tree => (tree.at.y * 100).to_int_clamped())
  Woods { trees: gpu.Buffer.of(trees) }
}

pub fn Woods.draw(self, edit pass: RenderPass, chart: Chart, mood: Mood) {
  pass.draw_quads(
    @trees,
    :alpha,
    tree => tree.quad(chart),
    (pixel, tree) => tree.color(pixel.uv * 2 - 1, chart, mood),
  )
}

fn Tree.quad(self, chart: Chart) -> Quad {
  spot = chart.spot(@at)
  vigor = smoothstep(-0.45, -0.9, spot.shore) * smoothstep(1.1, 0.8, spot.slope.length())
  size = (0.8 + @character * 0.45) * vigor
  Quad.square(@at - vec2(0, size * 0.5), size)
}

// `offset` runs from (-1, -1) to (1, 1) across the quad.
fn Tree.color(self, offset: Vec2, chart: Chart, mood: Mood) -> Rgba {
  at = offset + vec2(sin(mood.time * 1.4 + @at.x * 0.3) * 0.04 * (offset.y - 0.5), 0)
  is_pine = noise(@at * 0.2 + 50) + @character * 0.3 > 0.66
  outside = if is_pine {
    max(abs(at.x) * 0.93 - (at.y + 0.95) * 0.33, at.y - 0.42)
  } else {
    (at - vec2(0, -0.15)).length() - 0.54
  }

  // Broad leaves turn in the dry season, and pines don't.
  tint = chart.spot(@at).land_tint
  fresh = if is_pine {
    tint.mix(srgb(0x1f8a60), 0.8) * 0.5
  } else {
    tint.mix(srgb(0x3f9a3c), 0.6) * 0.7
  }

  leaves =
    fresh.mix(srgb(0xc7742e), if is_pine { 0 } else { (1 - mood.wetness) * @character * 0.8 })
  lit = leaves * (0.55 + saturate(0.4 - at.x * 1.3 - at.y * 0.6) * 1.1)

  shadow = smoothstep(0.6, 0.3, ((offset - vec2(0.25, 0.5)) * vec2(0.85, 1.6)).length())
  crown = smoothstep(mood.pixel * 0.7, -mood.pixel * 0.7, outside)
  (lit * crown).with_alpha(max(crown, shadow * 0.3))
}
