// Marks that are drawn over the map to show where things are happening.
import gpu
import graphics { RenderPass }
import shading { Quad, Vec2, abs, smoothstep, white }
import ./surface { Mood }

pub data Brush { at: Vec2, radius: F32 }

// A white ring with a dark edge, which shows on any color.
pub fn Brush.draw(self, edit pass: RenderPass, mood: Mood) {
  pass.draw_quads(
    gpu.Buffer.of([self]),
    :alpha,
    brush => Quad.square(brush.at, brush.radius + 1),
    (pixel, brush) => {
      distance = (pixel.position_2d() - brush.at).length()
      pixels_away = abs(distance - brush.radius) / mood.pixel
      (white * smoothstep(2, 1, pixels_away)).with_alpha(smoothstep(3.5, 1, pixels_away) * 0.9)
    },
  )
}
