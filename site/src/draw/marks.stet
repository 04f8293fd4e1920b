// Marks that are drawn over the map to show where things are happening.
import gpu
import graphics { RenderPass }
import shading { Quad, Rgb, Rgba, Vec2, abs, fract, smoothstep, sqrt, white }
import ../rules/gauge { Gauge }
import ../rules/grid { Cell }
import ../rules/world { World }
import ./palette
import ./surface { Mood, ink }

pub data Brush { at: Vec2, radius: F32 }

pub fn Brush.draw(self, edit pass: RenderPass, mood: Mood) {
  pass.draw_quads(
    gpu.Buffer.of([self]),
    :alpha,
    brush => Quad.square(brush.at, brush.radius + 1),
    (pixel, brush) => {
      outlined(abs((pixel.position_2d() - brush.at).length() - brush.radius) / mood.pixel, 0.9)
    },
  )
}

// A white line with a dark edge, which shows on any color.
fn outlined(pixels_away: F32, opacity: F32) -> Rgba {
  (white * smoothstep(2, 1, pixels_away)).with_alpha(smoothstep(3.5, 1, pixels_away) * opacity)
}

// ## Hatching on ground that would flood, and stipple on a bed that would dry

data Tile { at: Vec2, is_hatched: Bool }

// Each cell has a stroke or a dot of its own, in thin ink that leaves its color showing.
pub fn draw_gauge(edit pass: RenderPass, gauge: Gauge, mood: Mood) {
  hatched = gauge.flooding.map(cell => Tile { at: grid.center_of(cell), is_hatched: true })
  stippled = gauge.drying.map(cell => Tile { at: grid.center_of(cell), is_hatched: false })
  pass.draw_quads(
    gpu.Buffer.of(hatched + stippled),
    :alpha,
    tile => Quad.square(tile.at, 0.5),
    (pixel, tile) => {
      offset = pixel.position_2d() - tile.at
      outside = if tile.is_hatched {
        // The strokes of a diagonal row of cells join up, so a cell has its neighbors' corners too.
        abs(fract(offset.x + offset.y + 0.5) - 0.5) * 0.707 - 0.13
      } else {
        offset.length() - 0.23
      }

      ink.with_alpha(smoothstep(0.6, -0.6, outside / mood.pixel))
    },
  )
}

// ## Rings that spread from each event

// `age` goes from 0.0 to 1.0.
data Ring { at: Vec2, color: Rgb, age: F32 = 0 }

pub type Rings { rings: List<Ring> = [], events_seen: Size = 0 }

pub fn Rings.new() -> Rings { Rings {} }

const ring_seconds: F32 = 1.6
const ring_radius: F32 = 6

pub fn Rings.update(edit self, world: World, elapsed: F32) {
  for edit ring in @rings { ring.age += elapsed / ring_seconds }
  @rings.retain(ring => ring.age < 1)

  for event in world.family.chronicle.since(@events_seen) {
    // A spill has arrows instead, and old news isn't announced when the GPU comes back.
    if event.change is :spilled_into(_) or world.time - event.time > 60 { continue }
    @rings.push(Ring { at: grid.center_of(event.cell), color: palette.tint(event.who.depth) })
  }

  @events_seen = world.family.chronicle.count
}

pub fn Rings.draw(self, edit pass: RenderPass, mood: Mood) {
  pass.draw_quads(
    gpu.Buffer.of(@rings),
    :alpha,
    ring => Quad.square(ring.at, ring_radius + 1),
    (pixel, ring) => {
      inside =
        (sqrt(ring.age) * ring_radius - (pixel.position_2d() - ring.at).length()) / mood.pixel
      glow = smoothstep(-1, 0, inside) * smoothstep(12, 0, inside)
      white.mix(ring.color, smoothstep(1, 4, inside)).with_alpha(glow * (1 - ring.age * ring.age))
    },
  )
}

// ## Arrows that run through each gap where a lake is spilling

data Arrow { at: Vec2, downstream: Vec2 }

// A gap can be dry, if its spill has just stopped or is going by a higher way.
fn arrows(world: World) -> List<Arrow> {
  running = world.family.running_spills.filter(spill => world.water.depths[spill.gap] > 0)
  running.map(spill => Arrow {
    at: grid.center_of(spill.gap),
    downstream: downstream(world, spill.gap),
  })
}

pub fn draw_spills(edit pass: RenderPass, world: World, mood: Mood) {
  pass.draw_quads(
    gpu.Buffer.of(arrows(world)),
    :alpha,
    arrow => Quad {
      center: arrow.at,
      across: arrow.downstream * 2.4,
      down: arrow.downstream.perpendicular() * 1.1,
    },
    (pixel, _) => {
      (along, aside) = (pixel.uv.x * 2 - 1, abs(pixel.uv.y * 2 - 1))
      chevron = abs(fract(along * 1.6 + aside * 0.7 - mood.time * 1.5) - 0.5) * 1.3
      outlined(
        chevron / mood.pixel + 0.4,
        smoothstep(1, 0.55, abs(along)) * smoothstep(1, 0.8, aside),
      )
    },
  )
}

fn downstream(world: World, gap: Cell) -> Vec2 {
  var fall = Vec2.zero()
  for side in grid.sides_of(gap) {
    drop = world.water.surface(world.land, gap) - world.water.surface(world.land, side)
    if world.water.depths[side] > 0 {
      fall += (grid.center_of(side) - grid.center_of(gap)) * F32(max(drop, 0))
    }
  }

  fall.normalize_or_zero()
}
