// The world's cells as small textures, with a pixel for each, which the other shaders blend.
import gpu
import graphics { Frame, Texture }
import shading {
  Rgb, Rgba, Vec2, abs, floor, mix, rgba, saturate, smoothstep, sqrt, transparent, vec2,
}
import ../rules/grid { cell_count, columns, in_meters, rows }
import ../rules/world { World }
import ./palette

// What the GPU is told of a cell. Heights are in meters above sea level.
data Sounding { ground: F32, depth: F32, nesting: u32, is_selected: Bool }

fn Sounding.is_wet(self) -> Bool { @nesting % 2 == 0 }
fn Sounding.surface(self) -> F32 { @ground + @depth }

pub type Chart { levels: Texture, relief: Texture, land_tints: Texture, water_tints: Texture }

// All that's known of one place. `shore` is positive in a lake or the sea, and negative on land,
// and is roughly the depth of the water or the height of the bank. `stream` is how much water is
// running over the ground, and `shadow` is how much the hills hide the sun.
pub data Spot {
  ground: F32,
  depth: F32,
  shore: F32,
  stream: F32,
  slope: Vec2,
  shadow: F32,
  selection: F32,
  land_tint: Rgb,
  water_tint: Rgb,
}

// The depth at which a shore is drawn, which is between those at which a cell floods and dries.
const shore_depth: F32 = 0.09

// `easing` is how far each color moves toward that of its cell's depth of nesting in this frame.
pub fn Chart.new(edit frame: Frame, world: World, selected: Size?, easing: F32) -> Chart {
  selected_region = selected.map(id => world.family.ids.find(id) else -1) else -1
  cells = gpu.Buffer.of(List.filled_by(cell_count, cell => Sounding {
    ground: in_meters(world.land.heights[cell] - grid.sea_level),
    depth: in_meters(world.water.depths[cell]),
    nesting: u32(world.family.survey.region_at(cell).depth),
    is_selected: world.family.survey.labels[cell] == selected_region,
  }))

  levels = frame.render_to_texture(columns, rows, transparent, (edit pass) => {
    pass.fill_with_alpha(:replace, pixel => levels_at(cells.items(), pixel.column(), pixel.row()))
  })

  relief = frame.render_to_texture(columns, rows, transparent, (edit pass) => {
    pass.fill_with_alpha(:replace, pixel => relief_at(cells.items(), pixel.column(), pixel.row()))
  })

  land_tints = draw_tints(edit frame, cells, 1, easing)
  water_tints = draw_tints(edit frame, cells, 0, easing)
  Chart { levels, relief, land_tints, water_tints }
}

fn sounding(cells: [Sounding], column: Int, row: Int) -> Sounding {
  cells[row.clamp(0, rows - 1) * columns + column.clamp(0, columns - 1)]
}

// The sign of `shore` comes straight from the survey, so the picture can't disagree with the tree.
fn levels_at(cells: [Sounding], column: Size, row: Size) -> Rgba {
  here = sounding(cells, column, row)
  if here.is_wet() {
    return rgba(here.ground, here.depth, max(here.depth - shore_depth, 0.02), 0)
  }

  // A bank's height is measured from the nearest lake, whose shallows don't count as a stream.
  var bank: F32 = 2, stream = here.depth
  for k in 0..25 {
    (dx, dy) = (k % 5 - 2, k / 5 - 2)
    near = sounding(cells, column + dx, row + dy)
    if not near.is_wet() { continue }
    inland = max(vec2(F32(dx), F32(dy)).length() - 1.5, 0)
    bank = min(bank, abs(here.ground + shore_depth - near.surface()) + inland * 0.35)
    stream = min(stream, abs(here.surface() - near.surface()))
  }

  rgba(here.ground, here.depth, -max(bank, 0.02), stream)
}

// The sun is in the northwest, as it is on most maps.
fn relief_at(cells: [Sounding], column: Size, row: Size) -> Rgba {
  east = sounding(cells, column + 1, row).ground - sounding(cells, column - 1, row).ground
  south = sounding(cells, column, row + 1).ground - sounding(cells, column, row - 1).ground
  surface = sounding(cells, column, row).surface()

  // The edge is stretched over all the sea beyond the map, so no shadow may fall on it.
  reach = if column < columns - 1 and row < rows - 1 and column > 0 and row > 0 { 7 } else { 1 }
  var shadow: F32 = 0
  for k in 1..reach {
    rise = sounding(cells, column - k, row - k).surface() - surface
    shadow = max(shadow, smoothstep(0.25, 0.85, rise / F32(k)))
  }

  rgba(east / 2, south / 2, shadow, if sounding(cells, column, row).is_selected { 1 } else { 0 })
}

// The colors of land if `parity` is 1, or of water if it's 0. They spread a cell past each shore,
// so that blending never mixes the two.
fn draw_tints(edit frame: Frame, cells: gpu.Buffer<Sounding>, parity: u32, easing: F32) -> Texture {
  frame.render_to_persistent_texture(parity, columns, rows, (edit pass, before) => {
    pass.fill_with_alpha(:replace, pixel => {
      tint = palette.tint(nesting_near(cells.items(), pixel.column(), pixel.row(), parity))
      last = before.load(pixel.column(), pixel.row())
      last.rgb().mix(tint, max(easing, 1 - last.a)).opaque()
    })
  })
}

// Far from any shore, it's the depth that a new lake or island would have there.
fn nesting_near(cells: [Sounding], column: Size, row: Size, parity: u32) -> u32 {
  own = sounding(cells, column, row).nesting
  if own % 2 == parity { return own }

  var nesting = own +% 1
  for k in 0..9 {
    near = sounding(cells, column + k % 3 - 1, row + k / 3 - 1).nesting
    if near % 2 == parity { nesting = min(nesting, near) }
  }

  nesting
}

pub fn Chart.spot(self, place: Vec2) -> Spot {
  uv = place / vec2(columns, rows)
  (levels, relief) = (@levels.sample(uv), @relief.sample(uv))
  Spot {
    ground: levels.r,
    depth: levels.g,
    shore: @shore_at(place),
    stream: levels.a,
    slope: relief.rg(),
    shadow: relief.b,
    selection: relief.a,
    land_tint: @land_tints.sample(uv).rgb(),
    water_tint: @water_tints.sample(uv).rgb(),
  }
}

fn Chart.shore_at(self, place: Vec2) -> F32 {
  corner = (place - 0.5).map(floor)
  (x, y) = (corner.x.to_int_clamped(-1, columns), corner.y.to_int_clamped(-1, rows))
  (a, b) = (@levels.load(x, y).b, @levels.load(x + 1, y).b)
  (c, d) = (@levels.load(x, y + 1).b, @levels.load(x + 1, y + 1).b)
  blend_shore(a, b, c, d, place - 0.5 - corner)
}

// Blends a square of cells, with a and b above c and d. Where two wet ones touch only at a corner,
// a plain blend might draw a channel between them, so the water is pushed back until the land
// joins.
fn blend_shore(a: F32, b: F32, c: F32, d: F32, t: Vec2) -> F32 {
  blended = mix(mix(a, b, t.x), mix(c, d, t.x), t.y)
  is_crossing = a * d > 0 and b * c > 0 and a * b < 0
  if not is_crossing { return blended }
  blended - max(a + d, b + c) * sqrt(saturate(t.x * (1 - t.x) * t.y * (1 - t.y)))
}
