// Which part of the map the canvas shows.
import shading { Camera2d, Vec2, vec2 }
import extra/gestures { Motion, Placement }
import ../rules/grid { columns, rows }

const closest = 4.0
const margin: F32 = 3

// `size` is the canvas's, in CSS pixels. `placement` zooms and pans a picture of that size, which
// has the whole map in its middle with open sea round it.
pub type Camera { pub readonly size: Vec2, placement: Placement = Placement {} }

pub fn Camera.new(size: Vec2) -> Camera { Camera { size: size.max(vec2(1, 1)) } }

pub fn Camera.is_zoomed(self) -> Bool { @placement.scale > 1.0 }

// Moves with a gesture, as far as it can without leaving the picture.
pub fn Camera.follow(edit self, motion: Motion) {
  @placement.follow(motion, min_scale: 1.0, max_scale: closest)
  excess = @placement.scale - 1.0
  @placement.x = @placement.x.clamp(-excess * F64(@size.x), 0.0)
  @placement.y = @placement.y.clamp(-excess * F64(@size.y), 0.0)
}

// Pans just far enough to show a place, with a little room round it.
pub fn Camera.bring_into_view(edit self, place: Vec2) {
  shown = @shown()
  nearest = place.max(shown.top_left + margin).min(shown.top_left + shown.size - margin)
  pixels = (nearest - place) * @size / shown.size
  @follow(Motion { x: 0.0, y: 0.0, dx: F64(pixels.x), dy: F64(pixels.y) })
}

// The place on the map that's shown at a pixel.
pub fn Camera.place_at(self, x: F64, y: F64) -> Vec2 {
  map = vec2(columns, rows)
  cells_per_pixel = max(map.x / @size.x, map.y / @size.y)
  (across, down) = @placement.point_under(x, y)
  (vec2(F32(across), F32(down)) - @size / 2) * cells_per_pixel + map / 2
}

// How far across and down the canvas a place is shown, in percent.
pub fn Camera.percent_at(self, place: Vec2) -> Vec2 {
  shown = @shown()
  (place - shown.top_left) / shown.size * 100
}

pub fn Camera.shown(self) -> Camera2d {
  top_left = @place_at(0.0, 0.0)
  Camera2d { top_left, size: @place_at(F64(@size.x), F64(@size.y)) - top_left }
}
