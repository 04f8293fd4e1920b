// Which part of the map the canvas shows.
import shading { Camera2d, Vec2, vec2 }
import ../rules/grid { columns, rows }

// Shows the whole map in the middle of a canvas of this size, with open sea round it.
pub fn fitted(canvas_size: Vec2) -> Camera2d {
  map = vec2(columns, rows)
  pixels = canvas_size.max(vec2(1, 1))
  size = pixels * max(map.x / pixels.x, map.y / pixels.y)
  Camera2d { top_left: (map - size) / 2, size }
}
