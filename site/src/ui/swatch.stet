// The map's colors, for the panels beside it.
import ../draw/palette

pub fn channels(depth: Size) -> (u32, u32, u32) {
  hex = palette.hex(depth)
  (hex >> 16, (hex >> 8) & 0xff, hex & 0xff)
}

// A drop for water or a peak for land, in the color of its depth.
pub view Swatch(depth: Size) {
  (red, green, blue) = channels(depth)

  <span
    class="swatch"
    class.water={depth % 2 == 0}
    style.background-color="rgb({red} {green} {blue})"
  ></span>
}
