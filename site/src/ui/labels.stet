// The names that are written on the map.
import shading { Camera2d }
import ../game
import ../rules/grid

// A name needs about this many pixels on either side of its middle.
const half_width: F32 = 27

// `width` is that of the canvas, in CSS pixels.
pub view Labels(camera: Camera2d, width: F32) {
  <div class="labels" aria-hidden="true">
    for entry in game.report.entries key entry.member.id {
      fits = F32(entry.room) * width / camera.size.x >= half_width
      if not fits and entry.member.id != game.selected { continue }
      at = (grid.center_of(entry.anchor) - camera.top_left) / camera.size * 100
      <span
        class.water={entry.member.is_water()}
        style.left="{F64(at.x)}%"
        style.top="{F64(at.y)}%"
      >
        {entry.member.name()}
      </span>
    }
  </div>
}
