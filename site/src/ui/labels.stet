// The names that are written on the map.
import ../draw/camera as cameras { Camera }
import ../game
import ../rules/grid

// A name needs about this many pixels on either side of its middle.
const half_width: F32 = 27

pub view Labels(camera: Camera) {
  <div class="labels" aria-hidden="true">
    for entry in game.report.entries key entry.member.id {
      fits = F32(entry.room) * camera.size.x / camera.shown().size.x >= half_width
      if not fits and entry.member.id != game.selected { continue }
      at = camera.percent_at(grid.center_of(entry.anchor))
      <span
        class.water={entry.member.is_water()}
        style.left="{F64(at.x)}%"
        style.top="{F64(at.y)}%"
      >
        {entry.member.name()}
      </span>
    }
  </div>
}
