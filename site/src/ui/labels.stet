// The names that are written on the map, and the mark at a gauge's gap.
import shading { vec2 }
import ../draw/camera as cameras { Camera }
import ../game
import ../rules/grid

// A name needs about this many pixels on either side of its middle.
const half_width: F32 = 27

// While a place that's smaller than this is chosen, its name stands below it, clear of its marks.
const small_area = 60

pub view Labels(camera: Camera) {
  <div class="labels" aria-hidden="true">
    for entry in game.report.entries key entry.member.id {
      fits = F32(entry.room) * camera.size.x / camera.shown().size.x >= half_width
      if not fits and entry.member.id != game.selected { continue }
      is_aside = entry.member.id == game.selected and entry.area < small_area
      at = camera.percent_at(grid.center_of(entry.anchor) + vec2(0, if is_aside { 6 } else { 0 }))
      <span
        class.water={entry.member.is_water()}
        style.left="{F64(at.x)}%"
        style.top="{F64(at.y)}%"
      >
        {entry.member.name()}
      </span>
    }
    if game.gauge?.outlet is some(outlet) {
      gap = camera.percent_at(grid.center_of(outlet.cell))
      <i class="gap-mark" style.left="{F64(gap.x)}%" style.top="{F64(gap.y)}%"></i>
    }
  </div>
}
