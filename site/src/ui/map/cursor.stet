// Reads the keys on the map. The arrows move a cursor, and Space makes a stroke there.
import shading { Vec2, vec2 }
import extra/gestures
import ../../rules/grid { columns, rows }
import ../../strokes
import ./painter
import ./viewport

// The cursor keeps its place while it's out of sight.
var place = vec2(columns, rows) / 2

pub fn key_down(event: KeyEvent) {
  // A Mac doesn't report a key that comes up while Command is down.
  if event.meta { strokes.finish_if_made_by(:keys) }
  if event.ctrl or event.meta or event.alt { return }
  stride: F32 = if event.shift { 5 } else { 1 }
  match event.key {
    "ArrowLeft" => steer(vec2(-stride, 0))
    "ArrowRight" => steer(vec2(stride, 0))
    "ArrowUp" => steer(vec2(0, -stride))
    "ArrowDown" => steer(vec2(0, stride))
    " " => if not event.repeat {
      steer(Vec2.zero())
      strokes.begin(:keys, @place, painter.cloud_at(@place, event.time_stamp))
    }
    else => {
      size = viewport.camera.size
      viewport.follow(gestures.key(event, F64(size.x), F64(size.y)) else return)
      steer(Vec2.zero())
    }
  }

  event.prevent_default()
}

pub fn key_up(event: KeyEvent) {
  if event.key == " " { strokes.finish_if_made_by(:keys) }
}

fn steer(step: Vec2) {
  if not strokes.take_map(:keys) { return }

  // The cursor takes over from wherever the mouse was left.
  @place = ((strokes.place else @place) + step).max(Vec2.zero()).min(vec2(columns, rows))
  viewport.bring_into_view(@place)
  strokes.point(:keys, @place)
}

pub view Cursor() {
  if strokes.keys_have_map {
    at = viewport.camera.percent_at(@place)
    <span class="cursor" style.left="{F64(at.x)}%" style.top="{F64(at.y)}%"></span>
  }
}
