// Something that goes when it's clicked would leave the rest of a double click to whatever was
// under it. So an unseen shield covers that spot for a moment.

// The presses of a double click or a double tap come within this long of each other.
const double_time = 500ms

// This is in pixels from the window's top left corner.
var spot: (F64, F64)? = none

action cover(x: F64, y: F64) {
  restart if running

  @spot = (x, y)
  await sleep(double_time)
  @spot = none
}

// A click that was made by a key has no spot.
pub fn raise(click: PointerEvent) {
  if click.click_count > 0 { cover(click.client_x, click.client_y) }
}

pub view Shield() {
  if @spot is some((x, y)) {
    <div
      class="shield"
      style.left="{x}px"
      style.top="{y}px"
      on.pointerdown={cover(x, y)}
      on.mousedown.prevent={}
    ></div>
  }
}
