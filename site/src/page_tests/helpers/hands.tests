// Presses the map by mouse, finger or keys. A place is a column and a row, as they lie while the
// whole map is shown.
import test_tabs { BrowserTab, wait }
import ./picture { canvas, pixel_of }

// What presses the map, and where. The keys press wherever their cursor is.
pub type Hand = mouse(x: F64, y: F64) | finger(x: F64, y: F64) | keys

// Moves the mouse to a place.
pub fn point_at(tab: BrowserTab, x: F64, y: F64) {
  (across, down) = pixel_of(tab, x, y)
  tab.point_at(canvas, across, down)
}

// Moves the keys' cursor by this many cells, with Shift for each five. The map needs the focus.
pub fn steer(tab: BrowserTab, east: Int, south: Int = 0) {
  for (cells, forward, back) in [(east, "right", "left"), (south, "down", "up")] {
    arrow = if cells > 0 { forward } else { back }
    for _ in 0..cells.abs() / 5 { tab.press("shift+{arrow}") }
    for _ in 0..cells.abs() % 5 { tab.press(arrow) }
  }
}

pub fn put_down(tab: BrowserTab, hand: Hand) {
  match hand {
    :mouse(x, y) => {
      point_at(tab, x, y)
      tab.pointer_down()
    }
    :finger(x, y) => {
      (across, down) = pixel_of(tab, x, y)
      tab.finger_down(canvas, across, down)
    }
    :keys => {
      tab.focus(canvas)
      tab.key_down("space")
    }
  }
}

// Moves a hand this many cells from where it was put down.
pub fn slide(tab: BrowserTab, hand: Hand, east: F64, south: F64 = 0.0) {
  match hand {
    :mouse(x, y) => point_at(tab, x + east, y + south)
    :finger(x, y) => {
      (across, down) = pixel_of(tab, x + east, y + south)
      tab.finger_move(canvas, across, down)
    }
    :keys => steer(tab, east.to_int_clamped(), south.to_int_clamped())
  }
}

pub fn take_up(tab: BrowserTab, hand: Hand) {
  match hand {
    :mouse(_, _) => tab.pointer_up()
    :finger(_, _) => tab.finger_up()
    :keys => tab.key_up("space")
  }
}

// Chooses a tool in that hand's own way, and holds it still on the map. For 0s, that's a click.
pub fn hold(tab: BrowserTab, tool: Str, hand: Hand, time: Duration) {
  match hand {
    :mouse(_, _) => tab.click(tool)
    :finger(_, _) => tab.tap(tool)
    :keys => tab.press(tab.attribute(tool, "data-tip-keys") else panic("{tool} has no key"))
  }

  put_down(tab, hand)
  wait(time)
  take_up(tab, hand)
}

// Drags the chosen tool by this many cells, while no time passes.
pub fn drag(tab: BrowserTab, hand: Hand, east: F64, south: F64 = 0.0) {
  put_down(tab, hand)
  slide(tab, hand, east, south: south)
  take_up(tab, hand)
}
