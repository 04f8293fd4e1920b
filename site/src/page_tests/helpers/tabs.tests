// Opens the page, and gets it to the map and the time that a test needs.
import test_tabs { BrowserTab, open_blank_tab, wait }
import ./hands { drag }
import ./panels { step_shown }

// Without a GPU a test is much quicker, but nothing is drawn, and only the keys can find a place.
pub data Device {
  width: Int = 1280,
  height: Int = 800,
  has_gpu: Bool = false,
  has_touch_screen: Bool = false,
}

pub const with_gpu = Device { width: 1100, height: 700, has_gpu: true }
pub const laptop = Device { width: 1366, height: 768, has_gpu: true }
pub const phone = Device { width: 390, height: 800, has_gpu: true, has_touch_screen: true }

// Opens the saved map, or else a fresh Knoll. With `is_paused`, time stops before its first step.
pub fn open(device: Device = Device {}, is_paused: Bool = false) -> BrowserTab {
  tab = open_blank_tab()
  if device.has_gpu {
    tab.add_gpu()
    tab.set_gpu_drawing(false)  // A test calls `draw` when it's about to look.
  }

  if device.has_touch_screen { tab.add_touch_screen() }
  tab.resize(device.width, device.height)
  tab.set_frame_rate(5)
  tab.visit("/")
  if is_paused { tab.press("p") }

  // The map is measured in its first frames, and the panels catch up with a pause.
  if device.has_gpu or is_paused { wait(400ms) }
  tab
}

// Digs a trench and places a cloud, on Castaway, while time is stopped.
pub fn open_with_work() -> BrowserTab {
  tab = open(is_paused: true)
  begin_paused(tab, "Castaway")
  for key in ["2", "1"] {
    tab.press(key)
    drag(tab, :keys, 6.0)
    wait(400ms)
  }

  tab
}

pub fn reload_paused(tab: BrowserTab) {
  tab.reload()
  tab.press("p")
}

// Opens another map, and stops time before its first step.
pub fn begin_paused(tab: BrowserTab, title: Str) {
  tab.click("Maps")
  tab.click(title)
  tab.press("p")
}

// Fast forwards to a little short of a step, and then plays to within a frame past it.
pub fn play_until(tab: BrowserTab, step: Int) {
  tab.press("f")
  while step_shown(tab) < step - 100 { wait(200ms) }
  tab.click("Play")
  while step_shown(tab) < step { wait(200ms) }
  tab.click("Pause")
  wait(400ms)
}
