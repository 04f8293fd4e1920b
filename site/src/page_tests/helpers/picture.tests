// Looks at the picture of the map.
import test_tabs { BrowserTab, TestColor, css, wait }
import ../../rules/grid { columns, rows }

pub const canvas = css("canvas")

// The GPU is drawn in software, so it only draws when a test is about to look.
pub fn draw(tab: BrowserTab) {
  tab.set_gpu_drawing(true)
  wait(400ms)
  tab.set_gpu_drawing(false)
}

// The pixel of the canvas at which a place on the map is shown. This doesn't ask the page's
// Camera, so that it can catch a slip there.
pub fn pixel_of(tab: BrowserTab, x: F64, y: F64) -> (F64, F64) {
  box = tab.bounding_box(canvas)
  scale = min(box.width / F64(columns), box.height / F64(rows))
  (
    box.width / 2.0 + (x - F64(columns) / 2.0) * scale,
    box.height / 2.0 + (y - F64(rows) / 2.0) * scale,
  )
}

pub fn color_of(tab: BrowserTab, x: F64, y: F64) -> TestColor {
  (across, down) = pixel_of(tab, x, y)
  tab.color_at(canvas, across, down)
}

pub type Hue = gray | coral | gold | green | turquoise | blue | violet | pink

pub fn hue_at(tab: BrowserTab, x: F64, y: F64) -> Hue {
  TestColor { r, g, b, .. } = color_of(tab, x, y)
  if max(r, max(g, b)) - min(r, min(g, b)) < 30 { return :gray }
  degrees = (1.732 * F64(g - b)).atan2(F64(2 * r - g - b)) * 57.3
  match degrees.to_int_clamped().floor_mod(360) {
    0..=27 => :coral
    28..=60 => :gold
    61..=150 => :green
    151..=195 => :turquoise
    196..=225 => :blue
    226..=285 => :violet
    else => :pink
  }
}

pub fn is_white(color: TestColor) -> Bool { min(color.r, min(color.g, color.b)) > 200 }

// How many of 40 places, in a line across the map from (x, y), have a color that passes a test.
pub fn count_along(tab: BrowserTab, x: F64, y: F64, is_wanted: fn(TestColor) -> Bool) -> Int {
  (across, down) = pixel_of(tab, x, y)
  List
    .filled_by(40, k => tab.color_at(canvas, across + F64(k), down))
    .count(color => is_wanted(color))
}
