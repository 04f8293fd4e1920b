// The controls under the map, in windows of every shape.
import test_tabs { BrowserTab, css, wait }
import ./helpers/hands { hold }
import ./helpers/picture { canvas }
import ./helpers/saves { land_saved }
import ./helpers/tabs { Device, open, with_gpu }

with test_tabs

test "in a small window, Undo and Redo are clear of the side panel, and can be clicked" {
  set_time_limit(8m)
  tab = open(with_gpu)
  tab.press("p")
  for (width, height) in [(683, 657), (800, 600), (640, 600), (720, 700)] {
    tab.resize(width, height)
    wait(400ms)
    hold(tab, "Dig", :mouse(20.0, 41.0), 200ms)
    pit = land_saved(tab)
    panel = tab.bounding_box(css("aside"))
    expect not tab.bounding_boxes(css(".toolbar, .toolbar *")).any(box => box.overlaps(panel))

    tab.click("Undo")
    expect tab.texts(css(".barrow")) == ["Barrow: 300 m³"]
    tab.click("Redo")
    expect land_saved(tab) == pit and tab.texts(css(".barrow")) != ["Barrow: 300 m³"]
    tab.click("Undo")
  }
}

// Each control under the map has its own place, between the map, the panel and the window's sides.
fn controls_are_clear(tab: BrowserTab, width: Int) -> Bool {
  controls = tab.bounding_boxes(css(".controls :is(button, input, .barrow, .dial, .date)"))
  others = tab.bounding_boxes(css(".map, .timeline, aside"))
  not tab.overflows_horizontally(css("html, main, .controls")) and controls.all(box => {
    0.0 <= box.x <= F64(width) - box.width
      and controls.count(other => other.overlaps(box)) == 1
      and not others.any(other => other.overlaps(box))
  })
}

test "in any window of 360 pixels or more, by mouse or by touch, the controls are all clear" {
  set_time_limit(16m)
  tab = open(Device { has_touch_screen: each(false, true) })
  tab.press("p")

  // These are on both sides of each size at which the layout changes, and between them.
  var cramped = Set<(Int, Int)>()
  for width in [360, 361, 480, 600, 601, 640, 700, 780, 830, 860, 861, 1000, 1100, 1920] {
    for height in [360, 520, 521, 657, 1080] {
      tab.resize(width, height)
      map = tab.bounding_box(canvas)
      for tool in ["Rain", "Dig"] {
        tab.click(tool)  // This fails if anything has spilled over it.
        if not controls_are_clear(tab, width) { cramped.add((width, height)) }
        expect tab.bounding_box(canvas) == map
      }
    }
  }

  expect cramped.keys() == []
}
