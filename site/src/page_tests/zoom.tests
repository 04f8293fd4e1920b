// Zooming and panning, by the wheel, the keys and a pinch.
import test_tabs { BrowserTab, css, wait }
import ./helpers/hands { Hand, point_at, put_down, slide, steer, take_up }
import ./helpers/panels { work_shown }
import ./helpers/picture { canvas, draw, hue_at }
import ./helpers/tabs { open, phone, with_gpu }

with test_tabs

test "the wheel zooms in on the pointer, and a tool still lands where it's pointed" {
  set_time_limit(8m)
  tab = open(with_gpu)
  point_at(tab, 86.0, 41.0)
  tab.scroll_by(canvas, 0.0, -300.0)
  expect tab.is_visible("Whole map")
  tab.click("Heap")
  tab.point_at(canvas, 300.0, 380.0)
  tab.pointer_down()
  wait(1.4s)
  tab.pointer_up()
  tab.point_at(canvas, 5.0, 5.0)
  wait(2s)
  draw(tab)
  mound = tab.color_at(canvas, 300.0, 380.0)
  expect mound.r > mound.b + 30
  expect hue_at(tab, 3.0, 41.0) == :green  // This pixel showed the sea before the zoom.

  tab.click("Whole map")
  expect not tab.is_visible("Whole map")
}

test "the keys zoom the map, and it pans to keep their cursor in sight" {
  set_time_limit(8m)
  tab = open(with_gpu)
  tab.press("tab")
  steer(tab, 1)
  for _ in 0..4 { tab.press("=") }
  expect tab.is_visible("Whole map")
  steer(tab, -50)
  (cursor, map) = (tab.bounding_box(css(".cursor")), tab.bounding_box(canvas))
  expect map.x <= cursor.x < map.x + map.width / 4.0

  tab.press("0")
  expect not tab.is_visible("Whole map")
}

const first_finger: Hand = :finger(55.0, 39.0)

// Puts down a second finger, spreads it from the first, and lifts them both.
fn finish_pinch(tab: BrowserTab) {
  tab.finger_down(canvas, 220.0, 150.0, finger: 2)
  tab.finger_move(canvas, 280.0, 150.0, finger: 2)
  wait(400ms)
  tab.finger_up(2)
  take_up(tab, first_finger)
}

test "on a phone, a pinch zooms without digging" {
  set_time_limit(8m)
  tab = open(phone)
  tab.tap("Dig")
  wait(400ms)
  expect not tab.overflows_horizontally(css("main"))

  put_down(tab, first_finger)
  wait(400ms)
  expect tab.texts(css(".barrow")) != ["Barrow: 300 m³"]
  finish_pinch(tab)
  expect tab.is_visible("Whole map") and tab.texts(css(".barrow")) == ["Barrow: 300 m³"]
}

test "a pinch doesn't call a cloud" {
  set_time_limit(8m)
  tab = open(phone)
  put_down(tab, first_finger)
  wait(200ms)
  finish_pinch(tab)
  expect tab.is_visible("Whole map") and tab.is_disabled("Free the clouds")
}

test "a pinch changes nothing but the view, whatever the tool" {
  set_time_limit(8m)
  tab = open(phone)
  tab.tap("Pause")
  wait(400ms)
  before = work_shown(tab)
  for key in ["1", "2", "3", "4", "5", "6"] {
    tab.press(key)
    put_down(tab, first_finger)
    slide(tab, first_finger, 6.0)
    wait(200ms)
    finish_pinch(tab)
    expect work_shown(tab) == before and tab.is_disabled("Undo")
  }
}

test "a second finger that lands late ends a long stroke, and doesn't erase it" {
  set_time_limit(8m)
  tab = open(phone)
  tab.tap("Dig")
  put_down(tab, first_finger)
  wait(2s)
  finish_pinch(tab)
  expect tab.texts(css(".barrow")) != ["Barrow: 300 m³"]

  tab.tap("Undo")
  expect tab.texts(css(".barrow")) == ["Barrow: 300 m³"]
}
