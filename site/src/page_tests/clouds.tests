// Calling a cloud, and dragging one.
import test_tabs { BrowserTab, becomes_true, wait }
import ./helpers/hands { drag, hold }
import ./helpers/picture { color_of, count_along, draw, hue_at, is_white }
import ./helpers/saves { map_saved }
import ./helpers/tabs { Device, laptop, open, with_gpu }

with test_tabs

test "a cloud comes when it's called, and rains and casts a shadow there" {
  set_time_limit(8m)
  tab = open(with_gpu)
  draw(tab)
  expect count_along(tab, 109.5, 48.0, color => color.b < 130) == 0
  expect hue_at(tab, 112.0, 38.0) == :blue
  expect count_along(tab, 109.5, 44.0, color => color.r > 110) == 0

  hold(tab, "Rain", :mouse(112.0, 48.0), 1s)
  draw(tab)
  expect is_white(color_of(tab, 112.0, 37.0))
  expect count_along(tab, 109.5, 48.0, color => color.b < 130) > 10
  expect count_along(tab, 109.5, 44.0, color => color.r > 110) > 0

  tab.click("Free the clouds")
  expect tab.is_disabled("Free the clouds")
}

fn drag_cloud(tab: BrowserTab, from: (F64, F64), to: (F64, F64)) {
  drag(tab, :mouse(from.0, from.1), to.0 - from.0, south: to.1 - from.1)
}

// Where each cloud rains, to the nearest meter.
fn rain_saved(tab: BrowserTab) -> List<(F64, F64)> {
  map_saved(tab).clouds.map(at => (F64(at.x).round(), F64(at.y).round()))
}

// The Knoll, with one cloud at rest on the violet lake and the other raining on `second`.
fn open_with_clouds(second: (F64, F64)) -> BrowserTab {
  tab = open(laptop)
  drag_cloud(tab, (12.0, 19.0), (54.0, 40.0))
  drag_cloud(tab, (54.0, 70.0), second)
  wait(1s)
  expect rain_saved(tab) == [(54.0, 40.0), second]
  tab
}

test "dragging a cloud that's drawn near another's rain leaves that one, and the trial passes" {
  set_time_limit(16m)
  (x, y) = each((54.0, 55.0), (60.0, 54.0))
  tab = open_with_clouds((x, y))
  drag_cloud(tab, (x, y - 9.0), (105.0, 50.0))
  expect rain_saved(tab) == [(54.0, 40.0), (105.0, 50.0)]

  tab.click("Fast forward")
  expect becomes_true(20s, () => tab.is_visible("Next: Castaway"))
}

test "a press where no cloud is drawn calls the one whose rain is nearest" {
  set_time_limit(8m)
  tab = open_with_clouds((54.0, 55.0))
  drag_cloud(tab, (54.0, 66.0), (54.0, 66.0))
  expect rain_saved(tab) == [(54.0, 40.0), (54.0, 66.0)]
}

// Whether the sea is hidden at a place, by something wider than a wave or a raindrop.
fn is_clouded(tab: BrowserTab, x: F64, y: F64) -> Bool {
  [(0.0, 0.0), (-0.2, 0.1), (0.2, -0.1)].all(((dx, dy)) => color_of(tab, x + dx, y + dy).r > 125)
}

test "a press takes a cloud wherever the picture has it, wet or dry, and not 3 m from there" {
  set_time_limit(16m)
  (cloud, edge, west, season) = each((0, 0.0, -10.0, 0s), (1, 120.0, 116.0, 9s))
  tab = open(Device { ..laptop, height: 657 })

  // One is drawn over the sea at row 41, and the other's rain is nearer to all of it.
  drag_cloud(tab, (12.0, 19.0), (edge, if cloud == 0 { 50.0 } else { 41.0 }))
  drag_cloud(tab, (54.0, 70.0), (edge, if cloud == 1 { 50.0 } else { 41.0 }))
  tab.click("Fast forward")
  wait(season)
  tab.click("Pause")
  wait(1s)
  draw(tab)
  places = List.filled_by(40, k => (west + F64(k % 8) * 2.0, 37.0 + F64(k / 8) * 2.0))
  clouded = places.filter(((x, y)) => is_clouded(tab, x, y))
  clear = places.filter(((x, y)) => clouded.all(((u, v)) => (x - u).hypot(y - v) > 3.0))
  expect clouded.size >= 6 and clear.size >= 6

  // No time passes, so neither cloud sets off for where it's dragged.
  for k, place in clouded + clear {
    drag_cloud(tab, place, (F64(k), 70.0))
    taken = rain_saved(tab).find((F64(k), 70.0))
    expect (place, taken) == (place, if k < clouded.size { cloud } else { 1 - cloud })
  }
}
