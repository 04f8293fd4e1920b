// What the GPU draws of the world.
import test_tabs { BrowserTab, TestColor, becomes_true, css, wait }
import ./helpers/hands { Hand, hold, point_at, put_down, take_up }
import ./helpers/picture { canvas, color_of, count_along, draw, hue_at }
import ./helpers/tabs { open, with_gpu }

with test_tabs

test "the sea, an island, its lake and the island in that each have their own color" {
  set_time_limit(8m)
  tab = open(with_gpu)
  draw(tab)
  hues = [3.0, 16.0, 87.0, 77.0].map(x => hue_at(tab, x, 41.0))
  expect hues == [:blue, :green, :turquoise, :gold]
  expect tab.browser_messages() == []
}

// Drags the pointer twice round an oval in the middle of the map.
fn circle(tab: BrowserTab, across: F64, down: F64, frames: Int) {
  hand: Hand = :mouse(60.0 + across, 40.0)
  put_down(tab, hand)
  for k in 0..frames {
    turn = F64(k) / F64(frames) * 12.57
    point_at(tab, 60.0 + turn.cos() * across, 40.0 + turn.sin() * down)
    wait(200ms)
  }

  take_up(tab, hand)
}

test "the seven depths of Nesting Dolls each have their own color, on the map and in its emblem" {
  set_time_limit(80m)
  tab = open(with_gpu)
  tab.click("Maps")
  tab.click("Nesting Dolls")
  hold(tab, "Rain", :mouse(66.0, 40.0), 400ms)
  tab.click("Dig")
  tab.press("[")
  circle(tab, 18.0, 11.5, 67)
  circle(tab, 6.0, 4.5, 25)
  hold(tab, "Rain", :mouse(66.0, 40.0), 200ms)
  tab.click("Fast forward")
  expect becomes_true(
    8s,
    () => tab.name_of(css(".commission .emblem")) == "7 of 7 depths are there",
  )
  wait(1s)
  tab.click("Pause")
  hold(tab, "Rain", :mouse(66.0, 0.0), 1s)
  draw(tab)
  hues = [2.0, 12.0, 23.0, 33.0, 42.0, 48.0, 54.0].map(x => hue_at(tab, x, 41.0))
  expect hues == [:blue, :green, :turquoise, :gold, :violet, :coral, :pink]
  cream = color_of(tab, 60.0, 41.0)
  expect cream.r > cream.g > cream.b > 170

  fills =
    List.filled_by(7, k => tab.attribute(css(".commission ellipse:nth-of-type({k + 1})"), "fill"))
  expect Set.of(fills).size == 7 and fills[5..] == ["rgb(240 108 196)", "rgb(250 240 216)"]
}

test "there are dark woods on the island, and its grass turns to straw in the dry season" {
  set_time_limit(8m)
  tab = open(with_gpu)
  draw(tab)
  expect count_along(tab, 13.0, 34.0, color => color.g < 110) > 5
  lush = color_of(tab, 94.0, 14.0)

  tab.click("Fast forward")
  wait(9s)
  draw(tab)
  expect color_of(tab, 94.0, 14.0).r > lush.r + 15
}

test "a ring spreads from a new island, and fades" {
  set_time_limit(8m)
  tab = open(with_gpu)
  tab.click("Pause")
  hold(tab, "Heap", :mouse(114.0, 54.0), 1s)
  tab.click("Rain")
  draw(tab)
  expect count_along(tab, 104.5, 54.0, color => color.r > 150) > 0

  wait(2s)
  draw(tab)
  expect count_along(tab, 104.5, 54.0, color => color.r > 150) == 0
}

// Otter Pool's gap is in its north bank.
fn count_by_gap(tab: BrowserTab, rows_down: [F64], is_wanted: fn(TestColor) -> Bool) -> Int {
  rows_down.sum(y => count_along(tab, 102.0, y, color => is_wanted(color)))
}

test "arrows and a stream run from a spilling lake, and are gone in the dry season" {
  set_time_limit(32m)
  tab = open(with_gpu)
  wait(8s)
  draw(tab)
  expect count_by_gap(tab, [15.0, 15.3, 15.6], color => color.r > 235 and color.b > 235) > 2
  expect count_by_gap(tab, [13.0, 13.5], color => color.b > 140) > 6

  tab.click("Fast forward")
  wait(9s)
  draw(tab)
  expect count_by_gap(tab, [15.0, 15.3, 15.6], color => color.r > 235 and color.b > 235) == 0
  expect count_by_gap(tab, [13.0, 13.5], color => color.b > 140) == 0
}

test "a red flag flies on the deepest island, and gulls fly round it" {
  set_time_limit(8m)
  tab = open(with_gpu)
  tab.click("Maps")
  tab.click("Nesting Dolls")
  tab.click("Pause")
  wait(15s)
  draw(tab)
  (name, map) =
    (tab.bounding_box(css(".labels span", text: "Bramble Cay")), tab.bounding_box(canvas))
  (x, y) = (name.x + name.width / 2.0 - map.x, name.y + name.height / 2.0 - map.y)
  cloth = tab.color_at(canvas, x + 4.0, y - 26.0)
  expect cloth.r > 180 and cloth.g < 70

  // Nothing else near the flag is pure white.
  spots = List.filled_by(1500, k => (x - 60.0 + F64(k % 25) * 5.0, y - 40.0 + F64(k / 25)))
  expect spots.any(((across, down)) => tab.color_at(canvas, across, down).b > 252)
}

test "the map comes back after the GPU is lost" {
  set_time_limit(8m)
  tab = open(with_gpu)
  tab.lose_gpu(3s)
  wait(2.5s)
  expect tab.is_visible("This map needs a browser with WebGPU.")
  wait(3s)
  draw(tab)
  expect hue_at(tab, 87.0, 41.0) == :turquoise
  expect not tab.is_visible("This map needs a browser with WebGPU.")
}
