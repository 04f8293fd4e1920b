// The gauge of a chosen lake or island, and its marks on the map.
import test_tabs { BrowserTab, TestColor, css, wait }
import ../rules/gauge as gauges
import ../rules/grid
import ../rules/play { id_of }
import ./helpers/hands { hold, put_down }
import ./helpers/panels { choose_name, world_shown }
import ./helpers/picture { canvas, color_of, draw, hue_at, pixel_of }
import ./helpers/tabs { begin_paused, laptop, open, phone, play_until, reload_paused, with_gpu }

with test_tabs

// Each of the gauge's figures with its label, and then what it says of the gap.
fn gauge_shown(tab: BrowserTab) -> List<Text> {
  (labels, figures) = (tab.texts(css(".gauge dt")), tab.texts(css(".gauge dd")))
  List.filled_by(labels.size, k => "{labels[k]} {figures[k]}") + tab.texts(css(".outlet"))
}

test "choosing a name opens its gauge, which closes again" {
  set_time_limit(8m)
  tab = open(is_paused: true)
  expect gauge_shown(tab) == []
  choose_name(tab, "Bramble Water")
  expect gauge_shown(tab) == [
    "Level 2.67 m",
    "Low water 2.67 m",
    "High water 2.67 m",
    "Bramble Water's lowest gap is 3.43 m, 0.76 m above its level, and leads to The Sea.",
  ]

  choose_name(tab, "Otter Pool")
  expect gauge_shown(tab)[3]
    == "Otter Pool's lowest gap is 1.95 m, 0.11 m below its level, and leads to The Sea."
  choose_name(tab, "The Sea")
  expect gauge_shown(tab)[3] == "The Sea has no gap."
  tab.click("Close the gauge")
  expect gauge_shown(tab) == []
}

test "a gauge closes when its name is chosen again, and at Undo" {
  set_time_limit(8m)
  tab = open(laptop, is_paused: true)
  choose_name(tab, "Bramble Water")
  expect tab.has_text(css(".gauge"), "Bramble Water")
  choose_name(tab, "Bramble Water")
  expect gauge_shown(tab) == []

  hold(tab, "Dig", :mouse(20.0, 41.0), 0s)
  choose_name(tab, "Bramble Water")
  expect tab.has_text(css(".gauge"), "Bramble Water")
  tab.click("Undo")
  expect gauge_shown(tab) == []
}

test "a lake that's filled in leaves the tree, and its gauge closes" {
  set_time_limit(8m)
  tab = open(laptop, is_paused: true)
  tab.click("Heap")
  choose_name(tab, "Plover Water")
  expect tab.has_text(css(".gauge"), "Plover Water")
  hold(tab, "Heap", :mouse(64.0, 37.0), 1s)
  expect not tab.texts(css(".family .name")).has("Plover Water") and gauge_shown(tab) == []
}

test "high and low water are kept unseen, come back with Undo and Redo, and begin again on reload" {
  set_time_limit(8m)
  tab = open(is_paused: true)
  begin_paused(tab, "Castaway")
  play_until(tab, 1800)
  choose_name(tab, "Quill Loch")
  aged = gauge_shown(tab)
  expect aged[..3] == ["Level 2.01 m", "Low water 2.01 m", "High water 2.89 m"]
  expect aged[3]
    == "Quill Loch's lowest gap is 3.71 m, 1.70 m above its level, and leads to The Sea."

  tab.click("Start over")
  choose_name(tab, "Quill Loch")
  expect gauge_shown(tab)[..3] == ["Level 2.05 m", "Low water 2.05 m", "High water 2.05 m"]
  for label in ["Undo", "Redo", "Undo"] {
    tab.click(label)
    choose_name(tab, "Quill Loch")
    expect gauge_shown(tab)[2] == if label == "Undo" { aged[2] } else { "High water 2.05 m" }
  }

  reload_paused(tab)
  tab.click(css("[role=treeitem][aria-level='3']"))
  expect gauge_shown(tab)[..3] == ["Level 2.01 m", "Low water 2.01 m", "High water 2.01 m"]
}

test "the keys can open an island's gauge and go to the map, and it follows a spade while paused" {
  set_time_limit(8m)
  tab = open(is_paused: true)
  tab.press("3")
  tab.focus(css("[role=tree]"))
  for key in ["home", "down", "down", "down", "enter", "tab"] { tab.press(key) }
  before = gauge_shown(tab)
  expect before[..3] == ["Summit 8.37 m", "Stays clear 1,125 of 1,151 m²", "High water 2.67 m"]

  expect tab.is_focused(css("[aria-label='Go to the map']"))
  tab.press("enter")
  expect tab.is_focused(canvas)
  put_down(tab, :keys)
  wait(1s)
  expect gauge_shown(tab)[0] != before[0] and tab.has_text(css(".gauge"), "Quill Ait")
}

test "digging below a gap changes where it leads, and not its height, while time is stopped" {
  set_time_limit(8m)
  tab = open(with_gpu)
  begin_paused(tab, "Castaway")
  choose_name(tab, "Marrow Tarn")
  before = gauge_shown(tab)[3]
  expect before.contains("gap is 5.31 m,") and before.ends_with("leads to Bramble Water.")
  hold(tab, "Dig", :mouse(20.5, 18.5), 600ms)
  after = gauge_shown(tab)[3]
  expect after.contains("gap is 5.31 m,") and after.ends_with("leads to The Sea.")
}

// Whether all of the gauge is on a screen of this height, and is clear of the map.
fn is_beside_map(tab: BrowserTab, height: F64) -> Bool {
  (gauge, map) = (tab.bounding_box(css(".gauge")), tab.bounding_box(canvas))
  map.y >= 0.0
    and 0.0 <= gauge.y <= height + 1.0 - gauge.height
    and (gauge.y >= map.y + map.height - 1.0 or gauge.x >= map.x + map.width - 1.0)
}

test "on a phone, the gauge and the map are in sight together, however it's scrolled or held" {
  set_time_limit(8m)
  tab = open(phone)
  tab.tap(css(".name", text: "Bramble Water"))
  for distance in [2000.0, -300.0, -2000.0] {
    tab.scroll_by(css(".gauge"), 0.0, distance)
    wait(400ms)
    expect is_beside_map(tab, 800.0) and not tab.overflows_horizontally(css("main"))
  }

  tab.resize(800, 390)
  wait(400ms)
  expect is_beside_map(tab, 390.0)
}

// Whether there's ink in the middle of a cell, where its stroke or its dot would be.
fn is_inked(tab: BrowserTab, cell: grid.Cell) -> Bool {
  middle = grid.center_of(cell)
  TestColor { r, g, b, .. } = color_of(tab, F64(middle.x), F64(middle.y))
  max(r, max(g, b)) < 130 and b > g
}

test "a lake's gap is marked, its islands hatched and its bed stippled, and so for an island in it" {
  set_time_limit(32m)
  tab = open(with_gpu)
  play_until(tab, 1200)
  world = world_shown(tab)
  gauge = gauges.read(world, id_of(world, "Bramble Water")) else panic("the lake has gone")

  // Marrow Holm and the water round it have marks of both kinds, and cells that have none.
  cells = List.filled_by(14 * 10, k => grid.cell_at(23 + k % 10, 31 + k / 10))
  marked = cells.filter(cell => gauge.flooding.has(cell) or gauge.drying.has(cell))
  expect cells.count(cell => gauge.flooding.has(cell)) > 5
  expect cells.count(cell => gauge.drying.has(cell)) > 5
  for name in ["Bramble Water", "Marrow Holm"] {
    choose_name(tab, name)
    draw(tab)
    expect cells.filter(cell => is_inked(tab, cell)) == marked
    expect [hue_at(tab, 87.0, 41.0), hue_at(tab, 76.0, 41.0)] == [:turquoise, :gold]

    (mark, (x, y)) = (tab.bounding_box(css(".labels .gap-mark")), pixel_of(tab, 100.5, 40.5))
    expect (mark.x + mark.width / 2.0 - x).abs() < 1.0
    expect (mark.y + mark.height / 2.0 - y).abs() < 1.0
  }

  // Heaping clears the hatching, though time is stopped.
  shore = gauge.flooding.first_where(cell => cells.has(cell)) else panic("nothing floods")
  middle = grid.center_of(shore)
  hold(tab, "Heap", :mouse(F64(middle.x), F64(middle.y)), 600ms)
  draw(tab)
  expect not is_inked(tab, shore) and cells.any(cell => is_inked(tab, cell))

  tab.click("Close the gauge")
  draw(tab)
  expect not cells.any(cell => is_inked(tab, cell)) and tab.count(css(".gap-mark")) == 0
}
