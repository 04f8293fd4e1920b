import json
import shading { vec2 }
import test_tabs { BrowserTab, TestColor, becomes_true, css, open_blank_tab, open_tab, role, wait }
import ./draw/camera { Camera }
import ./rules/commissions { Commission }
import ./rules/gauge as gauges
import ./rules/grid { columns, meter, rows }
import ./rules/land { Land }
import ./rules/play { id_of, without_first_heights }
import ./rules/saved_map { SavedMap }
import ./rules/tools { Spade, Stroke }
import ./rules/world { World }

with test_tabs

const canvas = css("canvas")

// The GPU is drawn in software, so it only draws when a test is about to look.
fn open_with_gpu(width: Int = 1100, height: Int = 700) -> BrowserTab {
  tab = open_blank_tab()
  tab.add_gpu()
  tab.resize(width, height)
  tab.set_frame_rate(5)
  tab.set_gpu_drawing(false)
  tab.visit("/")
  wait(400ms)
  tab
}

fn draw(tab: BrowserTab) {
  tab.set_gpu_drawing(true)
  wait(400ms)
  tab.set_gpu_drawing(false)
}

// The pixel of the canvas at which a place on the map is shown.
fn pixel_of(tab: BrowserTab, x: F64, y: F64) -> (F64, F64) {
  box = tab.bounding_box(canvas)
  scale = min(box.width / F64(columns), box.height / F64(rows))
  (
    box.width / 2.0 + (x - F64(columns) / 2.0) * scale,
    box.height / 2.0 + (y - F64(rows) / 2.0) * scale,
  )
}

fn color_of(tab: BrowserTab, x: F64, y: F64) -> TestColor {
  (across, down) = pixel_of(tab, x, y)
  tab.color_at(canvas, across, down)
}

type Hue = gray | coral | gold | green | turquoise | blue | violet | pink

fn hue_at(tab: BrowserTab, x: F64, y: F64) -> Hue {
  TestColor { r, g, b, .. } = color_of(tab, x, y)
  if max(r, max(g, b)) - min(r, min(g, b)) < 30 { return :gray }
  degrees = (1.732 * F64(g - b)).atan2(F64(2 * r - g - b)) * 57.3
  match degrees.to_int_clamped().floor_mod(360) {
    0..=27 => :coral
    28..=60 => :gold
    61..=150 => :green
    151..=195 => :turquoise
    196..=225 => :blue
    226..=285 => :violet
    else => :pink
  }
}

test "the sea, an island, its lake and the island in that each have their own color" {
  set_time_limit(8m)
  tab = open_with_gpu()
  draw(tab)
  hues = [3.0, 16.0, 87.0, 77.0].map(x => hue_at(tab, x, 41.0))
  expect hues == [:blue, :green, :turquoise, :gold]
  expect tab.browser_messages() == []
}

test "the map comes back after the GPU is lost" {
  set_time_limit(8m)
  tab = open_with_gpu()
  tab.lose_gpu(3s)
  wait(2.5s)
  expect tab.is_visible("This map needs a browser with WebGPU.")
  wait(3s)
  draw(tab)
  expect hue_at(tab, 87.0, 41.0) == :turquoise
  expect not tab.is_visible("This map needs a browser with WebGPU.")
}

fn point_at(tab: BrowserTab, x: F64, y: F64) {
  (across, down) = pixel_of(tab, x, y)
  tab.point_at(canvas, across, down)
}

fn hold(tab: BrowserTab, tool: Str, x: F64, y: F64, time: Duration) {
  tab.click(tool)
  point_at(tab, x, y)
  tab.pointer_down()
  wait(time)
  tab.pointer_up()
}

fn is_white(color: TestColor) -> Bool { min(color.r, min(color.g, color.b)) > 200 }

test "heaping earth in the lake makes a golden island, and Undo takes it back" {
  set_time_limit(8m)
  tab = open_with_gpu()
  hold(tab, "Heap", 85.0, 41.0, 1.2s)
  wait(1s)
  draw(tab)
  expect hue_at(tab, 85.0, 41.0) == :gold
  expect is_white(color_of(tab, 89.0, 41.0))  // The brush's ring
  expect tab.texts(css(".barrow")) != ["Barrow: 300 m³"]

  tab.click("Undo")
  draw(tab)
  expect hue_at(tab, 85.0, 41.0) == :turquoise
  expect not is_white(color_of(tab, 89.0, 41.0))
  expect tab.texts(css(".barrow")) == ["Barrow: 300 m³"]
}

test "the barrow empties, and digging fills it again, even while time is stopped" {
  set_time_limit(8m)
  tab = open_with_gpu()
  tab.press("p")
  tab.press("]")
  hold(tab, "Heap", 3.0, 41.0, 4s)
  expect tab.value("Brush size") == "5"
  expect tab.is_visible("Barrow empty: dig first")
  hold(tab, "Dig", 20.0, 41.0, 1s)
  expect not tab.is_visible("Barrow empty: dig first")
}

test "the seasons pass at the speed that's chosen" {
  set_time_limit(8m)
  tab = open_tab("/")
  tab.set_frame_rate(5)
  tab.click("Pause")
  wait(40s)
  expect tab.texts(css(".date > *")) == ["Wet season", "Year 1"]
  tab.click("Fast forward")
  wait(7s)
  expect tab.texts(css(".date > *")) == ["Dry season", "Year 1"]
}

// How many of 40 places, in a line across the map from (x, y), have a color that passes a test.
fn count_along(tab: BrowserTab, x: F64, y: F64, is_wanted: fn(TestColor) -> Bool) -> Int {
  (across, down) = pixel_of(tab, x, y)
  List
    .filled_by(40, k => tab.color_at(canvas, across + F64(k), down))
    .count(color => is_wanted(color))
}

test "a cloud comes when it's called, and rains and casts a shadow there" {
  set_time_limit(8m)
  tab = open_with_gpu()
  draw(tab)
  expect count_along(tab, 109.5, 48.0, color => color.b < 130) == 0
  expect hue_at(tab, 112.0, 38.0) == :blue
  expect count_along(tab, 109.5, 44.0, color => color.r > 110) == 0

  hold(tab, "Rain", 112.0, 48.0, 1s)
  draw(tab)
  expect is_white(color_of(tab, 112.0, 37.0))
  expect count_along(tab, 109.5, 48.0, color => color.b < 130) > 10
  expect count_along(tab, 109.5, 44.0, color => color.r > 110) > 0

  tab.click("Free the clouds")
  expect tab.is_disabled("Free the clouds")
}

test "there are dark woods on the island, and its grass turns to straw in the dry season" {
  set_time_limit(8m)
  tab = open_with_gpu()
  draw(tab)
  expect count_along(tab, 13.0, 34.0, color => color.g < 110) > 5
  lush = color_of(tab, 94.0, 14.0)

  tab.click("Fast forward")
  wait(9s)
  draw(tab)
  expect color_of(tab, 94.0, 14.0).r > lush.r + 15
}

// Each row of the family tree, with a dot for each shore that encloses it.
fn tree_rows(tab: BrowserTab) -> List<Text> {
  tab.texts(css(".family .name")).map(name => {
    level = tab.attribute(css("[role=treeitem]", showing: name), "aria-level")?.to_int() else 0
    ".".repeat(level - 1) + name
  })
}

test "a new island joins the family tree under its lake, and is in the news" {
  set_time_limit(8m)
  tab = open_with_gpu()
  expect tree_rows(tab)[..4] == ["The Sea", ".Alder Isle", "..Bramble Water", "...Quill Ait"]

  wait(4s)
  before = tree_rows(tab)
  hold(tab, "Heap", 86.0, 41.0, 600ms)
  wait(400ms)
  arrivals = tree_rows(tab).filter(row => not before.has(row))
  news = tab.texts(css(".news li"))
  expect arrivals.any(
    row => news.has("{row.strip_prefix("...") else "Nobody"} rose from the water")
  )
}

test "a lake is named on the map, and is picked out when it's chosen in the tree" {
  set_time_limit(8m)
  tab = open_with_gpu()
  (label, map) =
    (tab.bounding_box(css(".labels span", text: "Otter Pool")), tab.bounding_box(canvas))
  (x, y) = pixel_of(tab, 101.0, 20.0)
  expect (label.x + label.width / 2.0 - map.x - x).abs() < 25.0
    and (label.y - map.y - y).abs() < 25.0

  draw(tab)
  expect count_along(tab, 25.0, 45.0, color => color.r > 105) < 4
  tab.click(css(".name", text: "Bramble Water"))
  draw(tab)
  expect tab.is_visible("Bramble Water is a lake on an island.")
  expect count_along(tab, 25.0, 45.0, color => color.r > 105) > 30
}

fn trial_progress(tab: BrowserTab) -> List<Text?> {
  [tab.attribute(css(".wet progress"), "value"), tab.attribute(css(".dry progress"), "value")]
}

test "a cloud over the crater makes a coral island, which wins the first commission" {
  set_time_limit(32m)
  tab = open_with_gpu()
  expect tab.is_visible("An island in a lake on an island in a lake on an island.")
  expect tab.name_of(css(".commission .emblem")) == "4 of 5 depths are there"
  expect tab.has_text(css(".hint"), "Drag a cloud until its dashed ring is on the violet lake")

  hold(tab, "Rain", 54.0, 40.0, 400ms)
  tab.click("Fast forward")
  wait(6s)
  expect tab.name_of(css(".commission .emblem")) == "5 of 5 depths are there"
  expect trial_progress(tab)[0] != "0" and trial_progress(tab)[1] == "0"
  tab.click("Pause")
  draw(tab)
  expect [hue_at(tab, 49.0, 41.0), hue_at(tab, 62.0, 42.0)] == [:violet, :coral]

  tab.click("Fast forward")
  wait(9s)
  expect trial_progress(tab)[1] == "100" and not tab.is_visible("Next: Castaway")
  expect tab.stored(:local, "atlas") is none
  expect becomes_true(6s, () => tab.is_visible("The Knoll has lasted a whole year."))
  tab.click("Next: Castaway")
  expect tab.stored(:local, "atlas") is not none
  expect tab.is_visible("An island in a lake on an island.")
  expect trial_progress(tab) == ["0", "0"]

  tab.reload()
  tab.click("Maps")
  expect tab.texts(css(".maps button", showing: "In the atlas")).size == 1
  expect tab.has_text(css(".maps button", showing: "The Knoll"), "In the atlas")
}

test "a trial goes on when a cloud is moved, starts over at a spade, and comes back with Undo" {
  set_time_limit(8m)
  tab = open_with_gpu()
  hold(tab, "Rain", 54.0, 40.0, 400ms)
  tab.click("Fast forward")
  wait(3s)
  tab.click("Pause")
  progress = trial_progress(tab)
  expect progress[0] != "0"

  hold(tab, "Rain", 110.0, 70.0, 400ms)
  tab.click("Free the clouds")
  expect trial_progress(tab) == progress

  hold(tab, "Dig", 3.0, 41.0, 400ms)
  expect trial_progress(tab) == ["0", "0"]
  tab.click("Undo")
  expect trial_progress(tab) == progress
}

// Drags the pointer twice round an oval in the middle of the map.
fn circle(tab: BrowserTab, across: F64, down: F64, frames: Int) {
  for k in 0..frames {
    turn = F64(k) / F64(frames) * 12.57
    point_at(tab, 60.0 + turn.cos() * across, 40.0 + turn.sin() * down)
    if k == 0 { tab.pointer_down() }
    wait(200ms)
  }

  tab.pointer_up()
}

test "the seven depths of Nesting Dolls each have their own color, on the map and in its emblem" {
  set_time_limit(80m)
  tab = open_with_gpu()
  tab.click("Maps")
  tab.click("Nesting Dolls")
  hold(tab, "Rain", 66.0, 40.0, 400ms)
  tab.click("Dig")
  tab.press("[")
  circle(tab, 18.0, 11.5, 67)
  circle(tab, 6.0, 4.5, 25)
  hold(tab, "Rain", 66.0, 40.0, 200ms)
  tab.click("Fast forward")
  expect becomes_true(
    8s,
    () => tab.name_of(css(".commission .emblem")) == "7 of 7 depths are there",
  )
  wait(1s)
  tab.click("Pause")
  hold(tab, "Rain", 66.0, 0.0, 1s)
  draw(tab)
  hues = [2.0, 12.0, 23.0, 33.0, 42.0, 48.0, 54.0].map(x => hue_at(tab, x, 41.0))
  expect hues == [:blue, :green, :turquoise, :gold, :violet, :coral, :pink]
  cream = color_of(tab, 60.0, 41.0)
  expect cream.r > cream.g > cream.b > 170

  fills =
    List.filled_by(7, k => tab.attribute(css(".commission ellipse:nth-of-type({k + 1})"), "fill"))
  expect Set.of(fills).size == 7 and fills[5..] == ["rgb(240 108 196)", "rgb(250 240 216)"]
}

test "open water has no trial, and each visit is to another archipelago" {
  set_time_limit(8m)
  tab = open_tab("/")
  tab.click("Maps")
  tab.click("Open water")
  expect tab.count(css("progress")) == 0
  areas = tab.texts(css(".family .area"))
  tab.click("Start over")
  expect tab.texts(css(".family .area")) != areas
  tab.click("Undo")
  expect tab.texts(css(".family .area")) == areas
}

fn figure(text: Str) -> Int {
  text.replace(",", "").to_int() else panic("{text} isn't a number")
}

test "the water adds up, and the lineage has a tie for each kind of event, as a year goes by" {
  set_time_limit(8m)
  tab = open_tab("/")
  tab.set_frame_rate(5)
  expect tab.count(css(".tie")) == 0
  tab.click("Fast forward")
  var last_rain = 0
  for _ in 0..6 {
    wait(2s)
    [rain, stored, evaporated, drained] =
      tab.texts(css(".ledger b")).map(text => figure(text)) else panic("a figure is missing")
    expect rain == stored + evaporated + drained and rain > last_rain
    expect stored > 8000 and evaporated > 0 and drained > 0
    last_rain = rain
  }

  for words in ["split from", "merged into", "spilled into"] {
    expect tab.count(css(".tie[data-tip*='{words}']")) > 0
  }

  expect tab.count(css(".tie.spill")) == tab.count(css(".tie[data-tip*='spilled']"))
  expect tab.texts(css(".strands span")).has("Bramble Water")
  expect tab.attribute(css(".strand[data-tip='Bramble Water']"), "stroke") == "rgb(47 208 200)"
}

// The lineage's picture ends at the step that the panels show.
fn step_shown(tab: BrowserTab) -> Int {
  box = tab.attribute(css(".strands svg"), "viewBox") else panic("the lineage has no viewBox")
  [start, _, width, _] = box.words().list() else panic("{box} isn't a viewBox")
  figure(start) + figure(width)
}

// The first commission's world, left alone for as long as the page's has been.
fn world_shown(tab: BrowserTab) -> World {
  var world = Commission.knoll.world()
  now = step_shown(tab)
  while world.time < now { world.step() }
  world
}

test "the ledger shows each of the world's figures under its own name" {
  set_time_limit(8m)
  tab = open_tab("/")
  tab.set_frame_rate(5)
  wait(3s)
  water = world_shown(tab).water
  exact = [water.rained, water.depths.sum(), water.evaporated, water.drained]
  expect (water.evaporated - water.drained).abs() > 2 * meter  // Or else a swap could pass.
  expect tab.texts(css(".ledger small")) == ["m³ of rain", "stored", "evaporated", "drained"]
  for at, text in tab.texts(css(".ledger b")) {
    expect (figure(text) * meter - exact[at]).abs() < meter
  }
}

test "the family tree has each region's name, depth and area, and the news has the latest events" {
  set_time_limit(8m)
  tab = open_tab("/")
  tab.set_frame_rate(5)
  start = step_shown(tab)
  wait(10s)
  tab.click("Pause")
  wait(400ms)
  family = world_shown(tab).family
  expect (step_shown(tab) - start - 300).abs() <= 6  // A year lasts a minute, give or take a frame.

  (names, areas) = (tree_rows(tab), tab.texts(css(".family .area")))
  shown = List.filled_by(names.size, k => "{names[k]}: {areas[k]}")
  expected = List.filled_by(family.ids.size, at => {
    region = family.survey.regions[at]
    "{".".repeat(region.depth)}{family.member(at).name()}: {region.area.with_commas()} m²"
  })

  expect shown.sorted() == expected.sorted()
  sentences = family.chronicle.events.reversed().map(event => event.sentence())
  expect tab.texts(css(".news li")) == sentences
}

test "a ring spreads from a new island, and fades" {
  set_time_limit(8m)
  tab = open_with_gpu()
  tab.click("Pause")
  hold(tab, "Heap", 114.0, 54.0, 1s)
  tab.click("Rain")
  draw(tab)
  expect count_along(tab, 104.5, 54.0, color => color.r > 150) > 0

  wait(2s)
  draw(tab)
  expect count_along(tab, 104.5, 54.0, color => color.r > 150) == 0
}

// Otter Pool's gap is in its north bank.
fn count_by_gap(tab: BrowserTab, rows_down: [F64], is_wanted: fn(TestColor) -> Bool) -> Int {
  rows_down.sum(y => count_along(tab, 102.0, y, color => is_wanted(color)))
}

test "arrows and a stream run from a spilling lake, and are gone in the dry season" {
  set_time_limit(8m)
  tab = open_with_gpu()
  wait(8s)
  draw(tab)
  expect count_by_gap(tab, [15.0, 15.3, 15.6], color => color.r > 235 and color.b > 235) > 2
  expect count_by_gap(tab, [13.0, 13.5], color => color.b > 140) > 6

  tab.click("Fast forward")
  wait(9s)
  draw(tab)
  expect count_by_gap(tab, [15.0, 15.3, 15.6], color => color.r > 235 and color.b > 235) == 0
  expect count_by_gap(tab, [13.0, 13.5], color => color.b > 140) == 0
}

test "the wheel zooms in on the pointer, and a tool still lands where it's pointed" {
  set_time_limit(8m)
  tab = open_with_gpu()
  point_at(tab, 86.0, 41.0)
  tab.scroll_by(canvas, 0.0, -300.0)
  expect tab.is_visible("Whole map")
  tab.click("Heap")
  tab.point_at(canvas, 300.0, 380.0)
  tab.pointer_down()
  wait(1.4s)
  tab.pointer_up()
  tab.point_at(canvas, 5.0, 5.0)
  wait(2s)
  draw(tab)
  mound = tab.color_at(canvas, 300.0, 380.0)
  expect mound.r > mound.b + 30
  expect hue_at(tab, 3.0, 41.0) == :green  // This pixel showed the sea before the zoom.

  tab.click("Whole map")
  expect not tab.is_visible("Whole map")
}

fn open_on_phone() -> BrowserTab {
  tab = open_blank_tab()
  tab.add_gpu()
  tab.add_touch_screen()
  tab.resize(390, 800)
  tab.set_frame_rate(5)
  tab.set_gpu_drawing(false)
  tab.visit("/")
  wait(400ms)
  tab
}

// Puts down a second finger, spreads it from the first, and lifts them both.
fn finish_pinch(tab: BrowserTab) {
  tab.finger_down(canvas, 220.0, 150.0, finger: 2)
  tab.finger_move(canvas, 280.0, 150.0, finger: 2)
  wait(400ms)
  tab.finger_up(2)
  tab.finger_up()
}

test "on a phone, a pinch zooms without digging" {
  set_time_limit(8m)
  tab = open_on_phone()
  tab.tap("Dig")
  wait(400ms)
  expect not tab.overflows_horizontally(css("main"))

  tab.finger_down(canvas, 180.0, 150.0)
  wait(400ms)
  expect tab.texts(css(".barrow")) != ["Barrow: 300 m³"]
  finish_pinch(tab)
  expect tab.is_visible("Whole map") and tab.texts(css(".barrow")) == ["Barrow: 300 m³"]
}

test "a pinch doesn't call a cloud" {
  set_time_limit(8m)
  tab = open_on_phone()
  tab.finger_down(canvas, 180.0, 150.0)
  wait(200ms)
  finish_pinch(tab)
  expect tab.is_visible("Whole map") and tab.is_disabled("Free the clouds")
}

// What a person would miss if it went. Time has to be stopped.
fn work_shown(tab: BrowserTab) -> List<Text> {
  tab.press("1")
  has_placed_cloud = not tab.is_disabled("Free the clouds")
  tab.press("2")
  areas_shown(tab) + tab.texts(css(".commission h2, .barrow, .ledger b")) + ["{has_placed_cloud}"]
}

test "a pinch changes nothing but the view, whatever the tool" {
  set_time_limit(8m)
  tab = open_on_phone()
  tab.tap("Pause")
  wait(400ms)
  before = work_shown(tab)
  for key in ["1", "2", "3", "4", "5", "6"] {
    tab.press(key)
    tab.finger_down(canvas, 180.0, 150.0)
    tab.finger_move(canvas, 200.0, 150.0)
    wait(200ms)
    finish_pinch(tab)
    expect work_shown(tab) == before and tab.is_disabled("Undo")
  }
}

test "a second finger that lands late ends a long stroke, and doesn't erase it" {
  set_time_limit(8m)
  tab = open_on_phone()
  tab.tap("Dig")
  tab.finger_down(canvas, 180.0, 150.0)
  wait(2s)
  finish_pinch(tab)
  expect tab.texts(css(".barrow")) != ["Barrow: 300 m³"]

  tab.tap("Undo")
  expect tab.texts(css(".barrow")) == ["Barrow: 300 m³"]
}

test "the help lists the keys, and they choose the tools" {
  set_time_limit(8m)
  tab = open_tab("/")
  tab.press("4")
  expect tab.texts(css(".tool[aria-pressed=true]")) == ["Push"]
  tab.click("Help")
  expect tab.has_text(css("dialog"), "covers 6 m²") and tab.has_text(css("dialog"), "Larger brush")
  expect tab.has_text(css("dialog"), "its gauge") and tab.has_text(css("dialog"), "no forecast")
  expect tab.has_text(css("dialog"), "Restore puts the ground under the brush back")
  expect tab.has_text(css("dialog"), "Its rain falls where you point, inside its dashed ring")
}

// Tabs to the map, which is the page's first stop, and moves the cursor from its middle.
fn steer(tab: BrowserTab, east: Int, south: Int) {
  tab.press("tab")
  for _ in 0..east.abs() {
    tab.press(if east > 0 { "right" } else { "left" })
  }

  for _ in 0..south.abs() {
    tab.press(if south > 0 { "down" } else { "up" })
  }
}

test "the first commission's lake can be filled with only a keyboard" {
  set_time_limit(8m)
  tab = open_tab("/")
  tab.set_frame_rate(5)
  steer(tab, -6, 0)
  expect tab.is_focused(canvas)
  tab.press("space")
  tab.press("f")
  wait(4s)
  expect tab.name_of(css(".commission .emblem")) == "5 of 5 depths are there"
}

fn open_paused() -> BrowserTab {
  tab = open_tab("/")
  tab.set_frame_rate(5)
  tab.press("p")
  wait(400ms)
  tab
}

// Drags the tool six cells east with the keys, and waits for the panels.
fn stroke_east(tab: BrowserTab) {
  tab.key_down("space")
  for _ in 0..6 { tab.press("right") }
  tab.key_up("space")
  wait(400ms)
}

fn areas_shown(tab: BrowserTab) -> List<Text> { tab.texts(css(".family .area")).sorted() }

fn areas_of(world: World) -> List<Text> {
  world.family.survey.regions.map(region => "{region.area.with_commas()} m²").sorted()
}

test "each spade can be dragged with the keys, and does just what that stroke should" {
  set_time_limit(8m)
  spade = Spade.all[each(0..5)]
  tab = open_paused()
  var world = world_shown(tab)
  steer(tab, 0, 0)
  if spade == :restore {
    // It needs something to put back.
    tab.press("4")
    stroke_east(tab)
    for _ in 0..6 { tab.press("left") }
    world.sculpt(Stroke { spade: :push, from: vec2(60, 40), to: vec2(66, 40), radius: 4 })
    world.settle()
  }

  before = areas_of(world)
  tab.press("{Int(spade) + 2}")
  stroke_east(tab)

  world.sculpt(Stroke { spade, from: vec2(60, 40), to: vec2(66, 40), radius: 4 })
  world.settle()
  expect areas_shown(tab) == areas_of(world) and areas_of(world) != before
  expect tab.texts(css(".barrow")) == ["Barrow: {world.land.barrow / meter} m³"]
}

test "the keys zoom the map, and it pans to keep their cursor in sight" {
  set_time_limit(8m)
  tab = open_with_gpu()
  steer(tab, 1, 0)
  for _ in 0..4 { tab.press("=") }
  expect tab.is_visible("Whole map")
  for _ in 0..10 { tab.press("shift+left") }
  (cursor, map) = (tab.bounding_box(css(".cursor")), tab.bounding_box(canvas))
  expect map.x <= cursor.x < map.x + map.width / 4.0

  tab.press("0")
  expect not tab.is_visible("Whole map")
}

test "all that the lineage tells a hovering mouse is in the news, which the keys can scroll" {
  set_time_limit(8m)
  tab = open_tab("/")
  tab.set_frame_rate(5)
  tab.press("f")
  wait(5s)
  ties = tab.count(css(".tie"))
  told = Set.of(tab.texts(css(".news li")))
    .keys()
    .sum(sentence => tab.count(css(".tie[data-tip='{sentence}']")))
  expect told == ties > 4
  expect tab.attribute(css(".news ol"), "tabindex") == "0"
}

test "Undo brings back a map after Start over" {
  set_time_limit(8m)
  tab = open_paused()
  tab.press("2")
  steer(tab, 0, 0)
  stroke_east(tab)
  dug = tab.texts(css(".barrow"))
  tab.click("Start over")
  expect tab.texts(css(".barrow")) == ["Barrow: 300 m³"]
  tab.press("ctrl+z")
  expect tab.texts(css(".barrow")) == dug
}

// Digs a trench and places a cloud, on Castaway, while time is stopped.
fn open_with_work() -> BrowserTab {
  tab = open_paused()
  tab.click("Maps")
  tab.click("Castaway")
  tab.press("p")
  tab.focus(canvas)
  tab.press("2")
  stroke_east(tab)
  tab.press("1")
  stroke_east(tab)
  tab
}

test "whichever control takes a person's work away, one key brings it all back" {
  set_time_limit(8m)
  tab = open_with_work()
  work = work_shown(tab)
  for (clicks, key) in [
    ("Start over", "ctrl+z"),
    ("Maps,Castaway", "ctrl+z"),
    ("Maps,The Lagoon", "ctrl+z"),
    ("Maps,Open water", "ctrl+z"),
    ("Undo", "ctrl+shift+z"),
  ] {
    for label in clicks.split(',') { tab.click(label) }
    expect work_shown(tab) != work
    tab.press(key)
    tab.click("Pause")
    expect work_shown(tab) == work
  }
}

fn reload_paused(tab: BrowserTab) {
  tab.reload()
  tab.press("p")
}

test "a reload keeps the map that a person was working on" {
  set_time_limit(8m)
  tab = open_with_work()
  work = work_shown(tab)
  reload_paused(tab)
  expect work_shown(tab) == work
}

test "whatever a person did last, a reload comes back to it" {
  set_time_limit(8m)
  clicks = each("Free the clouds", "Undo", "Undo,Redo", "Start over", "Maps,Open water")
  tab = open_with_work()
  for label in clicks.split(',') { tab.click(label) }
  work = work_shown(tab)
  reload_paused(tab)
  expect work_shown(tab) == work
}

test "a tab that's only watched doesn't overwrite the map that another has saved" {
  set_time_limit(8m)
  idle = open_tab("/")
  idle.set_frame_rate(5)
  tab = open_with_work()
  work = work_shown(tab)
  wait(1s)
  idle.close()
  reload_paused(tab)
  expect work_shown(tab) == work
}

test "the game goes on if the saved map can't be read, or there's no room to save it" {
  set_time_limit(8m)
  tab = open_paused()
  tab.store(:local, "map", `{"heights":[1]}`)
  reload_paused(tab)
  expect tab.texts(css(".commission h2")) == ["Commission 1 · The Knoll"]

  tab.set_storage_full(true)
  tab.press("2")
  steer(tab, 0, 0)
  stroke_east(tab)
  expect tab.texts(css(".barrow")) == ["Barrow: 312 m³"] and not tab.is_disabled("Undo")
}

test "a red flag flies on the deepest island, and gulls fly round it" {
  set_time_limit(8m)
  tab = open_with_gpu()
  tab.click("Maps")
  tab.click("Nesting Dolls")
  tab.click("Pause")
  wait(15s)
  draw(tab)
  (name, map) =
    (tab.bounding_box(css(".labels span", text: "Bramble Cay")), tab.bounding_box(canvas))
  (x, y) = (name.x + name.width / 2.0 - map.x, name.y + name.height / 2.0 - map.y)
  cloth = tab.color_at(canvas, x + 4.0, y - 26.0)
  expect cloth.r > 180 and cloth.g < 70

  // Nothing else near the flag is pure white.
  spots = List.filled_by(1500, k => (x - 60.0 + F64(k % 25) * 5.0, y - 40.0 + F64(k / 25)))
  expect spots.any(((across, down)) => tab.color_at(canvas, across, down).b > 252)
}

fn choose_name(tab: BrowserTab, name: Str) { tab.click(css(".name", text: name)) }

// Each of the gauge's figures with its label, and then what it says of the gap.
fn gauge_shown(tab: BrowserTab) -> List<Text> {
  (labels, figures) = (tab.texts(css(".gauge dt")), tab.texts(css(".gauge dd")))
  List.filled_by(labels.size, k => "{labels[k]} {figures[k]}") + tab.texts(css(".outlet"))
}

// Opens another map, and stops time before its first step.
fn begin_paused(tab: BrowserTab, title: Str) {
  tab.click("Maps")
  tab.click(title)
  tab.press("p")
}

// Fast forwards to a little short of a step, and then plays to within a frame past it.
fn play_until(tab: BrowserTab, step: Int) {
  tab.press("f")
  while step_shown(tab) < step - 100 { wait(200ms) }
  tab.click("Play")
  while step_shown(tab) < step { wait(200ms) }
  tab.click("Pause")
  wait(400ms)
}

test "choosing a name opens its gauge, which closes again" {
  set_time_limit(8m)
  tab = open_paused()
  expect gauge_shown(tab) == []
  choose_name(tab, "Bramble Water")
  expect gauge_shown(tab) == [
    "Level 2.67 m",
    "Low water 2.67 m",
    "High water 2.67 m",
    "Bramble Water's lowest gap is 3.43 m, 0.76 m above its level, and leads to The Sea.",
  ]

  choose_name(tab, "Otter Pool")
  expect gauge_shown(tab)[3]
    == "Otter Pool's lowest gap is 1.95 m, 0.11 m below its level, and leads to The Sea."
  choose_name(tab, "The Sea")
  expect gauge_shown(tab)[3] == "The Sea has no gap."
  tab.click("Close the gauge")
  expect gauge_shown(tab) == []
}

test "the tree marks just those that are too small to count" {
  set_time_limit(8m)
  tab = open_paused()
  expect tab.texts(css("[role=treeitem]:has(.too-small) :is(.name, small)"))
    == ["Curlew Isle", "too small to count", "1 m²"]
  expect tab.has_text(css("[role=treeitem]", showing: "Plover Water"), "7 m²")
}

test "that mark leaves a deep row's name and area on one line" {
  set_time_limit(8m)
  tab = open_paused()
  begin_paused(tab, "The Spillway")
  play_until(tab, 581)
  row = "[role=treeitem][aria-level='4']:has(.too-small)"
  expect tab.texts(css("{row} .name")) == ["Marrow Holm"]
  height = tab.bounding_box(css(row)).height
  for part in ["name", "too-small", "area"] {
    expect tab.bounding_box(css("{row} .{part}")).height <= height
  }
}

test "high and low water are kept unseen, come back with Undo and Redo, and begin again on reload" {
  set_time_limit(8m)
  tab = open_paused()
  begin_paused(tab, "Castaway")
  play_until(tab, 1800)
  choose_name(tab, "Quill Loch")
  aged = gauge_shown(tab)
  expect aged[..3] == ["Level 2.01 m", "Low water 2.01 m", "High water 2.89 m"]
  expect aged[3]
    == "Quill Loch's lowest gap is 3.71 m, 1.70 m above its level, and leads to The Sea."

  tab.click("Start over")
  choose_name(tab, "Quill Loch")
  expect gauge_shown(tab)[..3] == ["Level 2.05 m", "Low water 2.05 m", "High water 2.05 m"]
  for label in ["Undo", "Redo", "Undo"] {
    tab.click(label)
    choose_name(tab, "Quill Loch")
    expect gauge_shown(tab)[2] == if label == "Undo" { aged[2] } else { "High water 2.05 m" }
  }

  reload_paused(tab)
  tab.click(css("[role=treeitem][aria-level='3']"))
  expect gauge_shown(tab)[..3] == ["Level 2.01 m", "Low water 2.01 m", "High water 2.01 m"]
}

test "the keys can open an island's gauge and go to the map, and it follows a spade while paused" {
  set_time_limit(8m)
  tab = open_paused()
  tab.press("3")
  tab.focus(css("[role=tree]"))
  for key in ["home", "down", "down", "down", "enter", "tab"] { tab.press(key) }
  before = gauge_shown(tab)
  expect before[..3] == ["Summit 8.37 m", "Stays clear 1,125 of 1,151 m²", "High water 2.67 m"]

  expect tab.is_focused(css("[aria-label='Go to the map']"))
  tab.press("enter")
  expect tab.is_focused(canvas)
  tab.key_down("space")
  wait(1s)
  expect gauge_shown(tab)[0] != before[0] and tab.has_text(css(".gauge"), "Quill Ait")
}

test "digging below a gap changes where it leads, and not its height, while time is stopped" {
  set_time_limit(8m)
  tab = open_with_gpu()
  begin_paused(tab, "Castaway")
  choose_name(tab, "Marrow Tarn")
  before = gauge_shown(tab)[3]
  expect before.contains("gap is 5.31 m,") and before.ends_with("leads to Bramble Water.")
  hold(tab, "Dig", 20.5, 18.5, 600ms)
  after = gauge_shown(tab)[3]
  expect after.contains("gap is 5.31 m,") and after.ends_with("leads to The Sea.")
}

// Whether all of the gauge is on a screen of this height, and is clear of the map.
fn is_beside_map(tab: BrowserTab, height: F64) -> Bool {
  (gauge, map) = (tab.bounding_box(css(".gauge")), tab.bounding_box(canvas))
  map.y >= 0.0
    and 0.0 <= gauge.y <= height + 1.0 - gauge.height
    and (gauge.y >= map.y + map.height - 1.0 or gauge.x >= map.x + map.width - 1.0)
}

test "on a phone, the gauge and the map are in sight together, however it's scrolled or held" {
  set_time_limit(8m)
  tab = open_on_phone()
  tab.tap(css(".name", text: "Bramble Water"))
  for distance in [2000.0, -300.0, -2000.0] {
    tab.scroll_by(css(".gauge"), 0.0, distance)
    wait(400ms)
    expect is_beside_map(tab, 800.0) and not tab.overflows_horizontally(css("main"))
  }

  tab.resize(800, 390)
  wait(400ms)
  expect is_beside_map(tab, 390.0)
}

// Whether there's ink in the middle of a cell, where its stroke or its dot would be.
fn is_inked(tab: BrowserTab, cell: grid.Cell) -> Bool {
  middle = grid.center_of(cell)
  TestColor { r, g, b, .. } = color_of(tab, F64(middle.x), F64(middle.y))
  max(r, max(g, b)) < 130 and b > g
}

test "a lake's gap is marked, its islands hatched and its bed stippled, and so for an island in it" {
  set_time_limit(32m)
  tab = open_with_gpu()
  play_until(tab, 1200)
  world = world_shown(tab)
  gauge = gauges.read(world, id_of(world, "Bramble Water")) else panic("the lake has gone")

  // Marrow Holm and the water round it have marks of both kinds, and cells that have none.
  cells = List.filled_by(14 * 10, k => grid.cell_at(23 + k % 10, 31 + k / 10))
  marked = cells.filter(cell => gauge.flooding.has(cell) or gauge.drying.has(cell))
  expect cells.count(cell => gauge.flooding.has(cell)) > 5
  expect cells.count(cell => gauge.drying.has(cell)) > 5
  for name in ["Bramble Water", "Marrow Holm"] {
    choose_name(tab, name)
    draw(tab)
    expect cells.filter(cell => is_inked(tab, cell)) == marked
    expect [hue_at(tab, 87.0, 41.0), hue_at(tab, 76.0, 41.0)] == [:turquoise, :gold]

    (mark, (x, y)) = (tab.bounding_box(css(".labels .gap-mark")), pixel_of(tab, 100.5, 40.5))
    expect (mark.x + mark.width / 2.0 - x).abs() < 1.0
    expect (mark.y + mark.height / 2.0 - y).abs() < 1.0
  }

  // Heaping clears the hatching, though time is stopped.
  shore = gauge.flooding.first_where(cell => cells.has(cell)) else panic("nothing floods")
  hold(tab, "Heap", F64(grid.center_of(shore).x), F64(grid.center_of(shore).y), 600ms)
  draw(tab)
  expect not is_inked(tab, shore) and cells.any(cell => is_inked(tab, cell))

  tab.click("Close the gauge")
  draw(tab)
  expect not cells.any(cell => is_inked(tab, cell)) and tab.count(css(".gap-mark")) == 0
}

test "the card says why a trial fell, through a spade and Undo, but not a new map or a reload" {
  set_time_limit(8m)
  tab = open_paused()
  play_until(tab, 1440)
  expect tab.texts(css(".fall")) == [] and trial_progress(tab) != ["0", "0"]
  play_until(tab, 1468)
  fall: List<Text> = [
    "The trial fell in the dry season of year 1, after 25 seconds, since Grebe Ait merged into Quill Ait.",
  ]
  expect tab.texts(css(".fall")) == fall

  tab.focus(canvas)
  tab.press("2")
  stroke_east(tab)
  expect tab.texts(css(".fall")) == fall and not tab.is_disabled("Undo")
  for label in ["Start over", "Undo", "Redo", "Undo"] {
    tab.click(label)
    expect tab.texts(css(".fall")) == if label == "Undo" { fall } else { [] }
  }

  reload_paused(tab)
  expect tab.texts(css(".fall")) == [] and tab.texts(css(".date strong")) == ["Dry season"]
}

fn saved_text(tab: BrowserTab) -> Text { tab.stored(:local, "map") else panic("no map is saved") }

// The ground as the last stroke or change of map left it.
fn land_saved(tab: BrowserTab) -> Land { json.decode<SavedMap>(saved_text(tab)).world().land }

// Chooses a tool by its key, holds Space at the map's cursor, and waits for the panels.
fn hold_space(tab: BrowserTab, key: Str, time: Duration) {
  tab.press(key)
  tab.focus(canvas)
  tab.key_down("space")
  wait(time)
  tab.key_up("space")
  wait(400ms)
}

fn restore_widely(tab: BrowserTab) {
  tab.press("6")
  tab.type("Brush size", "9")
  hold_space(tab, "6", 2s)
}

test "Restore is the sixth tool, and has its tip" {
  set_time_limit(8m)
  tab = open_tab("/")
  expect tab.texts(css(".tool")) == ["Rain", "Dig", "Heap", "Push", "Smooth", "Restore"]
  expect tab.attribute("Restore", "data-tip") == "Hold to put the ground back as the map began"
  expect tab.attribute("Restore", "data-tip-keys") == "6"
}

// The page measures its canvas in whole pixels, which leaves `point_at` a fiftieth of a cell out.
fn point_at_middle(tab: BrowserTab, column: Int, row: Int) {
  box = tab.bounding_box(canvas)
  size = vec2(F32(box.width.round()), F32(box.height.round()))
  pixel = Camera(size).percent_at(grid.center_of(grid.cell_at(column, row))) * size / 100
  tab.point_at(canvas, F64(pixel.x), F64(pixel.y))
}

test "the mouse restores part of a pit while paused, and that's one stroke for Undo and Redo" {
  set_time_limit(8m)
  tab = open_with_gpu()
  tab.press("p")
  tab.click("Dig")
  point_at_middle(tab, 100, 40)
  for _ in 0..10 {
    tab.pointer_down()
    tab.pointer_up()
  }

  pit = land_saved(tab)
  tab.type("Brush size", "2")
  tab.click("Restore")
  point_at_middle(tab, 100, 40)
  tab.pointer_down()
  wait(2s)
  tab.pointer_up()
  patched = land_saved(tab)
  for (column, dug, restored) in [(100, 203, 343), (101, 197, 315), (102, 207, 207)] {
    for (land, centimeters) in [(pit, dug), (patched, restored)] {
      above_sea = land.heights[grid.cell_at(column, 40)] - grid.sea_level
      expect (above_sea - centimeters * meter / 100).abs() <= meter / 100
    }
  }

  tab.click("Undo")
  expect land_saved(tab) == pit
  tab.click("Redo")
  expect land_saved(tab) == patched
}

test "open water is restored as it began, after a reload and a visit to another map" {
  set_time_limit(8m)
  tab = open_paused()
  begin_paused(tab, "Open water")
  fresh = land_saved(tab)
  hold_space(tab, "2", 400ms)
  reload_paused(tab)
  begin_paused(tab, "The Knoll")
  for label in ["Undo", "Redo", "Undo"] { tab.click(label) }
  expect land_saved(tab).heights != fresh.heights
  restore_widely(tab)
  expect land_saved(tab) == fresh and tab.texts(css(".barrow")) == ["Barrow: 1,000 m³"]
}

test "a map that was saved before there was Restore opens, and can be restored" {
  set_time_limit(8m)
  title = each("Castaway", "Open water")
  tab = open_paused()
  begin_paused(tab, title)
  fresh = land_saved(tab)
  hold_space(tab, "2", 400ms)
  (dug, work) = (land_saved(tab), work_shown(tab))
  tab.store(:local, "map", without_first_heights(saved_text(tab)))
  reload_paused(tab)
  expect work_shown(tab) == work and dug.heights != fresh.heights

  hold_space(tab, "2", 400ms)
  reload_paused(tab)
  restore_widely(tab)
  expect land_saved(tab).heights == if title == "Open water" { dug.heights } else { fresh.heights }
}

test "Restore on untouched ground changes no height, and starts the trial over without a fall" {
  set_time_limit(8m)
  tab = open_tab("/")
  tab.set_frame_rate(5)
  steer(tab, -6, 0)
  tab.press("space")
  tab.press("f")
  wait(4s)
  tab.press("f")
  expect trial_progress(tab) != ["0", "0"]

  tab.press("6")
  tab.key_down("space")
  wait(1s)
  tab.key_up("space")
  expect tab.texts(css(".tool[aria-pressed=true]")) == ["Restore"]
  expect land_saved(tab) == Commission.knoll.world().land
  expect trial_progress(tab) == ["0", "0"] and tab.texts(css(".fall")) == []
}

test "on a phone, the six tools, Undo and Redo are all in sight, and a finger can restore" {
  set_time_limit(8m)
  tab = open_on_phone()
  tab.tap("Pause")
  for (tool, time) in [("Dig", 200ms), ("Restore", 1s)] {
    tab.tap(tool)
    tab.finger_down(canvas, 180.0, 150.0)
    wait(time)
    tab.finger_up()
    expect (land_saved(tab) == Commission.knoll.world().land) == (tool == "Restore")
  }

  var left = 0.0
  for label in ["Rain", "Dig", "Heap", "Push", "Smooth", "Restore", "Undo", "Redo"] {
    box = tab.bounding_box(label)
    expect left <= box.x and box.x + box.width <= 390.0 and 0.0 <= box.y <= 800.0 - box.height
    left = box.x + box.width
  }

  expect not tab.overflows_horizontally(css("main")) and not tab.overflows_horizontally(css("html"))
}

fn drag(tab: BrowserTab, from: (F64, F64), to: (F64, F64)) {
  point_at(tab, from.0, from.1)
  tab.pointer_down()
  point_at(tab, to.0, to.1)
  tab.pointer_up()
}

// Where each cloud rains, to the nearest meter.
fn rain_saved(tab: BrowserTab) -> List<(F64, F64)> {
  json.decode<SavedMap>(saved_text(tab)).clouds.map(at => (F64(at.x).round(), F64(at.y).round()))
}

// The Knoll, with one cloud at rest on the violet lake and the other raining on `second`.
fn open_with_clouds(second: (F64, F64)) -> BrowserTab {
  tab = open_with_gpu(width: 1366, height: 768)
  drag(tab, (12.0, 19.0), (54.0, 40.0))
  drag(tab, (54.0, 70.0), second)
  wait(1s)
  expect rain_saved(tab) == [(54.0, 40.0), second]
  tab
}

test "dragging a cloud that's drawn near another's rain leaves that one, and the trial passes" {
  set_time_limit(16m)
  (x, y) = each((54.0, 55.0), (60.0, 54.0))
  tab = open_with_clouds((x, y))
  drag(tab, (x, y - 9.0), (105.0, 50.0))
  expect rain_saved(tab) == [(54.0, 40.0), (105.0, 50.0)]

  tab.click("Fast forward")
  expect becomes_true(20s, () => tab.is_visible("Next: Castaway"))
}

test "a press where no cloud is drawn calls the one whose rain is nearest" {
  set_time_limit(8m)
  tab = open_with_clouds((54.0, 55.0))
  drag(tab, (54.0, 66.0), (54.0, 66.0))
  expect rain_saved(tab) == [(54.0, 40.0), (54.0, 66.0)]
}

// Whether the sea is hidden at a place, by something wider than a wave or a raindrop.
fn is_clouded(tab: BrowserTab, x: F64, y: F64) -> Bool {
  [(0.0, 0.0), (-0.2, 0.1), (0.2, -0.1)].all(((dx, dy)) => color_of(tab, x + dx, y + dy).r > 125)
}

test "a press takes a cloud wherever the picture has it, wet or dry, and not 3 m from there" {
  set_time_limit(16m)
  (cloud, edge, west, season) = each((0, 0.0, -10.0, 0s), (1, 120.0, 116.0, 9s))
  tab = open_with_gpu(width: 1366, height: 657)

  // One is drawn over the sea at row 41, and the other's rain is nearer to all of it.
  drag(tab, (12.0, 19.0), (edge, if cloud == 0 { 50.0 } else { 41.0 }))
  drag(tab, (54.0, 70.0), (edge, if cloud == 1 { 50.0 } else { 41.0 }))
  tab.click("Fast forward")
  wait(season)
  tab.click("Pause")
  wait(1s)
  draw(tab)
  places = List.filled_by(40, k => (west + F64(k % 8) * 2.0, 37.0 + F64(k / 8) * 2.0))
  clouded = places.filter(((x, y)) => is_clouded(tab, x, y))
  clear = places.filter(((x, y)) => clouded.all(((u, v)) => (x - u).hypot(y - v) > 3.0))
  expect clouded.size >= 6 and clear.size >= 6

  // No time passes, so neither cloud sets off for where it's dragged.
  for k, place in clouded + clear {
    drag(tab, place, (F64(k), 70.0))
    taken = rain_saved(tab).find((F64(k), 70.0))
    expect (place, taken) == (place, if k < clouded.size { cloud } else { 1 - cloud })
  }
}

test "in a small window, Undo and Redo are clear of the side panel, and can be clicked" {
  set_time_limit(8m)
  tab = open_with_gpu()
  tab.press("p")
  for (width, height) in [(683, 657), (800, 600), (640, 600), (720, 700)] {
    tab.resize(width, height)
    wait(400ms)
    hold(tab, "Dig", 20.0, 41.0, 200ms)
    pit = land_saved(tab)
    panel = tab.bounding_box(css("aside"))
    expect not tab.bounding_boxes(css(".toolbar, .toolbar *")).any(box => box.overlaps(panel))

    tab.click("Undo")
    expect tab.texts(css(".barrow")) == ["Barrow: 300 m³"]
    tab.click("Redo")
    expect land_saved(tab) == pit and tab.texts(css(".barrow")) != ["Barrow: 300 m³"]
    tab.click("Undo")
  }
}

// Each control under the map has its own place, between the map, the panel and the window's sides.
fn controls_are_clear(tab: BrowserTab, width: Int) -> Bool {
  controls = tab.bounding_boxes(css(".controls :is(button, input, .barrow, .dial, .date)"))
  others = tab.bounding_boxes(css(".map, .timeline, aside"))
  not tab.overflows_horizontally(css("html, main, .controls")) and controls.all(box => {
    0.0 <= box.x <= F64(width) - box.width
      and controls.count(other => other.overlaps(box)) == 1
      and not others.any(other => other.overlaps(box))
  })
}

test "in any window of 360 pixels or more, by mouse or by touch, the controls are all clear" {
  set_time_limit(16m)
  tab = open_blank_tab()
  if each(false, true) { tab.add_touch_screen() }
  tab.set_frame_rate(5)
  tab.visit("/")
  tab.press("p")

  // These are on both sides of each size at which the layout changes, and between them.
  var cramped = Set<(Int, Int)>()
  for width in [360, 361, 480, 600, 601, 640, 700, 780, 830, 860, 861, 1000, 1100, 1920] {
    for height in [360, 520, 521, 657, 1080] {
      tab.resize(width, height)
      map = tab.bounding_box(canvas)
      for tool in ["Rain", "Dig"] {
        tab.click(tool)  // This fails if anything has spilled over it.
        if not controls_are_clear(tab, width) { cramped.add((width, height)) }
        expect tab.bounding_box(canvas) == map
      }
    }
  }

  expect cramped.keys() == []
}

test "a commission's request is on its card and in Maps" {
  set_time_limit(8m)
  tab = open_paused()
  for (title, request) in [
    ("Castaway", "An island in a lake on an island."),
    ("The Lagoon", "Two islands in a lake on an island in the sea."),
    ("Three Sisters", "Three lakes on one island in the sea."),
    ("The Spillway", "Three islands in a lake on an island in the sea."),
    ("Spectacles", "Two lakes on one island in the sea, each with an island of its own."),
  ] {
    tab.click("Maps")
    expect tab.texts(css(".maps [aria-label='{title}'] small")) == [request]
    tab.click(title)
    expect tab.texts(css(".request p")) == [request]
  }
}

test "a double click on a card opens its map untouched, and the map can be pressed a second later" {
  set_time_limit(8m)
  tool = each("Dig", "Rain")
  tab = open_with_gpu(width: 1366, height: 768)
  tab.click(tool)
  tab.click("Maps")
  card = tab.bounding_box("Castaway")
  tab.double_click("Castaway")
  wait(1s)
  expect land_saved(tab) == Commission.castaway.world().land and land_saved(tab).barrow == 0
  expect not json.decode<SavedMap>(saved_text(tab)).clouds.any(cloud => cloud.is_moored)

  // Two quick presses on the map both count.
  tab.click("Dig")
  tab.point_at(canvas, card.x + card.width / 2.0, card.y + card.height / 2.0)
  tab.double_click(canvas)
  for _ in 0..2 {
    expect land_saved(tab).barrow > 0
    tab.click("Undo")
  }

  expect land_saved(tab).barrow == 0
  tab.click("Undo")
  expect tab.texts(css(".commission h2")) == ["Commission 1 · The Knoll"]
}

// Presses a point of the window this many times in quick succession, whatever comes to be there.
fn press_quickly(tab: BrowserTab, x: F64, y: F64, times: Int, is_touch: Bool) {
  for _ in 0..times {
    top = css(if tab.count(css("dialog")) > 0 { "dialog" } else { "main" })
    box = tab.bounding_box(top)
    if is_touch {
      tab.finger_down(top, x - box.x, y - box.y)
      tab.finger_up()
    } else {
      tab.point_at(top, x - box.x, y - box.y)
      tab.pointer_down()
      tab.pointer_up()
    }

    wait(300ms / times)
  }

  wait(700ms)
}

// Each of these goes when it's pressed, and uncovers the map, a control or the side panel.
fn bring_up(tab: BrowserTab, target: Str) -> (F64, F64) {
  if target == "Whole map" {
    tab.scroll_by(canvas, 0.0, -300.0)
  } else {
    tab.click(role(:button, if target == "outside Help" { "Help" } else { "Maps" }))
  }

  wait(400ms)
  if target.starts_with("outside") { return (3.0, 3.0) }
  box = tab.bounding_box(target)
  (box.x + box.width / 2.0, box.y + box.height / 2.0)
}

test "whatever goes when it's pressed, two or three quick presses do just what one does" {
  set_time_limit(16m)
  (width, height, is_touch) = each((1366, 768, false), (683, 657, false), (700, 900, true))
  tab = open_blank_tab()
  tab.resize(width, height)
  tab.set_frame_rate(5)
  tab.visit("/")
  tab.press("2")
  cards = Commission.all.map(commission => Text(commission.brief().title))
  for k, target in cards + ["Whole map", "outside Maps", "outside Help"] {
    outcomes = [1, 2 + k % 2].map(times => {
      (x, y) = bring_up(tab, target)
      press_quickly(tab, x, y, times, is_touch)
      seen = tab.texts(css(".commission h2, .barrow, .chosen, dialog, .tool[aria-pressed=true]"))
        + tab.texts(css("button:focus"))
        + [tab.name_of(css(".calendar [aria-pressed=true]"))]
      if cards.has(target) { tab.press("ctrl+z") }
      expect tab.is_disabled("Undo")
      seen
    })

    expect outcomes[1] == outcomes[0]
  }
}

type Hand = mouse | finger | keys

// Puts a hand down at a place on row 40. The keys' cursor starts from where the mouse was left.
fn put_down(tab: BrowserTab, hand: Hand, x: F64) {
  (across, down) = pixel_of(tab, x, 40.0)
  if hand != :finger { tab.point_at(canvas, across, down) }
  match hand {
    :mouse => tab.pointer_down()
    :finger => tab.finger_down(canvas, across, down)
    :keys => tab.key_down("space")
  }
}

fn slide_east(tab: BrowserTab, hand: Hand, from: F64) {
  (across, down) = pixel_of(tab, from + 5.0, 40.0)
  match hand {
    :mouse => tab.point_at(canvas, across, down)
    :finger => tab.finger_move(canvas, across, down)
    :keys => tab.press("shift+right")
  }
}

fn take_up(tab: BrowserTab, hand: Hand) {
  match hand {
    :mouse => tab.pointer_up()
    :finger => tab.finger_up()
    :keys => tab.key_up("space")
  }
}

// All that a hand can do, far from the stroke, with some time after each part of it.
fn meddle(tab: BrowserTab, hand: Hand?) {
  if hand == :mouse { point_at(tab, 90.0, 40.0) }
  wait(200ms)
  match hand {
    :keys => tab.key_down("space")
    some(other) => put_down(tab, other, 90.0)
    none => {}
  }

  wait(200ms)
  if hand is some(other) { slide_east(tab, other, 90.0) }
  wait(200ms)
  if hand is some(other) { take_up(tab, other) }
  wait(200ms)
  if hand == :mouse { tab.hover(css("h1")) }
  wait(200ms)
}

test "a stroke is just the same whatever another hand does, and ends when its own is lifted" {
  set_time_limit(16m)
  owner = Hand.all[each(0..3)]
  tab = open_with_gpu()
  tab.press("p")
  tab.press("2")
  others: List<Hand?> = Hand.all.filter(hand => hand != owner).map(hand => some(hand))
  pits = ([none] + others).map(other => {
    tab.focus(canvas)
    put_down(tab, owner, 20.0)
    meddle(tab, other)
    slide_east(tab, owner, 20.0)
    wait(200ms)
    take_up(tab, owner)
    (pit, barrow) = (land_saved(tab), tab.texts(css(".barrow")))
    wait(400ms)
    expect tab.texts(css(".barrow")) == barrow and barrow != ["Barrow: 300 m³"]
    tab.press("ctrl+z")
    expect tab.is_disabled("Undo")
    pit
  })

  expect pits.map(pit => pit == pits[0]) == [true, true, true]
}

// No name in the lineage overlaps another or is cut off, and each is level with its own line.
fn expect_names_clear(tab: BrowserTab) {
  (names, boxes) = (tab.texts(css(".strands span")), tab.bounding_boxes(css(".strands span")))
  frame = tab.bounding_box(css(".timeline"))
  for k, box in boxes {
    expect boxes.count(other => other.overlaps(box)) == 1
    expect frame.y <= box.y and box.y + box.height <= frame.y + frame.height
    expect box.x + box.width <= frame.x + frame.width
    for line in tab.bounding_boxes(css(".strand[data-tip='{names[k]}']")) {
      expect (line.y + line.height / 2.0 - box.y - box.height / 2.0).abs() < 1.0
    }
  }
}

test "after 14 seconds, the lineage's names are clear of each other, and any can be chosen" {
  set_time_limit(16m)
  title = each("Nesting Dolls", "The Knoll")
  tab = open_paused()
  tab.resize(1366, 657)
  begin_paused(tab, title)
  tab.press("f")
  wait(14s)
  tab.press("p")
  wait(400ms)
  expect_names_clear(tab)
  expect tab.texts(css(".strands span"))[..2] == ["The Sea", "Alder Isle"]
  for name in tab.texts(css(".family .name")) {
    choose_name(tab, name)
    expect tab.texts(css(".strands span")).has(name)
    expect_names_clear(tab)
  }
}

// The areas of those on the map whose lines are named, and of those whose lines aren't.
fn areas_in_lineage(tab: BrowserTab, is_named: Bool) -> List<Int> {
  (names, areas) = (tab.texts(css(".family .name")), tab.texts(css(".family .area")))
  shown = tab.texts(css(".strands span"))
  List
    .filled_by(names.size, k => (names[k], figure(areas[k].cut(' ').0)))
    .filter(((name, _)) => shown.has(name) == is_named)
    .filter(((name, _)) => tab.count(css(".strand[data-tip='{name}']")) > 0)
    .map(((_, area)) => area)
}

test "however crowded the lineage and low the window, names are clear, and the smallest go first" {
  set_time_limit(16m)
  tab = open_paused()
  tab.press("4")
  steer(tab, 0, 0)
  var has_left_out = false
  for way in ["left", "up", "right", "right", "down", "down", "left"] {
    tab.focus(canvas)
    tab.key_down("space")
    for _ in 0..5 { tab.press("shift+{way}") }
    tab.key_up("space")
    tab.press("p")
    wait(1s)
    tab.press("p")
    for (width, height) in [(601, 521), (1366, 657), (390, 800), (1920, 1080)] {
      tab.resize(width, height)
      wait(400ms)
      expect_names_clear(tab)
      named = areas_in_lineage(tab, true)
      expect named.size >= 3
      if areas_in_lineage(tab, false).max() is some(largest) {
        expect named.all(area => area >= largest)
        has_left_out = true
      }
    }
  }

  expect has_left_out
}

test "nothing that's clicked at random makes the page panic" {
  set_time_limit(8m)
  tab = open_tab("/")
  tab.set_frame_rate(5)
  tab.run_random_steps(60)
}
