// The family tree, and the news under it.
import test_tabs { css, wait }
import ./helpers/hands { hold }
import ./helpers/panels { step_shown, tree_rows, world_shown }
import ./helpers/picture { canvas, count_along, draw, pixel_of }
import ./helpers/tabs { begin_paused, open, play_until, with_gpu }

with test_tabs

test "the family tree has each region's name, depth and area, and the news has the latest events" {
  set_time_limit(8m)
  tab = open()
  start = step_shown(tab)
  wait(10s)
  tab.click("Pause")
  wait(400ms)
  family = world_shown(tab).family
  expect (step_shown(tab) - start - 300).abs() <= 6  // A year lasts a minute, give or take a frame.

  (names, areas) = (tree_rows(tab), tab.texts(css(".family .area")))
  shown = List.filled_by(names.size, k => "{names[k]}: {areas[k]}")
  expected = List.filled_by(family.ids.size, at => {
    region = family.survey.regions[at]
    "{".".repeat(region.depth)}{family.member(at).name()}: {region.area.with_commas()} m²"
  })

  expect shown.sorted() == expected.sorted()
  sentences = family.chronicle.events.reversed().map(event => event.sentence())
  expect tab.texts(css(".news li")) == sentences
}

test "a new island joins the family tree under its lake, and is in the news" {
  set_time_limit(8m)
  tab = open(with_gpu)
  expect tree_rows(tab)[..4] == ["The Sea", ".Alder Isle", "..Bramble Water", "...Quill Ait"]

  wait(4s)
  before = tree_rows(tab)
  hold(tab, "Heap", :mouse(86.0, 41.0), 600ms)
  wait(400ms)
  arrivals = tree_rows(tab).filter(row => not before.has(row))
  news = tab.texts(css(".news li"))
  expect arrivals.any(
    row => news.has("{row.strip_prefix("...") else "Nobody"} rose from the water")
  )
}

test "a lake is named on the map, and is picked out when it's chosen in the tree" {
  set_time_limit(8m)
  tab = open(with_gpu)
  (label, map) =
    (tab.bounding_box(css(".labels span", text: "Otter Pool")), tab.bounding_box(canvas))
  (x, y) = pixel_of(tab, 101.0, 20.0)
  expect (label.x + label.width / 2.0 - map.x - x).abs() < 25.0
    and (label.y - map.y - y).abs() < 25.0

  draw(tab)
  expect count_along(tab, 25.0, 45.0, color => color.r > 105) < 4
  tab.click(css(".name", text: "Bramble Water"))
  draw(tab)
  expect tab.is_visible("Bramble Water is a lake on an island.")
  expect count_along(tab, 25.0, 45.0, color => color.r > 105) > 30
}

test "the tree marks just those that are too small to count" {
  set_time_limit(8m)
  tab = open(is_paused: true)
  expect tab.texts(css("[role=treeitem]:has(.too-small) :is(.name, small)"))
    == ["Curlew Isle", "too small to count", "1 m²"]
  expect tab.has_text(css("[role=treeitem]", showing: "Plover Water"), "7 m²")
}

test "the mark on what's too small to count leaves a deep row's name and area on one line" {
  set_time_limit(8m)
  tab = open(is_paused: true)
  begin_paused(tab, "The Spillway")
  play_until(tab, 581)
  row = "[role=treeitem][aria-level='4']:has(.too-small)"
  expect tab.texts(css("{row} .name")) == ["Marrow Holm"]
  height = tab.bounding_box(css(row)).height
  for part in ["name", "too-small", "area"] {
    expect tab.bounding_box(css("{row} .{part}")).height <= height
  }
}
