// The chart of the family's lineage.
import test_tabs { BrowserTab, css, wait }
import ./helpers/hands { drag }
import ./helpers/panels { choose_name, figure }
import ./helpers/tabs { begin_paused, open }

with test_tabs

test "the lineage has a tie for each kind of event as a year goes by" {
  set_time_limit(8m)
  tab = open()
  expect tab.count(css(".tie")) == 0
  tab.click("Fast forward")
  wait(12s)
  for words in ["split from", "merged into", "spilled into"] {
    expect tab.count(css(".tie[data-tip*='{words}']")) > 0
  }

  expect tab.count(css(".tie.spill")) == tab.count(css(".tie[data-tip*='spilled']"))
  expect tab.texts(css(".strands span")).has("Bramble Water")
  expect tab.attribute(css(".strand[data-tip='Bramble Water']"), "stroke") == "rgb(47 208 200)"
}

test "all that the lineage tells a hovering mouse is in the news, which the keys can scroll" {
  set_time_limit(8m)
  tab = open()
  tab.press("f")
  wait(5s)
  ties = tab.count(css(".tie"))
  told = Set.of(tab.texts(css(".news li")))
    .keys()
    .sum(sentence => tab.count(css(".tie[data-tip='{sentence}']")))
  expect told == ties > 4
  expect tab.attribute(css(".news ol"), "tabindex") == "0"
}

// No name in the lineage overlaps another or is cut off, and each is level with its own line.
fn expect_names_clear(tab: BrowserTab) {
  (names, boxes) = (tab.texts(css(".strands span")), tab.bounding_boxes(css(".strands span")))
  frame = tab.bounding_box(css(".timeline"))
  for k, box in boxes {
    expect boxes.count(other => other.overlaps(box)) == 1
    expect frame.y <= box.y and box.y + box.height <= frame.y + frame.height
    expect box.x + box.width <= frame.x + frame.width
    for line in tab.bounding_boxes(css(".strand[data-tip='{names[k]}']")) {
      expect (line.y + line.height / 2.0 - box.y - box.height / 2.0).abs() < 1.0
    }
  }
}

test "after 14 seconds, the lineage's names are clear of each other, and any can be chosen" {
  set_time_limit(16m)
  title = each("Nesting Dolls", "The Knoll")
  tab = open(is_paused: true)
  tab.resize(1366, 657)
  begin_paused(tab, title)
  tab.press("f")
  wait(14s)
  tab.press("p")
  wait(400ms)
  expect_names_clear(tab)
  expect tab.texts(css(".strands span"))[..2] == ["The Sea", "Alder Isle"]
  for name in tab.texts(css(".family .name")) {
    choose_name(tab, name)
    expect tab.texts(css(".strands span")).has(name)
    expect_names_clear(tab)
  }
}

// The areas of those on the map whose lines are named, and of those whose lines aren't.
fn areas_in_lineage(tab: BrowserTab, is_named: Bool) -> List<Int> {
  (names, areas) = (tab.texts(css(".family .name")), tab.texts(css(".family .area")))
  shown = tab.texts(css(".strands span"))
  List
    .filled_by(names.size, k => (names[k], figure(areas[k].cut(' ').0)))
    .filter(((name, _)) => shown.has(name) == is_named)
    .filter(((name, _)) => tab.count(css(".strand[data-tip='{name}']")) > 0)
    .map(((_, area)) => area)
}

test "however crowded the lineage and low the window, names are clear, and the smallest go first" {
  set_time_limit(16m)
  tab = open(is_paused: true)
  tab.press("4")
  var has_left_out = false
  for (east, south) in [(-1, 0), (0, -1), (1, 0), (1, 0), (0, 1), (0, 1), (-1, 0)] {
    drag(tab, :keys, F64(25 * east), south: F64(25 * south))
    tab.press("p")
    wait(1s)
    tab.press("p")
    for (width, height) in [(601, 521), (1366, 657), (390, 800), (1920, 1080)] {
      tab.resize(width, height)
      wait(400ms)
      expect_names_clear(tab)
      named = areas_in_lineage(tab, true)
      expect named.size >= 3
      if areas_in_lineage(tab, false).max() is some(largest) {
        expect named.all(area => area >= largest)
        has_left_out = true
      }
    }
  }

  expect has_left_out
}
