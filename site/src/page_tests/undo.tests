// Undo and Redo.
import test_tabs { css, wait }
import ./helpers/hands { drag, hold }
import ./helpers/panels { work_shown }
import ./helpers/tabs { laptop, open, open_with_work }

with test_tabs

test "Undo brings back a map after Start over" {
  set_time_limit(8m)
  tab = open(is_paused: true)
  tab.press("2")
  drag(tab, :keys, 6.0)
  wait(400ms)
  dug = tab.texts(css(".barrow"))
  tab.click("Start over")
  expect tab.texts(css(".barrow")) == ["Barrow: 300 m³"]
  tab.press("ctrl+z")
  expect tab.texts(css(".barrow")) == dug
}

test "whichever control takes a person's work away, one key brings it all back" {
  set_time_limit(8m)
  tab = open_with_work()
  work = work_shown(tab)
  for (clicks, key) in [
    ("Start over", "ctrl+z"),
    ("Maps,Castaway", "ctrl+z"),
    ("Maps,The Lagoon", "ctrl+z"),
    ("Maps,Open water", "ctrl+z"),
    ("Undo", "ctrl+shift+z"),
  ] {
    for label in clicks.split(',') { tab.click(label) }
    expect work_shown(tab) != work
    tab.press(key)
    tab.click("Pause")
    expect work_shown(tab) == work
  }
}

test "Undo takes back just the last 20 strokes" {
  set_time_limit(8m)
  tab = open(laptop, is_paused: true)
  barrows = List.filled_by(21, _ => {
    hold(tab, "Dig", :mouse(20.0, 41.0), 0s)
    tab.texts(css(".barrow"))
  })

  expect Set.of(barrows).size == 21
  for left in reverse 0..20 {
    tab.click("Undo")
    expect tab.texts(css(".barrow")) == barrows[left]
  }

  expect tab.is_disabled("Undo")
}

test "Redo is still offered after a cloud is called, but not after a spade is used" {
  set_time_limit(8m)
  tab = open(laptop, is_paused: true)
  hold(tab, "Dig", :mouse(20.0, 41.0), 0s)
  tab.click("Undo")
  hold(tab, "Rain", :mouse(54.0, 40.0), 0s)
  expect tab.is_enabled("Free the clouds") and tab.is_enabled("Redo")
  hold(tab, "Dig", :mouse(100.0, 60.0), 0s)
  expect tab.is_disabled("Redo")
}
