// Undo and Redo.
import test_tabs { css, wait }
import ./helpers/hands { drag }
import ./helpers/panels { work_shown }
import ./helpers/tabs { open, open_with_work }

with test_tabs

test "Undo brings back a map after Start over" {
  set_time_limit(8m)
  tab = open(is_paused: true)
  tab.press("2")
  drag(tab, :keys, 6.0)
  wait(400ms)
  dug = tab.texts(css(".barrow"))
  tab.click("Start over")
  expect tab.texts(css(".barrow")) == ["Barrow: 300 m³"]
  tab.press("ctrl+z")
  expect tab.texts(css(".barrow")) == dug
}

test "whichever control takes a person's work away, one key brings it all back" {
  set_time_limit(8m)
  tab = open_with_work()
  work = work_shown(tab)
  for (clicks, key) in [
    ("Start over", "ctrl+z"),
    ("Maps,Castaway", "ctrl+z"),
    ("Maps,The Lagoon", "ctrl+z"),
    ("Maps,Open water", "ctrl+z"),
    ("Undo", "ctrl+shift+z"),
  ] {
    for label in clicks.split(',') { tab.click(label) }
    expect work_shown(tab) != work
    tab.press(key)
    tab.click("Pause")
    expect work_shown(tab) == work
  }
}
