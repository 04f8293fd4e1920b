// The saved map, and coming back to it. restore.tests has a save from before there was Restore.
import test_tabs { css, wait }
import ./helpers/hands { drag }
import ./helpers/panels { work_shown }
import ./helpers/tabs { open, open_with_work, reload_paused }

with test_tabs

test "a reload keeps the map that a person was working on" {
  set_time_limit(8m)
  tab = open_with_work()
  work = work_shown(tab)
  reload_paused(tab)
  expect work_shown(tab) == work
}

test "whatever a person did last, a reload comes back to it" {
  set_time_limit(8m)
  clicks = each("Free the clouds", "Undo", "Undo,Redo", "Start over", "Maps,Open water")
  tab = open_with_work()
  for label in clicks.split(',') { tab.click(label) }
  work = work_shown(tab)
  reload_paused(tab)
  expect work_shown(tab) == work
}

test "a tab that's only watched doesn't overwrite the map that another has saved" {
  set_time_limit(8m)
  idle = open()
  tab = open_with_work()
  work = work_shown(tab)
  wait(1s)
  idle.close()
  reload_paused(tab)
  expect work_shown(tab) == work
}

test "the game goes on if the saved map can't be read, or there's no room to save it" {
  set_time_limit(8m)
  tab = open(is_paused: true)
  tab.store(:local, "map", `{"heights":[1]}`)
  reload_paused(tab)
  expect tab.texts(css(".commission h2")) == ["Commission 1 · The Knoll"]

  tab.set_storage_full(true)
  tab.press("2")
  drag(tab, :keys, 6.0)
  wait(400ms)
  expect tab.texts(css(".barrow")) == ["Barrow: 312 m³"] and not tab.is_disabled("Undo")
}
