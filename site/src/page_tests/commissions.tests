// The commission's card, its trial, and the choice of maps.
import test_tabs { becomes_true, css, wait }
import ./helpers/hands { drag, hold, steer }
import ./helpers/panels { trial_progress }
import ./helpers/picture { canvas, draw, hue_at }
import ./helpers/tabs { laptop, open, play_until, reload_paused, with_gpu }

with test_tabs

test "a commission's request is on its card and in Maps" {
  set_time_limit(8m)
  tab = open(is_paused: true)
  for (title, request) in [
    ("Castaway", "An island in a lake on an island."),
    ("The Lagoon", "Two islands in a lake on an island in the sea."),
    ("Three Sisters", "Three lakes on one island in the sea."),
    ("The Spillway", "Three islands in a lake on an island in the sea."),
    ("Spectacles", "Two lakes on one island in the sea, each with an island of its own."),
  ] {
    tab.click("Maps")
    expect tab.texts(css(".maps [aria-label='{title}'] small")) == [request]
    tab.click(title)
    expect tab.texts(css(".request p")) == [request]
  }
}

test "open water has no trial, and each visit is to another archipelago" {
  set_time_limit(8m)
  tab = open()
  tab.click("Maps")
  tab.click("Open water")
  expect tab.count(css("progress")) == 0
  areas = tab.texts(css(".family .area"))
  tab.click("Start over")
  expect tab.texts(css(".family .area")) != areas
  tab.click("Undo")
  expect tab.texts(css(".family .area")) == areas
}

test "a cloud over the crater makes a coral island, which wins the first commission" {
  set_time_limit(32m)
  tab = open(with_gpu)
  expect tab.is_visible("An island in a lake on an island in a lake on an island.")
  expect tab.name_of(css(".commission .emblem")) == "4 of 5 depths are there"
  expect tab.has_text(css(".hint"), "Drag a cloud until its dashed ring is on the violet lake")

  hold(tab, "Rain", :mouse(54.0, 40.0), 400ms)
  tab.click("Fast forward")
  wait(6s)
  expect tab.name_of(css(".commission .emblem")) == "5 of 5 depths are there"
  expect trial_progress(tab)[0] != "0" and trial_progress(tab)[1] == "0"
  tab.click("Pause")
  draw(tab)
  expect [hue_at(tab, 49.0, 41.0), hue_at(tab, 62.0, 42.0)] == [:violet, :coral]

  tab.click("Fast forward")
  wait(9s)
  expect trial_progress(tab)[1] == "100" and not tab.is_visible("Next: Castaway")
  expect tab.stored(:local, "atlas") is none
  expect becomes_true(6s, () => tab.is_visible("The Knoll has lasted a whole year."))
  tab.click("Next: Castaway")
  expect tab.stored(:local, "atlas") is not none
  expect tab.is_visible("An island in a lake on an island.")
  expect trial_progress(tab) == ["0", "0"]

  tab.reload()
  tab.click("Maps")
  expect tab.texts(css(".maps button", showing: "In the atlas")).size == 1
  expect tab.has_text(css(".maps button", showing: "The Knoll"), "In the atlas")
}

test "the first commission's lake can be filled with only a keyboard" {
  set_time_limit(8m)
  tab = open()
  tab.press("tab")
  steer(tab, -6)
  expect tab.is_focused(canvas)
  tab.press("space")
  tab.press("f")
  wait(4s)
  expect tab.name_of(css(".commission .emblem")) == "5 of 5 depths are there"
}

test "a pass stays, though a spade then takes the arrangement down" {
  set_time_limit(16m)
  tab = open(laptop)
  hold(tab, "Rain", :mouse(54.0, 40.0), 0s)
  tab.click("Fast forward")
  expect becomes_true(20s, () => tab.is_visible("Next: Castaway"))

  tab.click("Pause")
  tab.click("Dig")
  tab.type("Brush size", "9")
  hold(tab, "Dig", :mouse(61.0, 39.0), 2s)
  expect tab.name_of(css(".commission .emblem")) == "4 of 5 depths are there"
  expect tab.is_visible("Next: Castaway") and tab.texts(css(".fall")) == []
}

test "a trial goes on when a cloud is moved, starts over at a spade, and comes back with Undo" {
  set_time_limit(8m)
  tab = open(with_gpu)
  hold(tab, "Rain", :mouse(54.0, 40.0), 400ms)
  tab.click("Fast forward")
  wait(3s)
  tab.click("Pause")
  progress = trial_progress(tab)
  expect progress[0] != "0"

  hold(tab, "Rain", :mouse(110.0, 70.0), 400ms)
  tab.click("Free the clouds")
  expect trial_progress(tab) == progress

  hold(tab, "Dig", :mouse(3.0, 41.0), 400ms)
  expect trial_progress(tab) == ["0", "0"]
  tab.click("Undo")
  expect trial_progress(tab) == progress
}

test "the card says why a trial fell, through a spade and Undo, but not a new map or a reload" {
  set_time_limit(8m)
  tab = open(is_paused: true)
  play_until(tab, 1440)
  expect tab.texts(css(".fall")) == [] and trial_progress(tab) != ["0", "0"]
  play_until(tab, 1468)
  fall: List<Text> = [
    "The trial fell in the dry season of year 1, after 25 seconds, since Grebe Ait merged into Quill Ait.",
  ]
  expect tab.texts(css(".fall")) == fall

  tab.press("2")
  drag(tab, :keys, 6.0)
  wait(400ms)
  expect tab.texts(css(".fall")) == fall and not tab.is_disabled("Undo")
  for label in ["Start over", "Undo", "Redo", "Undo"] {
    tab.click(label)
    expect tab.texts(css(".fall")) == if label == "Undo" { fall } else { [] }
  }

  reload_paused(tab)
  expect tab.texts(css(".fall")) == [] and tab.texts(css(".date strong")) == ["Dry season"]
}
