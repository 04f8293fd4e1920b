// How fast time runs.
import test_tabs { BrowserTab, css, wait }
import ./helpers/panels { step_shown }
import ./helpers/tabs { laptop, open }

with test_tabs

test "the seasons pass at the speed that's chosen" {
  set_time_limit(8m)
  tab = open()
  tab.click("Pause")
  wait(40s)
  expect tab.texts(css(".date > *")) == ["Wet season", "Year 1"]
  tab.click("Fast forward")
  wait(7s)
  expect tab.texts(css(".date > *")) == ["Dry season", "Year 1"]
}

// The speed that's chosen, and how many steps then pass in a second.
fn pace(tab: BrowserTab) -> (Text, Int) {
  wait(400ms)
  start = step_shown(tab)
  wait(1s)
  (tab.name_of(css(".calendar [aria-pressed=true]")), step_shown(tab) - start)
}

test "a fresh map begins at normal speed, and Undo leaves the speed as it is" {
  set_time_limit(8m)
  tab = open(laptop, is_paused: true)
  tab.click("Start over")
  expect pace(tab) == ("Play", 30)

  tab.click("Fast forward")
  tab.click("Maps")
  tab.click("Castaway")
  expect pace(tab) == ("Play", 30)

  tab.click("Pause")
  tab.click("Undo")
  expect tab.texts(css(".commission h2")) == ["Commission 1 · The Knoll"]
  expect pace(tab) == ("Pause", 0)
}
