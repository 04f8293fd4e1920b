// How fast time runs.
import test_tabs { css, wait }
import ./helpers/tabs { open }

with test_tabs

test "the seasons pass at the speed that's chosen" {
  set_time_limit(8m)
  tab = open()
  tab.click("Pause")
  wait(40s)
  expect tab.texts(css(".date > *")) == ["Wet season", "Year 1"]
  tab.click("Fast forward")
  wait(7s)
  expect tab.texts(css(".date > *")) == ["Dry season", "Year 1"]
}
