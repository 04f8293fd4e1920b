// The ledger of the water.
import test_tabs { css, wait }
import ../rules/grid { meter }
import ./helpers/panels { figure, world_shown }
import ./helpers/tabs { open }

with test_tabs

test "the ledger shows each of the world's figures under its own name" {
  set_time_limit(8m)
  tab = open()
  wait(3s)
  water = world_shown(tab).water
  exact = [water.rained, water.depths.sum(), water.evaporated, water.drained]
  expect (water.evaporated - water.drained).abs() > 2 * meter  // Or else a swap could pass.
  expect tab.texts(css(".ledger small")) == ["m³ of rain", "stored", "evaporated", "drained"]
  for at, text in tab.texts(css(".ledger b")) {
    expect (figure(text) * meter - exact[at]).abs() < meter
  }
}

test "the water adds up as a year goes by" {
  set_time_limit(8m)
  tab = open()
  tab.click("Fast forward")
  var last_rain = 0
  for _ in 0..6 {
    wait(2s)
    [rain, stored, evaporated, drained] =
      tab.texts(css(".ledger b")).map(text => figure(text)) else panic("a figure is missing")
    expect rain == stored + evaporated + drained and rain > last_rain
    expect stored > 8000 and evaporated > 0 and drained > 0
    last_rain = rain
  }
}
