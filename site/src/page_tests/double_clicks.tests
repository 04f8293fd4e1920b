// The rest of a double click, on something that goes at the first.
import test_tabs { BrowserTab, css, role, wait }
import ../rules/commissions { Commission }
import ./helpers/picture { canvas }
import ./helpers/saves { land_saved, map_saved }
import ./helpers/tabs { Device, laptop, open }

with test_tabs

test "a double click on a card opens its map untouched, and the map can be pressed a second later" {
  set_time_limit(8m)
  tool = each("Dig", "Rain")
  tab = open(laptop)
  tab.click(tool)
  tab.click("Maps")
  card = tab.bounding_box("Castaway")
  tab.double_click("Castaway")
  wait(1s)
  expect land_saved(tab) == Commission.castaway.world().land and land_saved(tab).barrow == 0
  expect not map_saved(tab).clouds.any(cloud => cloud.is_moored)

  // Two quick presses on the map both count.
  tab.click("Dig")
  tab.point_at(canvas, card.x + card.width / 2.0, card.y + card.height / 2.0)
  tab.double_click(canvas)
  for _ in 0..2 {
    expect land_saved(tab).barrow > 0
    tab.click("Undo")
  }

  expect land_saved(tab).barrow == 0
  tab.click("Undo")
  expect tab.texts(css(".commission h2")) == ["Commission 1 · The Knoll"]
}

// Presses a point of the window this many times in quick succession, whatever comes to be there.
fn press_quickly(tab: BrowserTab, x: F64, y: F64, times: Int, is_touch: Bool) {
  for _ in 0..times {
    top = css(if tab.count(css("dialog")) > 0 { "dialog" } else { "main" })
    box = tab.bounding_box(top)
    if is_touch {
      tab.finger_down(top, x - box.x, y - box.y)
      tab.finger_up()
    } else {
      tab.point_at(top, x - box.x, y - box.y)
      tab.pointer_down()
      tab.pointer_up()
    }

    wait(300ms / times)
  }

  wait(700ms)
}

// Each of these goes when it's pressed, and uncovers the map, a control or the side panel.
fn bring_up(tab: BrowserTab, target: Str) -> (F64, F64) {
  if target == "Whole map" {
    tab.scroll_by(canvas, 0.0, -300.0)
  } else {
    tab.click(role(:button, if target == "outside Help" { "Help" } else { "Maps" }))
  }

  wait(400ms)
  if target.starts_with("outside") { return (3.0, 3.0) }
  box = tab.bounding_box(target)
  (box.x + box.width / 2.0, box.y + box.height / 2.0)
}

test "whatever goes when it's pressed, two or three quick presses do just what one does" {
  set_time_limit(16m)
  (width, height, is_touch) = each((1366, 768, false), (683, 657, false), (700, 900, true))
  tab = open(Device { width, height })
  tab.press("2")
  cards = Commission.all.map(commission => Text(commission.brief().title))
  for k, target in cards + ["Whole map", "outside Maps", "outside Help"] {
    outcomes = [1, 2 + k % 2].map(times => {
      (x, y) = bring_up(tab, target)
      press_quickly(tab, x, y, times, is_touch)
      seen = tab.texts(css(".commission h2, .barrow, .chosen, dialog, .tool[aria-pressed=true]"))
        + tab.texts(css("button:focus"))
        + [tab.name_of(css(".calendar [aria-pressed=true]"))]
      if cards.has(target) { tab.press("ctrl+z") }
      expect tab.is_disabled("Undo")
      seen
    })

    expect outcomes[1] == outcomes[0]
  }
}
