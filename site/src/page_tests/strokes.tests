// Whose a stroke is, and what ends it. test/buttons.py holds two of the mouse's buttons at once.
import test_tabs { BrowserTab, css, wait }
import ./helpers/hands { Hand, point_at, put_down, slide, take_up }
import ./helpers/picture { canvas }
import ./helpers/saves { land_saved }
import ./helpers/tabs { laptop, open, with_gpu }

with test_tabs

fn hands_at(x: F64) -> List<Hand> { [:mouse(x, 40.0), :finger(x, 40.0), :keys] }

// All that a hand can do, far from the stroke, with some time after each part of it.
fn meddle(tab: BrowserTab, hand: Hand?) {
  if hand is some(:mouse(x, y)) { point_at(tab, x, y) }
  wait(200ms)
  if hand is some(other) { put_down(tab, other) }
  wait(200ms)
  if hand is some(other) { slide(tab, other, 5.0) }
  wait(200ms)
  if hand is some(other) { take_up(tab, other) }
  wait(200ms)
  if hand is some(:mouse(_, _)) { tab.hover(css("h1")) }
  wait(200ms)
}

test "a stroke is just the same whatever another hand does, and ends when its own is lifted" {
  set_time_limit(16m)
  kind = each(0..3)
  (owner, strangers) = (hands_at(20.0)[kind], hands_at(90.0))
  tab = open(with_gpu)
  tab.press("p")
  tab.press("2")
  others: List<Hand?> = (strangers[..kind] + strangers[kind + 1..]).map(hand => some(hand))
  pits = ([none] + others).map(other => {
    tab.focus(canvas)

    // The keys' cursor starts from where the mouse was left.
    if owner == :keys { point_at(tab, 20.0, 40.0) }
    put_down(tab, owner)
    meddle(tab, other)
    slide(tab, owner, 5.0)
    wait(200ms)
    take_up(tab, owner)
    (pit, barrow) = (land_saved(tab), tab.texts(css(".barrow")))
    wait(400ms)
    expect tab.texts(css(".barrow")) == barrow and barrow != ["Barrow: 300 m³"]
    tab.press("ctrl+z")
    expect tab.is_disabled("Undo")
    pit
  })

  expect pits.map(pit => pit == pits[0]) == [true, true, true]
}

test "Command ends a stroke of the keys, though Space is still down" {
  set_time_limit(8m)
  tab = open(laptop, is_paused: true)
  tab.click("Dig")
  put_down(tab, :keys)
  wait(400ms)
  tab.key_down("meta")
  tab.key_up("meta")
  dug = tab.texts(css(".barrow"))
  wait(1s)
  expect tab.texts(css(".barrow")) == dug and dug != ["Barrow: 300 m³"]

  tab.click("Undo")
  expect tab.texts(css(".barrow")) == ["Barrow: 300 m³"] and tab.is_disabled("Undo")
}
