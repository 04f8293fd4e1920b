// Choosing a tool and its brush, and what the spades do.
import shading { vec2 }
import test_tabs { css, wait }
import ../rules/grid { meter }
import ../rules/tools { Spade, Sweep }
import ../rules/world { World }
import ./helpers/hands { drag, hold, steer }
import ./helpers/panels { areas_shown, world_shown }
import ./helpers/picture { color_of, draw, hue_at, is_white }
import ./helpers/tabs { laptop, open, with_gpu }

with test_tabs

test "the help lists the keys, and they choose the tools" {
  set_time_limit(8m)
  tab = open()
  tab.press("4")
  expect tab.texts(css(".tool[aria-pressed=true]")) == ["Push"]
  tab.click("Help")
  expect tab.has_text(css("dialog"), "covers 6 m²") and tab.has_text(css("dialog"), "Larger brush")
  expect tab.has_text(css("dialog"), "its gauge") and tab.has_text(css("dialog"), "no forecast")
  expect tab.has_text(css("dialog"), "Restore puts the ground under the brush back")
  expect tab.has_text(css("dialog"), "Its rain falls where you point, inside its dashed ring")
}

test "each tool's key chooses it, and is the one that its tip and Help give" {
  set_time_limit(8m)
  tab = open()
  titles: List<Text> = ["Rain", "Dig", "Heap", "Push", "Smooth", "Restore"]
  for k, title in reverse titles {
    tab.press("{k + 1}")
    expect tab.texts(css(".tool[aria-pressed=true]")) == [title]
    expect tab.attribute(title, "data-tip-keys") == "{k + 1}"
  }

  tab.click("Help")
  expect tab.texts(css("dialog dt"))[..6] == titles
  expect tab.texts(css("dialog dd"))[..6] == ["1", "2", "3", "4", "5", "6"]
}

test "Restore is the sixth tool, and has its tip" {
  set_time_limit(8m)
  tab = open()
  expect tab.texts(css(".tool")) == ["Rain", "Dig", "Heap", "Push", "Smooth", "Restore"]
  expect tab.attribute("Restore", "data-tip") == "Hold to put the ground back as the map began"
  expect tab.attribute("Restore", "data-tip-keys") == "6"
}

test "the brush begins at 4, and its keys and its slider go from 2 to 9" {
  set_time_limit(8m)
  tab = open(laptop)
  tab.click("Dig")
  expect tab.value("Brush size") == "4"
  for _ in 0..8 { tab.press("]") }
  expect tab.value("Brush size") == "9"
  for _ in 0..12 { tab.press("[") }
  expect tab.value("Brush size") == "2"
  expect tab.attribute("Brush size", "min") == "2" and tab.attribute("Brush size", "max") == "9"

  // The slider would hide a brush that had gone past its end.
  tab.press("]")
  expect tab.value("Brush size") == "3"
  for _ in 0..8 { tab.press("]") }
  tab.press("[")
  expect tab.value("Brush size") == "8"
}

test "heaping earth in the lake makes a golden island, and Undo takes it back" {
  set_time_limit(8m)
  tab = open(with_gpu)
  hold(tab, "Heap", :mouse(85.0, 41.0), 1.2s)
  wait(1s)
  draw(tab)
  expect hue_at(tab, 85.0, 41.0) == :gold
  expect is_white(color_of(tab, 89.0, 41.0))  // The brush's ring
  expect tab.texts(css(".barrow")) != ["Barrow: 300 m³"]

  tab.click("Undo")
  draw(tab)
  expect hue_at(tab, 85.0, 41.0) == :turquoise
  expect not is_white(color_of(tab, 89.0, 41.0))
  expect tab.texts(css(".barrow")) == ["Barrow: 300 m³"]
}

test "the barrow empties, and digging fills it again, even while time is stopped" {
  set_time_limit(8m)
  tab = open(with_gpu)
  tab.press("p")
  tab.press("]")
  hold(tab, "Heap", :mouse(3.0, 41.0), 4s)
  expect tab.value("Brush size") == "5"
  expect tab.is_visible("Barrow empty: dig first")
  hold(tab, "Dig", :mouse(20.0, 41.0), 1s)
  expect not tab.is_visible("Barrow empty: dig first")
}

fn areas_of(world: World) -> List<Text> {
  world.family.survey.regions.map(region => "{region.area.with_commas()} m²").sorted()
}

test "each spade can be dragged with the keys, and does just what that stroke should" {
  set_time_limit(8m)
  spade = Spade.all[each(0..5)]
  tab = open(is_paused: true)
  var world = world_shown(tab)
  tab.press("tab")
  if spade == :restore {
    // It needs something to put back.
    tab.press("4")
    drag(tab, :keys, 6.0)
    wait(400ms)
    steer(tab, -6)
    world.sculpt(Sweep { spade: :push, from: vec2(60, 40), to: vec2(66, 40), radius: 4 })
    world.settle()
  }

  before = areas_of(world)
  tab.press("{Int(spade) + 2}")
  drag(tab, :keys, 6.0)
  wait(400ms)

  world.sculpt(Sweep { spade, from: vec2(60, 40), to: vec2(66, 40), radius: 4 })
  world.settle()
  expect areas_shown(tab) == areas_of(world) and areas_of(world) != before
  expect tab.texts(css(".barrow")) == ["Barrow: {world.land.barrow / meter} m³"]
}
