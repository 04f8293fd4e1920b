// Restore, by each kind of hand, and on maps that have been saved.
import shading { vec2 }
import test_tabs { BrowserTab, css, wait }
import ../draw/camera { Camera }
import ../rules/commissions { Commission }
import ../rules/grid { meter }
import ../rules/play { without_first_heights }
import ./helpers/hands { hold, steer }
import ./helpers/panels { trial_progress, work_shown }
import ./helpers/picture { canvas }
import ./helpers/saves { land_saved, saved_text }
import ./helpers/tabs { begin_paused, open, phone, reload_paused, with_gpu }

with test_tabs

// The page measures its canvas in whole pixels, which leaves `point_at` a fiftieth of a cell out.
fn point_at_middle(tab: BrowserTab, column: Int, row: Int) {
  box = tab.bounding_box(canvas)
  size = vec2(F32(box.width.round()), F32(box.height.round()))
  pixel = Camera(size).percent_at(grid.center_of(grid.cell_at(column, row))) * size / 100
  tab.point_at(canvas, F64(pixel.x), F64(pixel.y))
}

test "the mouse restores part of a pit while paused, and that's one stroke for Undo and Redo" {
  set_time_limit(8m)
  tab = open(with_gpu)
  tab.press("p")
  tab.click("Dig")
  point_at_middle(tab, 100, 40)
  for _ in 0..10 {
    tab.pointer_down()
    tab.pointer_up()
  }

  pit = land_saved(tab)
  tab.type("Brush size", "2")
  tab.click("Restore")
  point_at_middle(tab, 100, 40)
  tab.pointer_down()
  wait(2s)
  tab.pointer_up()
  patched = land_saved(tab)
  for (column, dug, restored) in [(100, 203, 343), (101, 197, 315), (102, 207, 207)] {
    for (land, centimeters) in [(pit, dug), (patched, restored)] {
      above_sea = land.heights[grid.cell_at(column, 40)] - grid.sea_level
      expect (above_sea - centimeters * meter / 100).abs() <= meter / 100
    }
  }

  tab.click("Undo")
  expect land_saved(tab) == pit
  tab.click("Redo")
  expect land_saved(tab) == patched
}

test "on a phone, the six tools, Undo and Redo are all in sight, and a finger can restore" {
  set_time_limit(8m)
  tab = open(phone)
  tab.tap("Pause")
  for (tool, time) in [("Dig", 200ms), ("Restore", 1s)] {
    hold(tab, tool, :finger(55.0, 39.0), time)
    expect (land_saved(tab) == Commission.knoll.world().land) == (tool == "Restore")
  }

  var left = 0.0
  for label in ["Rain", "Dig", "Heap", "Push", "Smooth", "Restore", "Undo", "Redo"] {
    box = tab.bounding_box(label)
    expect left <= box.x and box.x + box.width <= 390.0 and 0.0 <= box.y <= 800.0 - box.height
    left = box.x + box.width
  }

  expect not tab.overflows_horizontally(css("main")) and not tab.overflows_horizontally(css("html"))
}

test "Restore on untouched ground changes no height, and starts the trial over without a fall" {
  set_time_limit(8m)
  tab = open()
  tab.press("tab")
  steer(tab, -6)
  tab.press("space")
  tab.press("f")
  wait(4s)
  tab.press("f")
  expect trial_progress(tab) != ["0", "0"]

  hold(tab, "Restore", :keys, 1s)
  expect tab.texts(css(".tool[aria-pressed=true]")) == ["Restore"]
  expect land_saved(tab) == Commission.knoll.world().land
  expect trial_progress(tab) == ["0", "0"] and tab.texts(css(".fall")) == []
}

fn restore_widely(tab: BrowserTab) {
  tab.press("6")
  tab.type("Brush size", "9")
  hold(tab, "Restore", :keys, 2s)
}

test "open water is restored as it began, after a reload and a visit to another map" {
  set_time_limit(8m)
  tab = open(is_paused: true)
  begin_paused(tab, "Open water")
  fresh = land_saved(tab)
  hold(tab, "Dig", :keys, 400ms)
  reload_paused(tab)
  begin_paused(tab, "The Knoll")
  for label in ["Undo", "Redo", "Undo"] { tab.click(label) }
  expect land_saved(tab).heights != fresh.heights
  restore_widely(tab)
  expect land_saved(tab) == fresh and tab.texts(css(".barrow")) == ["Barrow: 1,000 m³"]
}

test "a map that was saved before there was Restore opens, and can be restored" {
  set_time_limit(8m)
  title = each("Castaway", "Open water")
  tab = open(is_paused: true)
  begin_paused(tab, title)
  fresh = land_saved(tab)
  hold(tab, "Dig", :keys, 400ms)
  wait(400ms)
  (dug, work) = (land_saved(tab), work_shown(tab))
  tab.store(:local, "map", without_first_heights(saved_text(tab)))
  reload_paused(tab)
  expect work_shown(tab) == work and dug.heights != fresh.heights

  hold(tab, "Dig", :keys, 400ms)
  reload_paused(tab)
  restore_widely(tab)
  expect land_saved(tab).heights == if title == "Open water" { dug.heights } else { fresh.heights }
}
