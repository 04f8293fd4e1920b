import shading { vec2 }
import ./commissions { Commission }
import ./grid { cell_at, columns }
import ./land { Height, Land }
import ./play { castaway_with_island, id_of, run_until }
import ./tools { Sweep }
import ./water { Water }

fn gauge_of(world: World, name: Str) -> Gauge {
  read(world, id_of(world, name)) else panic("{name} has no gauge")
}

// The gap's height in centimeters, its column and row, and where it leads.
fn gap_of(world: World, name: Str) -> (Int, Int, Int, Text)? {
  Outlet { cell, height, into } = try gauge_of(world, name).outlet
  (centimeters(height), grid.column_of(cell), grid.row_of(cell), into.name())
}

// The waters that a lake is spilling into.
fn spills_of(world: World, name: Str) -> List<Text> {
  world.family.running_spills.filter(it => it.from.name() == name).map(it => it.into.name())
}

// Its area, its summit in centimeters, and how much stays clear.
fn island_of(world: World, name: Str) -> (Int, Int, Int)? {
  Island { summit, area, clear } = try gauge_of(world, name).island
  (area, centimeters(summit), clear)
}

test centimeters {
  sea_level + 20_549 => 205
  sea_level + 20_550 => 206
  sea_level - 49     => 0
  sea_level - 51     => -1
}

test "Quill Loch's gap leads to the sea, which has none, and stays put as the seasons pass" {
  set_time_limit(1m)
  var world = Commission.castaway.world()
  expect gap_of(world, "Quill Loch") == (371, 82, 62, "The Sea")
  expect gap_of(world, "The Sea") is none and read(world, 999) is none
  run_until(edit world, 1800)
  expect gap_of(world, "Quill Loch") == (371, 82, 62, "The Sea")
}

test "Bramble Water's gap leads to the sea, as its island's gauge says too, and it spills there" {
  set_time_limit(1m)
  var world = Commission.knoll.world()
  expect centimeters(gauge_of(world, "Bramble Water").level) == 267
  for time in [150, 687] {
    run_until(edit world, time)
    expect gap_of(world, "Bramble Water") == (343, 100, 40, "The Sea")
    expect gap_of(world, "Quill Ait") == (343, 100, 40, "The Sea")
  }

  expect spills_of(world, "Bramble Water") == []
  world.step()
  expect spills_of(world, "Bramble Water") == ["The Sea"]
}

test "a gap leads to the sea below it, though a way round the coast to a lake goes no higher" {
  expect gap_of(Commission.knoll.world(), "Willow Tarn") == (236, 14, 68, "The Sea")
  expect gap_of(Commission.castaway.world(), "Bramble Water") == (508, 16, 26, "The Sea")
}

test "a gap leads to the lake below it, though ways to other water go no higher" {
  set_time_limit(1m)
  var world = Commission.castaway.world()
  run_until(edit world, 600)
  expect gap_of(world, "Fennel Pool") == (531, 23, 22, "Bramble Water")
  expect gap_of(Commission.dolls.world(), "Marrow Tarn") == (531, 76, 44, "Heron Tarn")
}

test "a gap may be under a lake's level" {
  world = Commission.knoll.world()
  expect centimeters(gauge_of(world, "Otter Pool").level) == 206
  expect gap_of(world, "Otter Pool") == (195, 105, 16, "The Sea")
}

test "more of an island stays clear as it's heaped higher" {
  set_time_limit(1m)
  low = castaway_with_island(30)
  expect island_of(low, "Pike Isle") == (10, 314, 4)
  expect gauge_of(low, "Pike Isle").flooding.size == 6
  expect island_of(castaway_with_island(40), "Pike Isle") == (14, 394, 10)

  // The island's gauge has all that the lake's does.
  lake = gauge_of(low, "Quill Loch")
  expect Gauge { ..gauge_of(low, "Pike Isle"), chosen: lake.chosen, island: none } == lake
}

test "left alone, none of The Spillway's islands has any ground that stays clear" {
  set_time_limit(1m)
  var world = Commission.spillway.world()
  run_until(edit world, 1800)
  tarn = gauge_of(world, "Heron Tarn")
  expect centimeters(tarn.high_water) == 422 and gap_of(world, "Heron Tarn")?.0 == 674
  islands = world.family.ids.filter_map(id => read(world, id)).filter(it => it.water == tarn.water)
  expect islands.filter_map(it => it.island?.clear) == [0, 0, 0]
}

// A lake that stands at 9 m and has yet to run, round an island that's drawn from (50, 30). A digit
// is ground at 8 m and that many times 25 cm, so a 4 is just at high water. A `~` is a pond.
fn lake_round(picture: Str) -> World {
  var heights: List<Height> = List.filled(cell_count, 0), depths = List.filled(cell_count, 0)
  for cell in 0..cell_count {
    (x, y) = (grid.column_of(cell), grid.row_of(cell))
    if 40 < x < 70 and 20 < y < 50 {
      (heights[cell], depths[cell]) = (7 * meter, 2 * meter)
    } else if not grid.is_on_edge(cell) {
      heights[cell] = 12 * meter
    }
  }

  for row, line in picture.lines() {
    for column, mark in line.bytes {
      cell = cell_at(50 + column, 30 + row)
      depths[cell] = if mark == '~' { meter } else { 0 }
      if mark.is_digit() { heights[cell] = 8 * meter + Int(mark - '0') * meter / 4 }
    }
  }

  dry = List.filled(cell_count, false)
  World.resume(Land(heights, 0), Water.resume(depths, 0, 0), dry, [], 0, none)
}

fn island_gauge(world: World) -> Gauge {
  id = world.family.ids[world.family.survey.labels[cell_at(50, 30)]]
  read(world, id) else panic("the island has no gauge")
}

test "a pit that only touches flooding ground at a corner stays clear, until a side is dug" {
  var world = lake_round("18888\n81888\n88888")
  expect island_gauge(world).flooding == [cell_at(50, 30)]
  expect island_gauge(world).island?.clear == 14

  // This brush covers just the one cell.
  side = grid.center_of(cell_at(51, 30))
  for _ in 0..8 {
    world.sculpt(Sweep { spade: :dig, from: side, to: side, radius: 1 })
  }

  expect island_gauge(world).flooding == [cell_at(50, 30), cell_at(51, 30), cell_at(51, 31)]
  expect island_gauge(world).island?.clear == 12 and world.time == 0
}

test "ground that's just at high water doesn't flood, and keeps the water out" {
  expect island_gauge(lake_round("8888\n4188\n8883")).flooding == [cell_at(53, 32)]
}

test "a flood goes on through a pond, whose bed isn't part of the island" {
  gauge = island_gauge(lake_round("88888\n33~18\n88888"))
  expect gauge.flooding == [cell_at(50, 31), cell_at(51, 31), cell_at(53, 31)]
  expect gauge.island == Island { summit: 10 * meter, area: 14, clear: 11 }
}

// The slow and obvious way: sweep the map until the flood spreads no farther.
fn slow_flood(world: World, lake: Int, level: Int) -> List<Bool> {
  var is_under = world.family.survey.labels.map(label => label == lake), is_spreading = true
  while is_spreading {
    is_spreading = false
    for cell in 0..cell_count {
      if is_under[cell] or grid.is_on_edge(cell) or world.land.heights[cell] >= level { continue }
      if [cell - 1, cell + 1, cell - columns, cell + columns].any(side => is_under[side]) {
        (is_under[cell], is_spreading) = (true, true)
      }
    }
  }

  is_under
}

test "through a year on each map, every gauge agrees with slow floods" {
  set_time_limit(5m)
  var world = Commission.all[each(0..7)].world()
  for time in [500, 1100, 1700, 2000] {
    run_until(edit world, time)
    world.sculpt(Sweep { spade: :push, from: vec2(30, 30), to: vec2(80, 45), radius: 4 })
    (survey, heights) = (world.family.survey, world.land.heights)
    cells = List.filled_by(cell_count, cell => Cell(cell))
    for at, id in world.family.ids {
      gauge = read(world, id) else panic("everyone has a gauge")
      lake = if survey.regions[at].is_water() { at } else { survey.regions[at].parent else -1 }
      expect gauge.water.id == world.family.ids[lake]
      expect gauge.low_water <= gauge.level <= gauge.high_water

      is_under = slow_flood(world, lake, gauge.high_water)
      islands = cells.filter(cell => survey.region_at(cell).parent == lake)
      bed = cells.filter(cell => survey.labels[cell] == lake)
      expect gauge.flooding == islands.filter(cell => is_under[cell])
      expect gauge.drying == bed.filter(cell => heights[cell] > gauge.low_water)

      expect (gauge.outlet is none) == (lake == 0) and (gauge.island is none) == (lake == at)
      if gauge.outlet is some(outlet) {
        into = world.family.ids.find(outlet.into.id) else panic("it leads nowhere")
        expect gaps.is_way_out(world.land, survey, lake, gaps.Gap { cell: outlet.cell, into })
        expect gaps.waters_first_touched(world.land, survey, lake).has(into)
      }

      if gauge.island is some(island) {
        own = cells.filter(cell => survey.labels[cell] == at)
        expect island.area == survey.regions[at].area
        expect island.clear == own.count(cell => not is_under[cell])
        expect island.summit == own.map(cell => Int(heights[cell])).max()
      }
    }
  }
}
