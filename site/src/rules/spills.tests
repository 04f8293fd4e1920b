import ./commissions { Commission }
import ./family { Member }
import ./play { run_until }
import ./seasons
import ./shores
import ./world { World }

// The spills in a trench on a high plateau, given each cell's floor and depth in centimeters. They
// come as the positions in the trench of the two waters' first cells, and of the gap. A trench that
// starts at column 0 is open to the sea.
fn spills_in(trench: [(Int, Int)], column: Int = 10) -> List<(Int, Int, Int)> {
  start = grid.cell_at(column, 10)
  var heights: List<land.Height> = List.filled(cell_count, 10 * grid.meter), water = Water()
  for at, (floor, depth) in trench {
    heights[start + at] = floor * 100
    water.rain_on(start + at, depth * 100)
  }

  ground = Land(heights, 0)
  survey = Survey(shores.wet_cells(ground, water, List.filled(cell_count, false)))
  labels = survey.labels[start..start + trench.size]
  find(ground, water, survey).map(
    spill => (labels.find(spill.from) else -1, labels.find(spill.into) else -1, spill.gap - start)
  )
}

test "an overflow is a spill once its stream reaches another lake, and only downhill" {
  expect spills_in([(500, 205), (690, 14), (700, 2), (600, 2), (100, 100)]) == [(0, 4, 2)]
  expect spills_in([(500, 205), (690, 14), (700, 2), (600, 0), (100, 100)]) == []
}

test "a lake that's only full to the brim isn't spilling" {
  expect spills_in([(500, 200), (700, 0), (600, 2), (100, 100)]) == []
}

test "the sea spills too, into a lake that's below it" {
  expect spills_in([(160, 240), (390, 9), (395, 2), (300, 2), (100, 100)], column: 0) == [(0, 4, 2)]
}

// Its stream forks, and the strongest branch doesn't get there.
test "left alone, Spectacles records the 20 seconds in which Curlew Mere pours into the sea" {
  var world = Commission.spectacles.world()
  run_until(edit world, seasons.year_steps)
  sentences = world.family.chronicle.events.map(event => event.sentence())
  expect sentences.has("Curlew Mere spilled into The Sea")
}

fn is_at_lowest_gap(world: World, from: Member, into: Member, gap: Cell) -> Bool {
  region_of = world.family.ids
  (source, mouth) = (region_of.find(from.id) else -1, region_of.find(into.id) else -1)
  gaps.is_lowest(world.land, world.family.survey, source, mouth, gap)
}

// It begins at step 382. At step 402, its strongest stream crosses ground that's 33 cm higher.
test "left alone, Castaway's spill into Quill Loch is recorded at the lowest gap, and stays there" {
  var world = Commission.castaway.world()
  run_until(edit world, 402)
  spill = world.family.chronicle.events.last_where(
    event => event.sentence() == "Bramble Water spilled into Quill Loch"
  )
  expect spill?.time == 382 and spill?.cell == grid.cell_at(16, 26)
  running = world.family.running_spills.first_where(
    known => known.from.name() == "Bramble Water" and known.into.name() == "Quill Loch"
  )
  expect running?.last_seen == 402 and running?.gap == grid.cell_at(16, 26)
}

test "on each commission's map, a year's spills are each recorded once, at the lowest gap" {
  set_time_limit(3m)
  var world = Commission.all[each(0..7)].world()
  var last_seen = Map<(Size, Size), Size>()
  for _ in 0..seasons.year_steps {
    earlier = world.family.chronicle.count
    world.step()
    family = world.family

    // A spill is new unless it was also running in the last two seconds.
    var begun = List<(Size, Size)>()
    for spill in find(world.land, world.water, family.survey) {
      pair = (family.ids[spill.from], family.ids[spill.into])
      if world.time - (last_seen.get(pair) else 0) > 60 { begun.push(pair) }
      last_seen[pair] = world.time
    }

    var recorded = List<(Size, Size)>()
    for event in family.chronicle.since(earlier) {
      :spilled_into(other) = event.change else continue
      recorded.push((event.who.id, other.id))
      expect is_at_lowest_gap(world, event.who, other, event.cell)
    }

    expect recorded == begun

    // The arrows follow the gap as the shores move.
    for running in family.running_spills {
      if running.last_seen == world.time and world.time % 20 == 0 {
        expect is_at_lowest_gap(world, running.from, running.into, running.gap)
      }
    }
  }

  expect last_seen.size > 0
}
