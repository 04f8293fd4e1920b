import ./commissions { Commission }
import ./family { Member }
import ./seasons
import ./world { World }

fn is_at_lowest_gap(world: World, from: Member, into: Member, gap: Cell) -> Bool {
  region_of = world.family.ids
  (source, mouth) = (region_of.find(from.id) else -1, region_of.find(into.id) else -1)
  gaps.is_lowest(world.land, world.family.survey, source, mouth, gap)
}

// Its strongest stream crosses ground that's 33 cm higher.
test "left alone, Castaway's spill at step 402 is recorded at the lowest gap" {
  var world = Commission.castaway.world()
  while world.time < 402 { world.step() }
  spill = world.family.chronicle.events.last_where(
    event => event.sentence() == "Bramble Water spilled into Quill Loch"
  )
  expect spill?.time == 402 and spill?.cell == grid.cell_at(16, 26)
}

test "on each commission's map, a year's spills are each recorded once, at the lowest gap" {
  set_time_limit(3m)
  var world = Commission.all[each(0..7)].world()
  var last_seen = Map<(Size, Size), Size>()
  for _ in 0..seasons.year_steps {
    earlier = world.family.chronicle.count
    world.step()
    family = world.family

    // A spill is new unless it was also running in the last two seconds.
    var begun = List<(Size, Size)>()
    for spill in find(world.land, world.water, family.survey) {
      pair = (family.ids[spill.from], family.ids[spill.into])
      if world.time - (last_seen.get(pair) else 0) > 60 { begun.push(pair) }
      last_seen[pair] = world.time
    }

    var recorded = List<(Size, Size)>()
    for event in family.chronicle.since(earlier) {
      :spilled_into(other) = event.change else continue
      recorded.push((event.who.id, other.id))
      expect is_at_lowest_gap(world, event.who, other, event.cell)
    }

    expect recorded == begun

    // The arrows follow the gap as the shores move.
    for overflow in family.overflows {
      if overflow.last_seen == world.time and world.time % 20 == 0 {
        expect is_at_lowest_gap(world, overflow.from, overflow.into, overflow.gap)
      }
    }
  }

  expect last_seen.size > 0
}
