// Each commission has to be impossible to win by waiting, and possible to win by its hint.
import shading { Vec2, direction, vec2 }
import ./grid
import ./play { drag, hold, put_cloud, run_until }
import ./seasons { year_steps }

fn passes_within(edit world: World, years: Int) -> Bool {
  for _ in 0..years * year_steps {
    world.step()
    if world.trial.is_passed() { return true }
  }

  false
}

fn line(from: Vec2, to: Vec2, steps: Int) -> List<Vec2> {
  List.filled_by(steps + 1, k => from.mix(to, F32(k) / F32(steps)))
}

fn oval(center: Vec2, radii: Vec2, laps: Int) -> List<Vec2> {
  List.filled_by(laps * 63, k => center + direction(F32(k) / 10) * radii)
}

fn follow_hint(edit world: World, commission: Commission) {
  match commission {
    :knoll => put_cloud(edit world, 0, 54, 40)
    :castaway => {
      hold(edit world, :dig, 28, 24, 6, 24)
      hold(edit world, :heap, 60, 41, 5, 49)
    }
    :lagoon => {
      hold(edit world, :dig, 24, 34, 7, 24)
      drag(edit world, :heap, 4, line(vec2(92, 32), vec2(92, 52), 150))
    }
    :sisters => {
      hold(edit world, :dig, 100, 68, 9, 39)
      drag(edit world, :heap, 3, line(vec2(46, 34), vec2(50, 53), 150))
      drag(edit world, :heap, 3, line(vec2(70, 27), vec2(74, 46), 150))
    }
    :spillway => {
      drag(edit world, :dig, 4, line(vec2(86, 40), vec2(110, 40), 250))
    }
    :spectacles => {
      drag(edit world, :dig, 4, oval(vec2(36, 40), vec2(10, 10), 7))
      drag(edit world, :dig, 4, oval(vec2(84, 40), vec2(10, 10), 7))
    }
    :dolls => {
      put_cloud(edit world, 0, 66, 40)
      put_cloud(edit world, 1, 78, 40)
      drag(edit world, :dig, 3, oval(vec2(60, 40), vec2(18, 11.5), 6))
      drag(edit world, :dig, 3, oval(vec2(60, 40), vec2(6, 4.5), 4))
    }
  }
}

fn how_many(count: Size, one: Str, many: Str) -> Text {
  if count == 1 { one } else { "{["two", "three"][count - 2]} {many}" }
}

// From the inside out, as in "two islands in a lake on an island".
fn in_words(counts: [Size]) -> Text {
  var words = ""
  for depth, count in reverse counts {
    is_land = depth % 2 == 0
    words.add(
      if is_land {
        how_many(count, "an island", "islands")
      } else {
        how_many(count, "a lake", "lakes")
      }
    )
    if depth > 0 {
      words.add(if is_land { " in " } else { " on " })
    }
  }

  words
}

test "each commission is judged on the arrangement that its words ask for" {
  for commission in Commission.all {
    brief = commission.brief()
    expect commission.world().goal?.counts == brief.counts
    request = brief.request.lower_ascii().replace("one island", "an island")
    place = if brief.counts.any(count => count > 1) { " in the sea" } else { "" }
    expect request == match commission {
      :spectacles if brief.counts[2..] == [1] =>
        "{in_words(brief.counts[..2])}{place}, each with an island of its own."
      else => "{in_words(brief.counts)}{place}."
    }
  }
}

// The name of each island that has three lakes of a size to count, and of the water round it.
fn islands_with_three_lakes(world: World) -> List<Text> {
  regions = world.family.survey.regions
  List.filled_by(regions.size, at => at).filter_map(at => {
    lakes = regions.count(region => region.parent == at and region.area >= 6)
    if regions[at].depth % 2 == 0 or lakes < 3 { return none }
    water = world.family.member(try regions[at].parent)
    "{world.family.member(at).name()} in {water.name()}"
  })
}

test "Three Sisters asks for an island in the sea, and one in a lake starts no trial" {
  set_time_limit(1m)
  var world = Commission.sisters.world()
  for (x, y) in [(100, 68), (15, 12), (60, 72)] { hold(edit world, :dig, F32(x), F32(y), 9, 39) }

  for y in [45, 51] {
    drag(edit world, :heap, 2, line(vec2(26, F32(y)), vec2(44, F32(y)), 360))
  }

  for x in [26, 32, 38, 44] {
    drag(edit world, :heap, 2, line(vec2(F32(x), 45), vec2(F32(x), 51), 120))
  }

  run_until(edit world, world.time + 10)
  expect islands_with_three_lakes(world) == ["Quill Ait in Heron Tarn"]
  expect world.trial.length() == 0

  world = Commission.sisters.world()
  follow_hint(edit world, :sisters)
  run_until(edit world, world.time + 10)
  expect islands_with_three_lakes(world) == ["Alder Isle in The Sea"]
  expect world.trial.length() > 0
  expect Commission.sisters.brief().request == "Three lakes on one island in the sea."
}

test "no commission is won by waiting" {
  set_time_limit(3m)
  var world = Commission.all[each(0..7)].world()
  expect not passes_within(edit world, 4)
}

test "each commission can be won by following its hint" {
  set_time_limit(3m)
  commission = Commission.all[each(0..7)]
  var world = commission.world()
  follow_hint(edit world, commission)
  expect passes_within(edit world, 3)
}

test "one unbroken year wins, though it's made of parts of two wet seasons" {
  set_time_limit(1m)
  var world = Commission.knoll.world()
  put_cloud(edit world, 0, 54, 40)
  while world.trial.wet_steps == 0 { world.step() }
  began = world.time
  expect 0 < began < seasons.season_steps

  for _ in 1..year_steps {
    expect not world.trial.is_passed()
    world.step()
  }

  expect world.trial.is_passed() and world.time == began + year_steps - 1
  expect seasons.season_at(world.time) == :wet
}

test "an archipelago always has some islands" (seed: u16) {
  (land, water) = maps.archipelago(seed).build()
  expect land.heights.count(height => height > grid.sea_level) > 1000 and water.stored() > 0
}

fn fold(edit print: u32, numbers: [Int]) {
  for number in numbers { print = print *% 31 +% u32.wrap(number) }
}

// A digest of the earth, the water, the names and the trial, through a year that follows the hint.
fn fingerprint(commission: Commission) -> u32 {
  var world = commission.world(), print: u32 = 0
  follow_hint(edit world, commission)
  for _ in 0..year_steps {
    world.step()
    fold(edit print, [world.trial.wet_steps, world.trial.dry_steps, world.family.chronicle.count])
    fold(edit print, world.family.ids.map(id => Int(id)))
  }

  fold(edit print, world.land.heights.map(height => Int(height)))
  fold(edit print, world.water.depths)
  print
}

// These were taken before there were any gauges. Only a change to the world's own rules may alter
// them.
test "earth, water, names and trials run exactly as they always have" {
  set_time_limit(3m)
  k = each(0..7)
  expect fingerprint(Commission.all[k])
    == [2205126174, 2705499985, 2068886001, 2130134531, 625719483, 627892999, 1738893933][k]
}
