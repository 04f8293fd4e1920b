import random
import ./commissions { Commission }
import ./play { castaway_with_island, hold, put_cloud, run_until }
import ./sketch { sketch }
import ./survey { Survey }
import ./world { World }

// Why an arrangement fell between two pictures, whose rows are set apart by spaces.
fn why(counts: List<Size>, first: Str, second: Str) -> Text? {
  (goal, before) = (Arrangement { counts }, Family(sketch(first.replace(" ", "\n"))))
  var after = copy before
  after.follow(sketch(second.replace(" ", "\n")), 1)
  expect goal.is_met_by(before.survey.regions) and not goal.is_met_by(after.survey.regions)
  find_reason(goal, before, after)?.sentence()
}

const atoll = "######## #......# ########"

test "each way of dropping out is told apart" {
  expect why([1], "######", "") == "Alder Isle went under"
  expect why([1, 1], atoll, "######## ######## ########") == "Heron Tarn dried up"
  expect why([1, 1], atoll, "######## #....... ########") == "Heron Tarn merged into The Sea"
  expect why([1, 1], atoll, "######## #..#...# ########")
    == "Heron Tarn shrank to 3 m², below the 6 m² that counts"
}

test "a lake whose island is cut in two may be enclosed by the new one" {
  bank = "#".repeat(18)
  cut = "########.#########"
  expect why([1, 2], "{bank} #......###......## {bank}", "{cut} #......#.#......## {cut}")
    == "Heron Tarn is now enclosed by Otter Skerry"
}

// Rows for a lake that has an island, for one that has lost it, and for dry land.
const ring = "#........# #.######.# #........# ##########"
const sunk = "#........# #........# #........# ##########"
const dry = "########## ########## ########## ##########"

test "a lake that had no part isn't blamed" {
  expect why([1, 1, 1], "{dry} {ring} {sunk}", "{dry} {sunk} {dry}") == "Bramble Cay went under"
}

test "the outermost is named though it's younger, and the oldest on a tie" {
  expect why([1, 2, 1], "{dry} {ring} {ring}", "{dry} {sunk} {dry}") == "Otter Pool dried up"

  bank = "#".repeat(15)
  expect why([1, 2], "{bank} #......#......# {bank}", "{bank} #.....######### {bank}")
    == "Heron Tarn shrank to 5 m², below the 6 m² that counts"
}

// The slow and obvious way, from the sea inward: all who are in some copy of the arrangement.
fn cast(family: Family, at: Int, counts: [Size]) -> List<Int> {
  regions = family.survey.regions
  if regions[at].area < 6 { return [] }
  wanted = counts.first() else return [at]
  children = List.filled_by(regions.size, k => k).filter(k => regions[k].parent == at)
  casts = children.map(k => cast(family, k, counts[1..])).filter(found => not found.is_empty())
  if casts.size < wanted { [] } else { [at] + casts.flat_map(found => found) }
}

fn parent_of(family: Family, at: Int) -> Member? {
  family.survey.regions[at].parent.map(parent => family.member(parent))
}

// The slow and obvious reason: of those that had a part, the outermost and then oldest one
// that has gone, shrunk or changed its parent. Those that have gone are looked up in the news.
fn slow_reason(counts: [Size], before: Family, after: Family) -> Text? {
  parts = cast(before, 0, counts).sorted_by(at => (before.member(at).depth, before.ids[at]))
  for at in parts {
    who = before.member(at)
    for event in after.chronicle.since(before.chronicle.count) {
      if event.who.id == who.id and event.change is :vanished | :merged_into(_) {
        return event.sentence()
      }
    }

    now = after.ids.find(who.id) else panic("it went without a word")
    area = after.survey.regions[now].area
    if area < 6 {
      return "{who.name()} shrank to {area} m², below the 6 m² that counts"
    }

    if parent_of(after, now) is some(parent) and parent.id != parent_of(before, at)?.id {
      return "{who.name()} is now enclosed by {parent.name()}"
    }
  }

  none
}

test "as blots of land and water come and go, each fall has the slow rule's reason" (seed: u32) {
  set_time_limit(2m)
  var chance = random.new(seed), wet = List.filled(cell_count, true), family = Family(Survey(wet))
  goals: List<List<Size>> = [[1], [2], [1, 1], [1, 2], [2, 1], [1, 1, 1], [1, 2, 1]]
  for time in 0..30 {
    for _ in 0..3 {
      (x, y, size) = (1 + chance.below(14), 1 + chance.below(14), 2 + chance.below(8))
      for k in 0..size * size {
        inset = min(min(k % size, k / size), size - 1 - max(k % size, k / size))
        wet[grid.cell_at(x + k % size, y + k / size)] = size < 4 or inset == 1
      }
    }

    before = family
    family.follow(Survey(wet), time)
    for counts in goals {
      if cast(before, 0, counts).is_empty() or not cast(family, 0, counts).is_empty() { continue }
      reason = find_reason(Arrangement { counts }, before, family)
      expect reason is not none and reason?.sentence() == slow_reason(counts, before, family)
    }
  }
}

// What the card says at this step, which has to be the first with a fall.
fn first_fall(edit world: World, time: Size) -> Text? {
  run_until(edit world, time - 1)
  expect world.fall is none
  world.step()
  world.fall?.sentence()
}

test "an island that's heaped too low shrinks in the next wet season" {
  set_time_limit(1m)
  var world = castaway_with_island(30)
  expect first_fall(edit world, 2298)
    == "The trial fell in the wet season of year 2, after 19 seconds, since Pike Isle shrank to 5 m², below the 6 m² that counts."
}

test "one that's heaped higher passes, with never a fall" {
  set_time_limit(1m)
  var world = castaway_with_island(40)
  while not world.trial.is_passed() {
    expect world.fall is none
    world.step()
  }

  expect world.time == 3514 and world.fall is none
}

test "left alone, The Knoll falls by a merger, which stays through a spade and until a pass" {
  set_time_limit(1m)
  var world = Commission.knoll.world()
  expect first_fall(edit world, 1468)
    == "The trial fell in the dry season of year 1, after 25 seconds, since Grebe Ait merged into Quill Ait."

  fall = world.fall
  put_cloud(edit world, 0, 54, 40)
  while world.trial.length() < 100 { world.step() }
  hold(edit world, :dig, 3, 41, 2, 3)
  while not world.trial.is_passed() {
    expect world.fall == fall
    world.step()
  }

  expect world.fall is none
}

test "left alone, The Spillway falls each wet season, and the latest fall is the one kept" {
  set_time_limit(1m)
  var world = Commission.spillway.world()
  expect first_fall(edit world, 581)
    == "The trial fell in the wet season of year 1, after 14 seconds, since Marrow Holm shrank to 5 m², below the 6 m² that counts."
  run_until(edit world, 2700)
  expect world.fall is some(fall) and fall.time > 1800
}

test "a spade that takes the arrangement down is no fall" {
  set_time_limit(1m)
  var world = castaway_with_island(40)
  hold(edit world, :dig, 60, 41, 5, 40)
  expect world.goal?.is_met_by(world.family.survey.regions) == false and world.fall is none
}
