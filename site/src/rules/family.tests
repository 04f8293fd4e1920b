import random
import ./sketch { sketch }

// What's recorded as one row of cells changes. It's set in an island, so its dots are lakes.
fn story(rows: [Str]) -> List<Text> {
  var family = Family(framed(rows[0]))
  for time, row in rows[1..] { family.follow(framed(row), time) }
  family.chronicle.events.map(event => event.sentence())
}

fn framed(row: Str) -> Survey {
  bank = "#".repeat(row.size + 2)
  sketch("{bank}\n#{row}#\n{bank}")
}

test "a lake that creeps away from where it began is still the same lake" {
  expect story(["..###", "#..##", "##..#", "###.."]) == []
}

test "a lake that fills again after drying up is a new one" {
  expect story([".", "#", "."]) == ["Heron Tarn dried up", "Bramble Water filled a hollow"]
}

test "the larger part of a split keeps the name, and so does the larger in a merger" {
  expect story(["......", ".#....", "....#."])[0] == "Bramble Water split from Heron Tarn"
  expect story([".#....", "......"]) == ["Heron Tarn merged into Bramble Water"]

  var family = Family(framed("......"))
  family.follow(framed(".#...."), 0)
  expect family.ids == [0, 1, 3, 2]
}

test "a part that changes hands in one step is recorded" {
  expect story(["......#.....", "....#......."]) == ["Heron Tarn lost a part to Bramble Water"]
}

test "a lake that's larger than the sea still merges into it when its bank is cut" {
  wet = List.filled_by(
    grid.cell_count,
    cell => grid.is_on_edge(cell) or not grid.sides_of(cell).any(side => grid.is_on_edge(side)),
  )
  var family = Family(Survey(wet))
  family.follow(sketch(""), 0)
  expect family.chronicle.events.map(event => event.sentence())
    == ["Heron Tarn merged into The Sea", "Alder Isle went under"]
}

test "an island keeps its name when the lake round it opens to the sea" {
  var family = Family(sketch("#####\n#...#\n#.#.#\n#...#\n#####"))
  expect family.member(3) == Member { id: 3, depth: 3 }
  family.follow(sketch("#####\n#...#\n#.#..\n#...#\n#####"), 0)
  expect family.member(2) == Member { id: 3, depth: 1 }
}

test "old events are dropped, but still counted" {
  var family = Family(framed("#"))
  for time in 0..700 {
    family.follow(framed(if time % 2 == 0 { "." } else { "#" }), time)
  }

  expect family.chronicle.count == 700 and family.chronicle.events.size <= 600
  expect family.chronicle.events.last()?.number == 699
}

test "the events account for every arrival and departure" (seed: u32) {
  var chance = random.new(seed), wet = List.filled(grid.cell_count, true)
  var family = Family(Survey(wet)), living = Set.of([0]), seen = Set.of([0])
  for time in 0..12 {
    for _ in 0..20 {
      wet[grid.cell_at(1 + chance.below(9), 1 + chance.below(7))] = chance.below(5) < 2
    }

    family.follow(Survey(wet), time)
    for event in family.chronicle.events.filter(event => event.time == time) {
      match event.change {
        :appeared | :split_from(_) => {
          expect not seen.has(event.who.id)
          seen.add(event.who.id)
          living.add(event.who.id)
        }
        :vanished | :merged_into(_) => {
          expect living.has(event.who.id)
          living.swap_remove(event.who.id)
        }
        :gave_part_to(other) | :spilled_into(other) =>
          expect other.is_water() == event.who.is_water()
      }
    }

    expect family.ids[0] == 0 and living.size == family.ids.size
    expect Set.of(family.ids).size == living.size and family.ids.all(id => living.has(id))
  }
}

// How many cells each old member has in common with each new one of its kind, by their ids.
fn shared_cells(before: Family, after: Family) -> Map<(Size, Size), Int> {
  var shared = Map<(Size, Size), Int>()
  for cell in 0..grid.cell_count {
    if before.survey.wet[cell] != after.survey.wet[cell] { continue }
    pair = (before.ids[before.survey.labels[cell]], after.ids[after.survey.labels[cell]])
    shared.get_or_insert(pair, 0) += 1
  }

  shared
}

test "each event names those who shared cells, and a name goes with the largest part" (seed: u32) {
  var chance = random.new(seed), wet = List.filled(grid.cell_count, true)
  var family = Family(Survey(wet))
  for time in 0..6 {
    for _ in 0..30 {
      wet[grid.cell_at(1 + chance.below(9), 1 + chance.below(7))] = chance.below(5) < 2
    }

    before = family
    family.follow(Survey(wet), time)
    shared = shared_cells(before, family)
    var linked = List<(Size, Size)>()
    for event in family.chronicle.since(before.chronicle.count) {
      who = event.who.id
      match event.change {
        :appeared => expect shared.all((pair, _) => pair.1 != who)
        :vanished => expect shared.all((pair, _) => pair.0 != who)
        :split_from(other) => linked.push((other.id, who))
        :merged_into(other) | :gave_part_to(other) => linked.push((who, other.id))
        :spilled_into(_) => panic("a survey has no spills")
      }
    }

    expect linked.sorted() == shared.keys().filter(pair => pair.0 != pair.1).sorted()
    for pair, area in shared {
      if pair.0 == 0 or pair.1 == 0 { continue }
      rivals =
        shared.keys().filter(other => other != pair and (other.0 == pair.0 or other.1 == pair.1))
      if rivals.any(rival => shared[rival] > area) { expect pair.0 != pair.1 }
      if rivals.all(rival => shared[rival] < area) { expect pair.0 == pair.1 }
    }
  }
}

test "a split is placed at the middle of the part that broke off" {
  var family = Family(framed("........."))
  family.follow(framed(".....#..."), 0)
  expect family.chronicle.events.map(event => event.cell) == [grid.cell_at(9, 2)]
}
