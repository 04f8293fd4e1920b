// Why an arrangement stands while all its parts stay. Working from the inside out, each part has as
// many good children as it had, since no two of them move to the same place.
part of arrangement

proof fn part_survives(before: [Region], after: [Region], places: [Int], counts: [Size], at: Int) {
  require all_parts_stay(before, after, places, counts) and has_part(before, at, counts)
  claim encloses(after, places[at], counts[before[at].depth..])
  decreases before.size - at

  depth = before[at].depth
  if depth == counts.size { return }
  rest = counts[depth + 1..]
  prove every child in at + 1..before.size {
    if is_good_child(before, at, rest, child) {
      has_part(before, child, counts) and is_good_child(after, places[at], rest, places[child])
    }
  } by {
    part_survives(before, after, places, counts, child)
  }

  children_move(before, after, places, rest, at, at + 1)
  moved_are_children(after, places[at], rest, places[at + 1..], places[at] + 1)
}

spec fn is_good_child(regions: [Region], parent: Int, counts: [Size], at: Int) -> Bool {
  0 <= at < regions.size and regions[at].parent == parent and encloses(regions, at, counts)
}

// How many of a parent's good children, from `from` on, are at one of these places.
spec fn moved(regions: [Region], parent: Int, counts: [Size], places: [Int], from: Int) -> Int {
  decreases max(regions.size - from, 0)
  claim result >= 0

  if not 0 <= from < regions.size { return 0 }
  Int(is_good_child(regions, parent, counts, from) and places.has(from))
    + moved(regions, parent, counts, places, from + 1)
}

proof fn moved_are_children(
  regions: [Region],
  parent: Int,
  counts: [Size],
  places: [Int],
  from: Int,
) {
  claim moved(regions, parent, counts, places, from)
    <= children_enclosing(regions, parent, counts, from)
  decreases max(regions.size - from, 0)

  if 0 <= from < regions.size {
    moved_are_children(regions, parent, counts, places, from + 1)
  }
}

// The first place adds one to the count, if it's a good child's and isn't among the others.
proof fn first_place_counts(
  regions: [Region],
  parent: Int,
  counts: [Size],
  places: [Int],
  from: Int,
) {
  require places.size > 0 and from >= 0
  claim moved(regions, parent, counts, places, from)
    == moved(regions, parent, counts, places[1..], from) + Int(
      places[0] >= from
        and is_good_child(regions, parent, counts, places[0])
        and not places[1..].has(places[0])
    )
  decreases max(regions.size - from, 0)

  if from < regions.size {
    first_place_counts(regions, parent, counts, places, from + 1)
  }
}

proof fn children_move(
  before: [Region],
  after: [Region],
  places: [Int],
  counts: [Size],
  parent: Int,
  from: Int,
) {
  require survey.is_tree(after) and places.size == before.size
  require 0 <= parent < from <= before.size and places[parent] >= 0
  require every child in from..before.size {
    if is_good_child(before, parent, counts, child) {
      is_good_child(after, places[parent], counts, places[child])
        and every later in child + 1..places.size { places[later] != places[child] }
    }
  }

  claim children_enclosing(before, parent, counts, from)
    <= moved(after, places[parent], counts, places[from..], places[parent] + 1)
  decreases before.size - from

  if from == before.size { return }
  children_move(before, after, places, counts, parent, from + 1)
  first_place_counts(after, places[parent], counts, places[from..], places[parent] + 1)
}
