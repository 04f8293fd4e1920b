import ./grid { cell_at }
import ./sketch { sketch }

expect describe(1) == "an island" and describe(2) == "a lake on an island"
expect describe(5) == "an island in a lake on an island in a lake on an island"

test "a name goes in the middle of its region, and stays there while it fits" {
  var family = Family(sketch("#######\n#######\n#######"))
  first = take_census(family, [])
  island = Member { id: 1, depth: 1 }
  expect first[1] == Entry { member: island, parent: 0, area: 21, anchor: cell_at(4, 2), room: 4 }

  family.follow(sketch("#########\n#########\n#########"), 0)
  expect take_census(family, first)[1].anchor == cell_at(4, 2)
  expect take_census(family, [])[1].anchor == cell_at(5, 2)
}

test "a parent is given by its id, and not by its place in the survey" {
  var family = Family(sketch("....###\n....#.#\n....###"))
  family.follow(sketch("#...###\n....#.#\n....###"), 0)
  pairs = take_census(family, []).map(entry => (entry.member.id, entry.parent))
  expect pairs == [(0, none), (1, 0), (2, 1), (3, 0)]
}
