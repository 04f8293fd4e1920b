import ./sketch { sketch }

// The lineage after each of these maps has followed the last, 100 steps apart.
fn traced(pictures: [Str]) -> Lineage {
  var family = Family(sketch(pictures[0])), lineage = Lineage(family, 0)
  for k in 1..pictures.size {
    family.follow(sketch(pictures[k]), 100 * k)
    lineage.catch_up(family, 100 * k)
  }

  lineage
}

fn outline(strands: [Strand]) -> List<(Size, Int, Size, Size)> {
  strands.map(strand => (strand.member.id, strand.lane, strand.from, strand.until))
}

test "a piece that splits off runs beside its source until it merges again" {
  lineage = traced(["#####", "###.#", "###.#", "#####"])
  expect outline(lineage.living.values()) == [(0, 0, 0, 300), (1, 10, 0, 300)]
  expect outline(lineage.ended) == [(2, 11, 100, 300)]
  ties = lineage.ties.map(tie => (tie.event.time, tie.own_lane, tie.other_lane))
  expect ties == [(100, 11, 10), (300, 11, 10)]
}

test "an island that comes to be in a lake changes color but keeps its lane" {
  lineage = traced(["#####\n#...#\n#.#..\n#...#\n#####", "#####\n#...#\n#.#.#\n#...#\n#####"])
  expect lineage.ended.map(strand => (strand.member, strand.lane))
    == [(Member { id: 2, depth: 1 }, 20)]
  expect lineage.living.get(2)
    == Strand { member: Member { id: 2, depth: 3 }, lane: 20, from: 100, until: 100, area: 1 }
}

test "no two strands share a lane, however many appear at once" {
  lineage = traced(["#", "#.#.#.#.#.#.#.#"])
  expect Set.of(lineage.living.values().map(strand => strand.lane)).size == 9
}

test "the distant past is forgotten" {
  lineage = traced(List.filled_by(40, k => if k == 1 { "#.#" } else { "###" }))
  expect lineage.ended.is_empty() and lineage.ties.is_empty()
}

test "what happened is remembered for a year and a half" {
  var family = Family(sketch("###")), lineage = Lineage(family, 0)
  for picture in ["#.#", "###"] {
    family.follow(sketch(picture), 100)
    lineage.catch_up(family, 100)
  }

  lineage.catch_up(family, 2799)
  expect (lineage.ended.size, lineage.ties.size) == (1, 2)
  lineage.catch_up(family, 2800)
  expect (lineage.ended.size, lineage.ties.size) == (0, 0)
}

test "a founder that nothing has happened to isn't eventful" {
  lineage = traced(["#.#####", "#.###.#.#"])
  expect lineage.eventful(strand => strand.member.id == 0).map(strand => strand.member.id)
    == [0, 2, 3, 4]
}

test "the founders reach the present before anything has happened" {
  expect Lineage(Family(sketch("#")), 150).living.all((_, strand) => strand.until == 150)
}
