import random
import ./grid { cell_at, rows }
import ./sketch { sketch }

fn outline(survey: Survey) -> List<(Size?, Size, Size)> {
  survey.regions.map(region => (region.parent, region.depth, region.area))
}

test "a map with no land is one sea" { expect outline(sketch("")) == [(none, 0, cell_count)] }

test "an island in a lake on an island, beside another island" {
  survey = sketch("""
    #####.#
    #...#.#
    #.#.#..
    #...#..
    #####..
    """)
  expect outline(survey)[1..] == [(0, 1, 16), (0, 1, 2), (1, 2, 8), (3, 3, 1)]
}

test "lakes that touch at a corner are two lakes" {
  survey = sketch("""
    ####
    #.##
    ##.#
    ####
    """)
  expect outline(survey)[1..] == [(0, 1, 14), (1, 2, 1), (1, 2, 1)]
}

test "land that touches only at corners still encloses a lake" {
  survey = sketch("""
    .#.
    #.#
    .#.
    """)
  expect outline(survey)[1..] == [(0, 1, 4), (1, 2, 1)]
}

test "a bay is part of the sea" {
  survey = sketch("""
    ###
    #..
    ###
    """)
  expect outline(survey)[1..] == [(0, 1, 7)]
}

test "rings nest as deep as the map allows" {
  survey = Survey(List.filled_by(cell_count, cell => ring_of(cell) % 2 == 0))
  expect survey.regions.map(region => region.depth) == List.filled_by(rows / 2, ring => ring)
}

fn ring_of(cell: Int) -> Int {
  (column, row) = (cell % columns, cell / columns)
  min(min(column, columns - 1 - column), min(row, rows - 1 - row))
}

// Rings with some of their cells flipped, which gives anything from deep nests to pure noise.
fn speckled(seed: u32, flips_in_1000: Int) -> Survey {
  var chance = random.new(seed)
  Survey(List.filled_by(cell_count, cell => {
    ring = ring_of(cell)
    ring == 0 or (ring / 3 % 2 == 0) != (chance.below(1000) < flips_in_1000)
  }))
}

// If each region touches its parent and its children and nothing else, then the only way out to the
// sea is through its parent, and that's what it means to be enclosed.
test "every shore lies between a region and its parent" (seed: u32, flips: u8) {
  survey = speckled(seed, 2 * Int(flips))
  var touches_parent = List.filled(survey.regions.size, false)
  for cell in 0..cell_count - columns {
    for next in [cell + 1, cell + columns] {
      (a, b) = (survey.labels[cell], survey.labels[next])
      if a == b { continue }
      expect survey.regions[max(a, b)].parent == min(a, b)
      touches_parent[max(a, b)] = true
    }
  }

  expect touches_parent[1..].all(touches => touches)
  expect survey.regions.sum(region => region.area) == cell_count
}
