import random
import ./grid { cell_at }

// Whether a flood from one region gets to the other, over dry ground that's no higher than `limit`.
fn floods(land: Land, survey: Survey, from: Int, into: Int, limit: Int) -> Bool {
  var is_flooded = survey.labels.map(label => label == from)
  var pending = List.filled_by(cell_count, cell => cell).filter(cell => is_flooded[cell])
  while pending.pop() is some(cell) {
    if grid.is_on_edge(cell) { continue }
    for side in [cell - 1, cell + 1, cell - columns, cell + columns] {
      if survey.labels[side] == into { return true }
      if survey.wet[side] or is_flooded[side] or land.heights[side] > limit { continue }
      is_flooded[side] = true
      pending.push(side)
    }
  }

  false
}

// The slow and obvious check: a flood gets through at the gap's height, and not at any less.
pub fn is_lowest(land: Land, survey: Survey, from: Int, into: Int, gap: Cell) -> Bool {
  not survey.wet[gap]
    and floods(land, survey, from, into, land.heights[gap])
    and not floods(land, survey, from, into, land.heights[gap] - 1)
}

// The gap from `a` to `b` as a column and row, in a picture whose digits are heights of dry ground.
fn gap_in(picture: Str) -> (Int, Int)? {
  var heights: List<Height> = List.filled(cell_count, 0), wet = List.filled(cell_count, true)
  var from: Cell = 0, into: Cell = 0
  for row, line in picture.lines() {
    for column, mark in line.bytes {
      cell = cell_at(column + 1, row + 1)
      if mark == 'a' { from = cell }
      if mark == 'b' { into = cell }
      if mark.is_digit() { (heights[cell], wet[cell]) = (Int(mark - '0'), false) }
    }
  }

  survey = Survey(wet)
  gap = try lowest_between(Land(heights, 0), survey, survey.labels[from], survey.labels[into])
  (grid.column_of(gap) - 1, grid.row_of(gap) - 1)
}

test "a long way round beats a short one over higher ground" {
  expect gap_in("99999\n9a5b9\n91919\n91319\n99999") == (2, 3)
}

test "a dead end isn't the gap, though it's as low" {
  expect gap_in("999999\n93a3b9\n999999") == (3, 1)
  expect gap_in("999999\n9b3a39\n999999") == (2, 1)
}

test "a way doesn't cut a corner, or go through another lake" {
  expect gap_in("99999\n9a179\n9991b\n99999") == (3, 1)
  expect gap_in("9999999\n9a1.1b9\n9264229\n9999999") == (2, 2)
  expect gap_in("999.999\n9a9.9b9\n999.999") is none
}

test "it agrees with a flood, on rough ground that has many ties" (seed: u32) {
  var chance = random.new(seed)
  var heights: List<Height> = List.filled(cell_count, 0), wet = List.filled(cell_count, true)
  for k in 0..100 {
    cell = cell_at(1 + k % 10, 1 + k / 10)
    (heights[cell], wet[cell]) = (chance.below(6), chance.below(6) == 0)
  }

  (land, survey) = (Land(heights, 0), Survey(wet))
  for from, lake in survey.regions {
    if from == 0 or not lake.is_water() { continue }
    expect match lowest_between(land, survey, from, 0) {
      some(gap) => is_lowest(land, survey, from, 0, gap)
      none => not floods(land, survey, from, 0, max_height)
    }
  }
}
