import random
import ./grid { cell_at }

// Whether a flood from one region gets to the other, over dry ground that's no higher than `limit`.
fn floods(land: Land, survey: Survey, from: Int, into: Int, limit: Int) -> Bool {
  var is_flooded = survey.labels.map(label => label == from)
  var pending = List.filled_by(cell_count, cell => cell).filter(cell => is_flooded[cell])
  while pending.pop() is some(cell) {
    if grid.is_on_edge(cell) { continue }
    for side in [cell - 1, cell + 1, cell - columns, cell + columns] {
      if survey.labels[side] == into { return true }
      if survey.wet[side] or is_flooded[side] or land.heights[side] > limit { continue }
      is_flooded[side] = true
      pending.push(side)
    }
  }

  false
}

// The slow and obvious check: a flood gets through at the gap's height, and not at any less.
pub fn is_lowest(land: Land, survey: Survey, from: Int, into: Int, gap: Cell) -> Bool {
  not survey.wet[gap]
    and floods(land, survey, from, into, land.heights[gap])
    and not floods(land, survey, from, into, land.heights[gap] - 1)
}

// A picture whose digits are heights of dry ground. The rest is water, over a bed at 0, except that
// the bed of a `-` is at 1, and that of a `~` is at 4.
data Picture { land: Land, survey: Survey, a: Int, b: Int }

fn Picture.new(picture: Str) -> Picture {
  var heights: List<Height> = List.filled(cell_count, 0), wet = List.filled(cell_count, true)
  var a: Cell = 0, b: Cell = 0
  for row, line in picture.lines() {
    for column, mark in line.bytes {
      cell = cell_at(column + 1, row + 1)
      if mark == 'a' { a = cell }
      if mark == 'b' { b = cell }
      if mark == '-' { heights[cell] = 1 }
      if mark == '~' { heights[cell] = 4 }
      if mark.is_digit() { (heights[cell], wet[cell]) = (Int(mark - '0'), false) }
    }
  }

  survey = Survey(wet)
  Picture { land: Land(heights, 0), a: survey.labels[a], b: survey.labels[b], survey }
}

// The gap from `a` to `b`, as a column and row.
fn gap_in(picture: Str) -> (Int, Int)? {
  Picture { land, survey, a, b } = Picture(picture)
  gap = try lowest_between(land, survey, a, b)
  (grid.column_of(gap) - 1, grid.row_of(gap) - 1)
}

test "a long way round beats a short one over higher ground" {
  expect gap_in("99999\n9a5b9\n91919\n91319\n99999") == (2, 3)
}

test "a dead end isn't the gap, though it's as low" {
  expect gap_in("999999\n93a3b9\n999999") == (3, 1)
  expect gap_in("999999\n9b3a39\n999999") == (2, 1)
}

test "a way doesn't cut a corner, or go through another lake" {
  expect gap_in("99999\n9a179\n9991b\n99999") == (3, 1)
  expect gap_in("9999999\n9a1.1b9\n9264229\n9999999") == (2, 2)
  expect gap_in("999.999\n9a9.9b9\n999.999") is none
}

// A square of rough ground in the sea. `draw` gives the height of each of its cells in turn, and
// whether it's wet.
fn rough_ground(side: Int, draw: fn(Int) -> (Int, Bool)) -> (Land, Survey) {
  var heights: List<Height> = List.filled(cell_count, 0), wet = List.filled(cell_count, true)
  for k in 0..side * side {
    cell = cell_at(1 + k % side, 1 + k / side)
    (height, is_wet) = draw(k)
    (heights[cell], wet[cell]) = (height, is_wet)
  }

  (Land(heights, 0), Survey(wet))
}

fn lakes_of(survey: Survey) -> List<Int> {
  List
    .filled_by(survey.regions.size, at => at)
    .filter(at => at > 0 and survey.regions[at].is_water())
}

test "it agrees with a flood, on rough ground that has many ties" (seed: u32) {
  var chance = random.new(seed)
  (land, survey) = rough_ground(10, _ => (chance.below(6), chance.below(6) == 0))
  for from in lakes_of(survey) {
    expect match lowest_between(land, survey, from, 0) {
      some(gap) => is_lowest(land, survey, from, 0, gap)
      none => not floods(land, survey, from, 0, max_height)
    }
  }
}

// The column and row of the gap on the lowest way out of `a`, and where it leads.
fn way_out_in(picture: Str) -> (Int, Int, Text) {
  Picture { land, survey, a, b } = Picture(picture)
  Gap { cell, into } = lowest_way_out(land, survey, a)
  mouth = if into == 0 { "sea" } else if into == b { "b" } else { "another" }
  (grid.column_of(cell) - 1, grid.row_of(cell) - 1, mouth)
}

test "a way out ends at a lake of 6 m², and goes on through one of 5" {
  expect way_out_in("9999999999\n9a2b.....3\n9999999999") == (2, 1, "b")
  expect way_out_in("999999999\n9a2b....3\n999999999") == (8, 1, "sea")
}

test "a way out crosses a puddle at the height of its bed, which may be the gap" {
  expect way_out_in("99999\n5a2~3\n99999") == (3, 1, "sea")
}

test "a gap leads downhill to the sea, whether or not a way to a lake goes any higher" {
  expect way_out_in("9991999999\n9a513b...9\n99999....9\n9999999999") == (2, 1, "sea")
  expect way_out_in("9991999999\n9a516b...9\n99999....9\n9999999999") == (2, 1, "sea")
}

test "where a way out forks, the gap leads down the lower branch, to a lake or to the sea" {
  picture = "999999999\n9a542b..9\n99939...9\n999.9...9\n999.99999"
  expect way_out_in(picture) == (2, 1, "b")
  expect way_out_in(picture.replace("3", "1")) == (2, 1, "sea")
}

test "an overflow fills a puddle of 5 m² and takes the other branch, but ends at a lake of 6" {
  expect way_out_in("999999999\n9a542---9\n99939--99\n999.99999") == (2, 1, "sea")
  expect way_out_in("999999999\n9a542---9\n99939---9\n999.99999") == (2, 1, "another")
}

test "a way out may lead inward, to a lake on one of the lake's islands" {
  rows = ["999999999", "9a......9", "9.88888.9", "9.3b..8.9", "9.8...8.9", "9.88888.9", "9.......9"]
  expect way_out_in(rows.join("\n") + "\n999999999") == (2, 3, "b")
}

// The waters of 6 m² or more that a flood from a lake gets to, over ground no higher than `limit`.
fn waters_reached(land: Land, survey: Survey, lake: Int, limit: Int) -> Set<Int> {
  var is_flooded = survey.labels.map(label => label == lake), reached = Set<Int>()
  var pending = List.filled_by(cell_count, cell => cell).filter(cell => is_flooded[cell])
  while pending.pop() is some(cell) {
    for side in [cell - 1, cell + 1, cell - columns, cell + columns] {
      if is_flooded[side] { continue }
      if survey.wet[side] and survey.region_at(side).area >= 6 {
        reached.add(survey.labels[side])
      } else if land.heights[side] <= limit {
        is_flooded[side] = true
        pending.push(side)
      }
    }
  }

  reached
}

// The slow and obvious check: a flood gets to that water at the gap's height, and to none at less.
pub fn is_way_out(land: Land, survey: Survey, lake: Int, gap: Gap) -> Bool {
  waters_reached(land, survey, lake, land.heights[gap.cell]).has(gap.into)
    and waters_reached(land, survey, lake, land.heights[gap.cell] - 1).size == 0
}

test "each way out agrees with a flood, among lakes and puddles of all sizes" (seed: u32) {
  var chance = random.new(seed)
  (land, survey) = rough_ground(14, _ => (chance.below(9), chance.below(5) < 2))
  for lake in lakes_of(survey) {
    expect is_way_out(land, survey, lake, lowest_way_out(land, survey, lake))
  }
}

// The slow and obvious overflow, which returns the waters beside the first cell that touches any.
// Of cells that are equally low it tries just one, so it's for ground where that doesn't matter.
pub fn waters_first_touched(land: Land, survey: Survey, lake: Int) -> List<Int> {
  var is_covered = survey.labels.map(label => label == lake)
  var beside = List
    .filled_by(cell_count, cell => Cell(cell))
    .filter(cell => is_covered[cell])
    .flat_map(cell => grid.sides_of(cell))
  loop {
    beside.retain(cell => not is_covered[cell])
    waters = beside.filter(cell => survey.wet[cell] and survey.region_at(cell).area >= 6)
    if not waters.is_empty() { return waters.map(cell => survey.labels[cell]) }
    next = beside.min_by(cell => land.heights[cell]) else panic("it has nowhere to go")
    is_covered[next] = true
    beside.extend(grid.sides_of(next))
  }
}

test "each gap leads where a slow overflow does, on ground where no two cells are level" (
  seed: u32,
) {
  var chance = random.new(seed), shuffled = List.filled_by(14 * 14, k => k)
  chance.shuffle(edit shuffled)
  (land, survey) = rough_ground(14, k => (shuffled[k], chance.below(5) < 2))
  for lake in lakes_of(survey) {
    expect waters_first_touched(land, survey, lake).has(lowest_way_out(land, survey, lake).into)
  }
}
