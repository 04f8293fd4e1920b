import random
import shading { vec2 }
import ./grid { cell_at, cell_count, columns, rows }

const level = 8 * meter

fn plain(barrow: Size) -> Land { Land(List.filled(cell_count, level), barrow) }

// Applies a spade this many times to one place on row 20 of bare land, with no world round it.
fn apply_at(edit land: Land, spade: Spade, x: F32, times: Int) {
  at = vec2(x, 20.5)
  for _ in 0..times {
    Sweep { spade, from: at, to: at, radius: 4 }.apply(edit land)
  }
}

fn height(land: Land, column: Int) -> Int { land.heights[cell_at(column, 20)] }

test "what's dug from a pit can be heaped into a round hill, and no more" {
  var land = plain(0)
  apply_at(edit land, :dig, 20.5, 10)
  expect height(land, 20) == level - 10 * bite and height(land, 24) == level

  apply_at(edit land, :heap, 40.5, 30)
  expect (height(land, 40), land.barrow) == (level + 10 * bite, 0)
}

test "the last of the barrow is spread evenly" {
  var land = plain(meter)
  apply_at(edit land, :heap, 40.5, 1)
  expect land.heights[cell_at(40, 18)] == land.heights[cell_at(40, 22)] > level
}

test "a quick sweep digs an unbroken trench" {
  var land = plain(0)
  Sweep { spade: :dig, from: vec2(10, 20.5), to: vec2(70, 20.5), radius: 2 }.apply(edit land)
  for column in 11..70 { expect height(land, column) < level - bite }
}

test "pushing leaves a hollow behind and a bank ahead, and doesn't use the barrow" {
  var land = plain(77)
  Sweep { spade: :push, from: vec2(20, 20.5), to: vec2(26, 20.5), radius: 4 }.apply(edit land)
  expect height(land, 21) < level - meter and height(land, 27) > level + meter
  expect land.barrow == 77
}

test "pushing away from a cliff doesn't build the cliff higher" {
  var land = plain(0)
  for column in 21..40 {
    for row in 10..30 { land.dig(cell_at(column, row), 6 * meter) }
  }

  Sweep { spade: :push, from: vec2(22, 20.5), to: vec2(23, 20.5), radius: 2 }.apply(edit land)
  expect height(land, 20) == level
}

test "smoothing wears a spike down" {
  var land = plain(5 * meter)
  land.heap(cell_at(20, 20), 5 * meter)
  apply_at(edit land, :smooth, 20.5, 30)
  expect level < height(land, 20) < level + meter / 4
}

test "no sweep changes the edge of the map" (spade: Spade, from: (i8, i8), to: (i8, i8)) {
  var land =
    Land.resume(List.filled(cell_count, meter), List.filled(cell_count, level), 900 * meter)
  (start, end) = (vec2(F32(from.0), F32(from.1)), vec2(F32(to.0), F32(to.1)))
  Sweep { spade, from: start, to: end, radius: 6 }.apply(edit land)
  for cell, height in land.heights { expect height == level or not grid.is_on_edge(cell) }
}

// Whether earth has only crossed the lines between columns, or rows, in the direction of `travel`.
fn only_crosses_forward(gains: [Int], travel: Int) -> Bool {
  List
    .filled_by(gains.size, line => gains[line..].sum())
    .all(crossed => crossed == 0 or crossed * travel > 0)
}

fn distance_to_path(cell: Cell, from: Vec2, to: Vec2) -> F32 {
  (offset, path) = (grid.center_of(cell) - from, to - from)
  along: F32 = if from == to { 0 } else { (offset.dot(path) / path.dot(path)).clamp(0, 1) }
  (offset - path * along).length()
}

test "on ground of any steepness, each spade moves earth only its own way" (
  spade: Spade,
  seed: u32,
) {
  var chance = random.new(seed)
  before: List<land.Height> = List.filled_by(cell_count, _ => chance.below(land.max_height + 1))
  first: List<land.Height> = List.filled_by(cell_count, _ => chance.below(land.max_height + 1))
  var rough = Land.resume(first, before, 50 * meter)
  (east, south) = (chance.below(7) - 3, chance.below(7) - 3)
  from = grid.center_of(chance.below(cell_count))
  to = from + vec2(F32(east), F32(south))
  radius = F32(2 + chance.below(8))
  Sweep { spade, from, to, radius }.apply(edit rough)

  gains = List.filled_by(cell_count, cell => rough.heights[cell] - before[cell])
  match spade {
    :dig => expect gains.all(gain => gain <= 0)
    :heap => expect gains.all(gain => gain >= 0)
    :smooth => expect rough.heights.sum(high => high * high) <= before.sum(high => high * high)
    :restore => for cell, height in rough.heights {
      expect min(before[cell], first[cell]) <= height <= max(before[cell], first[cell])
      expect height == before[cell] or distance_to_path(cell, from, to) < radius
    }
    :push => {
      var by_column = List.filled(columns, 0), by_row = List.filled(rows, 0)
      for cell, gain in gains {
        by_column[cell % columns] += gain
        by_row[cell / columns] += gain
      }

      expect only_crosses_forward(by_column, east) and only_crosses_forward(by_row, south)
    }
  }
}

test "restoring a pit waits for its earth, if that has been heaped somewhere else" {
  var land = plain(0)
  apply_at(edit land, :dig, 20.5, 10)
  apply_at(edit land, :heap, 40.5, 10)
  stuck = land
  apply_at(edit land, :restore, 20.5, 10)
  expect land == stuck

  apply_at(edit land, :restore, 40.5, 10)
  apply_at(edit land, :restore, 20.5, 10)
  expect land == plain(0)
}

test "with an empty barrow, a bank's earth fills its furrow from the first tick" {
  var land = plain(0)
  land.shift(cell_at(21, 20), cell_at(19, 20), meter)
  apply_at(edit land, :restore, 20.5, 1)
  expect height(land, 21) > level - meter and height(land, 19) < level + meter
  apply_at(edit land, :restore, 20.5, 8)
  expect land == plain(0)
}

test "a quick sweep restores the whole of a trench" {
  var land = plain(0)
  for spade in [Spade.dig, :restore] {
    expect (land == plain(0)) == (spade == :dig)
    Sweep { spade, from: vec2(10, 20.5), to: vec2(70, 20.5), radius: 2 }.apply(edit land)
  }

  expect land == plain(0)
}

// How far Restore should move a cell in a tick if there's earth enough, worked out from its rule.
// Earth moves in whole units, which can decide whether the barrow has enough.
fn restored_by(land: Land, cell: Cell, x: F64, y: F64, radius: F64) -> F64 {
  (east, south) = (F64(cell % columns) + 0.5 - x, F64(cell / columns) + 0.5 - y)
  inward = 1.0 - (east * east + south * south).sqrt() / radius
  if inward <= 0.0 or grid.is_on_edge(cell) { return 0.0 }
  pace = (0.14 * F64(meter) * inward * inward * (3.0 - 2.0 * inward)).floor()
  F64(land.first_heights[cell] - land.heights[cell]).clamp(-pace, pace)
}

test "a tick of Restore agrees with its rule, however little the barrow has" (seed: u32) {
  var chance = random.new(seed)
  first: List<land.Height> = List.filled_by(cell_count, _ => level + chance.below(meter))
  heights: List<land.Height> = first.map(height => height + chance.below(meter) - meter * 3 / 4)
  before = Land.resume(first, heights, each(0, meter / 3, 50 * meter))
  (x, y) = (F32(chance.below(4 * columns)) / 4, F32(chance.below(4 * rows)) / 4)
  radius = F32(2 + chance.below(8))
  var after = copy before
  Sweep { spade: :restore, from: vec2(x, y), to: vec2(x, y), radius }.apply(edit after)

  moves = List.filled_by(cell_count, cell => restored_by(before, cell, F64(x), F64(y), F64(radius)))
  supply = F64(before.barrow) - moves.sum(move => min(move, 0.0))
  demand = moves.sum(move => max(move, 0.0))
  for cell, move in moves {
    gain = F64(after.heights[cell] - heights[cell])
    if move == 0.0 {
      expect gain == 0.0
    } else if move < 0.0 or supply >= demand {
      expect (gain - move).abs() <= 1.0
    } else {
      // Shares are rounded up, so the last few cells can find the barrow empty.
      expect (gain - move * supply / demand).abs() < F64(meter / 100) and after.barrow == 0
    }
  }
}
