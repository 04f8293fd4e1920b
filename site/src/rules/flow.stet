// How water passes between cells. It only ever crosses a side that two cells share, and only from
// the higher surface to the lower.
import ./grid { Cell, cell_count, columns, meter, rows }
import ./land { Height }

// Water that's much shallower than this is slowed by the ground.
const drag_depth = meter / 30

// How much water leaves a cell for its neighbor in one go.
pub fn passing(ground: Height, depth: Int, next_ground: Height, next_depth: Int) -> Int {
  require depth >= 0 and next_depth >= 0
  claim 0 <= result <= depth and result == rate(ground, depth, next_ground, next_depth)

  // Water never lifts the neighbor above the surface that it came from.
  claim result == 0 or next_ground + next_depth + result <= ground + depth

  // It does flow, whenever it stands a centimeter above both the neighbor and its own ground.
  claim if depth >= meter / 100 and ground + depth - (next_ground + next_depth) >= meter / 100 {
    result > 0
  }

  surface = ground + depth
  drop = surface - (next_ground + next_depth)
  head = surface - max(ground, next_ground)
  if drop <= 0 or head <= 0 { return 0 }

  // Deep water passes on most of the drop, and not just the half that would level the pair. The
  // excess is carried along by the sweep, which levels a wide lake many times sooner.
  min(min(drop, head), drop * head * 15 / (16 * (head + drop + drag_depth)))
}

// The same in numbers that can't overflow, so that a claim can speak of every cell's flow at once.
pub spec fn rate(ground: Int, depth: Int, next_ground: Int, next_depth: Int) -> Int {
  drop = ground + depth - (next_ground + next_depth)
  head = ground + depth - max(ground, next_ground)
  if drop <= 0 or head <= 0 { return 0 }
  min(min(drop, head), drop * head * 15 / (16 * (head + drop + drag_depth)))
}

// Lets the water run for a moment. It sweeps the map forward and then back, so that no direction
// is favored.
pub fn run(edit depths: List<Int>, ground: [Height]) {
  require depths.size == cell_count and ground.size == cell_count
  proved require every depth in depths { depth >= 0 }
  claim depths.size == cell_count and every depth in depths { depth >= 0 }
  claim depths.sum() == (old depths).sum()
  claim stays_in(ground, old depths, depths)

  for step in 0..2 * cell_count {
    cell = if step < cell_count { step } else { 2 * cell_count - 1 - step }
    if cell % columns < columns - 1 { exchange(edit depths, ground, cell, cell + 1) }
    if cell < cell_count - columns { exchange(edit depths, ground, cell, cell + columns) }
  }
}

fn exchange(edit depths: List<Int>, ground: [Height], a: Cell, b: Cell) {
  proved require depths.size == cell_count and ground.size == cell_count
  proved require share_a_side(a, b) and every depth in depths { depth >= 0 }
  claim depths.size == cell_count and every depth in depths { depth >= 0 }
  claim depths.sum() == (old depths).sum()
  claim stays_in(ground, old depths, depths)

  (from, to) = if ground[a] + depths[a] > ground[b] + depths[b] { (a, b) } else { (b, a) }
  amount = passing(ground[from], depths[from], ground[to], depths[to])
  depths[from] -= amount
  depths[to] += amount
}

// ## Water doesn't leak
//
// Imagine a lid over the map, with a height for each cell. Over a lake it lies at the level of the
// water, and over dry land it rests on the ground. It's sealed if no cell that has room for water
// shares a side with a cell whose lid is lower. Cells that only touch at a corner don't come into
// it, so a dry hollow can be sealed off from a lake that's diagonally next to it.

// A dry pit stays dry if the four cells beside it are as high as any water on the map, whatever is
// at its corners, and however deep it is.
pub proof fn corners_hold(ground: [Height], before: [Int], after: [Int], pit: Cell, level: Height) {
  require ground.size == cell_count and before.size == cell_count and after.size == cell_count
  require stays_in(ground, before, after)
  require every cell in 0..cell_count { before[cell] == 0 or ground[cell] + before[cell] <= level }
  require every cell in 0..cell_count {
    if share_a_side(cell, pit) { ground[cell] >= level }
  }

  require before[pit] == 0
  claim after[pit] <= 0

  lid: List<Int> = List.filled_by(cell_count, cell => if cell == pit {
    ground[cell]
  } else {
    max(ground[cell], level)
  })

  prove is_sealed(ground, lid) and is_under(ground, before, lid)
}

// Whatever sealed lid the water was under before, it's still under afterward.
pub spec fn stays_in(ground: [Height], before: [Int], after: [Int]) -> Bool {
  every lid: List<Int> {
    if is_sealed(ground, lid) and is_under(ground, before, lid) { is_under(ground, after, lid) }
  }
}

pub spec fn is_sealed(ground: [Height], lid: [Int]) -> Bool {
  ground.size == cell_count and lid.size == cell_count and every a in 0..cell_count {
    every b in 0..cell_count {
      if share_a_side(a, b) and lid[a] > ground[a] { lid[b] >= lid[a] }
    }
  }
}

pub spec fn is_under(ground: [Height], depths: [Int], lid: [Int]) -> Bool {
  ground.size == cell_count
    and depths.size == cell_count
    and lid.size == cell_count
    and every cell in 0..cell_count { ground[cell] + depths[cell] <= lid[cell] }
}

// This is meant to be stricter than `grid.are_side_by_side`, which wraps round the edge of the map.
// With that one, the claims here would let water run from the east edge to the west.
pub spec fn share_a_side(a: Int, b: Int) -> Bool {
  (a % columns - b % columns).abs() + (a / columns - b / columns).abs() == 1
}

// The two differ in nothing else.
pub proof fn sides_differ_only_at_the_edge(a: Cell, b: Cell) {
  claim if share_a_side(a, b) { grid.are_side_by_side(a, b) }
  claim if grid.are_side_by_side(a, b) {
    share_a_side(a, b) or (grid.is_on_edge(a) and grid.is_on_edge(b))
  }
}
