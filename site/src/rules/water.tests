import ./grid { cell_at, meter }
import ./land { Height }

// A plateau that's 10 m high, with these cells cut down to other heights.
fn plateau(cuts: [(Cell, Height)]) -> Land {
  var heights: List<Height> = List.filled(cell_count, 10 * meter)
  for (cell, height) in cuts { heights[cell] = height }
  Land(heights, 0)
}

// A trench that runs east from column 10 of row 10, with its floor at these heights in meters.
fn trench(floor: [Int]) -> Land {
  plateau(List.filled_by(floor.size, k => (cell_at(10 + k, 10), floor[k] * meter)))
}

fn depths_in_trench(water: Water, length: Int) -> List<Int> {
  List.filled_by(length, k => (water.depths[cell_at(10 + k, 10)] + 50) / 100)
}

fn pour(edit water: Water, land: Land, cell: Cell, meters: Int) {
  for _ in 0..meters * 20 {
    water.rain_on(cell, meter / 20)
    water.run(land)
  }

  for _ in 0..400 { water.run(land) }
}

test "water fills a hollow to a level surface" {
  land = trench([7, 5, 6, 5])
  var water = Water()
  pour(edit water, land, cell_at(10, 10), 9)
  expect depths_in_trench(water, 4) == [100, 300, 200, 300]
}

test "a full hollow spills at its lowest gap, and not over the higher one" {
  land = trench([1, 8, 5, 7, 1])
  var water = Water()
  pour(edit water, land, cell_at(12, 10), 5)
  depths = depths_in_trench(water, 5)
  expect depths[..2] == [0, 0]
  expect 200 <= depths[2] <= 202 and 296 <= depths[4] <= 300
}

test "no water passes to a pit that touches at a corner" {
  (lake, pit) = (cell_at(10, 10), cell_at(each(9, 11), each(9, 11)))
  land = plateau([(lake, 5 * meter), (pit, 0)])
  var water = Water()
  pour(edit water, land, lake, 4)
  expect (water.depths[lake], water.depths[pit]) == (4 * meter, 0)
}

test "water doesn't wrap from one side of the map to the other" {
  (east, west) = (cell_at(grid.columns - 1, 10), cell_at(0, 11))
  land = plateau([(east, 5 * meter), (west, 0)])
  var water = Water()
  pour(edit water, land, east, 1)
  expect water.depths[west] == 0
}

test "the sun dries a lake as far as sea level" {
  land = trench([6, 10, 3])
  var water = Water()
  water.rain_on(cell_at(10, 10), meter)
  water.rain_on(cell_at(12, 10), 3 * meter)
  water.evaporate(land, meter / 2)
  expect depths_in_trench(water, 3) == [50, 0, 250]
  water.evaporate(land, 9 * meter)
  expect depths_in_trench(water, 3) == [0, 0, 100]
  expect (water.rained, water.stored(), water.evaporated) == (4 * meter, meter, 3 * meter)
}

test "only the edge drains, and only down to sea level" {
  (edge, inland) = (cell_at(0, 10), cell_at(5, 10))
  land = plateau([(edge, meter), (inland, meter)])
  var water = Water()
  for cell in [edge, inland] { water.rain_on(cell, 5 * meter) }
  water.drain(land)
  expect (water.depths[edge], water.depths[inland]) == (3 * meter, 5 * meter)
  expect water.drained == 2 * meter
}
