// What the gauge of a lake or an island reads. It only looks at the world, and changes nothing.
import ./family { Member }
import ./flood
import ./gaps
import ./grid { Cell, cell_count, meter, sea_level }
import ./world { World }

// A lake's lowest gap, and the water that it leads to.
pub data Outlet { cell: Cell, height: Int, into: Member }

// `clear` is how much of the island's `area` wouldn't flood at high water.
pub data Island { summit: Int, area: Int, clear: Int }

// `water` is the `chosen` lake or sea, or else the one that's round the chosen `island`. The rest
// is about that water: `flooding` is the ground on its islands that its high water would cover, and
// `drying` is the bed that its low water wouldn't.
pub data Gauge {
  chosen: Member,
  island: Island?,
  water: Member,
  level: Int,
  low_water: Int,
  high_water: Int,
  outlet: Outlet?,
  flooding: List<Cell>,
  drying: List<Cell>,
}

// There's no gauge for a member that has gone from the map.
pub fn read(world: World, id: Size) -> Gauge? {
  (land, family, survey) = (world.land, world.family, world.family.survey)
  chosen = try family.ids.find(id)
  is_water = survey.regions[chosen].is_water()
  lake = if is_water { chosen } else { survey.regions[chosen].parent else panic("it has a shore") }
  record = world.levels.of(family.ids[lake]) else panic("all water has a record")

  is_covered = flood.extent(land, survey, lake, record.high_water())
  flooding = cells_where(cell => is_covered[cell] and survey.region_at(cell).parent == lake)
  Gauge {
    chosen: family.member(chosen),
    island: if is_water { none } else { measure_island(world, chosen, is_covered) },
    water: family.member(lake),
    level: record.level,
    low_water: record.low_water(),
    high_water: record.high_water(),
    outlet: if lake == 0 { none } else { find_outlet(world, lake) },
    flooding,
    drying: cells_where(
      cell => survey.labels[cell] == lake and land.heights[cell] > record.low_water()
    ),
  }
}

fn measure_island(world: World, island: Int, is_covered: [Bool]) -> Island {
  cells = cells_where(cell => world.family.survey.labels[cell] == island)
  Island {
    summit: cells.map(cell => world.land.heights[cell]).max() else panic("an island has a cell"),
    area: cells.size,
    clear: cells.count(cell => not is_covered[cell]),
  }
}

fn find_outlet(world: World, lake: Int) -> Outlet {
  gap = gaps.lowest_way_out(world.land, world.family.survey, lake)
  Outlet {
    cell: gap.cell,
    height: world.land.heights[gap.cell],
    into: world.family.member(gap.into),
  }
}

fn cells_where(is_wanted: fn(Cell) -> Bool) -> List<Cell> {
  var cells = List<Cell>()
  for cell in 0..cell_count {
    if is_wanted(cell) { cells.push(cell) }
  }

  cells
}

// A height as a gauge shows it: in centimeters above sea level, to the nearest.
pub fn centimeters(height: Int) -> Int {
  claim (result * meter - (height - sea_level) * 100).abs() <= meter / 2

  (height - sea_level + meter / 200).floor_div(meter / 100)
}
