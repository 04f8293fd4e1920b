// What the gauge of a lake or an island reads. It only looks at the world, and changes nothing.
import ./family { Member }
import ./flood
import ./gaps
import ./grid { Cell, cell_count, meter, sea_level }
import ./levels
import ./seasons { season_steps }
import ./world { World }

// A lake's lowest gap, and the water that it leads to.
pub data Outlet { cell: Cell, height: Int, into: Member }

// `clear` is how much of the island's `area` wouldn't flood at high water.
pub data Island { summit: Int, area: Int, clear: Int }

// `water` is the `chosen` lake or sea, or else the one that's round the chosen `island`. The rest
// is about that water: `flooding` is the ground on its islands that its high water would cover, and
// `drying` is the bed that its low water wouldn't.
pub data Gauge {
  chosen: Member,
  island: Island?,
  water: Member,
  level: Int,
  low_water: Int,
  high_water: Int,
  outlet: Outlet?,
  flooding: List<Cell>,
  drying: List<Cell>,
}

// There's no gauge for a member that has gone from the map.
pub fn read(world: World, id: Size) -> Gauge? {
  claim (result is none) == not world.family.ids.has(id)
  claim if result is some(gauge) {
    any chosen in 0..world.family.ids.size {
      world.family.ids[chosen] == id and is_true(gauge, world, chosen)
    }
  }

  // Whatever has been done to the world, no level is ever out of its own range.
  claim if result is some(gauge) { gauge.low_water <= gauge.level <= gauge.high_water }

  (land, family, survey) = (world.land, world.family, world.family.survey)
  chosen = try family.ids.find(id)
  is_water = survey.regions[chosen].is_water()
  lake = if is_water { chosen } else { survey.regions[chosen].parent else panic("it has a shore") }
  record = world.levels.of(family.ids[lake]) else panic("all water has a record")

  is_covered = flood.extent(land, survey, lake, record.high_water())
  flooding = cells_where(cell => is_covered[cell] and survey.region_at(cell).parent == lake)
  gauge = Gauge {
    chosen: family.member(chosen),
    island: if is_water { none } else { measure_island(world, chosen, flooding) },
    water: family.member(lake),
    level: record.level,
    low_water: record.low_water(),
    high_water: record.high_water(),
    outlet: if lake == 0 { none } else { find_outlet(world, lake) },
    flooding,
    drying: cells_where(
      cell => survey.labels[cell] == lake and land.heights[cell] > record.low_water()
    ),
  }

  prove has_true_levels(gauge, world, lake)
  prove has_true_marks(gauge, world, lake)
  prove is_true(gauge, world, chosen)
  gauge
}

fn measure_island(world: World, island: Int, flooding: [Cell]) -> Island {
  claim is_true_of(result, world, island, flooding)

  (heights, survey) = (world.land.heights, world.family.survey)
  var peak = survey.regions[island].first
  for cell in 0..cell_count {
    if survey.labels[cell] == island and heights[cell] > heights[peak] { peak = cell }
  }

  area = survey.regions[island].area
  clear = area - flooding.count(cell => survey.labels[cell] == island)
  Island { summit: heights[peak], area, clear }
}

fn find_outlet(world: World, lake: Int) -> Outlet {
  claim is_true_outlet(result, world, lake)

  gap = gaps.lowest_way_out(world.land, world.family.survey, lake)
  Outlet {
    cell: gap.cell,
    height: world.land.heights[gap.cell],
    into: world.family.member(gap.into),
  }
}

fn cells_where(is_wanted: fn(Cell) -> Bool) -> List<Cell> {
  List.filled_by(cell_count, cell => Cell(cell)).filter(cell => is_wanted(cell))
}

// A height as a gauge shows it: in centimeters above sea level, to the nearest.
pub fn centimeters(height: Int) -> Int {
  claim (result * meter - (height - sea_level) * 100).abs() <= meter / 2

  (height - sea_level + meter / 200).floor_div(meter / 100)
}

// ## What the claims mean

spec fn is_true(gauge: Gauge, world: World, chosen: Int) -> Bool {
  region = world.family.survey.regions.get(chosen) else return false
  lake = if region.is_water() { chosen } else { region.parent else 0 }
  gauge.chosen == world.family.member(chosen)
    and gauge.water == world.family.member(lake)
    and has_true_levels(gauge, world, lake)
    and (if gauge.outlet is some(outlet) {
      lake != 0 and is_true_outlet(outlet, world, lake)
    } else {
      lake == 0
    })
    and has_true_marks(gauge, world, lake)
    and match gauge.island {
      none => region.is_water()
      some(island) => not region.is_water() and is_true_of(island, world, chosen, gauge.flooding)
    }
}

spec fn has_true_levels(gauge: Gauge, world: World, lake: Int) -> Bool {
  history = world.levels.history_of(gauge.water.id)
  gauge.level == levels.mean_surface(world.land, world.water, world.family.survey, lake)
    and levels.spans(gauge.low_water, gauge.high_water, history, world.time / season_steps - 2)
}

spec fn is_true_outlet(outlet: Outlet, world: World, lake: Int) -> Bool {
  outlet.height == world.land.heights[outlet.cell] and any into in 0..world.family.ids.size {
    outlet.into == world.family.member(into)
      and gaps.overflows_into(world.land, world.family.survey, lake, into)
      and gaps.is_lowest_way_out(world.land, world.family.survey, lake, gaps.Gap {
        cell: outlet.cell,
        into,
      })
  }
}

spec fn has_true_marks(gauge: Gauge, world: World, lake: Int) -> Bool {
  (land, survey) = (world.land, world.family.survey)
  (every k in 1..gauge.flooding.size { gauge.flooding[k - 1] < gauge.flooding[k] })
    and every cell in 0..cell_count {
      is_on_island = survey.region_at(cell).parent == lake
      is_bed = survey.labels[cell] == lake
      gauge.flooding.has(cell)
          == (is_on_island and flood.reaches(land, survey, lake, gauge.high_water, cell))
        and gauge.drying.has(cell) == (is_bed and land.heights[cell] > gauge.low_water)
    }
}

// The ground that stays clear is just what isn't marked as flooding.
spec fn is_true_of(island: Island, world: World, region: Int, flooding: [Cell]) -> Bool {
  (heights, labels) = (world.land.heights, world.family.survey.labels)
  island.area == labels.count(label => label == region)
    and island.clear == island.area - flooding.count(cell => labels[cell] == region)
    and (every cell in 0..cell_count { labels[cell] != region or heights[cell] <= island.summit })
    and any cell in 0..cell_count { labels[cell] == region and heights[cell] == island.summit }
}
