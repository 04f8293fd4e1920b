// What the browser keeps of a map between visits: its land, water, clouds and calendar. The names,
// the lineage and the trial begin again from there.
import json { Json }
import shading { vec2 }
import ./clouds { Cloud }
import ./commissions { Commission }
import ./grid { cell_count, meter }
import ./land { Height, Land }
import ./water { Water }
import ./world { World }

// Water runs off the map long before it's this deep, so more can only be a damaged save.
pub type Depth = Int where 0 <= it <= 1000 * meter

// A moored cloud is kept at its mooring.
pub data SavedCloud { x: F32, y: F32, is_moored: Bool }
SavedCloud is Json

// A map that was saved before there was Restore has no `first_heights`.
pub data SavedMap {
  commission: Commission?,
  first_heights: List<Height>? = none,
  heights: List<Height>,
  barrow: Size,
  depths: List<Depth>,
  wet: List<Bool>,
  evaporated: Size,
  drained: Size,
  clouds: List<SavedCloud>,
  time: Size,
}
  where heights.size == cell_count
    and depths.size == cell_count
    and wet.size == cell_count
    and (first_heights?.size else cell_count) == cell_count

SavedMap is Json

pub fn SavedMap.new(commission: Commission?, world: World) -> SavedMap {
  claim result.commission == commission and result.matches(world)
  claim result.first_heights == world.land.first_heights

  SavedMap {
    commission,
    first_heights: world.land.first_heights,
    heights: world.land.heights,
    barrow: world.land.barrow,
    depths: world.water.depths.map(depth => Depth(depth)),
    wet: world.family.survey.wet,
    evaporated: world.water.evaporated,
    drained: world.water.drained,
    clouds: world.clouds.map(cloud => {
      at = cloud.mooring else cloud.at
      SavedCloud { x: at.x, y: at.y, is_moored: cloud.mooring is not none }
    }),
    time: world.time,
  }
}

pub fn SavedMap.world(self) -> World {
  claim @matches(result) and result.trial.steps() == 0
  claim if @first_heights is some(first) { result.land.first_heights == first }
  claim if @first_heights is none and @commission is none { result.land.first_heights == @heights }

  clouds = List.filled_by(@clouds.size, k => {
    at = vec2(@clouds[k].x, @clouds[k].y)
    Cloud { at, seed: F32(k), mooring: if @clouds[k].is_moored { at } else { none } }
  })

  water = Water.resume(@depths.map(depth => Int(depth)), @evaporated, @drained)
  first_heights = @first_heights else (@commission?.first_heights() else @heights)
  land = Land.resume(first_heights, @heights, @barrow)
  World.resume(land, water, @wet, clouds, @time, @commission?.goal())
}

// No earth or water is made or lost on the way in or out.
spec fn SavedMap.matches(self, world: World) -> Bool {
  @heights == world.land.heights
    and @barrow == world.land.barrow
    and (every cell in 0..cell_count { @depths[cell] == world.water.depths[cell] })
    and @evaporated == world.water.evaporated
    and @drained == world.water.drained
    and @time == world.time
}
