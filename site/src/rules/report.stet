// A snapshot of the world for the panels, which is taken only as often as anyone could read it.
import ./census { Entry }
import ./family { Event }
import ./lineage { Lineage }
import ./world { World }

pub data Books { rained: Int, stored: Int, evaporated: Int, drained: Int }

// `news` has the latest events, with the newest first.
pub data Report {
  time: Size,
  entries: List<Entry>,
  news: List<Event>,
  lineage: Lineage,
  books: Books,
}

const news_count = 4

// `earlier` is the last report's entries, whose names stay where they were if they can.
pub fn Report.new(world: World, earlier: [Entry]) -> Report {
  (water, events) = (world.water, world.family.events)
  Report {
    time: world.time,
    entries: census.take_census(world.family, earlier),
    news: events[max(events.size - news_count, 0)..].reversed(),
    lineage: world.lineage,
    books: Books {
      rained: water.rained,
      stored: water.stored(),
      evaporated: water.evaporated,
      drained: water.drained,
    },
  }
}
