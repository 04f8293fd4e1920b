// A snapshot of the world for the panels, which is taken only as often as anyone could read it.
import ./census { Entry }
import ./family { Event }
import ./grid { meter }
import ./lineage { Lineage }
import ./world { World }

pub data Books { rained: Int, stored: Int, evaporated: Int, drained: Int }

spec fn is_balanced(books: Books) -> Bool {
  books.rained == books.stored + books.evaporated + books.drained
}

// Each figure is the difference of two rounded running totals, so that they add up as shown too.
pub fn Books.in_cubic_meters(self) -> Books {
  claim if is_balanced(self) { is_balanced(result) }
  claim is_near(result.rained, @rained) and is_near(result.stored, @stored)
  claim is_near(result.evaporated, @evaporated) and is_near(result.drained, @drained)

  stored = @stored.floor_div(meter)
  evaporated = (@stored + @evaporated).floor_div(meter) - stored
  drained = (@stored + @evaporated + @drained).floor_div(meter) - stored - evaporated
  Books { rained: @rained.floor_div(meter), stored, evaporated, drained }
}

spec fn is_near(cubic_meters: Int, exact: Int) -> Bool {
  (cubic_meters * meter - exact).abs() < meter
}

// `news` goes back as far as the lineage does, with the newest first, but has only the events that
// the chronicle still keeps. So after heavy sculpting it lacks some that the lineage shows.
pub data Report {
  time: Size,
  entries: List<Entry>,
  news: List<Event>,
  lineage: Lineage,
  books: Books,
}

// `earlier` is the last report's entries, whose names stay where they were if they can.
pub fn Report.new(world: World, earlier: [Entry]) -> Report {
  // Each figure goes under its own name.
  claim result.books.rained == world.water.rained
  claim result.books.stored == world.water.depths.sum()
  claim result.books.evaporated == world.water.evaporated
  claim result.books.drained == world.water.drained
  claim is_balanced(result.books)

  // The family tree has the world's regions, and no others.
  claim result.entries.size == world.family.ids.size
  claim every region in 0..world.family.ids.size {
    any entry in result.entries { census.is_entry_for(entry, world.family, region) }
  }

  (water, events) = (world.water, world.family.chronicle.events)
  Report {
    time: world.time,
    entries: census.take_census(world.family, earlier),
    news: events.filter(event => world.time - event.time < lineage.span).reversed(),
    lineage: world.lineage,
    books: Books {
      rained: water.rained,
      stored: water.stored(),
      evaporated: water.evaporated,
      drained: water.drained,
    },
  }
}
