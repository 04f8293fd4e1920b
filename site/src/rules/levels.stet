// The level of each lake and of the sea, and the highest and lowest that it has lately been.
import ./family { Family }
import ./grid { cell_count }
import ./land { Land }
import ./seasons { season_steps }
import ./survey { Survey }
import ./water { Water }

data Range { low: Int, high: Int }

// A level that was read in a season, counting from the first.
pub data Reading { season: Int, level: Int }

// One name's record. `ranges[k]` covers this season and the `k` before it, so no more has to be
// kept. The proofs remember every reading, as `history`.
pub type Record {
  pub readonly level: Int,
  season: Int,
  ranges: [Range; 3],
  history: ProofOnly<List<Reading>>,
}
  claim @history.last() == Reading { season: @season, level: @level }
  claim every reading in @history { reading.season <= @season }
  claim every k in 0..3 {
    spans(@ranges[k].low, @ranges[k].high, @history, @season - k)
  }

fn Record.new(reading: Reading) -> Record {
  claim result.history == [reading]

  Reading { season, level } = reading
  range = Range { low: level, high: level }
  Record { level, season, ranges: [range; 3], history: proof_only([reading]) }
}

fn Record.add(edit self, reading: Reading) {
  proved require @season <= reading.season <= @season + 1
  claim @history == old @history + [reading]

  Reading { season, level } = reading
  if season > @season {
    @ranges = [Range { low: level, high: level }, @ranges[0], @ranges[1]]
  }

  for edit range in @ranges {
    range = Range { low: min(range.low, level), high: max(range.high, level) }
  }

  (@level, @season, @history) = (level, season, proof_only(@history + [reading]))
}

pub fn Record.low_water(self) -> Int { @ranges[2].low }
pub fn Record.high_water(self) -> Int { @ranges[2].high }

// The records are keyed by id, so each goes wherever its name does.
pub type Levels { season: Size, records: Map<Size, Record> }
  claim every _, record in @records { record.season == @season }

pub fn Levels.new(land: Land, water: Water, family: Family, time: Size) -> Levels {
  claim result.are_current(land, water, family, time) and result.have_just_begun(family)

  var fresh = Levels { season: time / season_steps, records: Map() }
  fresh.catch_up(land, water, family, time)
  fresh
}

// Call this after each change to the land, the water or the family.
pub fn Levels.catch_up(edit self, land: Land, water: Water, family: Family, time: Size) {
  proved require @keep_up_with(time)
  claim @are_current(land, water, family, time) and @carry_on(old self, family)

  (season, totals) = (time / season_steps, surface_totals(land, water, family.survey))
  var records = Map<Size, Record>()
  for at, region in family.survey.regions {
    invariant every id, record in records { record.season == season and family.ids.has(id) }
    invariant every done in 0..at {
      if family.survey.regions[done].is_water() {
        records.get(family.ids[done]) is some(record)
          and record.level == mean_surface(land, water, family.survey, done)
          and record.history == @history_of(family.ids[done]) + [record.latest()]
      }
    }

    if not region.is_water() { continue }
    id = family.ids[at]
    reading = Reading { season, level: totals[at] / region.area }
    if @records.get(id) is some(earlier) {
      var record = earlier
      record.add(reading)
      records[id] = record
    } else {
      records[id] = Record(reading)
    }
  }

  (@season, @records) = (season, records)
}

// An island has no record.
pub fn Levels.of(self, id: Size) -> Record? { @records.get(id) }

// For each region, the sum of the heights of its surface.
fn surface_totals(land: Land, water: Water, survey: Survey) -> List<Int> {
  claim result.size == survey.regions.size
  claim every at, total in result { total == surface_sum(land, water, survey, at, cell_count) }

  var totals = List.filled(survey.regions.size, 0)
  for cell in 0..cell_count { totals[survey.labels[cell]] += water.surface(land, cell) }
  totals
}

// ## What the claims mean

// Whether each lake and the sea has a record whose level is the one that it has now, and nobody
// who has gone still has one.
pub spec fn Levels.are_current(self, land: Land, water: Water, family: Family, time: Int) -> Bool {
  @season == time / season_steps
    and (every id, _ in @records { family.ids.has(id) })
    and every at, region in family.survey.regions {
      if region.is_water() {
        @records.get(family.ids[at])?.level == mean_surface(land, water, family.survey, at)
      }
    }
}

// Whether no whole season has gone by without a reading.
pub spec fn Levels.keep_up_with(self, time: Int) -> Bool {
  @season <= time / season_steps <= @season + 1
}

// Whether each name's history is what it was, if it had any, with its present level added.
pub spec fn Levels.carry_on(self, before: Levels, family: Family) -> Bool {
  every at, id in family.ids {
    if family.survey.regions[at].is_water() {
      @records.get(id) is some(record)
        and record.history == before.history_of(id) + [record.latest()]
    }
  }
}

pub spec fn Levels.have_just_begun(self, family: Family) -> Bool {
  @carry_on(Levels { season: @season, records: Map() }, family)
}

pub spec fn Levels.history_of(self, id: Size) -> [Reading] {
  if @records.get(id) is some(record) { record.history } else { [] }
}

spec fn Record.latest(self) -> Reading { Reading { season: @season, level: @level } }

pub spec fn mean_surface(land: Land, water: Water, survey: Survey, region: Int) -> Int {
  surface_sum(land, water, survey, region, cell_count) / survey.regions[region].area
}

// The sum of the heights of a region's surface, in the cells before `end`.
spec fn surface_sum(land: Land, water: Water, survey: Survey, region: Int, end: Int) -> Int {
  decreases max(end, 0)

  if not 0 < end <= cell_count { return 0 }
  cell = end - 1
  surface_sum(land, water, survey, region, cell)
    + if survey.labels[cell] == region { land.heights[cell] + water.depths[cell] } else { 0 }
}

// Whether these are the lowest and highest of the levels that were read in `season` or later.
pub spec fn spans(low: Int, high: Int, history: [Reading], season: Int) -> Bool {
  (every reading in history { reading.season < season or low <= reading.level <= high })
    and (any reading in history { reading.season >= season and reading.level == low })
    and any reading in history { reading.season >= season and reading.level == high }
}
