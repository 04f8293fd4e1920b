// The level of each lake and of the sea, and the highest and lowest that it has lately been.
import ./family { Family }
import ./grid { cell_count }
import ./land { Land }
import ./seasons { season_steps }
import ./survey { Survey }
import ./water { Water }

data Range { low: Int, high: Int }

// A level that was read in a season, counting from the first.
pub data Reading { season: Int, level: Int }

// One name's record. `ranges[k]` covers this season and the `k` before it, so no more has to be
// kept. The proofs remember every reading, as `history`.
pub type Record {
  pub readonly level: Int,
  season: Int,
  ranges: [Range; 3],
  history: ProofOnly<List<Reading>>,
}
  claim @history.last() == Reading { season: @season, level: @level }
  claim every reading in @history { reading.season <= @season }
  claim every k in 0..3 {
    spans(@ranges[k].low, @ranges[k].high, @history, @season - k)
  }

fn Record.new(reading: Reading) -> Record {
  claim result.history == [reading]

  Reading { season, level } = reading
  range = Range { low: level, high: level }
  Record { level, season, ranges: [range; 3], history: proof_only([reading]) }
}

fn Record.add(edit self, reading: Reading) {
  proved require @season <= reading.season <= @season + 1
  claim @history == old @history + [reading]

  Reading { season, level } = reading
  if season > @season {
    @ranges = [Range { low: level, high: level }, @ranges[0], @ranges[1]]
  }

  for edit range in @ranges {
    range = Range { low: min(range.low, level), high: max(range.high, level) }
  }

  (@level, @season, @history) = (level, season, proof_only(@history + [reading]))
}

pub fn Record.low_water(self) -> Int { @ranges[2].low }
pub fn Record.high_water(self) -> Int { @ranges[2].high }

// The records are keyed by id, so each goes wherever its name does.
pub type Levels { records: Map<Size, Record> }

pub fn Levels.new(land: Land, water: Water, family: Family, time: Size) -> Levels {
  var fresh = Levels { records: Map() }
  fresh.catch_up(land, water, family, time)
  fresh
}

// Call this after each change to the land, the water or the family.
pub fn Levels.catch_up(edit self, land: Land, water: Water, family: Family, time: Size) {
  totals = surface_totals(land, water, family.survey)
  var records = Map<Size, Record>()
  for at, region in family.survey.regions {
    if not region.is_water() { continue }
    id = family.ids[at]
    reading = Reading { season: time / season_steps, level: totals[at] / region.area }
    if @records.get(id) is some(earlier) {
      var record = earlier
      record.add(reading)
      records[id] = record
    } else {
      records[id] = Record(reading)
    }
  }

  @records = records
}

// An island has no record.
pub fn Levels.of(self, id: Size) -> Record? { @records.get(id) }

// For each region, the sum of the heights of its surface.
fn surface_totals(land: Land, water: Water, survey: Survey) -> List<Int> {
  var totals = List.filled(survey.regions.size, 0)
  for cell in 0..cell_count { totals[survey.labels[cell]] += water.surface(land, cell) }
  totals
}

// ## What the claims mean

// Whether these are the lowest and highest of the levels that were read in `season` or later.
spec fn spans(low: Int, high: Int, history: [Reading], season: Int) -> Bool {
  (every reading in history { reading.season < season or low <= reading.level <= high })
    and (any reading in history { reading.season >= season and reading.level == low })
    and any reading in history { reading.season >= season and reading.level == high }
}
