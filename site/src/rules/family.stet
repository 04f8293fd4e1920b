// The lakes and islands as individuals, which keep their names while their shores move, and a
// record of all that happens to them.
import ./chronicle { Chronicle }
import ./grid { Cell }
import ./kinship { Overlap }
import ./names
import ./seasons
import ./spills { Spill }
import ./survey { Survey }

// A lake, an island or the sea. Ids count up from the sea's, which is 0, and aren't used again.
pub data Member { id: Size, depth: Size }

pub fn Member.is_water(self) -> Bool { @depth % 2 == 0 }
pub fn Member.name(self) -> Text { names.name(@id, @is_water()) }

pub type Change =
  | appeared
  | vanished
  | split_from(Member)
  | merged_into(Member)
  | gave_part_to(Member)
  | spilled_into(Member)

// Who else had a part in it.
pub fn Change.other(self) -> Member? {
  match self {
    :appeared | :vanished => none
    :split_from(other) | :merged_into(other) | :gave_part_to(other) | :spilled_into(other) => other
  }
}

// Something that happened to `who`, at or near `cell`. `number` counts the events from 0.
pub data Event { key number: Size, time: Size, who: Member, change: Change, cell: Cell }

// A spill that's going on, or that was a moment ago.
pub data Overflow { from: Member, into: Member, gap: Cell, last_seen: Size }

// `ids` says who each of the survey's regions is.
pub type Family {
  pub readonly survey: Survey,
  pub readonly ids: List<Size>,
  pub readonly chronicle: Chronicle = Chronicle(),
  pub readonly overflows: List<Overflow> = [],
  next_id: Size,
}

// A spill that stutters for less than this long is still the same spill.
const overflow_memory = 2 * seasons.steps_per_second

pub fn Family.new(take survey: Survey) -> Family {
  count = survey.regions.size
  Family { survey, ids: List.filled_by(count, id => id), next_id: count }
}

pub fn Family.member(self, region: Int) -> Member {
  Member { id: @ids[region], depth: @survey.regions[region].depth }
}

// Moves on to a newer survey, and records how it differs.
pub fn Family.follow(edit self, take after: Survey, time: Size) {
  overlaps = kinship.overlaps(@survey, after)
  bonds = kinship.bonds(overlaps)
  elders = List.filled_by(@ids.size, region => @member(region))
  before = replace(edit @survey, after)
  @ids = @pass_on_ids(overlaps, bonds)

  for at, overlap in overlaps {
    (elder, heir) = (elders[overlap.before], @member(overlap.after))
    match bonds[at] {
      :same => {}
      :split => @chronicle.record(time, heir, :split_from(elder), overlap.middle())
      :merger => @chronicle.record(time, elder, :merged_into(heir), overlap.middle())
      :transfer => @chronicle.record(time, elder, :gave_part_to(heir), overlap.middle())
    }
  }

  survivors = Set.of(overlaps.map(overlap => overlap.before))
  for region, elder in elders {
    if not survivors.has(region) {
      @chronicle.record(time, elder, :vanished, before.regions[region].first)
    }
  }

  heirs = Set.of(overlaps.map(overlap => overlap.after))
  for region in 0..@ids.size {
    if not heirs.has(region) {
      @chronicle.record(time, @member(region), :appeared, @survey.regions[region].first)
    }
  }
}

// The ids for the new survey's regions. Those that inherit none get new ones.
fn Family.pass_on_ids(edit self, overlaps: [Overlap], bonds: [kinship.Bond]) -> List<Size> {
  var inherited: List<Size?> = List.filled(@survey.regions.size, none)
  for at, overlap in overlaps {
    if bonds[at] == :same { inherited[overlap.after] = @ids[overlap.before] }
  }

  inherited.map(id => id else replace(edit @next_id, @next_id + 1))
}

// Records the spills that have just begun, and forgets those that have stopped.
pub fn Family.note_spills(edit self, current: [Spill], time: Size) {
  for spill in current {
    (from, into) = (@member(spill.from), @member(spill.into))
    overflow = Overflow { from, into, gap: spill.gap, last_seen: time }
    if @overflows.find_where(known => known.from.id == from.id and known.into.id == into.id)
        is some(at) {
      @overflows[at] = overflow
    } else {
      @overflows.push(overflow)
      @chronicle.record(time, from, :spilled_into(into), spill.gap)
    }
  }

  ids = @ids
  @overflows.retain(
    overflow => time - overflow.last_seen < overflow_memory
      and ids.has(overflow.from.id)
      and ids.has(overflow.into.id)
  )
}

pub fn Event.sentence(self) -> Text {
  what = match @change {
    :appeared => if @who.is_water() { "filled a hollow" } else { "rose from the water" }
    :vanished => if @who.is_water() { "dried up" } else { "went under" }
    :split_from(other) => "split from {other.name()}"
    :merged_into(other) => "merged into {other.name()}"
    :gave_part_to(other) => "lost a part to {other.name()}"
    :spilled_into(other) => "spilled into {other.name()}"
  }

  "{@who.name()} {what}"
}
