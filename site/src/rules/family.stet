// The lakes and islands as individuals, which keep their names while their shores move, and a
// record of all that happens to them.
import ./chronicle { Chronicle, is_arrival, is_departure }
import ./grid { Cell }
import ./kinship { Bond, Overlap }
import ./names
import ./seasons
import ./spills { Spill }
import ./survey { Survey }

part proofs/accounts

// A lake, an island or the sea. Ids count up from the sea's, which is 0, and aren't used again.
pub data Member { id: Size, depth: Size }

pub fn Member.is_water(self) -> Bool { @depth % 2 == 0 }
pub fn Member.name(self) -> Text { names.name(@id, @is_water()) }

pub type Change =
  | appeared
  | vanished
  | split_from(Member)
  | merged_into(Member)
  | gave_part_to(Member)
  | spilled_into(Member)

// Who else had a part in it.
pub fn Change.other(self) -> Member? {
  match self {
    :appeared | :vanished => none
    :split_from(other) | :merged_into(other) | :gave_part_to(other) | :spilled_into(other) => other
  }
}

// Something that happened to `who`, at or near `cell`. `number` counts the events from 0.
pub data Event { key number: Size, time: Size, who: Member, change: Change, cell: Cell }

// A spill that's going on, or that was a moment ago.
pub data RunningSpill { from: Member, into: Member, gap: Cell, last_seen: Size }

// `ids` says who each of the survey's regions is. Those below `founders` were there to begin with.
pub type Family {
  pub readonly survey: Survey,
  pub readonly ids: List<Size>,
  pub readonly chronicle: Chronicle = Chronicle(),
  pub readonly running_spills: List<RunningSpill> = [],
  founders: Size,
  next_id: Size,
}
  // Each region is a different member, and the sea is always the sea.
  claim @ids.size == @survey.regions.size and @ids[0] == 0 and are_distinct(@ids)
  claim @founders <= @next_id and every id in @ids { id < @next_id }
  // The events account for everyone. Nobody arrives twice, and a member is on the map just if it
  // has arrived and hasn't departed.
  claim every id: Size {
    arrivals = Int(id < @founders) + @chronicle.arrivals(id)
    arrivals <= Int(id < @next_id) and arrivals - @chronicle.departures(id) == Int(@ids.has(id))
  }

// A spill that stutters for less than this long is still the same spill.
const spill_memory = 2 * seasons.steps_per_second

pub fn Family.new(take survey: Survey) -> Family {
  count = survey.regions.size
  Family { survey, ids: List.filled_by(count, id => id), founders: count, next_id: count }
}

pub fn Family.member(self, region: Int) -> Member {
  Member { id: @ids[region], depth: @survey.regions[region].depth }
}

// Moves on to a newer survey, and records how it differs.
pub fn Family.follow(edit self, take after: Survey, time: Size) {
  claim identical(@survey, old after) and @chronicle.spills() == (old @chronicle).spills()

  // There's one event for each member that comes or goes, and no such event for any other.
  claim every id: Size {
    (was_here, is_here) = ((old @ids).has(id), @ids.has(id))
    @chronicle.arrivals(id) == (old @chronicle).arrivals(id) + Int(is_here and not was_here)
      and @chronicle.departures(id)
        == (old @chronicle).departures(id) + Int(was_here and not is_here)
  }

  overlaps = kinship.overlaps(@survey, after)
  bonds = kinship.bonds(overlaps)
  var next_id = @next_id
  ids = pass_on_ids(@ids, after.regions.size, overlaps, bonds, edit next_id)
  (elders, heirs) = (members_of(@survey, @ids), members_of(after, ids))
  survived = Set.of(overlaps.map(overlap => overlap.before))
  descended = Set.of(overlaps.map(overlap => overlap.after))

  record_bonds(edit @chronicle, time, overlaps, bonds, elders, heirs)
  record_the_rest(edit @chronicle, time, :vanished, @survey, elders, survived)
  record_the_rest(edit @chronicle, time, :appeared, after, heirs, descended)
  proof arrivals_are_new(@ids, ids, @next_id, overlaps, bonds, heirs, descended)
  proof departures_are_gone(@ids, ids, @next_id, overlaps, bonds, elders, survived)
  (@survey, @ids, @next_id) = (after, ids, next_id)
}

fn members_of(survey: Survey, ids: [Size]) -> List<Member> {
  proved require ids.size == survey.regions.size
  claim have_ids(result, ids)

  List.filled_by(ids.size, region => Member {
    id: ids[region],
    depth: survey.regions[region].depth,
  })
}

// The ids for the new survey's regions. Those that inherit none get new ones.
fn pass_on_ids(
  old_ids: [Size],
  count: Size,
  overlaps: [Overlap],
  bonds: [Bond],
  edit next_id: Size,
) -> List<Size> {
  proved require kinship.are_bonds_of(overlaps, bonds)
    and are_in_range(overlaps, old_ids.size, count)
  proved require are_distinct(old_ids) and every id in old_ids { id < next_id }
  claim result.size == count and are_passed_on(old_ids, result, old next_id, overlaps, bonds)
  claim next_id >= old next_id and every id in result { id < next_id }

  var inherited: List<Size?> = List.filled(count, none)
  for at, overlap in overlaps {
    invariant every k in 0..at {
      if bonds[k] == :same { inherited[overlaps[k].after] == old_ids[overlaps[k].before] }
    }

    invariant every region, id in inherited {
      id is none or any k in 0..at { bonds[k] == :same and overlaps[k].after == region }
    }

    if bonds[at] == :same { inherited[overlap.after] = old_ids[overlap.before] }
  }

  var ids = List<Size>()
  for region, id in inherited {
    invariant ids.size == region and next_id >= old next_id and are_distinct(ids)
    invariant every k, given in ids {
      given < next_id
        and if inherited[k] is some(same) { given == same } else { given >= old next_id }
    }

    ids.push(id else replace(edit next_id, next_id + 1))
  }

  ids
}

fn record_bonds(
  edit chronicle: Chronicle,
  time: Size,
  overlaps: [Overlap],
  bonds: [Bond],
  elders: [Member],
  heirs: [Member],
) {
  proved require kinship.are_bonds_of(overlaps, bonds)
    and are_in_range(overlaps, elders.size, heirs.size)
  proved require have_distinct_ids(elders) and have_distinct_ids(heirs)
  claim chronicle.spills() == (old chronicle).spills()
  claim every id: Size {
    chronicle.arrivals(id)
        == (old chronicle).arrivals(id) + Int(comes_by(overlaps, bonds, heirs, id))
      and chronicle.departures(id)
        == (old chronicle).departures(id) + Int(goes_by(overlaps, bonds, elders, id))
  }

  for at, overlap in overlaps {
    invariant every id: Size {
      chronicle.arrivals(id)
        == (old chronicle).arrivals(id) + Int(comes_by(overlaps, bonds[..at], heirs, id))
    }

    invariant every id: Size {
      chronicle.departures(id)
        == (old chronicle).departures(id) + Int(goes_by(overlaps, bonds[..at], elders, id))
    }

    (elder, heir) = (elders[overlap.before], heirs[overlap.after])
    match bonds[at] {
      :same => {}
      :split => chronicle.record(time, heir, :split_from(elder), overlap.middle())
      :merger => chronicle.record(time, elder, :merged_into(heir), overlap.middle())
      :transfer => chronicle.record(time, elder, :gave_part_to(heir), overlap.middle())
    }
  }
}

// Records a change for each of a survey's regions that shares no cell with the other survey's.
fn record_the_rest(
  edit chronicle: Chronicle,
  time: Size,
  change: Change,
  survey: Survey,
  members: [Member],
  overlapping: Set<Int>,
) {
  proved require have_distinct_ids(members) and change is :appeared | :vanished
  claim chronicle.spills() == (old chronicle).spills()
  claim every id: Size {
    is_recorded = is_left(members, overlapping, id)
    chronicle.arrivals(id) == (old chronicle).arrivals(id) + Int(is_recorded and is_arrival(change))
      and chronicle.departures(id)
        == (old chronicle).departures(id) + Int(is_recorded and is_departure(change))
  }

  for region, member in members {
    invariant every id: Size {
      is_recorded = is_left(members[..region], overlapping, id)
      chronicle.arrivals(id)
          == (old chronicle).arrivals(id) + Int(is_recorded and is_arrival(change))
        and chronicle.departures(id)
          == (old chronicle).departures(id) + Int(is_recorded and is_departure(change))
    }

    if not overlapping.has(region) {
      chronicle.record(time, member, change, survey.regions[region].first)
    }
  }
}

// Records the spills that have just begun, and forgets those that have stopped.
pub fn Family.note_spills(edit self, current: [Spill], time: Size) {
  claim identical(@survey, old @survey) and @ids == old @ids
  claim every at, event in @chronicle.spills() {
    at < (old @chronicle).spills().size
      or any spill in current { tells_of(event, @ids, spill.from, spill.into, spill.gap) }
  }

  claim every spill in current { has_noted(old self, self, spill.from, spill.into) }

  for done, spill in current {
    invariant @chronicle.spills().size >= (old @chronicle).spills().size
    invariant every k in 0..done { has_noted(old self, self, current[k].from, current[k].into) }

    // A spill that's found in the list was there before, or was recorded as it was added.
    invariant every known in @running_spills {
      is_noted(old self, @chronicle, known.from.id, known.into.id)
    }

    (from, into) = (@member(spill.from), @member(spill.into))
    running = RunningSpill { from, into, gap: spill.gap, last_seen: time }
    if @running_spills.find_where(known => known.from.id == from.id and known.into.id == into.id)
        is some(at) {
      @running_spills[at] = running
    } else {
      @running_spills.push(running)
      @chronicle.record(time, from, :spilled_into(into), spill.gap)
    }
  }

  ids = @ids
  @running_spills.retain(
    known => time - known.last_seen < spill_memory
      and ids.has(known.from.id)
      and ids.has(known.into.id)
  )
}

pub fn Event.sentence(self) -> Text {
  what = match @change {
    :appeared => if @who.is_water() { "filled a hollow" } else { "rose from the water" }
    :vanished => if @who.is_water() { "dried up" } else { "went under" }
    :split_from(other) => "split from {other.name()}"
    :merged_into(other) => "merged into {other.name()}"
    :gave_part_to(other) => "lost a part to {other.name()}"
    :spilled_into(other) => "spilled into {other.name()}"
  }

  "{@who.name()} {what}"
}

// ## What the claims mean

// Whether an event says that one region spilled into another at this gap.
pub spec fn tells_of(event: Event, ids: [Size], from: Int, into: Int, gap: Cell) -> Bool {
  event.change is :spilled_into(other)
    and event.who.id == ids.get(from)
    and other.id == ids.get(into)
    and event.cell == gap
}

// Whether a spill between two of the later family's regions was already going on in the earlier, or
// has been recorded since.
pub spec fn has_noted(earlier: Family, later: Family, from: Int, into: Int) -> Bool {
  later.ids.get(from) is some(source)
    and later.ids.get(into) is some(mouth)
    and is_noted(earlier, later.chronicle, source, mouth)
}

spec fn is_noted(earlier: Family, chronicle: Chronicle, source: Size, mouth: Size) -> Bool {
  (any known in earlier.running_spills { known.from.id == source and known.into.id == mouth })
    or any at, event in chronicle.spills() {
      at >= earlier.chronicle.spills().size
        and event.who.id == source
        and event.change.other()?.id == mouth
    }
}

spec fn are_distinct(ids: [Size]) -> Bool {
  every later in 0..ids.size {
    every earlier in 0..later { ids[earlier] != ids[later] }
  }
}
