// The family through time. Each member is a strand that runs along a lane, and each split, merger
// or spill is a tie from one lane to another.
import ./family { Event, Family, Member }
import ./seasons

// Anything older than this is forgotten.
pub const span = seasons.year_steps * 3 / 2

// A lane is left empty for this long after a strand ends, so that two don't look like one.
const lane_rest = 2 * seasons.steps_per_second

const founder_spacing = 10

// A member whose depth changes gets a new strand in the same lane.
pub data Strand { member: Member, lane: Int, from: Size, until: Size, area: Size }

fn Strand.is_young(self) -> Bool { @from > 0 and @until - @from < span }

pub data Tie { event: Event, own_lane: Int, other_lane: Int }

// `living` is keyed by id, and `events_seen` is how many of the family's have been dealt with.
pub type Lineage {
  pub readonly living: Map<Size, Strand>,
  pub readonly ended: List<Strand> = [],
  pub readonly ties: List<Tie> = [],
  events_seen: Size,
}

// The founders have been there all along. Their lanes are far apart, to leave room for offspring.
pub fn Lineage.new(family: Family, time: Size) -> Lineage {
  claim every id: Size { result.living.has(id) == family.ids.has(id) }

  var living = Map<Size, Strand>()
  for at, region in family.survey.regions {
    member = family.member(at)
    living[member.id] = Strand {
      member,
      lane: founder_spacing * at,
      from: 0,
      until: time,
      area: region.area,
    }
  }

  Lineage { living, events_seen: family.chronicle.count }
}

// Call this after each change to the family.
pub fn Lineage.catch_up(edit self, family: Family, time: Size) {
  claim every id: Size { @living.has(id) == family.ids.has(id) }

  news = family.chronicle.since(@events_seen)
  @events_seen = family.chronicle.count
  for region in 0..family.ids.size {
    invariant every done in 0..region { @living.has(family.ids[done]) }

    @extend(family, region, news, time)
  }

  for event in news {
    other = event.change.other() else continue
    @ties.push(Tie { event, own_lane: @lane_of(event.who), other_lane: @lane_of(other) })
  }

  departed = @living.keys().filter(id => not family.ids.has(id))
  for at, id in departed {
    invariant every other: Size {
      @living.has(other) == (family.ids.has(other) or departed[at..].has(other))
    }

    if @living.swap_remove(id) is some(strand) { @ended.push(Strand { ..strand, until: time }) }
  }

  @ended.retain(strand => time - strand.until < span)
  @ties.retain(tie => time - tie.event.time < span)
}

fn Lineage.lane_of(self, member: Member) -> Int {
  @living.get(member.id)?.lane else panic("the lineage has caught up with each earlier change")
}

// Brings one region's strand up to the present, or starts one beside its nearest relative.
fn Lineage.extend(edit self, family: Family, region: Int, news: [Event], time: Size) {
  claim every id: Size {
    @living.has(id) == ((old @living).has(id) or family.ids.get(region) == id)
  }

  (member, place) = (family.member(region), family.survey.regions[region])
  var strand = Strand { member, lane: 0, from: time, until: time, area: place.area }
  if @living.get(member.id) is some(earlier) {
    strand.lane = earlier.lane
    if earlier.member == member {
      strand.from = earlier.from
    } else {
      @ended.push(Strand { ..earlier, until: time })
    }
  } else {
    source = news.first_where(event => event.who == member)?.change.other()
    relative = source?.id else family.ids[place.parent else 0]
    strand.lane = @free_lane_near(@living.get(relative)?.lane else 0, time)
  }

  @living[member.id] = strand
}

fn Lineage.free_lane_near(self, wanted: Int, time: Size) -> Int {
  var taken = Set.of(@living.values().map(strand => strand.lane))
  for strand in @ended {
    if time - strand.until < lane_rest { taken.add(strand.lane) }
  }

  var distance = 1
  loop {
    if not taken.has(wanted + distance) { return wanted + distance }
    if distance <= wanted and not taken.has(wanted - distance) { return wanted - distance }
    distance += 1
  }
}

// The strands that are worth drawing: all that have had a part in anything, and those that pass
// `is_notable`.
pub fn Lineage.eventful(self, is_notable: fn(Strand) -> Bool) -> List<Strand> {
  var busy = Set.of(@ended.map(strand => strand.lane))
  for tie in @ties {
    busy.add(tie.own_lane)
    busy.add(tie.other_lane)
  }

  @ended + @living.values()
    .filter(strand => busy.has(strand.lane) or strand.is_young() or is_notable(strand))
}
