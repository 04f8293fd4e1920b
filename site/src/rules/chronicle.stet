// The record of all that happens to the family.
import ./family { Change, Event, Member }
import ./grid { Cell }

const events_kept = 600

// Only the latest events are kept, but the proofs remember all of them, as `history`.
pub type Chronicle {
  pub readonly events: List<Event> = [],
  pub readonly count: Size = 0,
  history: ProofOnly<List<Event>> = proof_only([]),
}
  claim @count == @history.size and min(@count, 500) <= @events.size <= min(@count, events_kept)
  claim @events == @history[@count - @events.size..]
  claim every at, event in @events { event.number == @count - @events.size + at }

pub fn Chronicle.new() -> Chronicle { Chronicle {} }

pub fn Chronicle.record(edit self, time: Size, who: Member, change: Change, cell: Cell) {
  claim @history == old @history + [Event { number: old @count, time, who, change, cell }]
  claim every id: Size {
    @arrivals(id) == (old self).arrivals(id) + Int(id == who.id and is_arrival(change))
      and @departures(id) == (old self).departures(id) + Int(id == who.id and is_departure(change))
  }

  claim @spills()
    == (old self).spills() + if change is :spilled_into(_) { [@history[old @count]] } else { [] }

  event = Event { number: @count, time, who, change, cell }
  if @events.size == events_kept { @events.remove_range(0, events_kept / 6) }
  @events.push(event)
  @history = proof_only(@history + [event])
  @count += 1
}

// The events that have this number or a later one, as far as they're still kept.
pub fn Chronicle.since(self, number: Size) -> [Event] {
  claim if @count - 500 <= number <= @count { result == @history[number..] }

  @events[@events.partition_point(event => event.number < number)..]
}

// ## What the claims mean

// How many times it has been recorded that this member came to be.
pub spec fn Chronicle.arrivals(self, id: Int) -> Int {
  @history.count(event => event.who.id == id and is_arrival(event.change))
}

// How many times it has been recorded that this member ceased to be.
pub spec fn Chronicle.departures(self, id: Int) -> Int {
  @history.count(event => event.who.id == id and is_departure(event.change))
}

// Every spill that has ever been recorded.
pub spec fn Chronicle.spills(self) -> [Event] {
  @history.filter(event => event.change is :spilled_into(_))
}

pub spec fn is_arrival(change: Change) -> Bool { change is :appeared | :split_from(_) }
pub spec fn is_departure(change: Change) -> Bool { change is :vanished | :merged_into(_) }
