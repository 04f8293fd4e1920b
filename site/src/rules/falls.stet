// Says why an arrangement that stood a step ago no longer does.
import ./arrangement { Arrangement, encloses, has_part, least_area }
import ./family { Family, Member }
import ./grid { cell_count }
import ./kinship
import ./seasons

// How a lake or an island dropped out of an arrangement.
pub type Cause = vanished | merged_into(Member) | shrank_to(Size) | enclosed_by(Member)

pub data Reason { who: Member, cause: Cause }

// A trial that the weather ended at `time`, after it had stood for `steps`.
pub data Fall { time: Size, steps: Size, reason: Reason }

// Of those that had a part in the arrangement `before`, the outermost that has dropped out, or the
// oldest on a tie. There's always one if the arrangement has fallen.
pub fn find_reason(goal: Arrangement, before: Family, after: Family) -> Reason? {
  claim match result {
    some(reason) => explains(reason, goal, before, after)
    none => if encloses(before.survey.regions, 0, goal.counts) {
      encloses(after.survey.regions, 0, goal.counts)
    }
  }

  var first: Size? = none
  for region, is_part in goal.parts(before.survey.regions) {
    invariant if first is some(found) { has_dropped_out(goal, before, after, found) }
    invariant every other in 0..region {
      if has_dropped_out(goal, before, after, other) {
        first is some(found) and not comes_before(before, other, found)
      }
    }

    if first is some(other) and rank(before, other) <= rank(before, region) { continue }
    if is_part and cause_for(before, after, region) is not none { first = region }
  }

  region = first else {
    proof stands_unless_one_drops_out(goal, before, after)
    return none
  }

  Reason { who: before.member(region), cause: try cause_for(before, after, region) }
}

// Ids are given out in order of age.
fn rank(family: Family, region: Int) -> (Size, Size) {
  (family.survey.regions[region].depth, family.ids[region])
}

// There's none if this region of `before` is still there, is large enough and has the same parent.
fn cause_for(before: Family, after: Family, region: Int) -> Cause? {
  proved require 0 <= region < before.ids.size
  claim match result {
    some(cause) => is_true(cause, before, after, region) and not stays(before, after, region)
    none => stays(before, after, region)
  }

  now = after.ids.find(before.ids[region]) else return departure(before, after, region)
  place = after.survey.regions[now]
  if place.area < least_area { return :shrank_to(place.area) }
  parent = after.member(try place.parent)
  if before.survey.regions[region].parent is some(was) and before.ids[was] == parent.id {
    return none
  }

  :enclosed_by(parent)
}

// As in the news, one that has gone merged into whichever took most of its cells, if any did.
fn departure(before: Family, after: Family, region: Int) -> Cause {
  proved require 0 <= region < before.ids.size and not after.ids.has(before.ids[region])
  claim is_true(result, before, after, region)

  overlaps = kinship.overlaps(before.survey, after.survey)
  largest = overlaps.first_where(overlap => overlap.before == region) else return :vanished
  :merged_into(after.member(largest.after))
}

pub fn Reason.sentence(self) -> Text {
  what = match @cause {
    :vanished => if @who.is_water() { "dried up" } else { "went under" }
    :merged_into(other) => "merged into {other.name()}"
    :shrank_to(area) => "shrank to {area} m², below the {least_area} m² that counts"
    :enclosed_by(other) => "is now enclosed by {other.name()}"
  }

  "{@who.name()} {what}"
}

pub fn Fall.sentence(self) -> Text {
  date = "{seasons.season_at(@time).name} season of year {seasons.year_at(@time)}"
  seconds = (@steps / seasons.steps_per_second).with_noun("second", "seconds")
  "The trial fell in the {date}, after {seconds}, since {@reason.sentence()}."
}

// Each region is followed to its new place by its id.
proof fn stands_unless_one_drops_out(goal: Arrangement, before: Family, after: Family) {
  require every region in 0..before.ids.size { not has_dropped_out(goal, before, after, region) }
  claim if encloses(before.survey.regions, 0, goal.counts) {
    encloses(after.survey.regions, 0, goal.counts)
  }

  if not encloses(before.survey.regions, 0, goal.counts) { return }
  places = before.ids.map(id => after.ids.find(id) else -1)
  arrangement.stands_while_parts_stay(
    before.survey.regions, after.survey.regions, places, goal.counts,
  )
}

// ## What the claims mean

// Whether it tells truly of one that has dropped out, and none of the others comes before it.
pub spec fn explains(reason: Reason, goal: Arrangement, before: Family, after: Family) -> Bool {
  any region in 0..before.ids.size {
    reason.who == before.member(region)
      and has_dropped_out(goal, before, after, region)
      and is_true(reason.cause, before, after, region)
      and every other in 0..before.ids.size {
        if has_dropped_out(goal, before, after, other) { not comes_before(before, other, region) }
      }
  }
}

spec fn has_dropped_out(goal: Arrangement, before: Family, after: Family, region: Int) -> Bool {
  has_part(before.survey.regions, region, goal.counts) and not stays(before, after, region)
}

// Whether one region is farther out than another, or is as far out and older.
spec fn comes_before(family: Family, a: Int, b: Int) -> Bool {
  (one, other) = (family.member(a), family.member(b))
  one.depth < other.depth or (one.depth == other.depth and one.id < other.id)
}

spec fn stays(before: Family, after: Family, region: Int) -> Bool {
  any now, id in after.ids {
    id == before.ids[region]
      and after.survey.regions[now].area >= 6
      and parent_id(after, now) == parent_id(before, region)
  }
}

spec fn parent_id(family: Family, region: Int) -> Size? {
  parent = family.survey.regions.get(region)?.parent else return none
  family.ids.get(parent)
}

spec fn is_true(cause: Cause, before: Family, after: Family, region: Int) -> Bool {
  (id, was, is_now) = (before.ids[region], before.survey, after.survey)
  match cause {
    // Each of its cells has turned from land to water, or the other way.
    :vanished => not after.ids.has(id) and every cell in 0..cell_count {
      if was.labels[cell] == region { is_now.wet[cell] != was.wet[cell] }
    }
    // Some of its cells now belong to another of its own kind.
    :merged_into(other) => not after.ids.has(id) and any cell in 0..cell_count {
      was.labels[cell] == region
        and is_now.wet[cell] == was.wet[cell]
        and other == after.member(is_now.labels[cell])
    }
    :shrank_to(area) => area < 6
      and any now in 0..after.ids.size { after.ids[now] == id and is_now.regions[now].area == area }
    :enclosed_by(other) => other.id != parent_id(before, region) and any now in 0..after.ids.size {
      after.ids[now] == id
        and is_now.regions[now].parent is some(parent)
        and other == after.member(parent)
    }
  }
}
