// Says why an arrangement that stood a step ago no longer does.
import ./arrangement { Arrangement, least_area }
import ./family { Family, Member }
import ./grid { cell_count }
import ./kinship
import ./seasons

// How a lake or an island dropped out of an arrangement.
pub type Cause = vanished | merged_into(Member) | shrank_to(Size) | enclosed_by(Member)

pub data Reason { who: Member, cause: Cause }

// A trial that the weather ended at `time`, after it had stood for `steps`.
pub data Fall { time: Size, steps: Size, reason: Reason }

// Of those that had a part in the arrangement `before`, the outermost that has dropped out, or the
// oldest on a tie. There's always one if the arrangement has fallen.
pub fn find_reason(goal: Arrangement, before: Family, after: Family) -> Reason? {
  var first: Size? = none
  for region, has_part in goal.parts(before.survey.regions) {
    if not has_part or cause_for(before, after, region) is none { continue }
    if first is some(other) and rank(before, other) <= rank(before, region) { continue }
    first = region
  }

  region = try first
  Reason { who: before.member(region), cause: try cause_for(before, after, region) }
}

// Ids are given out in order of age.
fn rank(family: Family, region: Int) -> (Size, Size) {
  (family.survey.regions[region].depth, family.ids[region])
}

// There's none if this region of `before` is still there, is large enough and has the same parent.
fn cause_for(before: Family, after: Family, region: Int) -> Cause? {
  now = after.ids.find(before.ids[region]) else return departure(before, after, region)
  place = after.survey.regions[now]
  if place.area < least_area { return :shrank_to(place.area) }
  parent = after.member(try place.parent)
  if before.survey.regions[region].parent is some(was) and before.ids[was] == parent.id {
    return none
  }

  :enclosed_by(parent)
}

// As in the news, one that has gone merged into whichever took most of its cells, if any did.
fn departure(before: Family, after: Family, region: Int) -> Cause {
  overlaps = kinship.overlaps(before.survey, after.survey)
  largest = overlaps.first_where(overlap => overlap.before == region) else return :vanished
  :merged_into(after.member(largest.after))
}

pub fn Reason.sentence(self) -> Text {
  what = match @cause {
    :vanished => if @who.is_water() { "dried up" } else { "went under" }
    :merged_into(other) => "merged into {other.name()}"
    :shrank_to(area) => "shrank to {area} m², below the {least_area} m² that counts"
    :enclosed_by(other) => "is now enclosed by {other.name()}"
  }

  "{@who.name()} {what}"
}

pub fn Fall.sentence(self) -> Text {
  date = "{seasons.season_at(@time).name} season of year {seasons.year_at(@time)}"
  seconds = (@steps / seasons.steps_per_second).with_noun("second", "seconds")
  "The trial fell in the {date}, after {seconds}, since {@reason.sentence()}."
}
