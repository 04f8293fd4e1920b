// The whole world, and what happens to it in one step.
import shading { Vec2, vec2 }
import ./arrangement { Arrangement }
import ./clouds { Cloud }
import ./falls { Fall }
import ./family { Family, has_noted, tells_of }
import ./flow
import ./gaps
import ./grid { cell_count }
import ./land { Land }
import ./landscape { Landscape }
import ./levels { Levels }
import ./lineage { Lineage }
import ./seasons { year_steps }
import ./shores
import ./spills
import ./survey { Survey }
import ./tools { Sweep }
import ./trial { Trial }
import ./water { Water }

// `fall` is the last time that the weather ended a trial, until one is passed.
pub type World {
  pub readonly land: Land,
  pub readonly water: Water,
  pub readonly family: Family,
  pub readonly lineage: Lineage,
  pub readonly levels: Levels,
  pub readonly clouds: List<Cloud>,
  pub readonly time: Size = 0,
  pub readonly goal: Arrangement?,
  pub readonly trial: Trial = Trial(),
  pub readonly fall: Fall? = none,
}
  // The family's shores are those of the land and water as they are now.
  claim shores.are_current(@land, @water, @family.survey.wet)
  // The lineage has a living strand for each member that's on the map, and for no other.
  claim every id: Size { @lineage.living.has(id) == @family.ids.has(id) }
  // The levels have been read since anything last changed.
  claim @levels.are_current(@land, @water, @family, @time)
  // A trial only runs while the goal stands, and follows the calendar.
  claim if 0 < @trial.steps() < year_steps { stands(@goal, @family) }
  claim @trial.runs_up_to(@time)

// A world is first seen once the rains are under way, and its puddles have had time to form.
const start_time = seasons.season_steps / 6

pub fn World.new(landscape: Landscape, cloud_count: Size, take goal: Arrangement? = none) -> World {
  claim result.trial.steps() == 0 and result.goal == old goal
  claim result.land.first_heights == result.land.heights
  claim result.levels.have_just_begun(result.family) and result.fall is none

  (land, water) = landscape.build()
  var forming = World.resume(land, water, List.filled(cell_count, false), [], 0, none)
  for _ in 0..start_time {
    invariant forming.land.first_heights == forming.land.heights

    forming.step()
  }

  clouds = List.filled_by(cloud_count, k => {
    Cloud { at: vec2(12 + F32(k) * 41, if k % 2 == 0 { 19 } else { 70 }), seed: F32(k) }
  })

  // History begins now, with no record of those first puddles forming.
  World.resume(forming.land, forming.water, forming.family.survey.wet, clouds, start_time, goal)
}

// A world whose history begins at `time`, with land and water that are already there.
pub fn World.resume(
  take land: Land,
  take water: Water,
  were_wet: [Bool],
  take clouds: List<Cloud>,
  time: Size,
  take goal: Arrangement?,
) -> World {
  claim identical(result.land, old land)
  claim result.levels.have_just_begun(result.family) and result.fall is none

  family = Family(Survey(shores.wet_cells(land, water, were_wet)))
  levels = Levels(land, water, family, time)
  World { land, water, lineage: Lineage(family, time), levels, family, clouds, time, goal }
}

pub fn World.step(edit self) {
  // Weather moves no earth.
  claim identical(@land, old @land)
  claim @time == old @time + 1 and identical(@goal, old @goal)
  claim spills_are_true(@land, @water, old @family, @family)
  claim misses_no_spill(@land, @water, old @family, @family)
  claim @levels.carry_on(old @levels, @family)

  // The trial counts the steps in a row after which the goal has stood, and a year of them passes.
  claim @trial.steps()
    == if (old @trial).is_passed() {
      year_steps
    } else if stands(@goal, @family) {
      (old @trial).steps() + 1
    } else {
      0
    }

  // Every fall has a true reason, which is kept until the next fall or a pass.
  claim if @trial.is_passed() {
    @fall is none
  } else if (old @trial).steps() > 0 and @trial.steps() == 0 {
    @fall is some(fall)
      and fall.time == @time
      and fall.steps == (old @trial).steps()
      and @goal is some(goal)
      and falls.explains(fall.reason, goal, old @family, @family)
  } else {
    @fall == old @fall
  }

  on_trial: Family? = if @trial.is_running() { @family } else { none }
  @time += 1
  bring_weather(edit @water, edit @clouds, @land, @time)
  run_off(edit @water, edit @family, @land, @time)
  keep_records(edit @lineage, edit @levels, @land, @water, @family, @time)
  judge(edit @trial, edit @fall, @goal, on_trial, @family, @time)
}

// Lets the water run for a moment, with no weather. No time passes, so the trial can't gain by it.
pub fn World.settle(edit self) {
  claim identical(@land, old @land) and @time == old @time and identical(@goal, old @goal)
  claim @water.rained == old @water.rained and @water.evaporated == old @water.evaporated
  claim flow.stays_in(@land.heights, old @water.depths, @water.depths)
  claim spills_are_true(@land, @water, old @family, @family)
  claim misses_no_spill(@land, @water, old @family, @family)
  claim @levels.carry_on(old @levels, @family) and @fall == old @fall
  claim if stands(@goal, @family) or (old @trial).is_passed() {
    @trial == old @trial
  } else {
    @trial.steps() == 0
  }

  run_off(edit @water, edit @family, @land, @time)
  keep_records(edit @lineage, edit @levels, @land, @water, @family, @time)
  if not is_met(@goal, @family) { @trial.start_over() }
}

pub fn World.sculpt(edit self, sweep: Sweep) {
  // Water rides on the ground that's moved, so none is made or lost.
  claim identical(@water, old @water)
  claim @land.heights.sum() + @land.barrow == (old @land).heights.sum() + (old @land).barrow

  // A map's first heights never change, and Restore only brings what's under the brush nearer them.
  claim @land.first_heights == old @land.first_heights
  claim if sweep.spade == :restore { tools.only_nears_first(@land, old @land) }
  claim if sweep.spade == :restore and sweep.radius > 0 {
    every cell in 0..cell_count {
      @land.heights[cell] == old @land.heights[cell] or sweep.covers(cell)
    }
  }

  // A spade starts the trial over, unless it has been passed.
  claim @trial.steps() == if (old @trial).is_passed() { year_steps } else { 0 }
  claim @time == old @time and identical(@goal, old @goal)

  // That isn't a fall, and it clears no record.
  claim @fall == old @fall and @levels.carry_on(old @levels, @family)

  sweep.apply(edit @land)
  @trial.start_over()
  resurvey(edit @family, @land, @water, @time)
  keep_records(edit @lineage, edit @levels, @land, @water, @family, @time)
}

// The position in `clouds` of the one whose rain is nearest to a place.
pub fn World.nearest_cloud(self, place: Vec2) -> Size? {
  nearest = try @clouds.min_by(cloud => (cloud.at - place).length())
  @clouds.find(nearest)
}

pub fn World.moor_cloud(edit self, cloud: Size, place: Vec2) {
  claim differs_only_in_clouds(self, old self)

  @clouds[cloud].moor(place)
}

pub fn World.free_clouds(edit self) {
  claim differs_only_in_clouds(self, old self)

  for edit cloud in @clouds { cloud.mooring = none }
}

// Clouds follow the hand even while time is stopped, so this isn't part of a step.
pub fn World.glide_clouds(edit self) {
  claim differs_only_in_clouds(self, old self)

  for edit cloud in @clouds { cloud.glide() }
}

// ## The parts of a change
//
// These take fields, since a World's claims don't hold partway through one.

fn bring_weather(edit water: Water, edit clouds: List<Cloud>, land: Land, time: Size) {
  for edit cloud in clouds {
    cloud.drift(time)
    cloud.rain(edit water, time)
  }

  drizzle = seasons.drizzle(time)
  for cell in 0..cell_count { water.rain_on(cell, drizzle) }
  water.evaporate(land, seasons.evaporation(time))
}

fn run_off(edit water: Water, edit family: Family, land: Land, time: Size) {
  claim shores.are_current(land, water, family.survey.wet)
  claim water.rained == (old water).rained and water.evaporated == (old water).evaporated
  claim flow.stays_in(land.heights, (old water).depths, water.depths)
  claim spills_are_true(land, water, old family, family)
  claim misses_no_spill(land, water, old family, family)

  water.run(land)
  water.drain(land)
  resurvey(edit family, land, water, time)
  family.note_spills(spills.find(land, water, family.survey), time)
}

fn resurvey(edit family: Family, land: Land, water: Water, time: Size) {
  claim shores.are_current(land, water, family.survey.wet)
  claim family.chronicle.spills() == (old family).chronicle.spills()

  wet = shores.wet_cells(land, water, family.survey.wet)
  if wet != family.survey.wet { family.follow(Survey(wet), time) }
}

// Call this after each change to the land, the water or the family.
fn keep_records(
  edit lineage: Lineage,
  edit levels: Levels,
  land: Land,
  water: Water,
  family: Family,
  time: Size,
) {
  proved require levels.keep_up_with(time)

  lineage.catch_up(family, time)
  levels.catch_up(land, water, family, time)
}

// Counts a step toward the trial, or else records why it fell. The reason lies in how things were,
// so `on_trial` is the family before the step, if a trial was running then.
fn judge(
  edit trial: Trial,
  edit fall: Fall?,
  goal: Arrangement?,
  on_trial: Family?,
  family: Family,
  time: Size,
) {
  proved require trial.runs_up_to(time - 1)

  (stood, is_standing) = (trial.length(), is_met(goal, family))
  trial.count(time, is_standing)
  if trial.is_passed() {
    fall = none
  } else if not is_standing and on_trial is some(before) and goal is some(wanted) {
    reason = falls.find_reason(wanted, before, family)
    fall = reason.map(found => Fall { time, steps: stood, reason: found })
  }
}

fn is_met(goal: Arrangement?, family: Family) -> Bool {
  claim result == stands(goal, family)

  goal?.is_met_by(family.survey.regions) else false
}

// ## What the claims mean

// Whether there's a goal, and the map has it.
spec fn stands(goal: Arrangement?, family: Family) -> Bool {
  goal is some(wanted) and arrangement.encloses(family.survey.regions, 0, wanted.counts)
}

// Whether each spill that's been recorded since `before` has a stream between the two that it
// names, and is at the lowest gap between them.
spec fn spills_are_true(land: Land, water: Water, before: Family, after: Family) -> Bool {
  every at, event in after.chronicle.spills() {
    at < before.chronicle.spills().size or any spill: spills.Spill {
      tells_of(event, after.ids, spill.from, spill.into, spill.gap)
        and spills.is_spilling(land, water, after.survey, spill.from, spill.into)
        and gaps.is_lowest_gap(land, after.survey, spill.from, spill.into, spill.gap)
    }
  }
}

spec fn misses_no_spill(land: Land, water: Water, before: Family, after: Family) -> Bool {
  every from in 0..after.survey.regions.size {
    every into in 0..after.survey.regions.size {
      if spills.is_spilling(land, water, after.survey, from, into) {
        has_noted(before, after, from, into)
      }
    }
  }
}

// So moving a cloud doesn't start the trial over.
spec fn differs_only_in_clouds(after: World, before: World) -> Bool {
  identical(after, World { ..before, clouds: after.clouds })
}
