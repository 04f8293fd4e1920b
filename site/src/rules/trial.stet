// An arrangement is put on trial by leaving it to the weather for one unbroken year. That can begin
// at any step, so it often has the end of one wet season and the start of the next.
import ./seasons { season_steps, year_steps }

// How many steps of each season it has stood for, since it last fell or was touched by a spade.
pub type Trial { pub readonly wet_steps: Size = 0, pub readonly dry_steps: Size = 0 }
  claim @wet_steps <= season_steps and @dry_steps <= season_steps

pub fn Trial.new() -> Trial { Trial {} }

// How many steps it has stood for.
pub fn Trial.length(self) -> Size {
  claim result == @steps()

  @wet_steps + @dry_steps
}

pub fn Trial.is_running(self) -> Bool {
  claim result == (0 < @steps() < year_steps)

  @length() > 0 and not @is_passed()
}

pub fn Trial.is_passed(self) -> Bool {
  claim result == (@steps() == year_steps)

  @wet_steps == season_steps and @dry_steps == season_steps
}

// Counts the step that brought the world to `time`, after which the arrangement did or didn't
// stand.
pub fn Trial.count(edit self, time: Size, stands: Bool) {
  proved require @runs_up_to(time - 1)
  claim @runs_up_to(time)

  // A pass is never taken away, and is never given for a step in which the arrangement was down.
  claim @steps()
    == if (old self).is_passed() { year_steps } else if stands { (old self).steps() + 1 } else { 0 }

  // No amount of one season makes up for the other.
  claim @wet_steps <= old @wet_steps + (if seasons.season_at(time) == :wet { 1 } else { 0 })
  claim @dry_steps <= old @dry_steps + (if seasons.season_at(time) == :dry { 1 } else { 0 })

  if not stands { return @start_over() }
  match seasons.season_at(time) {
    :wet => @wet_steps = min(@wet_steps + 1, season_steps)
    :dry => @dry_steps = min(@dry_steps + 1, season_steps)
  }
}

pub fn Trial.start_over(edit self) {
  if not @is_passed() { self = Trial() }
}

// ## What the claims mean

// The claims count for themselves, so that they'd catch a slip in `length`.
pub spec fn Trial.steps(self) -> Int { @wet_steps + @dry_steps }

// Whether a trial that's still running has counted the calendar's latest steps, up to `time`, each
// under its own season.
pub spec fn Trial.runs_up_to(self, time: Int) -> Bool {
  @steps() == year_steps
    or @wet_steps == wet_steps_before(time + 1) - wet_steps_before(time + 1 - @steps())
}

spec fn wet_steps_before(time: Int) -> Int {
  time.floor_div(year_steps) * season_steps + min(time.floor_mod(year_steps), season_steps)
}
