// An arrangement is put on trial by leaving it to the weather for a whole year.
import ./seasons { Season, season_steps }

// How many steps of each season it has stood for, since it last fell or was touched by a spade.
pub type Trial { pub readonly wet_steps: Size = 0, pub readonly dry_steps: Size = 0 }
  claim @wet_steps <= season_steps and @dry_steps <= season_steps

pub fn Trial.new() -> Trial { Trial {} }

pub fn Trial.is_passed(self) -> Bool { @wet_steps == season_steps and @dry_steps == season_steps }

// Counts one step of a season, in which the arrangement did or didn't stand.
pub fn Trial.count(edit self, season: Season, stands: Bool) {
  // A pass is never taken away, and is never given for a step in which the arrangement was down.
  claim if (old self).is_passed() {
    @is_passed()
  } else if not stands {
    @wet_steps + @dry_steps == 0
  }

  // No amount of one season makes up for the other.
  claim @wet_steps <= old @wet_steps + (if season == :wet { 1 } else { 0 })
  claim @dry_steps <= old @dry_steps + (if season == :dry { 1 } else { 0 })

  if not stands { return @start_over() }
  match season {
    :wet => @wet_steps = min(@wet_steps + 1, season_steps)
    :dry => @dry_steps = min(@dry_steps + 1, season_steps)
  }
}

pub fn Trial.start_over(edit self) {
  if not @is_passed() { self = Trial() }
}
