// Sways a tall building's elevator ropes for every car position, and decides where cars may wait or
// must slow down. Describe the elevator in a Study, and pass that to `Table.of`.

pub module

import ./causes { are_causes, are_possible }
import ./controller { decide, follows_trials, never_relaxes, sends_to_nearest }
import ./study as inputs
import ./survey { Survey, builds_on_loads, builds_on_sweep, has_all_passes, is_beyond_reach }
import ./sweep as sweeps

pub type Study = inputs.Study
pub type Tower = inputs.Tower
pub type Floor = inputs.Floor
pub type Rope = inputs.Rope
pub type End = inputs.End
pub type Sway = inputs.Sway
pub type Range = inputs.Range
pub type Invalid = inputs.Invalid
pub type Trial = sweeps.Trial
pub type Level = controller.Level
pub type Rule = controller.Rule
pub type Cause = causes.Cause

pub type Table {
  // A level for each of the study's sways, from the weakest.
  pub readonly levels: List<Level>,

  // What the levels were decided from. `trials[sway][floor]` has a Trial for each rope and load, by
  // rope and then by load.
  pub readonly trials: List<List<List<Trial>>>,
}
  claim never_relaxes(@levels)
  claim every stronger, level in @levels {
    every weaker in 0..stronger { @levels[weaker].amplitude < level.amplitude }
  }

// Runs a study, on all cores. The time that it takes grows with the study's duration, with its
// numbers of floors, ropes, loads and sways, and with how far apart its loads and the ends of its
// ranges are.
pub fn Table.of(study: Study) -> Table fails Invalid {
  // Only a study that makes sense gets a table, and it does unless it can't be simulated.
  claim if succeeds { inputs.is_sound(study) }
  claim if fails { not inputs.is_sound(study) or is_beyond_reach(study) }

  // There's a level for each sway, and a trial for each sway, floor, rope and load.
  claim if succeeds {
    result.levels.size == study.sways.size and sweeps.covers(study, result.trials)
  }

  // The trials allow for the study's own settings, for the loads between, and for the ranges.
  claim if succeeds { builds_on_sweep(study, result.trials) }
  claim if succeeds { builds_on_loads(study, result.trials) }
  claim if succeeds { has_all_passes(study, result.trials) }

  // Each level is just what the trials call for.
  claim if succeeds {
    every sway, level in result.levels {
      identical(level.amplitude, study.sways[sway].amplitude)
        and identical(level.periods, study.sways[sway].period_range())
        and level.stop_time == (study.sways[sway].stop_time else study.stop_time)
        and follows_trials(study, level.rules, result.trials, sway)
        and sends_to_nearest(study.floor_heights(), level)
        and are_causes(study, result.trials, sway, level.causes)
        and are_possible(study, level.causes)
    }
  }

  Survey { trials, settings } = Survey.of(study)
  Table { levels: decide(study, study.floor_heights(), trials, settings), trials }
}

// Returns the level to follow when the top of the tower is measured to sway by `amplitude`, which
// is the weakest that covers it. If the sway is stronger than any that was tested, or the reading
// is negative or NaN, it returns none, and no floor is known to be safe.
pub fn Table.for_sway(self, amplitude: F64) -> read Level? {
  claim (result is not none)
    == (amplitude >= 0.0 and @levels.any(level => level.amplitude >= amplitude))
  claim if result is some(level) { level.amplitude >= amplitude }
  claim if result is some(chosen) {
    any level in @levels { identical(level, chosen) }
  }

  claim if result is some(chosen) {
    every level in @levels {
      level.amplitude < amplitude or chosen.amplitude <= level.amplitude
    }
  }

  if amplitude < 0.0 { return none }
  @levels.first_where(level => level.amplitude >= amplitude)
}

// Like `for_sway`, but for a measured period too. It returns the level of the weakest sway that's
// at least that strong and whose range has the period, or none if there's no such sway.
pub fn Table.for_sway_at(self, amplitude: F64, period: F64) -> read Level? {
  claim (result is not none)
    == (amplitude >= 0.0 and @levels.any(level => covers_reading(level, amplitude, period)))
  claim if result is some(chosen) {
    covers_reading(chosen, amplitude, period) and any level in @levels { identical(level, chosen) }
  }

  claim if result is some(chosen) {
    every level in @levels {
      not covers_reading(level, amplitude, period) or chosen.amplitude <= level.amplitude
    }
  }

  if amplitude < 0.0 { return none }
  @levels.first_where(level => level.amplitude >= amplitude and level.periods.has(period))
}

spec fn covers_reading(level: Level, amplitude: F64, period: F64) -> Bool {
  amplitude <= level.amplitude and level.periods.low <= period <= level.periods.high
}
