// Finds each trial's worst over all that it answers for. That takes three stages, and each of the
// last two can only make a trial worse:
// 1. The sweep runs the study's own periods and tensions, with each listed load.
// 2. Passes cover the loads between those, still without the ranges.
// 3. More passes cover the ranges, with the loads.

part proofs/survey

import ./ladder { corner_passes, plan_passes }
import ./passes { Pass, tried_share }
import ./study { Invalid, Study, has_no_ranges, is_sound }
import ./sweep { FloorTrials, Trial, covers, is_too_extreme, run_study, sweep, trial_position }
import ./widths { check_widths, is_too_wide }

pub data Setting { period: F64, tension: F64 }

// Which trial it is, by positions in the study's lists.
pub data TrialId { sway: Size, floor: Size, rope: Size, load: Size }

// What gave a trial its safe seconds, or its peak if it lasts the whole duration. A trial is left
// out if no pass made it worse.
pub type Settings = Map<TrialId, Setting>

pub data Survey { trials: List<List<FloorTrials>>, settings: Settings }

pub fn Survey.of(study: Study) -> Survey fails Invalid {
  claim if succeeds {
    is_sound(study) and covers(study, result.trials) and are_in_range(study, result.settings)
  }

  claim if fails { not is_sound(study) or is_beyond_reach(study) }

  // The trials allow for what each of the three stages found.
  claim if succeeds { builds_on_sweep(study, result.trials) }
  claim if succeeds { builds_on_loads(study, result.trials) }
  claim if succeeds { has_all_passes(study, result.trials) }

  // With no ranges, the second stage is the last.
  claim if succeeds and has_no_ranges(study) {
    Survey.over_loads(study) returns over_loads and identical(result, over_loads)
  }

  study.check()
  check_widths(study)

  // Ranges try other loads than this does. Starting from it means that they never relax a table.
  var survey = Survey.over_loads(study.without_ranges())
  if has_no_ranges(study) { return survey }

  // An end that's in the wrong units is refused before all the steps to it are planned.
  for rope in 0..study.ropes.size {
    for pass in corner_passes(study, rope) { _ = run_pass(study, pass) }
  }

  survey.cover(study)
  survey
}

// The first two stages, for a study that has no ranges.
pub fn Survey.over_loads(study: Study) -> Survey fails Invalid {
  claim if succeeds {
    sweep(study) returns swept and result.builds_on(study, swept)
  }

  claim if succeeds { has_all_passes(study, result.trials) }
  claim if fails {
    not is_sound(study) or is_too_extreme(study) or has_extreme_pass(study)
  }

  var survey = Survey { trials: sweep(study), settings: Map() }
  survey.cover(study)
  survey
}

// Runs all of a study's passes.
fn Survey.cover(edit self, study: Study) fails Invalid {
  proved require is_sound(study) and covers(study, @trials)

  claim if succeeds { @follows(old self, study) and has_all_passes(study, @trials) }
  claim if fails { has_extreme_pass(study) }

  for rope in 0..study.ropes.size {
    invariant @follows(old self, study)
    invariant every done in 0..rope { has_passes(study, @trials, plan_passes(study, done)) }

    @run_passes(study, plan_passes(study, rope))
  }
}

fn Survey.run_passes(edit self, study: Study, passes: [Pass]) fails Invalid {
  proved require is_sound(study) and covers(study, @trials)
  proved require every pass in passes { pass.is_in_range(study) }

  claim if succeeds {
    @follows(old self, study) and has_passes(study, @trials, passes)
  }

  claim if fails { has_extreme_pass(study) }

  for at, pass in passes {
    invariant @follows(old self, study) and has_passes(study, @trials, passes[..at])

    @take_in(study, pass, run_pass(study, pass))
  }
}

fn run_pass(study: Study, pass: Pass) -> List<List<FloorTrials>> fails Invalid {
  proved require is_sound(study) and pass.is_in_range(study)

  claim if succeeds {
    sweep(pass.study(study)) returns found and identical(result, found)
  }

  claim if succeeds { covers(pass.study(study), result) }
  claim if fails { has_extreme_pass(study) }

  sweep(pass.study(study)) catch _ {
    fail Invalid {
      field: "ropes[{pass.rope}]",
      reason: "is too extreme to simulate throughout the ranges: check the units",
    }
  }
}

fn Survey.take_in(edit self, study: Study, pass: Pass, found: [List<FloorTrials>]) {
  proved require covers(study, @trials) and pass.is_in_range(study)
  proved require covers(pass.study(study), found)

  claim @follows(old self, study) and has_taken_in(study, @trials, pass, found)

  for sway, floors in found {
    if not pass.counts_for(study, sway) { continue }
    for floor, trials in floors {
      invariant @follows(old self, study) and has_taken_in(study, @trials, pass, found[..sway])
      invariant every done in 0..floor {
        has_trials(study, @trials[sway][done], pass, floors[done])
      }

      @take_in_floor(study, pass, sway, floor, trials)
    }
  }
}

fn Survey.take_in_floor(
  edit self,
  study: Study,
  pass: Pass,
  sway: Size,
  floor: Size,
  found: [Trial],
) {
  proved require covers(study, @trials) and pass.is_in_range(study)
  proved require sway < study.sways.size
    and floor < study.floors.size
    and pass.counts_for(study, sway)
  proved require every tried in found { tried.load < pass.loads.size }

  claim @follows(old self, study) and has_trials(study, @trials[sway][floor], pass, found)

  for at, tried in found {
    invariant @follows(old self, study)
      and has_trials(study, @trials[sway][floor], pass, found[..at])

    id = TrialId { sway, floor, rope: pass.rope, load: pass.loads[tried.load].listed }
    setting = Setting { period: pass.period, tension: pass.tensions[tried.rope] }
    @note(study, id, Trial { ..tried, peak: tried_share * tried.peak }, setting)
  }
}

fn Survey.note(edit self, study: Study, id: TrialId, tried: Trial, setting: Setting) {
  proved require covers(study, @trials)
    and id.floor < study.floors.size
    and id.load < study.loads.size
  proved require setting.is_in_range(study, id.sway, id.rope)
  proved require study.has_several_settings(study.sways[id.sway], study.ropes[id.rope])

  claim @follows(old self, study)
  claim allows_for(
    @trials[id.sway][id.floor][trial_position(study, id.rope, id.load)],
    tried.safe_seconds,
    tried.peak,
  )

  edit trial = @trials[id.sway][id.floor][id.rope * study.loads.size + id.load]
  if tried.is_worse_than(trial, study) { @settings[id] = setting }
  trial.safe_seconds = min(trial.safe_seconds, tried.safe_seconds)
  if tried.peak > trial.peak { trial.peak = tried.peak }
}
