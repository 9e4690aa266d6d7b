// What it takes for a survey to be right.

part of survey

// The sweep's trials each come from a run of their own rope, and the table's are no better.
pub spec fn builds_on_sweep(study: Study, table: [List<FloorTrials>]) -> Bool {
  exact = study.without_ranges()
  sweep(exact) returns swept
    and run_study(exact) returns findings
    and findings.explain(exact, swept)
    and covers(study, swept)
    and only_worsen(study, table, swept)
}

// The trials are no better than they'd be without the study's ranges, and the same if it has none.
pub spec fn builds_on_loads(study: Study, table: [List<FloorTrials>]) -> Bool {
  Survey.over_loads(study.without_ranges()) returns over_loads
    and covers(study, over_loads.trials)
    and only_worsen(study, table, over_loads.trials)
    and (identical(table, over_loads.trials) or not has_no_ranges(study))
}

// The trials are no better than what any planned pass found.
pub spec fn has_all_passes(study: Study, table: [List<FloorTrials>]) -> Bool {
  every rope in 0..study.ropes.size { has_passes(study, table, plan_passes(study, rope)) }
}

// It has the trials that it started from, except that those with several settings may be worse.
pub spec fn Survey.builds_on(self, study: Study, start: [List<FloorTrials>]) -> Bool {
  covers(study, @trials)
    and covers(study, start)
    and are_in_range(study, @settings)
    and only_worsen(study, @trials, start)
}

spec fn Survey.follows(self, before: Survey, study: Study) -> Bool {
  covers(study, @trials)
    and covers(study, before.trials)
    and only_worsen(study, @trials, before.trials)
    and (are_in_range(study, @settings) or not are_in_range(study, before.settings))
}

// Each trial is as it was before, or else it has several settings and is no better.
pub spec fn only_worsen(
  study: Study,
  table: [List<FloorTrials>],
  before: [List<FloorTrials>],
) -> Bool {
  every sway, floors in table {
    every floor, trials in floors {
      every at, trial in trials {
        was = before[sway][floor][at]
        identical(trial, was)
          or (study.ropes.get(trial.rope) is some(rope)
            and study.has_several_settings(study.sways[sway], rope)
            and trial.rope == was.rope
            and trial.safe_seconds <= was.safe_seconds
            and (identical(trial.peak, was.peak) or trial.peak > was.peak))
      }
    }
  }
}

pub spec fn are_in_range(study: Study, settings: Settings) -> Bool {
  every id, setting in settings { setting.is_in_range(study, id.sway, id.rope) }
}

pub spec fn Setting.is_in_range(self, study: Study, sway: Size, rope: Size) -> Bool {
  sway < study.sways.size
    and rope < study.ropes.size
    and study.sways[sway].period_range().has(@period)
    and study.ropes[rope].tension_range().has(@tension)
}

// Each of the passes was swept, and no trial is any better than what it found.
pub spec fn has_passes(study: Study, table: [List<FloorTrials>], passes: [Pass]) -> Bool {
  every pass in passes {
    sweep(pass.study(study)) returns found and has_taken_in(study, table, pass, found)
  }
}

pub spec fn has_taken_in(
  study: Study,
  table: [List<FloorTrials>],
  pass: Pass,
  found: [List<FloorTrials>],
) -> Bool {
  found.size <= table.size
    and found.size <= study.sways.size
    and pass.rope < study.ropes.size
    and every sway, floors in found {
      not pass.counts_for(study, sway)
        or (floors.size == table[sway].size
          and every floor, tried in floors { has_trials(study, table[sway][floor], pass, tried) })
    }
}

pub spec fn has_trials(study: Study, trials: [Trial], pass: Pass, found: [Trial]) -> Bool {
  every tried in found {
    pass.loads.get(tried.load) is some(load)
      and trials.get(trial_position(study, pass.rope, load.listed)) is some(trial)
      and allows_for(trial, tried.safe_seconds, 0.95 * tried.peak)
  }
}

pub spec fn allows_for(trial: Trial, safe_seconds: Int, peak: F64) -> Bool {
  trial.safe_seconds <= safe_seconds and not (peak > trial.peak)
}

// The reasons to refuse a study that makes sense.
pub spec fn is_beyond_reach(study: Study) -> Bool {
  exact = study.without_ranges()
  is_too_wide(study) or is_too_extreme(exact) or has_extreme_pass(exact) or has_extreme_pass(study)
}

pub spec fn has_extreme_pass(study: Study) -> Bool {
  any pass: Pass {
    pass.is_in_range(study) and is_too_extreme(pass.study(study))
  }
}
