// Lemmas for proved.stet.

part of proved

proof fn trial_is_safe(
  study: Study,
  findings: Findings,
  trials: [List<FloorTrials>],
  sway: Size,
  floor: Size,
  rope: Size,
  load: Size,
  seconds: Int,
) {
  require sway < study.sways.size, floor < study.floors.size
  require rope < study.ropes.size, load < study.loads.size
  require covers(study, trials), findings.explain(study, trials)

  spec trial = trials[sway][floor][trial_position(study, rope, load)]

  require 0 <= seconds <= trial.safe_seconds

  claim findings.get(study, sway, floor, rope, load) is some((_, log))
    and is_clear_for(seconds, log, study.sways[sway].amplitude)

  prove trial.rope == rope and trial.load == load
  if findings.get(study, sway, floor, rope, load) is some((outcome, log)) {
    outcome_is_safe(outcome, log, study.sways[sway].amplitude, study, seconds)
  }
}

proof fn outcome_is_safe(outcome: Outcome, log: Log, amplitude: F64, study: Study, seconds: Int) {
  require is_outcome(outcome, log, amplitude, study), 0 <= seconds <= outcome.safe_seconds

  claim is_clear_for(seconds, log, amplitude)

  if log.chain.span.top_lean != 0.0 {
    reach = log.chain.span.reach(amplitude)
    rate = log.chain.grid.steps_per_second
    last = min(outcome.safe_seconds * rate, log.history.steps())
    prove every step in 0..last + 1 { share(log.history.peaks[step], reach) < 0.98 } by {
      share_keeps_order(log.history.peaks[step], log.history.peaks[last], reach)
    }
  }
}

proof fn worse_trials_are_stricter(
  exact: Study,
  rough: Study,
  before: [List<FloorTrials>],
  after: [List<FloorTrials>],
  lenient: Level,
  strict: Level,
  sway: Size,
) {
  require has_no_ranges(exact), identical(rough.without_ranges(), exact), sway < exact.sways.size
  require covers(exact, before), covers(rough, after), covers(rough, before)
  require only_worsen(rough, after, before)
  require follows_trials(exact, lenient.rules, before, sway),
    follows_trials(rough, strict.rules, after, sway)

  claim is_as_strict(strict, lenient)

  prove identical(rough.floors, exact.floors) and identical(rough.slow_share, exact.slow_share)
  prove rough.duration == exact.duration and rough.stop_time == exact.stop_time

  prove every weaker, floors in before {
    every floor, trials in floors {
      every at, trial in trials {
        after[weaker][floor][at].safe_seconds <= trial.safe_seconds
          and (after[weaker][floor][at].peak > exact.slow_share
            or not (trial.peak > exact.slow_share))
      }
    }
  }
}

proof fn only_loads_worsen(study: Study, table: [List<FloorTrials>], swept: [List<FloorTrials>]) {
  require is_sound(study),
    has_no_ranges(study),
    covers(study, table),
    covers(study, swept),
    only_worsen(study, table, swept)

  claim differs_only_for_loads(study, table, swept)
}
