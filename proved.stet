// Rules about a table as a controller meets it.

import ./controller { Level, follows_trials, is_as_strict, lasts }
import ./ladder { plan_passes }
import ./outcome { Log, Outcome, is_outcome, share }
import ./passes { Pass }
import ./ropesway { Study, Table }
import ./study { has_no_ranges, is_sound }
import ./survey { Survey, has_passes, has_taken_in, has_trials, only_worsen }
import ./sweep { Findings, FloorTrials, covers, run_study, sweep }
import ./watch { share_keeps_order }

pub proof fn stronger_sway_never_relaxes(table: Table, weaker: F64, stronger: F64) {
  require 0.0 <= weaker <= stronger

  claim if table.for_sway(stronger) is some(strict) {
    table.for_sway(weaker) is some(lenient) and is_as_strict(strict, lenient)
  }
}

pub proof fn nor_does_it_at_one_period(table: Table, weaker: F64, stronger: F64, period: F64) {
  require 0.0 <= weaker <= stronger

  claim if table.for_sway_at(stronger, period) is some(strict) {
    table.for_sway_at(weaker, period) is some(lenient) and is_as_strict(strict, lenient)
  }
}

// `Table.of` starts with the survey over the loads, so that returns whenever it does.
pub proof fn ranges_never_relax(exact: Study, rough: Study, sway: Size) {
  require has_no_ranges(exact), identical(rough.without_ranges(), exact), sway < exact.sways.size

  claim if Survey.over_loads(exact) returns _
      and Table.of(exact) returns before
      and Table.of(rough) returns after {
    is_as_strict(after.levels[sway], before.levels[sway])
  }

  prove identical(exact.without_ranges(), exact)

  if Survey.over_loads(exact) returns _
      and Table.of(exact) returns before
      and Table.of(rough) returns after {
    (lenient, strict) = (before.levels[sway], after.levels[sway])
    worse_trials_are_stricter(exact, rough, before.trials, after.trials, lenient, strict, sway)
  }
}

proof fn worse_trials_are_stricter(
  exact: Study,
  rough: Study,
  before: [List<FloorTrials>],
  after: [List<FloorTrials>],
  lenient: Level,
  strict: Level,
  sway: Size,
) {
  require has_no_ranges(exact), identical(rough.without_ranges(), exact), sway < exact.sways.size
  require covers(exact, before), covers(rough, after), covers(rough, before)
  require only_worsen(rough, after, before)
  require follows_trials(exact, lenient.rules, before, sway),
    follows_trials(rough, strict.rules, after, sway)

  claim is_as_strict(strict, lenient)

  prove identical(rough.floors, exact.floors) and identical(rough.slow_share, exact.slow_share)
  prove rough.duration == exact.duration and rough.stop_time == exact.stop_time

  prove every weaker, floors in before {
    every floor, trials in floors {
      every at, trial in trials {
        after[weaker][floor][at].safe_seconds <= trial.safe_seconds
          and (after[weaker][floor][at].peak > exact.slow_share
            or not (trial.peak > exact.slow_share))
      }
    }
  }
}

// A study without ranges has just the trials of its own periods, tensions and loads, for each rope
// that carries none of the load, or if there's only one load.
pub proof fn exact_trials_are_kept(
  study: Study,
  table: [List<FloorTrials>],
  own: [List<FloorTrials>],
) {
  require is_sound(study),
    has_no_ranges(study),
    covers(study, table),
    covers(study, own),
    only_worsen(study, table, own)

  claim every sway, floors in table {
    every floor, trials in floors {
      every at, trial in trials {
        identical(trial, own[sway][floor][at])
          or (study.ropes[trial.rope].load_share > 0.0 and study.loads.size > 1)
      }
    }
  }
}

pub proof fn only_slow_floors_have_causes(study: Study, sway: Size, floor: Size) {
  require sway < study.sways.size, floor < study.floors.size

  claim if Table.of(study) returns table {
    (table.levels[sway].causes[floor] is not none) == table.levels[sway].rules[floor].slow
  }
}

// The harm to rule out is a rope that catches while a car is doing as it was told.
pub fn obeying_the_table_is_safe(study: Study, sway: Size, from: Size) -> Bool {
  require sway < study.sways.size, from < study.floors.size

  claim if succeeds { result }

  table = Table.of(study)
  level = table.levels[sway]
  if level.parking[from] is some(floor) {
    if table.trials[sway][floor].any(trial => trial.safe_seconds < study.duration) { return false }
  }

  level.rules[from].avoid
    or table.trials[sway][from].all(trial => trial.safe_seconds >= level.stop_time)
}

// Where a car may stop, its stop ends within the wait, in that level's sway and in each weaker one.
// And it's never sent to park where it may not stop.
pub proof fn stops_are_safe(study: Study, sway: Size, floor: Size) {
  require sway < study.sways.size, floor < study.floors.size

  claim if Table.of(study) returns table {
    level = table.levels[sway]
    rule = level.rules[floor]
    1 <= level.stop_time <= study.duration
      and if rule.avoid {
        not rule.may_park
      } else {
        level.stop_time <= rule.safe_wait and lasts(table.trials, sway, floor, level.stop_time)
      }
  }
}

// The first harm, down to the steps of each rope's own chain. While a car waits as long as a level
// allows, no rope with a listed load loses its clearance, in that level's sway or in a weaker one.
pub proof fn no_chain_catches(
  study: Study,
  sway: Size,
  weaker: Size,
  floor: Size,
  rope: Size,
  load: Size,
) {
  require weaker <= sway < study.sways.size, floor < study.floors.size
  require rope < study.ropes.size, load < study.loads.size

  // `Table.of` starts with the sweep, so that returns whenever it does.
  spec exact = study.without_ranges()
  claim if Table.of(study) returns table
      and run_study(exact) returns findings
      and sweep(exact) returns _ {
    rule = table.levels[sway].rules[floor]
    seconds = if rule.may_park { study.duration } else { rule.safe_wait }
    findings.get(exact, weaker, floor, rope, load) is some((_, log))
      and is_clear_for(seconds, log, study.sways[weaker].amplitude)
  }

  if Table.of(study) returns table
      and run_study(exact) returns findings
      and sweep(exact) returns own {
    rule = table.levels[sway].rules[floor]
    seconds = if rule.may_park { study.duration } else { rule.safe_wait }
    at = rope * study.loads.size + load
    prove seconds <= table.trials[weaker][floor][at].safe_seconds
    prove seconds <= own[weaker][floor][at].safe_seconds
    trial_is_safe(exact, findings, own, weaker, floor, rope, load, seconds)
  }
}

proof fn trial_is_safe(
  study: Study,
  findings: Findings,
  trials: [List<FloorTrials>],
  sway: Size,
  floor: Size,
  rope: Size,
  load: Size,
  seconds: Int,
) {
  require sway < study.sways.size, floor < study.floors.size
  require rope < study.ropes.size, load < study.loads.size
  require covers(study, trials), findings.explain(study, trials)

  spec trial = trials[sway][floor][rope * study.loads.size + load]

  require 0 <= seconds <= trial.safe_seconds

  claim findings.get(study, sway, floor, rope, load) is some((_, log))
    and is_clear_for(seconds, log, study.sways[sway].amplitude)

  prove trial.rope == rope and trial.load == load
  if findings.get(study, sway, floor, rope, load) is some((outcome, log)) {
    outcome_is_safe(outcome, log, study.sways[sway].amplitude, study, seconds)
  }
}

// And the same at each period, tension and load that's tried besides, with 95% of the clearance.
pub proof fn no_tried_chain_catches(
  study: Study,
  sway: Size,
  weaker: Size,
  floor: Size,
  pass: Pass,
  tension: Size,
  load: Size,
) {
  require is_sound(study), weaker <= sway < study.sways.size, floor < study.floors.size
  require pass.rope < study.ropes.size, pass.counts_for(study, weaker)
  require any planned in plan_passes(study, pass.rope) { identical(planned, pass) }
  require tension < pass.tensions.size, load < pass.loads.size

  spec tried = pass.study(study)
  claim if Table.of(study) returns table
      and run_study(tried) returns findings
      and sweep(tried) returns _ {
    rule = table.levels[sway].rules[floor]
    seconds = if rule.may_park { study.duration } else { rule.safe_wait }
    findings.get(tried, weaker, floor, tension, load) is some((_, log))
      and is_clear_for(seconds, log, study.sways[weaker].amplitude)
  }

  if Table.of(study) returns table
      and run_study(tried) returns findings
      and sweep(tried) returns found {
    rule = table.levels[sway].rules[floor]
    seconds = if rule.may_park { study.duration } else { rule.safe_wait }
    trial = found[weaker][floor][tension * pass.loads.size + load]
    prove trial.rope == tension and trial.load == load
    prove has_trials(study, table.trials[weaker][floor], pass, found[weaker][floor])
    prove seconds <= trial.safe_seconds
    trial_is_safe(tried, findings, found, weaker, floor, tension, load, seconds)
  }
}

// Every step in those seconds is under 98% of the clearance. If the chain stopped before their end,
// then no peak that it could yet have come to is over that.
spec fn is_clear_for(seconds: Int, log: Log, amplitude: F64) -> Bool {
  reach = log.chain.span.reach(amplitude)
  steps = seconds * log.chain.grid.steps_per_second
  log.chain.span.top_lean == 0.0
    or ((every step, peak in log.history.peaks { step > steps or share(peak, reach) < 0.98 })
      and (steps <= log.history.steps()
        or every later: F32 { not (log.could_reach(later) and share(later, reach) >= 0.98) }))
}

proof fn outcome_is_safe(outcome: Outcome, log: Log, amplitude: F64, study: Study, seconds: Int) {
  require is_outcome(outcome, log, amplitude, study), 0 <= seconds <= outcome.safe_seconds

  claim is_clear_for(seconds, log, amplitude)

  if log.chain.span.top_lean != 0.0 {
    reach = log.chain.span.reach(amplitude)
    rate = log.chain.grid.steps_per_second
    last = min(outcome.safe_seconds * rate, log.history.steps())
    prove every step in 0..last + 1 { share(log.history.peaks[step], reach) < 0.98 } by {
      share_keeps_order(log.history.peaks[step], log.history.peaks[last], reach)
    }
  }
}
