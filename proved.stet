// What a table promises to the controller that follows it. `Table.of` has the claims that these
// come from, and proofs/proved.stet has the lemmas.
//
// A claim can only name a call's result by saying that the call `returns` it. Where one here names
// a stage of `Table.of` that way, the stage returns whenever `Table.of` does.

part proofs/proved

import ./controller { Level, Rule, follows_trials, is_as_strict, lasts }
import ./ladder { plan_passes }
import ./outcome { Log, Outcome, is_outcome, share }
import ./passes { Pass }
import ./ropesway { Study, Table }
import ./study { has_no_ranges, is_sound }
import ./survey { Survey, has_passes, has_taken_in, has_trials, only_worsen }
import ./sweep { Findings, FloorTrials, covers, run_study, sweep, trial_position }
import ./watch { share_keeps_order }

// While a car stands as long as a level allows, no rope with a listed load loses its clearance, in
// that level's sway or in a weaker one. That goes down to the steps of each rope's own chain.
pub proof fn no_chain_catches(
  study: Study,
  sway: Size,
  weaker: Size,
  floor: Size,
  rope: Size,
  load: Size,
) {
  require weaker <= sway < study.sways.size, floor < study.floors.size
  require rope < study.ropes.size, load < study.loads.size

  spec exact = study.without_ranges()
  claim if Table.of(study) returns table
      and run_study(exact) returns findings
      and sweep(exact) returns _ {
    seconds = seconds_allowed(study, table.levels[sway].rules[floor])
    findings.get(exact, weaker, floor, rope, load) is some((_, log))
      and is_clear_for(seconds, log, study.sways[weaker].amplitude)
  }

  if Table.of(study) returns table
      and run_study(exact) returns findings
      and sweep(exact) returns swept {
    seconds = seconds_allowed(study, table.levels[sway].rules[floor])
    at = trial_position(study, rope, load)
    prove seconds <= table.trials[weaker][floor][at].safe_seconds
    prove seconds <= swept[weaker][floor][at].safe_seconds
    trial_is_safe(exact, findings, swept, weaker, floor, rope, load, seconds)
  }
}

// The same holds at each setting that a pass tries, where a rope has only 95% of its clearance.
pub proof fn no_tried_chain_catches(
  study: Study,
  sway: Size,
  weaker: Size,
  floor: Size,
  pass: Pass,
  tension: Size,
  load: Size,
) {
  require is_sound(study), weaker <= sway < study.sways.size, floor < study.floors.size
  require pass.rope < study.ropes.size, pass.counts_for(study, weaker)
  require any planned in plan_passes(study, pass.rope) { identical(planned, pass) }
  require tension < pass.tensions.size, load < pass.loads.size

  spec tried = pass.study(study)
  claim if Table.of(study) returns table
      and run_study(tried) returns findings
      and sweep(tried) returns _ {
    seconds = seconds_allowed(study, table.levels[sway].rules[floor])
    findings.get(tried, weaker, floor, tension, load) is some((_, log))
      and is_clear_for(seconds, log, study.sways[weaker].amplitude)
  }

  if Table.of(study) returns table
      and run_study(tried) returns findings
      and sweep(tried) returns found {
    seconds = seconds_allowed(study, table.levels[sway].rules[floor])
    trial = found[weaker][floor][trial_position(tried, tension, load)]
    prove has_trials(study, table.trials[weaker][floor], pass, found[weaker][floor])
    prove seconds <= trial.safe_seconds
    trial_is_safe(tried, findings, found, weaker, floor, tension, load, seconds)
  }
}

// How long a rule lets a car stand at its floor.
spec fn seconds_allowed(study: Study, rule: Rule) -> Int {
  if rule.may_park { study.duration } else { rule.safe_wait }
}

// Every step in those seconds is under 98% of the clearance. If the chain stopped before their end,
// then no peak that it could yet have come to is over that.
spec fn is_clear_for(seconds: Int, log: Log, amplitude: F64) -> Bool {
  reach = log.chain.span.reach(amplitude)
  steps = seconds * log.chain.grid.steps_per_second
  log.chain.span.top_lean == 0.0
    or ((every step, peak in log.history.peaks { step > steps or share(peak, reach) < 0.98 })
      and (steps <= log.history.steps()
        or every later: F32 { not (log.could_reach(later) and share(later, reach) >= 0.98) }))
}

// Where a car may stop, its stop ends within the wait, in that level's sway and in each weaker one.
// And it may not park where it may not stop.
pub proof fn stops_are_safe(study: Study, sway: Size, floor: Size) {
  require sway < study.sways.size, floor < study.floors.size

  claim if Table.of(study) returns table {
    level = table.levels[sway]
    rule = level.rules[floor]
    1 <= level.stop_time <= study.duration
      and if rule.avoid {
        not rule.may_park
      } else {
        level.stop_time <= rule.safe_wait and lasts(table.trials, sway, floor, level.stop_time)
      }
  }
}

// Where a car is sent to park, every trial lasts the whole duration, in that level's sway and in
// each weaker one.
pub proof fn parking_is_safe(study: Study, sway: Size, from: Size) {
  require sway < study.sways.size, from < study.floors.size

  claim if Table.of(study) returns table and table.levels[sway].parking[from] is some(floor) {
    lasts(table.trials, sway, floor, study.duration)
  }
}

// If a measured sway gets a level, so does any weaker one, and that level is no stricter.
pub proof fn stronger_sway_never_relaxes(table: Table, weaker: F64, stronger: F64) {
  require 0.0 <= weaker <= stronger

  claim if table.for_sway(stronger) is some(strict) {
    table.for_sway(weaker) is some(lenient) and is_as_strict(strict, lenient)
  }
}

pub proof fn stronger_sway_at_one_period_never_relaxes(
  table: Table,
  weaker: F64,
  stronger: F64,
  period: F64,
) {
  require 0.0 <= weaker <= stronger

  claim if table.for_sway_at(stronger, period) is some(strict) {
    table.for_sway_at(weaker, period) is some(lenient) and is_as_strict(strict, lenient)
  }
}

// Adding ranges to a study that had none leaves each level at least as strict.
pub proof fn ranges_never_relax(exact: Study, rough: Study, sway: Size) {
  require has_no_ranges(exact), identical(rough.without_ranges(), exact), sway < exact.sways.size

  claim if Survey.over_loads(exact) returns _
      and Table.of(exact) returns before
      and Table.of(rough) returns after {
    is_as_strict(after.levels[sway], before.levels[sway])
  }

  prove identical(exact.without_ranges(), exact)

  if Survey.over_loads(exact) returns _
      and Table.of(exact) returns before
      and Table.of(rough) returns after {
    (lenient, strict) = (before.levels[sway], after.levels[sway])
    worse_trials_are_stricter(exact, rough, before.trials, after.trials, lenient, strict, sway)
  }
}

// A study without ranges has just the trials of its own periods, tensions and loads, for each rope
// that carries none of the load, or if there's only one load.
pub proof fn exact_trials_are_kept(study: Study) {
  require has_no_ranges(study)

  claim if Table.of(study) returns table and sweep(study) returns swept {
    differs_only_for_loads(study, table.trials, swept)
  }

  if Table.of(study) returns table and sweep(study) returns swept {
    prove identical(study.without_ranges(), study)
    only_loads_worsen(study, table.trials, swept)
  }
}

spec fn differs_only_for_loads(
  study: Study,
  table: [List<FloorTrials>],
  swept: [List<FloorTrials>],
) -> Bool {
  every sway, floors in table {
    every floor, trials in floors {
      every at, trial in trials {
        identical(trial, swept[sway][floor][at])
          or (study.ropes[trial.rope].load_share > 0.0 and study.loads.size > 1)
      }
    }
  }
}

pub proof fn only_slow_floors_have_causes(study: Study, sway: Size, floor: Size) {
  require sway < study.sways.size, floor < study.floors.size

  claim if Table.of(study) returns table {
    (table.levels[sway].causes[floor] is not none) == table.levels[sway].rules[floor].slow
  }
}
