// Rules about a table as a controller meets it.

import ./controller { is_as_strict }
import ./outcome { Log, Outcome, is_outcome, share }
import ./ropesway { Study, Table }
import ./sweep { run_study }
import ./watch { share_keeps_order }

pub proof fn stronger_sway_never_relaxes(table: Table, weaker: F64, stronger: F64) {
  require 0.0 <= weaker <= stronger

  claim if table.for_sway(stronger) is some(strict) {
    table.for_sway(weaker) is some(lenient) and is_as_strict(strict, lenient)
  }
}

pub proof fn nor_does_it_at_one_period(table: Table, weaker: F64, stronger: F64, period: F64) {
  require 0.0 <= weaker <= stronger

  claim if table.for_sway_at(stronger, period) is some(strict) {
    table.for_sway_at(weaker, period) is some(lenient) and is_as_strict(strict, lenient)
  }
}

pub proof fn only_slow_floors_have_causes(study: Study, sway: Size, floor: Size) {
  require sway < study.sways.size, floor < study.floors.size

  claim if Table.of(study) returns table {
    (table.levels[sway].causes[floor] is not none) == table.levels[sway].rules[floor].slow
  }
}

// The harm to rule out is a rope that catches while a car is doing as it was told.
pub fn obeying_the_table_is_safe(study: Study, sway: Size, from: Size) -> Bool {
  require sway < study.sways.size, from < study.floors.size

  claim if succeeds { result }

  table = Table.of(study)
  level = table.levels[sway]
  if level.parking[from] is some(floor) {
    if table.trials[sway][floor].any(trial => trial.safe_seconds < study.duration) { return false }
  }

  level.rules[from].avoid
    or table.trials[sway][from].all(trial => trial.safe_seconds >= study.stop_time)
}

// The same harm, down to the steps of each rope's own chain. While a car waits as long as a level
// allows, no rope with any load loses its clearance, in that level's sway or in a weaker one.
pub proof fn no_chain_catches(
  study: Study,
  sway: Size,
  weaker: Size,
  floor: Size,
  rope: Size,
  load: Size,
) {
  require weaker <= sway < study.sways.size, floor < study.floors.size
  require rope < study.ropes.size, load < study.loads.size

  claim if Table.of(study) returns table and run_study(study.without_ranges()) returns findings {
    rule = table.levels[sway].rules[floor]
    seconds = if rule.may_park { study.duration } else { rule.safe_wait }
    findings.get(study, weaker, floor, rope, load) is some((_, log))
      and is_clear_for(seconds, log, study.sways[weaker].amplitude)
  }

  if Table.of(study) returns table and run_study(study.without_ranges()) returns findings {
    rule = table.levels[sway].rules[floor]
    seconds = if rule.may_park { study.duration } else { rule.safe_wait }
    trial = table.trials[weaker][floor][rope * study.loads.size + load]
    prove trial.rope == rope and trial.load == load
    prove seconds <= trial.safe_seconds
    if findings.get(study, weaker, floor, rope, load) is some((outcome, log)) {
      outcome_is_safe(outcome, log, study.sways[weaker].amplitude, study.without_ranges(), seconds)
    }
  }
}

// Every step in those seconds is under 98% of the clearance. If the chain stopped before their end,
// then no peak that it could yet have come to is over that.
spec fn is_clear_for(seconds: Int, log: Log, amplitude: F64) -> Bool {
  reach = log.chain.span.reach(amplitude)
  steps = seconds * log.chain.grid.steps_per_second
  log.chain.span.top_lean == 0.0
    or ((every step, peak in log.history.peaks { step > steps or share(peak, reach) < 0.98 })
      and (steps <= log.history.steps()
        or every later: F32 { not (log.could_reach(later) and share(later, reach) >= 0.98) }))
}

proof fn outcome_is_safe(outcome: Outcome, log: Log, amplitude: F64, study: Study, seconds: Int) {
  require is_outcome(outcome, log, amplitude, study), 0 <= seconds <= outcome.safe_seconds

  claim is_clear_for(seconds, log, amplitude)

  if log.chain.span.top_lean != 0.0 {
    reach = log.chain.span.reach(amplitude)
    rate = log.chain.grid.steps_per_second
    last = min(outcome.safe_seconds * rate, log.history.steps())
    prove every step in 0..last + 1 { share(log.history.peaks[step], reach) < 0.98 } by {
      share_keeps_order(log.history.peaks[step], log.history.peaks[last], reach)
    }
  }
}
