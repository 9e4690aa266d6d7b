// Sways every rope of a study, at every floor, with every load and every strength of sway. It
// only tries their own periods, tensions and loads, and survey.stet covers the rest.

import ./chain { Chain, Span }
import ./groups { group_sways }
import ./outcome { Log, Outcome, is_outcome }
import ./runs { Outcomes, run_all }
import ./spans { list_spans, span_position }
import ./study { Invalid, Study, is_sound }

// What one rope did with one load, at one floor and strength of sway. In a table, it has the
// shortest time and the widest swing over any ranges, and over the loads that it answers for.
pub data Trial {
  // Positions in the study's lists.
  rope: Size,
  load: Size,

  // How many whole seconds the rope kept its clearance for. If it never lost it, the duration.
  safe_seconds: Size,

  // Its widest swing in the whole duration, as a share of its clearance.
  peak: F64,
}

// A swing only counts between trials that last the whole duration.
internal fn Trial.is_worse_than(self, other: Trial, study: Study) -> Bool {
  both_last = min(@safe_seconds, other.safe_seconds) >= study.duration
  if both_last { @peak > other.peak } else { @safe_seconds < other.safe_seconds }
}

// A trial for each rope and load.
pub type FloorTrials = List<Trial>

// Where a trial is among its floor's. They go by rope, and then by load.
pub spec fn trial_position(study: Study, rope: Int, load: Int) -> Int {
  rope * study.loads.size + load
}

// The outcomes of a study's runs, and which of them each trial has.
pub type Findings {
  outcomes: Outcomes,

  // The span of each floor, rope and load, and each sway's group and position in it.
  span_ids: List<Int>,
  seats: List<(Int, Int)>,
}

// Returns the trials for each strength of sway, and within that for each floor.
pub fn sweep(study: Study) -> List<List<FloorTrials>> fails Invalid {
  claim if succeeds { is_sound(study) and covers(study, result) }
  claim if succeeds {
    run_study(study) returns findings and findings.explain(study, result)
  }

  claim if fails { not is_sound(study) or is_too_extreme(study) }

  findings = run_study(study)

  // The lists are allocated on the thread that frees them, or the memory is slow to be reused.
  per_floor = study.ropes.size * study.loads.size
  var table = List.filled_by(study.sways.size, _ => List.filled_by(study.floors.size, _ => {
    var trials = List<Trial>()
    trials.reserve(per_floor)
    trials
  }))

  table.parallel_each((sway, edit floors) => { findings.fill_floors(study, sway, edit floors) })

  table
}

pub fn run_study(study: Study) -> Findings fails Invalid {
  claim if succeeds { is_sound(study) and result.are_right(study) }
  claim if fails { not is_sound(study) or is_too_extreme(study) }

  study.check()
  (groups, seats) = group_sways(study)
  (spans, span_ids) = list_spans(study)
  outcomes = run_all(spans, groups, study) else fail blame_extreme(study)
  Findings { outcomes, span_ids, seats }
}

fn Findings.fill_floors(self, study: Study, sway: Size, edit floors: [FloorTrials]) {
  proved require @are_right(study) and sway < study.sways.size and floors.size == study.floors.size

  claim every floor, trials in floors {
    covers_floor(study, trials) and @explain_floor(study, sway, floor, trials)
  }

  for floor in 0..floors.size { @fill_floor(study, sway, floor, edit floors[floor]) }
}

fn Findings.fill_floor(self, study: Study, sway: Size, floor: Size, edit trials: FloorTrials) {
  proved require @are_right(study) and sway < study.sways.size and floor < study.floors.size

  claim covers_floor(study, trials) and @explain_floor(study, sway, floor, trials)

  (group, rank) = @seats[sway]
  loads = study.loads.size
  span_ids = @span_ids[floor * study.ropes.size * loads..]
  trials.clear()
  for rope in 0..study.ropes.size {
    invariant trials.size == trial_position(study, rope, 0) and are_in_order(study, trials)

    for load in 0..loads {
      Outcome { safe_seconds, peak } = @outcomes.of(span_ids[trials.size], group, rank)
      trials.push(Trial { rope, load, safe_seconds, peak })
    }
  }
}

// Each trial is the right outcome of a run of its own rope, floor and load, in its own sway.
pub spec fn Findings.explain(self, study: Study, table: [List<FloorTrials>]) -> Bool {
  every sway, floors in table {
    every floor, trials in floors { @explain_floor(study, sway, floor, trials) }
  }
}

pub spec fn Findings.explain_floor(
  self,
  study: Study,
  sway: Int,
  floor: Int,
  trials: [Trial],
) -> Bool {
  every trial in trials {
    @get(study, sway, floor, trial.rope, trial.load) is some((outcome, log))
      and outcome.safe_seconds == trial.safe_seconds
      and identical(outcome.peak, trial.peak)
      and is_own_outcome(study, sway, floor, trial.rope, trial.load, outcome, log)
  }
}

pub spec fn is_own_outcome(
  study: Study,
  sway: Int,
  floor: Int,
  rope: Int,
  load: Int,
  outcome: Outcome,
  log: Log,
) -> Bool {
  0 <= sway < study.sways.size
    and 0 <= floor < study.floors.size
    and 0 <= rope < study.ropes.size
    and 0 <= load < study.loads.size
    and log.chain.is_for(
      Span.of(study, study.ropes[rope], floor).loaded(study, study.ropes[rope], study.loads[load]),
      study.sways[sway].period,
      study,
    )
    and is_outcome(outcome, log, study.sways[sway].amplitude, study)
}

pub spec fn Findings.get(
  self,
  study: Study,
  sway: Int,
  floor: Int,
  rope: Int,
  load: Int,
) -> (Outcome, Log)? {
  (group, rank) = try @seats.get(sway)
  span = try @span_ids.get(span_position(study, floor, rope, load))
  @outcomes.get(span, group, rank)
}

pub spec fn Findings.are_right(self, study: Study) -> Bool {
  every sway in 0..study.sways.size {
    every floor in 0..study.floors.size {
      every rope in 0..study.ropes.size {
        every load in 0..study.loads.size {
          if @get(study, sway, floor, rope, load) is some((outcome, log)) {
            is_own_outcome(study, sway, floor, rope, load, outcome, log)
          }
        }
      }
    }
  }
}

// No sway, floor, rope or load is left out.
pub spec fn covers(study: Study, trials: [List<FloorTrials>]) -> Bool {
  trials.size == study.sways.size and every floors in trials {
    floors.size == study.floors.size and every at_floor in floors { covers_floor(study, at_floor) }
  }
}

pub spec fn covers_floor(study: Study, trials: [Trial]) -> Bool {
  trials.size == study.ropes.size * study.loads.size and are_in_order(study, trials)
}

pub spec fn are_in_order(study: Study, trials: [Trial]) -> Bool {
  every at, trial in trials {
    trial.load < study.loads.size and at == trial_position(study, trial.rope, trial.load)
  }
}

pub spec fn is_too_extreme(study: Study) -> Bool {
  any sway in study.sways {
    any floor in 0..study.floors.size {
      any rope in study.ropes {
        any load in study.loads { Chain.of(study, rope, floor, load, sway) is none }
      }
    }
  }
}

// Names the first rope that can't be simulated, in order of sway, floor, rope and load.
fn blame_extreme(study: Study) -> Invalid {
  claim is_too_extreme(study)

  for sway in 0..study.sways.size {
    for floor in 0..study.floors.size {
      for at, rope in study.ropes {
        if study.loads.any(load => Chain.of(study, rope, floor, load, study.sways[sway]) is none) {
          return Invalid {
            field: "ropes[{at}]",
            reason: "is too extreme to simulate at floor {floor} in sways[{sway}]: check the units",
          }
        }
      }
    }
  }

  panic("a span that was refused is refused again")
}
