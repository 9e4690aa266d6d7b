// Sways every rope of a study, at every floor, with every load and every strength of sway.

import ./chain { Chain }
import ./groups { SwayGroup, group_sways }
import ./runs { Outcomes, can_run, run_all }
import ./spans { list_spans }
import ./study { Invalid, Study, is_sound }
import ./outcome { Outcome }

// What one rope did with one load, at one floor and strength of sway.
pub data Trial {
  // Positions in the study's lists.
  rope: Size,
  load: Size,

  // How many whole seconds the rope kept its clearance for. If it never lost it, the duration.
  safe_seconds: Size,

  // Its widest swing in the whole duration, as a share of its clearance.
  peak: F64,
}

// A trial for each rope and load.
pub type FloorTrials = List<Trial>

// Returns the trials for each strength of sway, and within that for each floor.
pub fn sweep(study: Study) -> List<List<FloorTrials>> fails Invalid {
  claim if succeeds { is_sound(study) and covers(study, result) }
  claim if fails { not is_sound(study) or is_too_extreme(study) }

  study.check()
  (groups, seats) = group_sways(study)
  (outcomes, places) = run_spans(study, groups)

  // The lists are allocated on the thread that frees them, or the memory is slow to be reused.
  per_floor = study.ropes.size * study.loads.size
  var table = List.filled_by(study.sways.size, _ => List.filled_by(study.floors.size, _ => {
    var trials = List<Trial>()
    trials.reserve(per_floor)
    trials
  }))

  table.parallel_each((sway, edit floors) => {
    invariant every at in 0..sway {
      every trials in table[at] { covers_floor(study, trials) }
    }

    fill_floors(edit floors, study, outcomes, places, seats[sway])
  })

  table
}

fn fill_floors(
  edit floors: [FloorTrials],
  study: Study,
  outcomes: Outcomes,
  places: [Int],
  seat: (Int, Int),
) {
  claim every trials in floors { covers_floor(study, trials) }

  per_floor = study.ropes.size * study.loads.size
  for floor in 0..floors.size {
    fill_floor(edit floors[floor], study, outcomes, places[floor * per_floor..], seat)
  }
}

fn fill_floor(
  edit trials: FloorTrials,
  study: Study,
  outcomes: Outcomes,
  places: [Int],
  seat: (Int, Int),
) {
  claim covers_floor(study, trials)

  (group, rank) = seat
  loads = study.loads.size
  trials.clear()
  for rope in 0..study.ropes.size {
    invariant trials.size == rope * loads and are_in_order(trials, loads)

    for load in 0..loads {
      Outcome { safe_seconds, peak } = outcomes.of(places[trials.size], group, rank)
      trials.push(Trial { rope, load, safe_seconds, peak })
    }
  }
}

// Returns the outcomes, and which span each floor, rope and load has among them.
fn run_spans(study: Study, groups: [SwayGroup]) -> (Outcomes, List<Int>) fails Invalid {
  proved require is_sound(study) and can_run(groups, study)

  claim if fails { is_too_extreme(study) }

  (spans, places) = list_spans(study)
  (run_all(spans, groups, study) else fail blame_extreme(study), places)
}

// No sway, floor, rope or load is left out.
pub spec fn covers(study: Study, trials: [List<FloorTrials>]) -> Bool {
  trials.size == study.sways.size and every floors in trials {
    floors.size == study.floors.size and every at_floor in floors { covers_floor(study, at_floor) }
  }
}

pub spec fn covers_floor(study: Study, trials: [Trial]) -> Bool {
  trials.size == study.ropes.size * study.loads.size and are_in_order(trials, study.loads.size)
}

pub spec fn are_in_order(trials: [Trial], loads: Int) -> Bool {
  every at, trial in trials { trial.load < loads and at == trial.rope * loads + trial.load }
}

pub spec fn is_too_extreme(study: Study) -> Bool {
  any sway in study.sways {
    any floor in 0..study.floors.size {
      any rope in study.ropes {
        any load in study.loads { Chain.of(study, rope, floor, load, sway) is none }
      }
    }
  }
}

// Names the first rope that can't be simulated, in order of sway, floor, rope and load.
fn blame_extreme(study: Study) -> Invalid {
  claim is_too_extreme(study)

  for level, sway in study.sways {
    for floor in 0..study.floors.size {
      for at, rope in study.ropes {
        if study.loads.any(load => Chain.of(study, rope, floor, load, sway) is none) {
          return Invalid {
            field: "ropes[{at}]",
            reason: "is too extreme to simulate at floor {floor} in sways[{level}]: check the units",
          }
        }
      }
    }
  }

  panic("a span that was refused is refused again")
}
