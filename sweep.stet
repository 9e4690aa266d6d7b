// Sways every rope of a study, at every floor, with every load and every strength of sway.

import ./chain { Chain, Span }
import ./runner { Outcome, SwayGroup }
import ./runs { Outcomes, run_all }
import ./study { Invalid, Study, is_sound }

// What one rope did with one load, at one floor and strength of sway.
pub data Trial {
  // Positions in the study's lists.
  rope: Size,
  load: Size,

  // How many whole seconds the rope kept its clearance for. If it never lost it, the duration.
  safe_seconds: Size,

  // Its widest swing in the whole duration, as a share of its clearance.
  peak: F64,
}

// A trial for each rope and load.
pub type FloorTrials = List<Trial>

// Returns the trials for each strength of sway, and within that for each floor.
pub fn sweep(study: Study) -> List<List<FloorTrials>> fails Invalid {
  claim if succeeds { is_sound(study) and covers(study, result) }
  claim if fails { not is_sound(study) or is_too_extreme(study) }

  study.check()
  (groups, seats) = group_sways(study)
  (outcomes, places) = run_spans(study, groups)

  // The lists are allocated on the thread that frees them, or the memory is slow to be reused.
  per_floor = study.ropes.size * study.loads.size
  var table = List.filled_by(study.sways.size, _ => List.filled_by(study.floors.size, _ => {
    var trials = List<Trial>()
    trials.reserve(per_floor)
    trials
  }))

  table.parallel_each((sway, edit floors) => {
    invariant every at in 0..sway {
      every trials in table[at] { covers_floor(study, trials) }
    }

    fill_floors(edit floors, study, outcomes, places, seats[sway])
  })

  table
}

fn fill_floors(
  edit floors: [FloorTrials],
  study: Study,
  outcomes: Outcomes,
  places: [Int],
  seat: (Int, Int),
) {
  claim every trials in floors { covers_floor(study, trials) }

  per_floor = study.ropes.size * study.loads.size
  for floor in 0..floors.size {
    fill_floor(edit floors[floor], study, outcomes, places[floor * per_floor..], seat)
  }
}

fn fill_floor(
  edit trials: FloorTrials,
  study: Study,
  outcomes: Outcomes,
  places: [Int],
  seat: (Int, Int),
) {
  claim covers_floor(study, trials)

  (group, rank) = seat
  loads = study.loads.size
  trials.clear()
  for rope in 0..study.ropes.size {
    invariant trials.size == rope * loads and are_in_order(trials, loads)

    for load in 0..loads {
      Outcome { safe_seconds, peak } = outcomes.of(places[trials.size], group, rank)
      trials.push(Trial { rope, load, safe_seconds, peak })
    }
  }
}

// Returns the outcomes, and which span each floor, rope and load has among them.
fn run_spans(study: Study, groups: [SwayGroup]) -> (Outcomes, List<Int>) fails Invalid {
  claim if fails { is_too_extreme(study) }

  (spans, places) = list_spans(study)
  (run_all(spans, groups, study) else fail blame_extreme(study), places)
}

// No sway, floor, rope or load is left out.
pub spec fn covers(study: Study, trials: [List<FloorTrials>]) -> Bool {
  trials.size == study.sways.size and every floors in trials {
    floors.size == study.floors.size and every at_floor in floors { covers_floor(study, at_floor) }
  }
}

pub spec fn covers_floor(study: Study, trials: [Trial]) -> Bool {
  trials.size == study.ropes.size * study.loads.size and are_in_order(trials, study.loads.size)
}

pub spec fn are_in_order(trials: [Trial], loads: Int) -> Bool {
  every at, trial in trials { trial.load < loads and at == trial.rope * loads + trial.load }
}

// Returns the distinct spans, and the position among them of each floor, rope and load's. Most
// ropes don't carry the car's load, some don't move with the car, and those on the counterweight's
// side often mirror those on the car's.
fn list_spans(study: Study) -> (List<Span>, List<Int>) {
  var spans = List<Span>(), places = List<Int>(), unloaded = Map<[u64; 5], Int>()
  places.reserve(study.floors.size * study.ropes.size * study.loads.size)
  for floor in 0..study.floors.size {
    for rope in study.ropes {
      empty = Span.of(study, rope, floor)
      var empty_place: Int? = none
      for load in study.loads {
        if rope.load_share * load > 0.0 {
          places.push(spans.size)
          spans.push(empty.loaded(study, rope, load))
        } else {
          place = empty_place else unloaded.get_or_insert(key_of(empty), spans.size)
          if place == spans.size { spans.push(empty) }
          places.push(place)
          empty_place = place
        }
      }
    }
  }

  (spans, places)
}

// Within a study, the rest of a span follows from these.
fn key_of(span: Span) -> [u64; 5] {
  Span { bottom, top, bottom_speed, damping, clearance, .. } = span
  [bottom.bits(), top.bits(), bottom_speed.bits(), damping.bits(), clearance.bits()]
}

// Returns a group for each period, from the shortest, and each sway's group and position in it.
fn group_sways(study: Study) -> (List<SwayGroup>, List<(Int, Int)>) {
  var order = List.filled_by(study.sways.size, level => level)
  order.sort_by(level => study.sways[level].period)

  var groups = List<SwayGroup>(), seats = List.filled(order.size, (0, 0))
  for levels in order.chunks_by(level => study.sways[level].period.bits()) {
    for rank, level in levels { seats[level] = (groups.size, rank) }
    amplitudes = levels.map(level => study.sways[level].amplitude)
    groups.push(SwayGroup(study.sways[levels[0]].period, amplitudes))
  }

  (groups, seats)
}

pub spec fn is_too_extreme(study: Study) -> Bool {
  any sway in study.sways {
    any floor in 0..study.floors.size {
      any rope in study.ropes {
        any load in study.loads { Chain.of(study, rope, floor, load, sway) is none }
      }
    }
  }
}

// Names the first rope that can't be simulated, in order of sway, floor, rope and load.
fn blame_extreme(study: Study) -> Invalid {
  claim is_too_extreme(study)

  for level, sway in study.sways {
    for floor in 0..study.floors.size {
      for at, rope in study.ropes {
        if study.loads.any(load => Chain.of(study, rope, floor, load, sway) is none) {
          return Invalid {
            field: "ropes[{at}]",
            reason: "is too extreme to simulate at floor {floor} in sways[{level}]: check the units",
          }
        }
      }
    }
  }

  panic("a span that was refused is refused again")
}
