// Sways every rope of a study, at every floor, with every load and every strength of sway.

import parallel
import ./batch { Batch, lanes }
import ./chain { Chain }
import ./study { Invalid, Study }

// A rope counts as having lost its clearance at this share of it. The rest covers the difference
// between a chain of points in F32 and a continuous rope.
pub const usable_share = 0.98

// What one rope did with one load, at one floor and strength of sway.
pub data Trial {
  // Positions in the study's lists.
  rope: Size,
  load: Size,

  // How many whole seconds the rope kept its clearance for. If it never lost it, the duration.
  safe_seconds: Size,

  // Its widest swing in the whole duration, as a share of its clearance.
  peak: F64,
}

// A trial for each rope and load.
pub type FloorTrials = List<Trial>

data Outcome { safe_seconds: Size = 0, peak: F64 = 0.0 }

// Returns the trials for each strength of sway, and within that for each floor.
pub fn sweep(study: Study) -> List<List<FloorTrials>> fails Invalid {
  claim if succeeds { covers(study, result) }

  study.check()
  outcomes = run_without_repeats(list_chains(study), study.duration)

  loads = study.loads.size
  per_floor = study.ropes.size * loads
  List.filled_by(study.sways.size, sway => List.filled_by(study.floors.size, floor => {
    first = (sway * study.floors.size + floor) * per_floor
    List.filled_by(per_floor, at => {
      Outcome { safe_seconds, peak } = outcomes[first + at]
      Trial { rope: at / loads, load: at % loads, safe_seconds, peak }
    })
  }))
}

// No sway, floor, rope or load is left out.
pub spec fn covers(study: Study, trials: [List<FloorTrials>]) -> Bool {
  trials.size == study.sways.size and every floors in trials {
    floors.size == study.floors.size and every at_floor in floors {
      at_floor.size == study.ropes.size * study.loads.size and every at, trial in at_floor {
        trial.load < study.loads.size and at == trial.rope * study.loads.size + trial.load
      }
    }
  }
}

// In order of sway, floor, rope and load.
fn list_chains(study: Study) -> List<Chain> fails Invalid {
  var chains = List<Chain>()
  for level, sway in study.sways {
    for floor in 0..study.floors.size {
      for at, rope in study.ropes {
        for load in study.loads {
          chain = Chain.of(study, rope, floor, load, sway) else fail Invalid {
            field: "ropes[{at}]",
            reason: "is too extreme to simulate at floor {floor} in sways[{level}]: check the units",
          }

          chains.push(chain)
        }
      }
    }
  }

  chains
}

// Most ropes don't carry the car's load, so their chains come in runs that are all the same.
fn run_without_repeats(chains: [Chain], duration: Int) -> List<Outcome> {
  var distinct = List<Chain>(), places = List<Int>()
  for at, chain in chains {
    if at == 0 or chain != chains[at - 1] { distinct.push(chain) }
    places.push(distinct.size - 1)
  }

  outcomes = run_all(distinct, duration)
  places.map(place => outcomes[place])
}

fn run_all(chains: [Chain], duration: Int) -> List<Outcome> {
  // A batch's chains have to take the same steps, and waste least if they're about as long.
  var order = List.filled_by(chains.size, at => at)
  order.sort_by(at => (-chains[at].grid.steps_per_second, -chains[at].grid.segments))

  var groups = List<List<Int>>()
  for same_steps in order.chunks_by(at => chains[at].grid.steps_per_second) {
    for group in same_steps.chunks(lanes) { groups.push(copy group) }
  }

  results = parallel.map(groups, group => run_batch(group.map(at => chains[at]), duration))
  var outcomes = List.filled(chains.size, Outcome {})
  for index, group in groups {
    for lane, at in group { outcomes[at] = results[index][lane] }
  }

  outcomes
}

fn run_batch(chains: [Chain], duration: Int) -> [Outcome; lanes] {
  // allow(slow-guard): It compares at most sixteen numbers, once for a whole batch.
  var batch = Batch(chains), outcomes = [Outcome {}; lanes]
  for second in 1..=duration {
    batch.advance_second()

    // A peak never falls, so a rope that has lost its clearance once gains no more seconds.
    for lane, edit outcome in outcomes {
      outcome.peak = F64(batch.peak[lane])
      if outcome.peak < usable_share { outcome.safe_seconds = second }
    }
  }

  outcomes
}
