// Finds why each slow floor is restricted.

import parallel
import ./study { Study }
import ./sweep { FloorTrials, Trial }

// The trial that restricts a floor the most, and the period and tension at which it does.
pub data Cause {
  // Positions in the study's lists.
  sway: Size,
  rope: Size,
  load: Size,

  period: F64,

  // Like the rope's own tension, this is before any load or trailing mass is added.
  tension: F64,
}

// The trial that restricts a floor the most, and its sway.
data Culprit { sway: Size, trial: Trial }

// Returns a list for each level, with each floor's cause if it's slow.
pub fn find_causes(study: Study, trials: [List<FloorTrials>]) -> List<List<Cause?>> {
  alone = parallel.map(trials, floors => floors.map(at_floor => worst_of(study, at_floor)))

  var culprits: List<Culprit?> = List.filled(study.floors.size, none)
  var causes = List<List<Cause?>>()
  for sway, floors in alone {
    for floor, worst in floors {
      trial = worst else continue
      if culprits[floor] is some(weaker) and not is_worse(study, trial, weaker.trial) { continue }
      culprits[floor] = Culprit { sway, trial }
    }

    causes.push(culprits.map(culprit => culprit.map(found => describe(study, found))))
  }

  causes
}

// Returns the first of the worst trials, unless none of them makes its floor slow.
fn worst_of(study: Study, trials: [Trial]) -> Trial? {
  harmless = Trial { rope: 0, load: 0, safe_seconds: study.duration, peak: study.slow_share }
  var worst = harmless
  for trial in trials {
    if is_worse(study, trial, worst) { worst = trial }
  }

  if is_worse(study, worst, harmless) { worst } else { none }
}

// A swing only counts between trials that last the whole duration.
fn is_worse(study: Study, trial: Trial, other: Trial) -> Bool {
  trial.safe_seconds < other.safe_seconds
    or (other.safe_seconds >= study.duration and trial.peak > other.peak)
}

fn describe(study: Study, culprit: Culprit) -> Cause {
  sway = culprit.sway
  Trial { rope, load, .. } = culprit.trial
  Cause { sway, rope, load, period: study.sways[sway].period, tension: study.ropes[rope].tension }
}
