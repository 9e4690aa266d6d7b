// Finds why each slow floor is restricted.

import parallel
import ./study { Study }
import ./survey { Setting, Settings, TrialId }
import ./sweep { FloorTrials, Trial }

// The trial that restricts a floor the most, and the period and tension at which it does.
pub data Cause {
  // Positions in the study's lists.
  sway: Size,
  rope: Size,
  load: Size,

  period: F64,

  // Like the rope's own tension, this is before any load or trailing mass is added.
  tension: F64,
}

// The trial that restricts a floor the most, and its sway.
data Culprit { sway: Size, trial: Trial }

// Returns a list for each level, with each floor's cause if it's slow.
pub fn find_causes(
  study: Study,
  trials: [List<FloorTrials>],
  settings: Settings,
) -> List<List<Cause?>> {
  alone = parallel.map(trials, floors => floors.map(at_floor => worst_of(study, at_floor)))

  var culprits: List<Culprit?> = List.filled(study.floors.size, none)
  var causes = List<List<Cause?>>()
  for sway, floors in alone {
    for floor, worst in floors {
      trial = worst else continue
      if culprits[floor] is some(weaker) and not trial.is_worse_than(weaker.trial, study) {
        continue
      }

      culprits[floor] = Culprit { sway, trial }
    }

    causes.push(List.filled_by(culprits.size, floor => {
      culprits[floor].map(culprit => describe(study, settings, floor, culprit))
    }))
  }

  causes
}

// Returns the first of the worst trials, unless none of them makes its floor slow.
fn worst_of(study: Study, trials: [Trial]) -> Trial? {
  harmless = Trial { rope: 0, load: 0, safe_seconds: study.duration, peak: study.slow_share }
  var worst = harmless
  for trial in trials {
    if trial.is_worse_than(worst, study) { worst = trial }
  }

  if worst.is_worse_than(harmless, study) { worst } else { none }
}

fn describe(study: Study, settings: Settings, floor: Size, culprit: Culprit) -> Cause {
  sway = culprit.sway
  Trial { rope, load, .. } = culprit.trial
  own = Setting { period: study.sways[sway].period, tension: study.ropes[rope].tension }
  setting = settings.get(TrialId { sway, floor, rope, load }) else own
  Cause { sway, rope, load, period: setting.period, tension: setting.tension }
}
