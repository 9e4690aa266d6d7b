// Finds why each slow floor is restricted.

import parallel
import ./study { Study, is_sound }
import ./survey { Setting, Settings, TrialId, are_in_range }
import ./sweep { FloorTrials, Trial }

// The trial that restricts a floor the most, and the period and tension at which it does.
pub data Cause {
  // Positions in the study's lists. The load that does it may lie between this one and a neighbor.
  sway: Size,
  rope: Size,
  load: Size,

  period: F64,

  // Like the rope's own tension, this is before any load or trailing mass is added.
  tension: F64,
}

// A trial at some floor, by its sway and its position there.
data Culprit { sway: Size, at: Size }

// Returns a list for each level, with each floor's cause if it's slow.
pub fn find_causes(
  study: Study,
  trials: [List<FloorTrials>],
  settings: Settings,
) -> List<List<Cause?>> {
  proved require every floors in trials { floors.size == study.floors.size }

  claim result.size == trials.size
  claim every sway, causes in result { are_causes(study, trials, sway, causes) }
  claim if is_sound(study) and are_in_range(study, settings) {
    every causes in result { are_possible(study, causes) }
  }

  alone = parallel.map(trials, floors => worst_by_floor(study, floors))

  var culprits: List<Culprit?> = List.filled(study.floors.size, none)
  var causes = List<List<Cause?>>()
  for sway, worsts in alone {
    invariant causes.size == sway and culprits.size == study.floors.size
    invariant every floor, culprit in culprits {
      is_culprit(study, trials, sway - 1, floor, culprit)
    }

    invariant every weaker, done in causes { are_causes(study, trials, weaker, done) }
    invariant if is_sound(study) and are_in_range(study, settings) {
      every done in causes { are_possible(study, done) }
    }

    culprits = List.filled_by(culprits.size, floor => {
      worse_of(study, trials, sway, floor, culprits[floor], worsts[floor])
    })

    causes.push(List.filled_by(culprits.size, floor => {
      describe(study, trials, settings, floor, culprits[floor])
    }))
  }

  causes
}

fn worst_by_floor(study: Study, floors: [FloorTrials]) -> List<Size?> {
  claim result.size == floors.size
  claim every floor, worst in result { is_worst(study, floors[floor], worst) }

  floors.map(trials => worst_of(study, trials))
}

// Returns the position of the first of the worst trials, unless none of them makes its floor slow.
fn worst_of(study: Study, trials: [Trial]) -> Size? {
  claim is_worst(study, trials, result)

  var found: Size? = none
  var worst = Trial { rope: 0, load: 0, safe_seconds: study.duration, peak: study.slow_share }
  for at, trial in trials {
    invariant if found is some(index) {
      identical(worst, trials[index])
    } else {
      worst.safe_seconds == study.duration and identical(worst.peak, study.slow_share)
    }

    if trial.is_worse_than(worst, study) { (found, worst) = (at, trial) }
  }

  found
}

// Chooses between the weaker sways' culprit and this sway's worst trial.
fn worse_of(
  study: Study,
  trials: [List<FloorTrials>],
  sway: Size,
  floor: Size,
  weaker: Culprit?,
  worst: Size?,
) -> Culprit? {
  proved require sway < trials.size and every floors in trials { floor < floors.size }
  proved require is_culprit(study, trials, sway - 1, floor, weaker)
  proved require is_worst(study, trials[sway][floor], worst)

  claim is_culprit(study, trials, sway, floor, result)

  at = worst else return weaker
  if weaker is some(other)
      and not trials[sway][floor][at].is_worse_than(trials[other.sway][floor][other.at], study) {
    return weaker
  }

  Culprit { sway, at }
}

fn describe(
  study: Study,
  trials: [List<FloorTrials>],
  settings: Settings,
  floor: Size,
  culprit: Culprit?,
) -> Cause? {
  Culprit { sway, at } = try culprit
  Trial { rope, load, .. } = trials[sway][floor][at]
  own = Setting { period: study.sways[sway].period, tension: study.ropes[rope].tension }
  setting = settings.get(TrialId { sway, floor, rope, load }) else own
  Cause { sway, rope, load, period: setting.period, tension: setting.tension }
}

// Each floor's cause names the first of the worst trials in this sway and the weaker ones.
pub spec fn are_causes(
  study: Study,
  trials: [List<FloorTrials>],
  sway: Int,
  causes: [Cause?],
) -> Bool {
  causes.size == study.floors.size and every floor, cause in causes {
    if cause is some(named) {
      named.sway <= sway and any at, trial in trials[named.sway][floor] {
        trial.rope == named.rope
          and trial.load == named.load
          and is_first_worst(study, trials, sway, floor, named.sway, at)
      }
    } else {
      is_culprit(study, trials, sway, floor, none)
    }
  }
}

pub spec fn are_possible(study: Study, causes: [Cause?]) -> Bool {
  every cause in causes {
    if cause is some(named) {
      Setting { period: named.period, tension: named.tension }.is_in_range(
        study, named.sway, named.rope,
      )
    }
  }
}

spec fn is_culprit(
  study: Study,
  trials: [List<FloorTrials>],
  sway: Int,
  floor: Int,
  culprit: Culprit?,
) -> Bool {
  if culprit is some(found) {
    return is_first_worst(study, trials, sway, floor, found.sway, found.at)
  }

  every weaker in 0..sway + 1 {
    every trial in trials[weaker][floor] { not restricts(study, trial) }
  }
}

spec fn is_first_worst(
  study: Study,
  trials: [List<FloorTrials>],
  sway: Int,
  floor: Int,
  its_sway: Int,
  at: Int,
) -> Bool {
  0 <= its_sway <= sway
    and trials[its_sway][floor].get(at) is some(worst)
    and restricts(study, worst)
    and every other_sway in 0..sway + 1 {
      every other_at, other in trials[other_sway][floor] {
        is_earlier = other_sway < its_sway or (other_sway == its_sway and other_at < at)
        outranks(study, worst, other, is_earlier)
      }
    }
}

spec fn is_worst(study: Study, trials: [Trial], found: Size?) -> Bool {
  at = found else return every trial in trials { not restricts(study, trial) }
  trials.get(at) is some(worst)
    and restricts(study, worst)
    and every other_at, other in trials { outranks(study, worst, other, other_at < at) }
}

spec fn restricts(study: Study, trial: Trial) -> Bool {
  trial.safe_seconds < study.duration or trial.peak > study.slow_share
}

// It has the shorter wait, or the wider swing if both last. The other wins a tie if it's earlier.
spec fn outranks(study: Study, trial: Trial, other: Trial, is_earlier: Bool) -> Bool {
  if trial.safe_seconds < study.duration {
    trial.safe_seconds < other.safe_seconds
      or (trial.safe_seconds == other.safe_seconds and not is_earlier)
  } else {
    other.safe_seconds >= study.duration
      and not (other.peak > trial.peak or (other.peak == trial.peak and is_earlier))
  }
}
