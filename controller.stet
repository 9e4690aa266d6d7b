// Turns the ropes' trials into the table that an elevator controller follows.

import ./causes { Cause, are_causes, are_possible, find_causes }
import ./study { Millimetres, Range, Study, is_sound, rises }
import ./survey { Settings, are_in_range }
import ./sweep { FloorTrials, Trial }

// What a standing car may do at one floor. Nothing here makes it safe to leave or pass one that's
// restricted.
pub data Rule {
  // How many whole seconds it may stand here. It's never more than the study's duration.
  safe_wait: Size,

  // It shouldn't stop here, because even an ordinary stop is too long, in this level or a weaker
  // one.
  avoid: Bool,

  // It has to slow down here.
  slow: Bool,

  // It may stand here for the study's whole duration.
  may_park: Bool,
}

// The rules for one of the study's sways and for all its weaker ones, each over its own periods.
// Each list has an item for each floor.
pub data Level {
  amplitude: F64,

  // Its own sway's range. Without one, both ends are that sway's period.
  periods: Range,

  // How many seconds a stop takes. It's its own sway's, or the study's if that sway gives none.
  stop_time: Int,
  rules: List<Rule>,

  // The nearest floor where a car may park, which may be the one that it's at.
  parking: List<Int?>,

  // Why a floor is slow. Other floors have none.
  causes: List<Cause?>,
}

pub fn Level.floors_to_avoid(self) -> List<Int> {
  claim every floor in result { 0 <= floor < @rules.size and @rules[floor].avoid }
  claim every floor, rule in @rules { result.has(floor) or not rule.avoid }

  List.filled_by(@rules.size, floor => floor).filter(floor => @rules[floor].avoid)
}

// Returns a level for each of the study's sways. Each answers for the weaker sways too, since a
// stronger one at another period can miss a resonance that they hit.
pub fn decide(
  study: Study,
  heights: [Millimetres],
  trials: [List<FloorTrials>],
  settings: Settings = Map(),
) -> List<Level> {
  require heights.size == study.floors.size, trials.size == study.sways.size
  proved require rises(heights)
  proved require every floors in trials { floors.size == study.floors.size }

  claim result.size == study.sways.size
  claim every sway, level in result { identical(level.amplitude, study.sways[sway].amplitude) }
  claim every sway, level in result { identical(level.periods, study.sways[sway].period_range()) }
  claim every sway, level in result { level.stop_time == study.stop_time_in(sway) }
  claim every sway, level in result { follows_trials(study, level.rules, trials, sway) }
  claim every level in result { sends_to_nearest(heights, level) }
  claim never_relaxes(result)
  claim every sway, level in result { are_causes(study, trials, sway, level.causes) }
  claim if is_sound(study) and are_in_range(study, settings) {
    every level in result { are_possible(study, level.causes) }
  }

  // The lists are allocated on the thread that frees them, or the memory is slow to be reused.
  blank = Rule { safe_wait: 0, avoid: true, slow: true, may_park: false }
  var judged = trials.map(floors => List.filled(floors.size, blank))
  judged.parallel_each((sway, edit rules) => {
    invariant every at in 0..sway { are_judged(study, at, judged[at], trials[at]) }

    judge_floors(study, sway, trials[sway], edit rules)
  })

  causes = find_causes(study, trials, settings)
  var levels = List<Level>()
  for sway, alone in judged {
    invariant levels.size == sway

    stop_time = study.stop_time_in(sway)
    rules = List.filled_by(alone.size, floor => {
      if sway == 0 { return alone[floor] }
      tighten(alone[floor], levels[sway - 1].rules[floor], stop_time)
    })

    parking = nearest_parking(heights, rules)
    levels.push(Level {
      amplitude: study.sways[sway].amplitude,
      periods: study.sways[sway].period_range(),
      stop_time,
      rules,
      parking,
      causes: causes[sway],
    })
  }

  levels
}

fn judge_floors(study: Study, sway: Size, floors: [FloorTrials], edit rules: [Rule]) {
  require sway < study.sways.size, floors.size == study.floors.size, rules.size == floors.size

  claim are_judged(study, sway, rules, floors)

  for floor in 0..floors.size { rules[floor] = judge(study, sway, floor, floors[floor]) }
}

spec fn are_judged(study: Study, sway: Size, rules: [Rule], floors: [FloorTrials]) -> Bool {
  every floor, rule in rules { is_judged(study, sway, floor, rule, floors[floor]) }
}

spec fn is_judged(study: Study, sway: Size, floor: Int, rule: Rule, trials: [Trial]) -> Bool {
  (every trial in trials { rule.safe_wait <= trial.safe_seconds })
    and (any trial in trials { rule.safe_wait == trial.safe_seconds })
    and rule.avoid == (rule.safe_wait < study.stop_time_in(sway))
    and rule.may_park == (study.floors[floor].allows_parking and rule.safe_wait >= study.duration)
    and rule.slow
      == (rule.safe_wait < study.duration or any trial in trials { trial.peak > study.slow_share })
}

// The rule that one strength of sway calls for at one floor.
fn judge(study: Study, sway: Size, floor: Size, trials: FloorTrials) -> Rule {
  require sway < study.sways.size, floor < study.floors.size

  claim is_judged(study, sway, floor, result, trials)

  first = trials.first() else panic("a study has ropes and loads")
  var safe_wait = first.safe_seconds, swings_widely = false
  for trial in trials {
    safe_wait = min(safe_wait, trial.safe_seconds)
    swings_widely = swings_widely | (trial.peak > study.slow_share)
  }

  is_clear = safe_wait >= study.duration
  Rule {
    safe_wait,
    avoid: safe_wait < study.stop_time_in(sway),
    slow: not is_clear or swings_widely,
    may_park: is_clear and study.floors[floor].allows_parking,
  }
}

// Adds the weaker level's restrictions to a sway's own. The weaker level's wait may be too short
// for this sway's stop, and a floor that it avoids stays avoided, however short this sway's stop
// is.
fn tighten(own: Rule, weaker: Rule, stop_time: Int) -> Rule {
  Rule {
    safe_wait: min(own.safe_wait, weaker.safe_wait),
    avoid: own.avoid or weaker.avoid or weaker.safe_wait < stop_time,
    slow: own.slow or weaker.slow,
    may_park: own.may_park and weaker.may_park,
  }
}

// Returns the parking floor for each floor. Of two that are equally near, it's the lower, where the
// tower moves less.
fn nearest_parking(heights: [Millimetres], rules: [Rule]) -> List<Int?> {
  require rules.size == heights.size
  proved require rises(heights)

  claim result.size == rules.size
  claim every from, choice in result { is_nearest(heights, rules, from, choice) }

  var parking = List<Int?>(), below: Int? = none, above = 0
  parking.reserve(rules.size)
  for from, rule in rules {
    // No floor between `below` and `above` allows parking.
    invariant if below is some(lower) { 0 <= lower < from and rules[lower].may_park }
    invariant every at in (below else -1) + 1..from { not rules[at].may_park }
    invariant 0 <= above <= rules.size and every at in from..above { not rules[at].may_park }

    if rule.may_park { below = from }
    while above < rules.size and (above < from or not rules[above].may_park) { above += 1 }

    goes_up = above < rules.size
      and (below is none
        or below is some(lower) and heights[above] - heights[from] < heights[from] - heights[lower])
    parking.push(if goes_up { above } else { below })
  }

  parking
}

// Each floor's rule is exactly what the trials of this sway and of every weaker one call for.
pub spec fn follows_trials(
  study: Study,
  rules: [Rule],
  trials: [List<FloorTrials>],
  sway: Int,
) -> Bool {
  rules.size == study.floors.size and every floor, rule in rules {
    lasts(trials, sway, floor, rule.safe_wait)
      and not lasts(trials, sway, floor, rule.safe_wait + 1)
      and rule.avoid == is_too_short_for_a_stop(study, trials, sway, floor)
      and rule.may_park == (study.floors[floor].allows_parking and rule.safe_wait >= study.duration)
      and rule.slow
        == (rule.safe_wait < study.duration or swings_past(trials, sway, floor, study.slow_share))
  }
}

// At this floor, every rope keeps its clearance for so many seconds, with every load, in this sway
// and in every weaker one.
pub spec fn lasts(trials: [List<FloorTrials>], sway: Int, floor: Int, seconds: Int) -> Bool {
  every weaker in 0..sway + 1 {
    every trial in trials[weaker][floor] { trial.safe_seconds >= seconds }
  }
}

// In this level or a weaker one, the wait at this floor is shorter than that level's stop time.
spec fn is_too_short_for_a_stop(
  study: Study,
  trials: [List<FloorTrials>],
  sway: Int,
  floor: Int,
) -> Bool {
  any weaker in 0..sway + 1 {
    not lasts(trials, weaker, floor, study.sways[weaker].stop_time else study.stop_time)
  }
}

spec fn swings_past(trials: [List<FloorTrials>], sway: Int, floor: Int, share: F64) -> Bool {
  any weaker in 0..sway + 1 {
    any trial in trials[weaker][floor] { trial.peak > share }
  }
}

pub spec fn never_relaxes(levels: [Level]) -> Bool {
  every stronger in 0..levels.size {
    every weaker in 0..stronger { is_as_strict(levels[stronger], levels[weaker]) }
  }
}

pub spec fn is_as_strict(level: Level, other: Level) -> Bool {
  level.rules.size == other.rules.size and every floor, rule in level.rules {
    rule.safe_wait <= other.rules[floor].safe_wait
      and (rule.avoid or not other.rules[floor].avoid)
      and (rule.slow or not other.rules[floor].slow)
      and (other.rules[floor].may_park or not rule.may_park)
  }
}

pub spec fn sends_to_nearest(heights: [Millimetres], level: Level) -> Bool {
  level.parking.size == level.rules.size
    and every from, choice in level.parking { is_nearest(heights, level.rules, from, choice) }
}

spec fn is_nearest(heights: [Millimetres], rules: [Rule], from: Int, choice: Int?) -> Bool {
  chosen = choice else return every rule in rules { not rule.may_park }
  0 <= chosen < rules.size and rules[chosen].may_park and every other, rule in rules {
    not rule.may_park
      or travel(heights, from, chosen) < travel(heights, from, other)
      or (travel(heights, from, chosen) == travel(heights, from, other) and chosen <= other)
  }
}

spec fn travel(heights: [Millimetres], from: Int, to: Int) -> Int {
  max(heights[from], heights[to]) - min(heights[from], heights[to])
}
