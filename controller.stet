// Turns the ropes' trials into the table that an elevator controller follows.

import ./study { Millimetres, Study }
import ./sweep { FloorTrials }

// What a car may do at one floor.
pub data Rule {
  // How many whole seconds it may stand here. It's never more than the study's duration.
  safe_wait: Size,

  // It shouldn't stop here, because even an ordinary stop is too long.
  avoid: Bool,

  // It has to slow down here.
  slow: Bool,

  // It may stand here for the study's whole duration.
  may_park: Bool,
}

// The rules for any sway up to an amplitude. Both lists have an item for each floor.
pub data Level {
  amplitude: F64,
  rules: List<Rule>,

  // The nearest floor where a car may park, which may be the one that it's at.
  parking: List<Int?>,
}

pub fn Level.floors_to_avoid(self) -> List<Int> {
  List.filled_by(@rules.size, floor => floor).filter(floor => @rules[floor].avoid)
}

// Returns a level for each of the study's sways. Each answers for the weaker sways too, since a
// stronger one at another period can miss a resonance that they hit.
pub fn decide(study: Study, heights: [Millimetres], trials: [List<FloorTrials>]) -> List<Level> {
  require heights.size == study.floors.size, trials.size == study.sways.size
  require trials.all(floors => floors.size == study.floors.size)

  var levels = List<Level>()
  for sway, floors in trials {
    rules = List.filled_by(floors.size, floor => {
      rule = judge(study, floor, floors[floor])
      if sway == 0 { rule } else { stricter(rule, levels[sway - 1].rules[floor]) }
    })

    parking = List.filled_by(floors.size, floor => nearest_parking(heights, rules, floor))
    levels.push(Level { amplitude: study.sways[sway].amplitude, rules, parking })
  }

  levels
}

// The rule that one strength of sway calls for at one floor.
fn judge(study: Study, floor: Size, trials: FloorTrials) -> Rule {
  require floor < study.floors.size

  safe_wait =
    trials.map(trial => trial.safe_seconds).min() else panic("a study has ropes and loads")
  is_clear = safe_wait >= study.duration
  Rule {
    safe_wait,
    avoid: safe_wait < study.stop_time,
    slow: not is_clear or trials.any(trial => trial.peak > study.slow_share),
    may_park: is_clear and study.floors[floor].allows_parking,
  }
}

fn stricter(a: Rule, b: Rule) -> Rule {
  Rule {
    safe_wait: min(a.safe_wait, b.safe_wait),
    avoid: a.avoid or b.avoid,
    slow: a.slow or b.slow,
    may_park: a.may_park and b.may_park,
  }
}

// Of two floors that are equally near, it's the lower, where the tower moves less.
fn nearest_parking(heights: [Millimetres], rules: [Rule], from: Size) -> Int? {
  require from < heights.size, rules.size == heights.size

  var nearest: Int? = none, shortest = 0
  for floor, rule in rules {
    distance = (heights[floor] - heights[from]).abs()
    if rule.may_park and (nearest is none or distance < shortest) {
      nearest = floor
      shortest = distance
    }
  }

  nearest
}
