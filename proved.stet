// Rules about a table as a controller meets it, by looking up a measured sway.

import ./controller { is_as_strict }
import ./ropesway { Study, Table }

pub proof fn stronger_sway_never_relaxes(table: Table, weaker: F64, stronger: F64) {
  require 0.0 <= weaker <= stronger

  claim if table.for_sway(stronger) is some(strict) {
    table.for_sway(weaker) is some(lenient) and is_as_strict(strict, lenient)
  }
}

// The harm to rule out is a rope that catches while a car is doing as it was told.
pub fn obeying_the_table_is_safe(study: Study, sway: Size, from: Size) -> Bool {
  require sway < study.sways.size, from < study.floors.size

  claim if succeeds { result }

  table = Table.of(study)
  level = table.levels[sway]
  if level.parking[from] is some(floor) {
    if table.trials[sway][floor].any(trial => trial.safe_seconds < study.duration) { return false }
  }

  level.rules[from].avoid
    or table.trials[sway][from].all(trial => trial.safe_seconds >= study.stop_time)
}
