// What ranges do to a table. cases/main.stet has the cases that are too slow to be here.

import ../cases/studies { closed, floor_range, one_sway_study }
import ../demo/main as demo
import ../ropesway { Invalid, Range, Rope, Study, Table }
import ./samples { small_study }

fn with_periods(take study: Study, low: F64, high: F64) -> Study {
  study.sways[0].periods = Range { low, high }
  study
}

fn with_tensions(take study: Study, low: F64, high: F64) -> Study {
  study.ropes[0].tensions = Range { low, high }
  study
}

test "a range of periods closes the floors that resonate anywhere in it" {
  set_time_limit(120s)
  expect closed(Table.of(one_sway_study()).levels[0]) == floor_range(72, 75)

  level = Table.of(with_periods(one_sway_study(), 5.7, 6.3)).levels[0]
  expect closed(level).filter(floor => floor != 67) == floor_range(68, 75)
  expect 53 <= level.rules[68].safe_wait <= 65
  expect level.rules[65].slow and not level.rules[62].slow
}

test "so does a range of tensions" {
  set_time_limit(120s)
  level = Table.of(with_tensions(one_sway_study(), 2250.0, 2750.0)).levels[0]
  expect closed(level) == floor_range(69, 75)
  expect level.parking[69..].all(floor => floor == 68)
  expect 54 <= level.rules[70].safe_wait <= 64
}

test "load and trailing mass add to any tension in the range" {
  // This rope is short, so it only bows, and the least tension is the worst.
  var study = small_study()
  study.ropes = [Rope { ..study.ropes[0], clearance: 5.0 }]
  study.loads = [each(0.0, 1600.0)]
  least = Table.of(study).trials[1][5]

  study.ropes[0].tension = 6300.0
  ranged = Table.of(with_tensions(study, 6000.0, 9000.0)).trials[1][5]
  expect 0.9999 < ranged[0].peak / least[0].peak < 1.02
}

test "a sway's range restricts its own level, and not a weaker one that's inside it" {
  set_time_limit(5m)
  var study = demo.shuttle()
  before = Table.of(study)
  study.sways[1].periods = Range { low: 6.0, high: 6.1 }
  table = Table.of(study)
  expect table.levels[0] == before.levels[0] and table.trials[0] == before.trials[0]

  level = table.levels[1]
  expect level.rules[62].avoid and not level.rules[62].may_park
  expect 20 <= level.rules[62].safe_wait <= 25
  expect level.parking[62] == 60
  cause = level.causes[62] else panic("a closed floor is slow")
  expect (cause.sway, cause.rope, cause.load) == (1, 1, 0) and cause.tension == 10_000.0
}

test "a range with equal ends changes nothing" {
  table = Table.of(with_tensions(with_periods(one_sway_study(), 6.0, 6.0), 2500.0, 2500.0))
  exact = Table.of(one_sway_study())
  expect table.levels == exact.levels and table.trials == exact.trials
}

test "a range that makes no sense is refused by its field" {
  (low, high) = each((6.1, 6.3), (6.3, 5.7), (F64.nan(), 6.3))
  expect Table.of(with_periods(one_sway_study(), low, high)) fails Invalid {
    field: "sways[0].periods",
    ..,
  }

  (least, greatest) = each((0.0, 2750.0), (2250.0, F64.infinity()))
  expect Table.of(with_tensions(one_sway_study(), least, greatest)) fails Invalid {
    field: "ropes[0].tensions",
    ..,
  }
}

test "ranges that are too wide for an undamped rope are refused before anything is run" {
  var study = with_periods(Study { ..one_sway_study(), duration: Size.largest() }, 5.7, 6.3)
  study.ropes.push(Rope { ..study.ropes[0], damping: 0.0 })
  expect Table.of(study) fails Invalid { field: "ropes[1]", .. }
}

test "so are ranges whose ends are too extreme to simulate" {
  var study = with_periods(small_study(), each(0.5, 6.0), 6.0)
  study.ropes[0].tensions = Range { low: 1.0e-300, high: 1.0e300 }
  expect Table.of(study) fails Invalid { field: "ropes[0]", .. }
}
