// A car may carry anything from the lightest listed load to the heaviest.

import ../ropesway { Level, Study, Sway, Table }
import ./samples { closed, shuttle_study }

// The demo's hoist rope alone, in one sway.
fn hoist_level(loads: [F64], amplitude: F64 = 0.02) -> Level {
  study = shuttle_study()
  sways = [Sway { amplitude, period: 6.0 }]
  Table.of(Study { ..study, ropes: [study.ropes[0]], loads, sways }).levels[0]
}

test "a part-full car closes the floors where an empty and a full one are both safe" {
  set_time_limit(120s)
  level = hoist_level(each([0.0, 1600.0], [1600.0, 0.0]))
  expect closed(level) == [4, 5, 6, 7, 8, 9, 10, 11, 12]
  expect 48 <= level.rules[8].safe_wait <= 55
}

test "a load that's heavier or lighter than any that's listed closes nothing" {
  light = hoist_level([0.0, 100.0])
  expect light.rules[9..13].all(rule => not rule.may_park) and light.rules[7].may_park
  expect closed(hoist_level([680.0])) == [7, 8, 9, 10]
}

test "a narrow resonance is found between closely listed loads" {
  set_time_limit(120s)
  level = hoist_level(shuttle_study().loads, 0.01)
  expect closed(level).filter(floor => floor != 5 and floor != 11) == [6, 7, 8, 9, 10]
  expect 145 <= level.rules[10].safe_wait <= 196
}
