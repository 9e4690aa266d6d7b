// A car may carry anything from the lightest listed load to the heaviest.

import ../cases/studies { closed }
import ../demo/main as demo
import ../ropesway { Cause, Level, Range, Rope, Study, Sway, Table, Trial }
import ./samples { small_study }

// The demo's hoist rope alone, in one sway.
fn hoist_level(loads: [F64], amplitude: F64 = 0.02) -> Level {
  study = demo.shuttle()
  sways = [Sway { amplitude, period: 6.0 }]
  Table.of(Study { ..study, ropes: [study.ropes[0]], loads, sways }).levels[0]
}

test "a part-full car closes the floors where an empty and a full one are both safe" {
  set_time_limit(120s)
  level = hoist_level(each([0.0, 1600.0], [1600.0, 0.0]))
  expect closed(level) == [4, 5, 6, 7, 8, 9, 10, 11, 12]
  expect 48 <= level.rules[8].safe_wait <= 55
}

test "a load that's heavier or lighter than any that's listed closes nothing" {
  set_time_limit(120s)
  light = hoist_level([0.0, 100.0])
  expect light.rules[9..13].all(rule => not rule.may_park) and light.rules[7].may_park
  expect closed(hoist_level([680.0])) == [7, 8, 9, 10]
}

test "a narrow resonance is found between closely listed loads" {
  set_time_limit(120s)
  level = hoist_level(demo.shuttle().loads, 0.01)
  expect closed(level).filter(floor => floor != 5 and floor != 11) == [6, 7, 8, 9, 10]
  expect 145 <= level.rules[10].safe_wait <= 196
}

test "each listed load has a trial, and a cause names the one that's nearest to the worst load" {
  // At floor 0, this rope resonates with about 1,500 kg.
  var study = Study { ..small_study(), sways: [Sway { amplitude: 0.02, period: 4.66 }] }
  study.floors.truncate(1)
  study.ropes = [Rope { ..study.ropes[0], tension: 16_000.0, load_share: 0.5 }]
  study.loads = [3000.0, 1800.0, 0.0, 1800.0]
  study.duration = 200

  table = Table.of(study)
  trials = table.trials[0][0]
  expect trials.map(trial => Int(trial.load)) == [0, 1, 2, 3]
  expect trials.map(trial => trial.safe_seconds < 200) == [false, true, false, true]
  expect trials[3] == Trial { ..trials[1], load: 3 }
  expect table.levels[0].causes[0]
    == Cause { sway: 0, rope: 0, load: 1, period: 4.66, tension: 16_000.0 }
}

test "a range of tensions, which tries other loads, makes no trial any better" (width: u8) {
  set_time_limit(120s)
  var study = Study { ..small_study(), loads: [100.0, 0.0] }
  study.floors.truncate(2)
  exact = Table.of(study).trials.flatten().flatten()

  study.ropes[0].tensions = Range { low: 6000.0, high: 6000.0 + F64(width) / 8.0 }
  for at, trial in Table.of(study).trials.flatten().flatten() {
    expect trial.safe_seconds <= exact[at].safe_seconds and trial.peak >= exact[at].peak
  }
}
