// What a sway's own stop time does to a table.

import ../cases/studies { floor_range, readme_study }
import ../ropesway { Invalid, Level, Range, Rule, Study, Sway, Table }
import ./samples { small_study }

// README.md's first example, with a stop time or none for each of its sways.
fn with_stops(first: Int?, second: Int?) -> Study {
  var study = readme_study()
  (study.sways[0].stop_time, study.sways[1].stop_time) = (first, second)
  study
}

fn avoided(table: Table) -> List<List<Int>> { table.levels.map(level => level.floors_to_avoid()) }

test "a sway that gives no stop time has the study's" {
  table = Table.of(with_stops(none, none))
  expect table.levels.map(level => level.stop_time) == [30, 30]
  expect avoided(table) == [[], floor_range(70, 75)]
}

test "a shorter stop opens floors for stopping, but not for parking" {
  table = Table.of(with_stops(none, 15))
  expect avoided(table) == [[], []]
  expect table.for_sway(0.03)?.stop_time == 30 and table.for_sway(0.08)?.stop_time == 15

  level = table.levels[1]
  expect level.rules[72].safe_wait == 19 and level.rules[72].slow and not level.rules[72].may_park
  expect level.parking[72] == 67
}

test "a wait that equals the stop time is enough, and a second less isn't" {
  expect avoided(Table.of(with_stops(none, 19))) == [[], []]
  expect avoided(Table.of(with_stops(none, 20))) == [[], floor_range(70, 75)]
  expect avoided(Table.of(with_stops(none, 31))) == [[], floor_range(69, 75)]
  expect avoided(Table.of(with_stops(none, 32))) == [[], floor_range(68, 75)]
}

test "a sway doesn't get a weaker one's stop time" {
  table = Table.of(with_stops(60, none))
  expect table.levels.map(level => level.stop_time) == [60, 30]
  expect avoided(table) == [floor_range(72, 75), floor_range(70, 75)]
}

test "a wait that a weaker sway sets has to last for the stronger one's stop" {
  var study = with_stops(none, none)
  study.sways[1] = Sway { amplitude: 0.06, period: 7.0, stop_time: 60 }
  table = Table.of(study)
  expect avoided(table) == [[], floor_range(72, 75)]

  level = table.levels[1]
  expect level.rules[72..].map(rule => rule.safe_wait) == [56, 54, 52, 53]
  expect level.causes[72..].all(cause => cause?.sway == 0)
}

test "a shorter stop doesn't reopen a floor that a weaker level avoids" {
  table = Table.of(with_stops(60, 15))
  expect table.levels[1].stop_time == 15
  expect table.levels[1].rules.all(rule => rule.safe_wait >= 15)
  expect avoided(table) == [floor_range(72, 75), floor_range(72, 75)]
}

test "a stop time may be from 1 s to the duration" {
  expect Table.of(with_stops(none, each(0, -1, 1801))) fails Invalid {
    field: "sways[1].stop_time",
    ..,
  }

  expect avoided(Table.of(with_stops(none, 1))) == [[], []]
  expect avoided(Table.of(with_stops(none, 1800))) == [[], [31, 32] + floor_range(68, 75)]
}

test "the study's own stop time is checked, though no sway has it" {
  expect Table.of(Study { ..with_stops(15, 15), stop_time: 0 }) fails Invalid {
    field: "stop_time",
    ..,
  }
}

// The small study lasts 40 s.
type StopTime = Int where 1 <= it <= 40

// The strongest sway misses a resonance that the others hit, so they set some of its waits.
fn three_sways() -> Study {
  var study = Study { ..small_study(), loads: [0.0, 40.0] }
  study.sways.push(Sway { amplitude: 0.16, period: 9.0 })
  study
}

test "stop times change only the floors to avoid" (usual: StopTime, stops: [StopTime?; 3]) {
  expect_only_avoiding_changes(three_sways(), usual, stops)
}

test "it's the same with ranges" {
  set_time_limit(120s)
  var study = three_sways()
  study.sways[1].periods = Range { low: 6.1, high: 6.3 }
  study.ropes[1].tensions = Range { low: 2450.0, high: 2550.0 }
  expect_only_avoiding_changes(study, 20, [each(none, 40), each(none, 1), each(none, 1, 40)])
}

fn expect_only_avoiding_changes(take study: Study, usual: StopTime, stops: [StopTime?; 3]) {
  before = Table.of(study)
  study.stop_time = usual
  for at, seconds in stops { study.sways[at].stop_time = seconds }
  table = Table.of(study)

  expect table.trials == before.trials
  expect table.levels.map(apart_from_stops) == before.levels.map(apart_from_stops)

  var is_avoided = List.filled(study.floors.size, false)
  for at, level in table.levels {
    expect level.stop_time == (stops[at] else usual)
    for floor, rule in level.rules {
      if rule.safe_wait < level.stop_time { is_avoided[floor] = true }
    }

    expect level.rules.map(rule => rule.avoid) == is_avoided
  }
}

fn apart_from_stops(level: Level) -> Level {
  Level { ..level, stop_time: 0, rules: level.rules.map(rule => Rule { ..rule, avoid: false }) }
}
