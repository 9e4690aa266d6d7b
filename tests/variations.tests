// README.md's example, with one thing changed at a time. cases/main.stet has the slower cases.

import ../cases/studies { closed, floor_range, readme_study }
import ../ropesway { Floor, Level, Rule, Study, Table }

test "a car in an express zone may wait there, but is sent out of it to park" {
  var study = readme_study()
  for edit floor in study.floors[60..68] { floor.allows_parking = false }
  levels = Table.of(study).levels

  expect levels[0].rules[63] == Rule { safe_wait: 1800, avoid: false, slow: false, may_park: false }
  expect levels[0].causes[63] is none
  expect levels[0].parking[63] == 59 and levels[0].parking[64] == 68
  expect levels[1].parking[60..].all(floor => floor == 59)
}

fn slow(level: Level) -> List<Int> {
  floor_range(0, level.rules.size - 1).filter(floor => level.rules[floor].slow)
}

test "the slow share decides which floors are slow, and no wait, avoided floor or parking floor" {
  levels = Table.of(Study { ..readme_study(), slow_share: 0.8 }).levels
  expect levels.map(slow) == [[31] + floor_range(71, 75), [31, 32, 33] + floor_range(66, 75)]

  for sway, usual in Table.of(readme_study()).levels {
    expect levels[sway].parking == usual.parking
    for floor, rule in levels[sway].rules {
      expect rule == Rule { ..usual.rules[floor], slow: rule.slow }
    }
  }
}

test "with a slow share of 1, just the closed floors are slow" {
  levels = Table.of(Study { ..readme_study(), slow_share: 1.0 }).levels
  expect levels.map(slow) == [floor_range(72, 75), [31, 32] + floor_range(68, 75)]
  expect levels.map(slow) == levels.map(closed)
}

test "a floor is only closed by a rope that loses its clearance within the duration" {
  study = Study { ..readme_study(), stop_time: 19 }
  expect Table.of(Study { ..study, duration: 19 }).levels.map(closed) == [[], []]

  level = Table.of(Study { ..study, duration: 20 }).levels[1]
  expect closed(level) == floor_range(70, 75)
  expect level.rules[70..].all(rule => rule.safe_wait == 19)
  expect level.floors_to_avoid() == []
}

test "a rope that's all in the basements isn't shaken" {
  var study = readme_study()
  study.floors = List.filled_by(79, floor => Floor { height: 4.0 * F64(floor) - 12.0 })
  study.ropes[0].lower = :fixed(-17.0)
  table = Table.of(study)

  for floors in table.trials {
    expect floors[..4].flatten().all(trial => trial.peak == 0.0 and trial.safe_seconds == 1800)
  }

  expect table.levels.map(closed) == [floor_range(72, 76), [31, 32] + floor_range(69, 78)]
}

test "a level that's found by amplitude alone doesn't answer for a period that wasn't tested" {
  var study = readme_study()
  table = Table.of(study)
  expect table.for_sway(0.1) is some(level) and level.rules[67].may_park
  expect table.for_sway_at(0.1, 6.0) is none

  study.sways[1].period = 6.0
  expect 1.005 <= Table.of(study).trials[1][67][0].peak < 1.015
}
