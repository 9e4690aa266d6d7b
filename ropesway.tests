import ./cases/studies { readme_study }
import ./chain { Chain }
import ./tests/plain { WorstArrival }
import ./tests/samples { small_study }

test "a measured sway gets the weakest level that covers it" {
  table = Table.of(small_study())
  expect table.for_sway(0.0)?.amplitude == 0.04
  expect table.for_sway(0.04)?.amplitude == 0.04
  expect table.for_sway(0.041)?.amplitude == 0.15
  expect table.for_sway(0.15)?.amplitude == 0.15
  expect table.for_sway(each(0.151, -0.01, F64.nan(), F64.infinity())) is none
}

test "with a measured period, it gets the weakest whose range has that period" {
  set_time_limit(120s)
  table = Table.of(Study {
    ..readme_study(),
    sways: [
      Sway { amplitude: 0.05, period: 6.0, periods: Range { low: 5.7, high: 6.3 } },
      Sway { amplitude: 0.1, period: 6.2, periods: Range { low: 6.0, high: 6.6 } },
    ],
  })

  for period in [5.7, 6.3] { expect table.for_sway_at(0.03, period)?.amplitude == 0.05 }
  expect table.for_sway_at(0.03, 6.5)?.amplitude == 0.1
  for period in [6.7, F64.nan(), -6.0] { expect table.for_sway_at(0.03, period) is none }
  expect table.for_sway_at(0.08, 6.0)?.amplitude == 0.1
  expect table.for_sway_at(0.08, 5.8) is none
  for amplitude in [0.11, -0.01, F64.nan()] { expect table.for_sway_at(amplitude, 6.0) is none }
  expect table.for_sway(0.03)?.amplitude == 0.05
}

test "a sway without a range only has its own period" {
  table = Table.of(small_study())
  expect table.for_sway_at(0.0, 6.0)?.amplitude == 0.04
  expect table.for_sway_at(0.0, 6.2)?.amplitude == 0.15
  expect table.for_sway_at(0.0, 6.1) is none and table.for_sway_at(0.05, 6.0) is none
}

test "a study that makes no sense gets no table" {
  expect Table.of(Study { ..small_study(), ropes: [] }) fails Invalid { field: "ropes", .. }
}

test "no plain rope touches its shaft while a car waits as long as the table allows" {
  study = small_study()
  table = Table.of(study)
  expect table.levels[1].rules.any(rule => rule.may_park)
  expect table.levels[1].rules.any(rule => 0 < rule.safe_wait < study.duration)

  for sway, level in table.levels {
    for floor, rule in level.rules {
      seconds = if rule.may_park { study.duration } else { rule.safe_wait }
      for weaker in study.sways[..sway + 1] { expect_clear(study, floor, weaker, seconds) }
    }
  }
}

fn expect_clear(study: Study, floor: Size, sway: Sway, seconds: Int) {
  for rope in study.ropes {
    for load in study.loads {
      grid = Chain.of(study, rope, floor, load, sway)?.grid else panic("an ordinary rope")
      var plain = WorstArrival(study, rope, floor, load, sway, grid)
      for _ in 0..seconds { plain.advance_second() }
      expect plain.peak < rope.clearance
    }
  }
}

test "a floor is closed by a middling load, though an empty car and a full one are both safe" {
  var study = Study {
    ..small_study(),
    sways: [Sway { amplitude: 0.02, period: 4.66 }],
    duration: 200,
  }

  study.ropes = [Rope { ..study.ropes[0], tension: 16_000.0, load_share: 0.5 }]
  study.loads = [each(0.0, 3000.0)]
  expect Table.of(study).levels[0].rules[0].may_park

  study.loads = each([0.0, 3000.0], [0.0, 3000.0, 1500.0])
  expect not Table.of(study).levels[0].rules[0].may_park
}

test "an undamped rope that takes half an hour to reach its shaft closes the floor" {
  // A very fine chain gets to 1.01 of the clearance. On the usual grid it only gets to 0.974.
  rope = Rope {
    name: "hoist",
    lower: :car(4.0),
    upper: :fixed(380.0),
    mass_per_metre: 0.8,
    tension: 9400.0,
    clearance: 0.3,
    damping: 0.0,
  }

  table = Table.of(Study {
    tower: Tower { height: 380.0 },
    floors: [Floor { height: 34.4 }],
    ropes: [rope],
    loads: [0.0],
    sways: [Sway { amplitude: 0.0007, period: 5.9 }],
    duration: 1800,
  })

  expect not table.levels[0].rules[0].may_park
  expect 1.0 < table.trials[0][0][0].peak < 1.02
}
