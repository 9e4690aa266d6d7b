// Ropes that only just reach their shafts, and that too coarse a grid would pass as safe. Each sway
// is the weakest, to four figures, that takes a very fine chain to its clearance in the duration.

import ../cases/studies { undamped_study }
import ../ropesway { Floor, Rope, Study, Sway, Table, Tower }

// It's 1 kg/m, so its tension is the square of a wave's speed at its lower end.
fn rope_of(bottom: F64, top: F64, speed: F64, damping: F64) -> Rope {
  Rope {
    name: "rope",
    lower: :fixed(bottom),
    upper: :fixed(top),
    mass_per_metre: 1.0,
    tension: speed * speed,
    clearance: 0.3,
    damping,
  }
}

fn expect_no_parking(tower: Tower, rope: Rope, sway: Sway, duration: Int) {
  table = Table.of(Study {
    tower,
    floors: [Floor { height: 0.0 }],
    ropes: [rope],
    loads: [0.0],
    sways: [sway],
    duration,
    stop_time: 1,
  })

  expect not table.levels[0].rules[0].may_park
  expect 0.98 < table.trials[0][0][0].peak < 1.02
}

test "a slack rope whose end whips into the shaft after ten minutes closes the floor" {
  set_time_limit(120s)
  expect_no_parking(
    Tower { height: 60.0, shape: 2.19 },
    rope_of(13.86, 46.32, 1.028, 0.0001),
    Sway { amplitude: 0.1203, period: 4.2689 },
    595,
  )
}

test "so does a slack rope that builds up to it near a resonance" {
  expect_no_parking(
    Tower { height: 86.47, shape: 1.93 },
    rope_of(38.36, 81.47, 0.181, 0.001059),
    Sway { amplitude: 0.01621, period: 9.9965 },
    89,
  )
}

test "a rope that's held at the ground, and catches just above it, closes the floor" {
  expect_no_parking(
    Tower { height: 654.2, shape: 0.326 },
    rope_of(0.0, 172.19, 176.4, 0.0065),
    Sway { amplitude: 0.9017, period: 3.096 },
    13,
  )
}

test "so does one that catches at the ground in a sway much narrower than its clearance" {
  expect_no_parking(
    Tower { height: 218.0, shape: 0.1 },
    rope_of(-24.64, 213.03, 15.0, 0.0035),
    Sway { amplitude: 0.04676, period: 6.68 },
    36,
  )
}

test "so does one that catches near the top of a tower that bends sharply there" {
  expect_no_parking(
    Tower { height: 70.8, shape: 8.76 },
    rope_of(25.01, 65.8, 217.093, 0.021),
    Sway { amplitude: 0.6173, period: 12.0 },
    2,
  )
}

test "an undamped rope that rings three times in eight sways closes the floor" {
  set_time_limit(120s)
  expect_no_parking(
    Tower { height: 540.0, shape: 2.46 },
    rope_of(30.2, 535.0, 126.55, 0.0),
    Sway { amplitude: 0.1006, period: 2.790645 },
    811,
  )
}

test "so does one that rings nine times in five" {
  expect_no_parking(
    Tower { height: 206.1, shape: 1.01 },
    rope_of(108.1, 201.1, 138.81, 0.0),
    Sway { amplitude: 0.3582, period: 2.384914 },
    249,
  )
}

test "an undamped rope that reaches its shaft in the 1,887th second closes the floor" {
  // The other floors would only add time. cases/main.stet has them all.
  var study = undamped_study(each(1920, 1980))
  study.floors = [study.floors[84]]
  rule = Table.of(study).levels[0].rules[0]
  expect not rule.may_park and 8 <= rule.safe_wait <= 1886
}

test "so does one that reaches it in the 1,909th" {
  var study = undamped_study(1920)
  study.tower.height = 450.0
  study.floors = [Floor { height: 0.0 }]
  study.ropes = [
    Rope { ..study.ropes[0], lower: :fixed(33.0), upper: :fixed(441.0), tension: 4060.0 },
  ]
  study.sways = [Sway { amplitude: 0.106, period: 7.32 }]
  rule = Table.of(study).levels[0].rules[0]
  expect not rule.may_park and 8 <= rule.safe_wait <= 1908
}
