// The worked studies that both the tests and cases/main.stet start from, and ways to read their
// tables. The demo's study is in demo/main.stet.

import ropesway { Floor, Level, Rope, Study, Sway, Tower }

// README.md's first example. Its first level closes floors 72 to 75.
pub fn readme_study() -> Study {
  compensation = Rope {
    name: "compensation",
    lower: :fixed(-5.0),
    upper: :car(-1.0),
    mass_per_metre: 2.0,
    tension: 2500.0,
    clearance: 0.35,
    damping: 0.015,
  }

  Study {
    tower: Tower { height: 310.0 },
    floors: List.filled_by(76, floor => Floor { height: 4.0 * F64(floor) }),
    ropes: [compensation],
    loads: [0.0, 800.0, 1600.0],
    sways: [Sway { amplitude: 0.05, period: 6.0 }, Sway { amplitude: 0.1, period: 6.1 }],
    duration: 1800,
  }
}

// README.md's first example, without its stronger sway.
pub fn one_sway_study() -> Study {
  var study = readme_study()
  study.sways.truncate(1)
  study
}

// At floor 84, its rope rings three times in five sways, and is heavy enough for that to be hard to
// tell. A continuous rope reaches its shaft there in the 1,887th second.
pub fn undamped_study(duration: Int) -> Study {
  rope = Rope {
    name: "compensation",
    lower: :fixed(-5.0),
    upper: :car(-2.0),
    mass_per_metre: 1.5,
    tension: 3490.0,
    clearance: 0.3,
    damping: 0.0,
  }

  Study {
    tower: Tower { height: 350.0, shape: 2.0 },
    floors: List.filled_by(85, floor => Floor { height: 4.0 * F64(floor) }),
    ropes: [rope],
    loads: [0.0],
    sways: [Sway { amplitude: 0.115, period: 6.6 }],
    duration,
  }
}

// The floors that aren't offered for parking.
pub fn closed(level: Level) -> List<Int> {
  floor_range(0, level.rules.size - 1).filter(floor => not level.rules[floor].may_park)
}

// Both ends count.
pub fn floor_range(first: Int, last: Int) -> List<Int> {
  List.filled_by(last - first + 1, at => first + at)
}
