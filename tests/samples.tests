// Studies that several tests start from.

import ../study { Floor, Rope, Study, Sway, Tower }

pub fn hoist_rope() -> Rope {
  Rope {
    name: "hoist",
    lower: :car(4.0),
    upper: :fixed(308.0),
    mass_per_metre: 1.5,
    tension: 6000.0,
    load_share: 0.125,
    trailing_mass_per_metre: 1.5,
    clearance: 0.25,
    damping: 0.005,
  }
}

pub fn compensation_rope() -> Rope {
  Rope {
    name: "compensation",
    lower: :fixed(-5.0),
    upper: :counterweight(-1.0),
    mass_per_metre: 2.0,
    tension: 2500.0,
    clearance: 0.3,
    damping: 0.01,
  }
}

// A tower with a car position every 50 m, from 0 to 300 m.
pub fn small_study() -> Study {
  Study {
    tower: Tower { height: 310.0 },
    floors: List.filled_by(7, floor => Floor { height: 50.0 * F64(floor) }),
    ropes: [hoist_rope(), compensation_rope()],
    loads: [0.0, 1600.0],
    sways: [Sway { amplitude: 0.04, period: 6.0 }, Sway { amplitude: 0.15, period: 6.2 }],
    duration: 40,
    stop_time: 10,
  }
}
