// Small studies that several tests start from. cases/studies.stet has the full-sized ones.

import ../study { Floor, Rope, Study, Sway, Tower }

pub fn hoist_rope() -> Rope {
  Rope {
    name: "hoist",
    lower: :car(4.0),
    upper: :fixed(308.0),
    mass_per_metre: 1.5,
    tension: 6000.0,
    load_share: 0.125,
    trailing_mass_per_metre: 1.5,
    clearance: 0.25,
    damping: 0.005,
  }
}

pub fn compensation_rope() -> Rope {
  Rope {
    name: "compensation",
    lower: :fixed(-5.0),
    upper: :counterweight(-1.0),
    mass_per_metre: 2.0,
    tension: 2500.0,
    clearance: 0.3,
    damping: 0.01,
  }
}

// A tower with a car position every 50 m, from 0 to 300 m.
pub fn small_study() -> Study {
  Study {
    tower: Tower { height: 310.0 },
    floors: List.filled_by(7, floor => Floor { height: 50.0 * F64(floor) }),
    ropes: [hoist_rope(), compensation_rope()],
    loads: [0.0, 1600.0],
    sways: [Sway { amplitude: 0.04, period: 6.0 }, Sway { amplitude: 0.15, period: 6.2 }],
    duration: 40,
    stop_time: 10,
  }
}

// One rope, with the load and the sway that it's tried in.
pub data Setup { study: Study, rope: Rope, load: F64, sway: Sway }

// A rope with the car at floor 1, whose numbers are each set by a dial.
pub fn dialed(dials: [u8; 10]) -> Setup {
  study = Study {
    ..small_study(),
    tower: Tower { height: between(100.0, 600.0, dials[0]), shape: between(1.0, 2.5, dials[1]) },
    floors: [Floor { height: -20.0 }, Floor { height: between(-19.0, 270.0, dials[2]) }],
  }

  rope = Rope {
    ..hoist_rope(),
    mass_per_metre: between(0.5, 4.0, dials[3]),
    tension: between(10.0, 20_000.0, dials[4]),
    trailing_mass_per_metre: between(0.0, 2.0, dials[5]),
    damping: between(0.0, 0.2, dials[6]),
  }

  sway = Sway { amplitude: between(0.0, 2.0, dials[7]), period: between(3.0, 12.0, dials[8]) }
  Setup { study, rope, load: between(0.0, 3000.0, dials[9]), sway }
}

pub fn between(low: F64, high: F64, dial: u8) -> F64 { low + (high - low) * F64(dial) / 255.0 }
