// Times a study of a very tall tower, and checks its table against the package's rules.

import ropesway { Floor, Rope, Study, Sway, Table, Tower }

// 160 floors, 5 ropes, 11 loads and 10 sways make 88,000 trials, each of an hour.
fn large_study() -> Study {
  hoist = Rope {
    name: "hoist, car side",
    lower: :car(4.0),
    upper: :fixed(645.0),
    mass_per_metre: 1.8,
    tension: 11_000.0,
    load_share: 0.1,
    trailing_mass_per_metre: 1.8,
    clearance: 0.35,
    damping: 0.01,
  }

  slack = Rope {
    name: "compensation, car side",
    lower: :fixed(-6.0),
    upper: :car(-1.0),
    mass_per_metre: 2.25,
    tension: 4000.0,
    clearance: 0.4,
    damping: 0.015,
  }

  Study {
    tower: Tower { height: 660.0 },
    floors: List.filled_by(160, floor => Floor { height: 4.0 * F64(floor) }),
    ropes: [
      hoist,
      Rope { ..hoist, name: "hoist, weight side", lower: :counterweight(4.0), load_share: 0.0 },
      slack,
      Rope { ..slack, name: "compensation, weight side", upper: :counterweight(-1.0) },
      Rope { ..slack, name: "governor", upper: :fixed(645.0), mass_per_metre: 0.4 },
    ],
    loads: List.filled_by(11, at => 200.0 * F64(at)),
    sways: List.filled_by(10, at => {
      Sway { amplitude: 0.02 * F64(at + 1), period: 9.0 + 0.03 * F64(at) }
    }),
    duration: 3600,
  }
}

fn keeps_the_rules(study: Study, table: Table, sway: Size, floor: Size) -> Bool {
  rule = table.levels[sway].rules[floor]
  weaker = table.levels[max(sway - 1, 0)].rules[floor]
  trials = table.trials[sway][floor]

  trials.size == study.ropes.size * study.loads.size
    and trials.all(trial => trial.peak.is_finite() and rule.safe_wait <= trial.safe_seconds)
    and (not rule.may_park or trials.all(trial => trial.peak < 1.0))
    and rule.safe_wait <= weaker.safe_wait
}

fn main() -> u8 {
  study = large_study()
  start = Clock.monotonic()
  table = Table.of(study)
  Console.print("time: {Clock.monotonic() - start}")

  parking = table.levels.map(level => level.rules.count(rule => rule.may_park))
  waits = table.levels.sum(level => level.rules.sum(rule => rule.safe_wait))
  Console.print("parking floors at each sway: {parking}")
  Console.print("total of the waiting times: {waits}")

  for sway in 0..study.sways.size {
    for floor in 0..study.floors.size {
      if not keeps_the_rules(study, table, sway, floor) {
        Log.line("a rule is broken at floor {floor} in sway {sway}")
        return 1
      }
    }
  }

  0
}
