// Times twelve studies of a very tall tower, and checks their tables against the package's rules.
// The argument is how many times to repeat them.

import ropesway { Floor, Rope, Study, Sway, Table, Tower }

// The height of each elevator's lowest floor, and its number of floors.
const elevators = [(0.0, 40), (0.0, 80), (0.0, 120), (0.0, 160), (240.0, 50), (440.0, 50)]

// Each floor has 550 trials of an hour: 5 ropes, 11 loads and 10 sways. Each sway's period is
// `lengthening` more than the last one's.
fn study_of(lowest: F64, floors: Size, lengthening: F64) -> Study {
  machine = lowest + 4.0 * F64(floors) + 5.0
  hoist = Rope {
    name: "hoist, car side",
    lower: :car(4.0),
    upper: :fixed(machine),
    mass_per_metre: 1.8,
    tension: 11_000.0,
    load_share: 0.1,
    trailing_mass_per_metre: 1.8,
    clearance: 0.35,
    damping: 0.01,
  }

  slack = Rope {
    name: "compensation, car side",
    lower: :fixed(lowest - 6.0),
    upper: :car(-1.0),
    mass_per_metre: 2.25,
    tension: 4000.0,
    clearance: 0.4,
    damping: 0.015,
  }

  Study {
    tower: Tower { height: 660.0 },
    floors: List.filled_by(floors, floor => Floor { height: lowest + 4.0 * F64(floor) }),
    ropes: [
      hoist,
      Rope { ..hoist, name: "hoist, weight side", lower: :counterweight(4.0), load_share: 0.0 },
      slack,
      Rope { ..slack, name: "compensation, weight side", upper: :counterweight(-1.0) },
      Rope { ..slack, name: "governor", upper: :fixed(machine), mass_per_metre: 0.4 },
    ],
    loads: List.filled_by(11, at => 200.0 * F64(at)),
    sways: List.filled_by(10, at => {
      Sway { amplitude: 0.02 * F64(at + 1), period: 9.0 + lengthening * F64(at) }
    }),
    duration: 3600,
  }
}

fn keeps_the_rules(study: Study, table: Table, sway: Size, floor: Size) -> Bool {
  rule = table.levels[sway].rules[floor]
  weaker = table.levels[max(sway - 1, 0)].rules[floor]
  trials = table.trials[sway][floor]

  trials.size == study.ropes.size * study.loads.size
    and trials.all(trial => trial.peak.is_finite() and rule.safe_wait <= trial.safe_seconds)
    and (not rule.may_park or trials.all(trial => trial.peak < 1.0))
    and rule.safe_wait <= weaker.safe_wait
}

fn main() -> u8 {
  rounds = Env.args().first()?.to_int() else 1
  var studies = List<Study>()
  for (lowest, floors) in elevators {
    for lengthening in [0.0, 0.03] { studies.push(study_of(lowest, floors, lengthening)) }
  }

  var time = 0s
  for round in 0..rounds {
    for study in studies {
      start = Clock.monotonic()
      table = Table.of(study)
      time += Clock.monotonic() - start
      if round == 0 and not report(study, table) { return 1 }
    }
  }

  Log.line("time for twelve studies: {time / max(rounds, 1)}")
  0
}

// Prints a table's totals, and returns whether it keeps the rules.
fn report(study: Study, table: Table) -> Bool {
  parking = table.levels.map(level => level.rules.count(rule => rule.may_park))
  waits = table.levels.sum(level => level.rules.sum(rule => rule.safe_wait))
  Console.print("parking floors at each sway: {parking}, total of the waiting times: {waits}")

  for sway in 0..study.sways.size {
    for floor in 0..study.floors.size {
      if not keeps_the_rules(study, table, sway, floor) {
        Log.line("a rule is broken at floor {floor} in sway {sway}")
        return false
      }
    }
  }

  true
}
