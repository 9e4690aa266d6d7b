// Prints the controller table for a shuttle elevator in a 310 m tower. With the argument `rough`,
// its periods are only known within 5%, and its tensions within 10%.

import ropesway { Floor, Level, Range, Rope, Study, Sway, Table, Tower }

// The car has eight hoist ropes and six compensation ropes, which are held taut by a sheave in the
// pit. Each set has a span on the car's side and another on the counterweight's.
pub fn shuttle() -> Study {
  hoist = Rope {
    name: "hoist, car side",
    lower: :car(4.0),
    upper: :fixed(308.0),
    mass_per_metre: 1.5,
    tension: 9000.0,
    load_share: 1.0 / 8.0,
    trailing_mass_per_metre: 1.5,
    clearance: 0.3,
    damping: 0.01,
  }

  compensation = Rope {
    name: "compensation, car side",
    lower: :fixed(-5.0),
    upper: :car(-1.0),
    mass_per_metre: 2.0,
    tension: 2500.0,
    clearance: 0.35,
    damping: 0.015,
  }

  Study {
    tower: Tower { height: 310.0 },
    floors: List.filled_by(76, floor => Floor { height: 4.0 * F64(floor) }),
    ropes: [
      hoist,
      Rope {
        ..hoist,
        name: "hoist, weight side",
        lower: :counterweight(4.0),
        tension: 10_000.0,
        load_share: 0.0,
      },
      compensation,
      Rope { ..compensation, name: "compensation, weight side", upper: :counterweight(-1.0) },
    ],
    loads: [0.0, 400.0, 800.0, 1200.0, 1600.0],
    sways: [
      Sway { amplitude: 0.02, period: 6.0 },
      Sway { amplitude: 0.05, period: 6.05 },
      Sway { amplitude: 0.1, period: 6.1 },
      Sway { amplitude: 0.2, period: 6.2 },
    ],
    duration: 1800,
  }
}

pub fn roughly(take study: Study) -> Study {
  for edit sway in study.sways { sway.periods = around(sway.period, 0.05) }
  for edit rope in study.ropes { rope.tensions = around(rope.tension, 0.1) }
  study
}

fn around(value: F64, share: F64) -> Range {
  Range { low: (1.0 - share) * value, high: (1.0 + share) * value }
}

fn describe(level: Level, floor: Size) -> Text {
  rule = level.rules[floor]
  if rule.may_park {
    return if rule.slow { "park, slow" } else { "park" }
  }

  advice = if rule.avoid { "AVOID" } else { "{rule.safe_wait} s" }
  if level.parking[floor] is some(nearest) { "{advice} -> {nearest}" } else { "{advice} -> none" }
}

fn main() {
  study = if Env.args().any(arg => arg == "rough") { roughly(shuttle()) } else { shuttle() }
  table = Table.of(study)

  Console.print("Where a car can't park, it slows down. \"40 s -> 12\" means that it may wait for")
  Console.print("40 seconds, and that the nearest floor to park at is 12.\n")

  headings = table.levels.map(level => "sway {level.amplitude} m".pad_start(16))
  Console.print("floor{headings.join("")}")
  for floor in reverse 0..study.floors.size {
    cells = table.levels.map(level => describe(level, floor).pad_start(16))
    Console.print("{floor}".pad_start(5) + cells.join(""))
  }

  if table.for_sway(0.12) is some(level) {
    Console.print("\nAt a measured sway of 0.12 m, avoid floors {level.floors_to_avoid()}.")
  }
}
