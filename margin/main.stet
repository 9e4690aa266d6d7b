// Draws ropes of the kinds that are hardest for a chain, and checks that no car may wait until one
// reaches its shaft, and that none is kept from waiting by one that's well clear. The first
// argument multiplies how many are drawn, and a second keeps to the kinds for one of the scripts in
// test/.

import parallel
import random { Rng }
import ropesway { Floor, Level, Rope, Study, Sway, Table, Tower }
import ./fine { Case, gravity, whole }

pub const clearance = 0.3

// A rope counts as having caught at `limit` of its clearance. One that rings for long only uses up
// the whole margin when its crests line up just so, which few draws would find. So it gets less.
table Kind           | draws: Int | limit: F64 | script: Str {
  ordinary           | 300        | 1.0        | "margin"
  whipping           | 200        | 0.9925     | "margin"
  slack_in_resonance | 300        | 1.0        | "margin"
  in_step            | 1000       | 0.9925     | "in_step"
  heavy_in_step      | 1000       | 0.9925     | "heavy"
  ringing            | 500        | 0.9925     | "margin"
  from_the_ground    | 500        | 1.0        | "bends"
  through_the_ground | 4000       | 1.0        | "bends"
  steep              | 2000       | 1.0        | "bends"
}

fn draw(kind: Kind, edit rng: Rng) -> Case {
  match kind {
    :ordinary => draw_case(edit rng, half_waves: (0.05, 5.0), slackness: (0.005, 3.0))
    :whipping => {
      case = draw_case(edit rng, half_waves: (1.5, 3.8), slackness: (12.0, 80.0))
      Case { ..case, damping: 0.0, duration: whole(case.period * between(edit rng, 150.0, 300.0)) }
    }
    :slack_in_resonance => {
      case = draw_case(edit rng, half_waves: (0.78, 0.92), slackness: (60.0, 200.0))
      Case {
        ..case,
        damping: case.damping / 20.0,
        duration: whole(case.period * between(edit rng, 6.0, 30.0)),
      }
    }
    :in_step => draw_in_step(edit rng, spread: 0.0008, slackness: (0.002, 0.05))
    :heavy_in_step => draw_in_step(edit rng, spread: 0.004, slackness: (0.05, 1.0))
    :ringing => {
      case = draw_case(edit rng, half_waves: (0.2, 4.0), slackness: (0.02, 3.0))
      damping = if rng.below(2) == 0 { 0.0 } else { case.damping / 50.0 }
      Case { ..case, damping, duration: whole(case.period * between(edit rng, 30.0, 400.0)) }
    }
    :from_the_ground => draw_bent(edit rng, depth: 0.0, shapes: (0.05, 2.5))
    :through_the_ground => {
      case = draw_bent(edit rng, depth: 0.95 * rng.float(), shapes: (0.05, 2.5))

      // README.md gives a wider sway in so sharp a bend as a limit. For the same reason, about one
      // in 30,000 of the others catches, if it's nearly all underground.
      if case.shape < 0.6 {
        Case { ..case, strongest: min(case.strongest, clearance) }
      } else {
        case
      }
    }
    :steep => draw_bent(edit rng, depth: 0.0, shapes: (2.5, 100.0))
  }
}

// A rope with no damping, that rings very nearly a whole number of times in a few sways. Their
// crests come together or drift apart over the duration.
fn draw_in_step(edit rng: Rng, spread: F64, slackness: (F64, F64)) -> Case {
  (rings, sways) = (F64(2 + rng.below(8)), F64(2 + rng.below(7)))
  half_waves = sways / rings * (1.0 + spread * (rng.float() - 0.5))
  case = draw_case(edit rng, half_waves: (half_waves, half_waves), slackness: slackness)
  Case { ..case, damping: 0.0, duration: whole(case.period * 300.0), strongest: 2.0 * clearance }
}

// A rope that has a share of its length underground. A shaft's bend matters most while the rope
// swings no wider than the shaft moves, and the grid that it calls for goes by the strongest sway.
fn draw_bent(edit rng: Rng, depth: F64, shapes: (F64, F64)) -> Case {
  case = draw_case(edit rng, half_waves: (0.1, 2.5), slackness: (0.01, 3.0))
  length = case.top - case.bottom
  Case {
    ..case,
    bottom: -depth * length,
    top: (1.0 - depth) * length,
    shape: between(edit rng, shapes.0, shapes.1),
    duration: whole(case.period * between(edit rng, 1.0, 6.0)),
    strongest: clearance * between(edit rng, 0.15, 5.0),
  }
}

// So many half waves of the sway fit on the rope, and a wave gains `slackness` times its first
// speed on the way up.
pub fn draw_case(edit rng: Rng, half_waves: (F64, F64), slackness: (F64, F64)) -> Case {
  period = between(edit rng, 2.0, 12.0)
  travel_time = period / 2.0 * between(edit rng, half_waves.0, half_waves.1)
  speed = gravity / 2.0 * travel_time / between(edit rng, slackness.0, slackness.1)
  bottom = between(edit rng, 0.1, 200.0)
  Case {
    bottom,
    top: bottom + travel_time * (speed + gravity / 4.0 * travel_time),
    speed,
    damping: between(edit rng, 0.001, 0.1),
    shape: between(edit rng, 1.0, 2.5),
    period,
    duration: whole(period * between(edit rng, 1.0, 30.0)),
    strongest: 5.0 * clearance,
  }
}

// Each power of ten is as likely as another.
pub fn between(edit rng: Rng, low: F64, high: F64) -> F64 { low * (high / low).pow(rng.float()) }

fn find_fault(case: Case, limit: F64) -> Text? {
  // README.md gives a shaft that's nearly a step at the ground as a limit, at any strength of sway.
  is_stepped = case.bottom < 0.0 and case.shape < 0.25
  peaks = case.peaks()
  (sways, seconds) = sways_to_catch(case, peaks, if is_stepped { 1.1 } else { limit })
  if sways.is_empty() { return none }
  table = Table.of(study_of(case, sways)) catch e { return "{case} is refused: {e}" }
  first_catch(case, table.levels, seconds) else first_short_wait(case, table.levels, peaks)
}

// Describes the first wait that ends while the fine rope is still under 90% of its clearance.
fn first_short_wait(case: Case, levels: [Level], peaks: [F64]) -> Text? {
  for level in levels {
    wait = level.rules[0].safe_wait
    if peaks.get(wait) is some(peak) and peak * level.amplitude < 0.9 * clearance {
      return "{case} is still clear after its wait of {wait} s at {level.amplitude} m"
    }
  }

  none
}

// For each second in which the fine rope swings wider than before, there's a sway that takes it to
// `limit` of its clearance just then. Returns those from the weakest, and their seconds.
pub fn sways_to_catch(case: Case, peaks: [F64], limit: F64 = 1.0) -> (List<Sway>, List<Int>) {
  var sways = List<Sway>(), seconds = List<Int>()
  for at, peak in peaks {
    amplitude = limit * clearance / peak
    is_tried = amplitude * case.lean_at(case.top) <= case.strongest
    if is_tried and (sways.is_empty() or amplitude < sways[0].amplitude) {
      sways.insert(0, Sway { amplitude, period: case.period })
      seconds.insert(0, at + 1)
    }
  }

  (sways, seconds)
}

// Describes the first of those that a car is allowed to wait through.
pub fn first_catch(case: Case, levels: [Level], seconds: [Int]) -> Text? {
  for at, level in levels {
    wait = level.rules[0].safe_wait
    if wait >= seconds[at] {
      return "{case} catches by {seconds[at]} s at {level.amplitude} m, but may wait {wait} s"
    }
  }

  none
}

pub fn study_of(case: Case, sways: [Sway]) -> Study {
  rope = Rope {
    name: "drawn",
    lower: :fixed(case.bottom),
    upper: :fixed(case.top),
    mass_per_metre: 1.0,
    tension: case.speed * case.speed,
    clearance,
    damping: case.damping,
  }

  Study {
    tower: Tower { height: case.tower_height(), shape: case.shape },
    floors: [Floor { height: 0.0 }],
    ropes: [rope],
    loads: [0.0],
    sways,
    duration: case.duration,
    stop_time: 1,
  }
}

fn main() -> u8 {
  args = Env.args()
  times = args.first()?.to_int() else 1
  var status: u8 = 0
  for kind in Kind.all {
    if args.get(1) is some(script) and script != kind.script { continue }
    var rng = random.new(1)
    cases = List.filled_by(times * kind.draws, _ => draw(kind, edit rng))
    faults =
      parallel.filled_by(cases.size, at => find_fault(cases[at], kind.limit)).filter_map(it => it)
    Console.print("{kind.name}: {faults.size} of {cases.size} ropes get a wrong table")
    for description in faults.first_items(3) { Console.print("  {description}") }
    if not faults.is_empty() { status = 1 }
  }

  status
}
