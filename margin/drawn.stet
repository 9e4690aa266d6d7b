// Draws a rope, makes a study of it, and holds that study's table against the fine rope.

import random { Rng }
import ropesway { Floor, Level, Rope, Study, Sway, Tower }
import ./fine { DrawnRope, gravity, whole }

pub const clearance = 0.3

// So many half waves of the sway fit on the rope, and a wave gains `slackness` times its first
// speed on the way up.
pub fn draw_rope(edit rng: Rng, half_waves: (F64, F64), slackness: (F64, F64)) -> DrawnRope {
  period = between(edit rng, 2.0, 12.0)
  travel_time = period / 2.0 * between(edit rng, half_waves.0, half_waves.1)
  speed = gravity / 2.0 * travel_time / between(edit rng, slackness.0, slackness.1)
  bottom = between(edit rng, 0.1, 200.0)
  DrawnRope {
    bottom,
    top: bottom + travel_time * (speed + gravity / 4.0 * travel_time),
    speed,
    damping: between(edit rng, 0.001, 0.1),
    shape: between(edit rng, 1.0, 2.5),
    period,
    duration: whole(period * between(edit rng, 1.0, 30.0)),
    strongest: 5.0 * clearance,
  }
}

// Each power of ten is as likely as another.
pub fn between(edit rng: Rng, low: F64, high: F64) -> F64 { low * (high / low).pow(rng.float()) }

// For each second in which the fine rope swings wider than before, there's a sway that takes it to
// `limit` of its clearance just then. Returns those from the weakest, and their seconds.
pub fn sways_to_catch(rope: DrawnRope, peaks: [F64], limit: F64 = 1.0) -> (List<Sway>, List<Int>) {
  var sways = List<Sway>(), seconds = List<Int>()
  for at, peak in peaks {
    amplitude = limit * clearance / peak
    is_tried = amplitude * rope.lean_at(rope.top) <= rope.strongest
    if is_tried and (sways.is_empty() or amplitude < sways[0].amplitude) {
      sways.insert(0, Sway { amplitude, period: rope.period })
      seconds.insert(0, at + 1)
    }
  }

  (sways, seconds)
}

// Describes the first of those that a car is allowed to wait through.
pub fn first_catch(rope: DrawnRope, levels: [Level], seconds: [Int]) -> Text? {
  for at, level in levels {
    wait = level.rules[0].safe_wait
    if wait >= seconds[at] {
      return "{rope} catches by {seconds[at]} s at {level.amplitude} m, but may wait {wait} s"
    }
  }

  none
}

pub fn study_of(rope: DrawnRope, sways: [Sway]) -> Study {
  span = Rope {
    name: "drawn",
    lower: :fixed(rope.bottom),
    upper: :fixed(rope.top),
    mass_per_metre: 1.0,
    tension: rope.speed * rope.speed,
    clearance,
    damping: rope.damping,
  }

  Study {
    tower: Tower { height: rope.tower_height(), shape: rope.shape },
    floors: [Floor { height: 0.0 }],
    ropes: [span],
    loads: [0.0],
    sways,
    duration: rope.duration,
    stop_time: 1,
  }
}
