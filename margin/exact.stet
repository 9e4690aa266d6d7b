// Draws ropes of the kinds that are hardest for a chain, each with one period, tension and load. No
// car may wait until one reaches its shaft, and none may be kept from waiting by one that's well
// clear.

import random { Rng }
import ropesway { Level, Table }
import ./drawn { between, clearance, draw_rope, first_catch, study_of, sways_to_catch }
import ./fine { DrawnRope, whole }
import ./ground

// A rope counts as having caught at `limit` of its clearance. One that rings for long only uses up
// the whole margin when its crests line up just so, which few draws would find. So it gets less.
pub table Kind       | draws: Int | limit: F64 | script: Str {
  ordinary           | 300        | 1.0        | "margin"
  whipping           | 200        | 0.9925     | "margin"
  slack_in_resonance | 300        | 1.0        | "margin"
  in_step            | 1000       | 0.9925     | "in_step"
  heavy_in_step      | 1000       | 0.9925     | "heavy"
  ringing            | 500        | 0.9925     | "margin"
  from_the_ground    | 500        | 1.0        | "bends"
  through_the_ground | 4000       | 1.0        | "bends"
  steep              | 2000       | 1.0        | "bends"
}

pub fn draw(kind: Kind, edit rng: Rng) -> DrawnRope {
  match kind {
    :ordinary => draw_rope(edit rng, half_waves: (0.05, 5.0), slackness: (0.005, 3.0))
    :whipping => {
      rope = draw_rope(edit rng, half_waves: (1.5, 3.8), slackness: (12.0, 80.0))
      DrawnRope {
        ..rope,
        damping: 0.0,
        duration: whole(rope.period * between(edit rng, 150.0, 300.0)),
      }
    }
    :slack_in_resonance => {
      rope = draw_rope(edit rng, half_waves: (0.78, 0.92), slackness: (60.0, 200.0))
      DrawnRope {
        ..rope,
        damping: rope.damping / 20.0,
        duration: whole(rope.period * between(edit rng, 6.0, 30.0)),
      }
    }
    :in_step => draw_in_step(edit rng, spread: 0.0008, slackness: (0.002, 0.05))
    :heavy_in_step => draw_in_step(edit rng, spread: 0.004, slackness: (0.05, 1.0))
    :ringing => {
      rope = draw_rope(edit rng, half_waves: (0.2, 4.0), slackness: (0.02, 3.0))
      damping = if rng.below(2) == 0 { 0.0 } else { rope.damping / 50.0 }
      DrawnRope { ..rope, damping, duration: whole(rope.period * between(edit rng, 30.0, 400.0)) }
    }
    :from_the_ground => draw_bent(edit rng, depth: 0.0, shapes: (0.05, 2.5))
    :through_the_ground =>
      ground.within_limit(draw_bent(edit rng, depth: 0.95 * rng.float(), shapes: (0.05, 2.5)))
    :steep => draw_bent(edit rng, depth: 0.0, shapes: (2.5, 100.0))
  }
}

// A rope with no damping, that rings very nearly a whole number of times in a few sways. Their
// crests come together or drift apart over the duration.
fn draw_in_step(edit rng: Rng, spread: F64, slackness: (F64, F64)) -> DrawnRope {
  (rings, sways) = (F64(2 + rng.below(8)), F64(2 + rng.below(7)))
  half_waves = sways / rings * (1.0 + spread * (rng.float() - 0.5))
  rope = draw_rope(edit rng, half_waves: (half_waves, half_waves), slackness: slackness)
  DrawnRope {
    ..rope,
    damping: 0.0,
    duration: whole(rope.period * 300.0),
    strongest: 2.0 * clearance,
  }
}

// A rope that has a share of its length underground. A shaft's bend matters most while the rope
// swings no wider than the shaft moves, and the grid that it calls for goes by the strongest sway.
fn draw_bent(edit rng: Rng, depth: F64, shapes: (F64, F64)) -> DrawnRope {
  rope = draw_rope(edit rng, half_waves: (0.1, 2.5), slackness: (0.01, 3.0))
  length = rope.top - rope.bottom
  DrawnRope {
    ..rope,
    bottom: -depth * length,
    top: (1.0 - depth) * length,
    shape: between(edit rng, shapes.0, shapes.1),
    duration: whole(rope.period * between(edit rng, 1.0, 6.0)),
    strongest: clearance * between(edit rng, 0.15, 5.0),
  }
}

pub fn find_fault(rope: DrawnRope, limit: F64) -> Text? {
  peaks = rope.peaks()
  (sways, seconds) = sways_to_catch(rope, peaks, limit)
  if sways.is_empty() { return none }
  table = Table.of(study_of(rope, sways)) catch e { return "{rope} is refused: {e}" }
  first_catch(rope, table.levels, seconds) else first_short_wait(rope, table.levels, peaks)
}

// Describes the first wait that ends while the fine rope is still under 90% of its clearance.
fn first_short_wait(rope: DrawnRope, levels: [Level], peaks: [F64]) -> Text? {
  for level in levels {
    wait = level.rules[0].safe_wait
    if peaks.get(wait) is some(peak) and peak * level.amplitude < 0.9 * clearance {
      return "{rope} is still clear after its wait of {wait} s at {level.amplitude} m"
    }
  }

  none
}
