// The known limit at the ground, which README.md describes. This is all that the drawn ropes are
// let off for it.

import ./drawn { clearance }
import ./fine { DrawnRope }

// A rope that passes through the ground in a sharp bend isn't tried in a sway that's wider than its
// clearance.
pub fn within_limit(rope: DrawnRope) -> DrawnRope {
  if rope.shape < 0.6 {
    DrawnRope { ..rope, strongest: min(rope.strongest, clearance) }
  } else {
    rope
  }
}

// Even so, a rare one catches. Of the 4,000 that test/bends.sh draws, it's just this, whose shaft
// is nearly a step at the ground. It reaches its shaft in the first second of a wait of 3 s. A run
// that draws more ropes may report others like it, or ones that are nearly all underground.
pub const example = DrawnRope {
  bottom: -103.95850366598411,
  top: 104.28230875424676,
  speed: 251.8035265266645,
  damping: 0.0011298507208426865,
  shape: 0.0834854258800722,
  period: 7.492587653464963,
  duration: 31,
  strongest: 0.3,
}

// The share of its clearance that the example has to stay under, while a car may wait.
pub const example_limit = 1.1
