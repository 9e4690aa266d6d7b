// How closely a range of periods or tensions is tried. A step is the logarithm of the ratio of two
// neighbors, which is about the share that they differ by.

import ./study { Range, Rope }

// Even a rope that hardly rings has a swing that curves with the period.
pub const max_step = 0.02

// How far apart two periods may be, as a share of either. A resonance is about as wide as the
// damping, unless the sway ends before it has grown that sharp.
pub fn step_for(rope: Rope, period: F64, duration: Int) -> F64 {
  min(max(rope.damping / 4.0, period / F64(duration) / 10.0), max_step)
}

pub fn steps_across(range: Range, step: F64) -> List<F64> {
  claim if range.low <= range.high {
    every value in result { range.has(value) }
  }

  if range.low == range.high { return [range.low] }
  [range.low] + steps_inside(range, step) + [range.high]
}

// Divides a range into equal ratios, with logarithms of at most `step`. The ends are left out.
pub fn steps_inside(range: Range, step: F64) -> List<F64> {
  claim every value in result { range.low < value < range.high }

  (start, width) = (range.low.ln(), width_of(range))
  steps = (width / step).ceil().to_int() else panic("a range has a modest number of steps")
  values = List.filled_by(max(steps - 1, 0), at => (start + width * F64(at + 1) / F64(steps)).exp())

  // In a range that's only a few roundings wide, one can land outside.
  values.filter(value => range.low < value < range.high)
}

pub fn width_of(range: Range) -> F64 { range.high.ln() - range.low.ln() }
