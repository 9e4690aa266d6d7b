// Estimates whether a chain keeps time with a continuous rope for as long as the sway lasts.
//
// A chain's natural frequencies are a few parts in 100,000 out. That only matters where the peak
// swing depends sharply on them, which takes little damping and a long sway. Few ropes have both,
// so only those pay for a finer grid. The constants here come from comparing many ropes with much
// finer chains, as tests/margin.tests and margin/main.stet do.

import math { pi, tau }
import ./chain { Grid, Span, gravity }

// How much of its peak a chain may miss by being out of tune. It's half of a clearance's margin.
const max_shortfall = 0.01

// A peak changes by about all of itself when the rope's frequencies move as far as the sway is from
// a resonance. Damping and a short duration each widen that resonance.
pub fn is_out_of_tune(span: Span, period: F64, duration: Int, grid: Grid) -> Bool {
  half_waves = span.half_waves(period)
  needed = mistuning(span, grid, max(half_waves, 1.0)) * (1.0 / max_shortfall)
  if needed <= 2.0 * span.damping or needed * F64(duration) <= 0.5 * period { return false }

  // A weightless rope resonates at whole numbers of half waves, and a heavy one up to this share
  // away from them.
  mode = max(half_waves.round_half_even(), 1.0)
  doubt = min(heaviness(span) / (8.0 * pi * pi * mode * mode), 0.25 / mode)
  (half_waves / mode - 1.0).abs() - doubt < needed
}

// How far a mode may fall behind a continuous rope's while it rings, in radians.
const max_lag = 0.25

// At any period, a rope swings widest when the crests of its modes line up with the sway's. When
// that happens is too hard to foresee, so every mode that counts has to keep time for as long as it
// rings. The highest of those lags the most, and it's two above the sway.
pub fn falls_out_of_step(span: Span, period: F64, duration: Int, grid: Grid) -> Bool {
  half_waves = span.half_waves(period)
  mode = max(half_waves, 1.0) + 2.0

  // With damping, a lag does the most harm well before the ringing has faded.
  ringing_periods = 1.0 / max(period / F64(duration), 4.0 * tau * span.damping)
  mistuning(span, grid, mode) * tau * ringing_periods * mode / half_waves > max_lag
}

// About how far out the chain's mode with so many half waves is, as a share of its frequency. Some
// of that comes from a wave crossing less than a segment in each step, and some from the rope's
// weight. In a very slack rope, most comes from the lowest segment, whose tension varies the most.
fn mistuning(span: Span, grid: Grid, mode: F64) -> F64 {
  segments = F64(grid.segments)
  crossed = segments / (span.travel_time * F64(grid.steps_per_second))
  turn = pi * mode
  heavy = heaviness(span)
  from_weight = heavy * (1.5 + 0.04 * heavy)
  ((1.0 - crossed * crossed) * turn * turn + from_weight) / (24.0 * segments * segments)
}

// How much the wave speed changes along the rope, squared, over the product of those at its ends.
pub fn heaviness(span: Span) -> F64 {
  gain = gravity / 2.0 * span.travel_time
  gain * gain / (span.bottom_speed * (span.bottom_speed + gain))
}
