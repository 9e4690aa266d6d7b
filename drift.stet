// Estimates whether a chain keeps time with a continuous rope for as long as the sway lasts.
//
// A chain's natural frequencies are a few parts in 100,000 out. That only matters where the peak
// swing depends sharply on them: with little damping, in a long sway, and close to a resonance or
// to a simple ratio with the sway. Few ropes are, so only those pay for a finer grid. The constants
// here come from comparing many ropes with much finer chains, as tests/margin.tests and
// test/margin.sh do.

import math { pi, tau }
import ./chain { Grid, Span, gravity }

// How much of its peak a chain may miss by being out of tune. It's half of a clearance's margin.
const max_shortfall = 0.01

// A peak changes by about all of itself when the rope's frequencies move as far as the sway is from
// a resonance. Damping and a short duration each widen that resonance.
pub fn is_out_of_tune(span: Span, period: F64, duration: Int, grid: Grid) -> Bool {
  needed = mistuning(span, period, grid) * (1.0 / max_shortfall)
  if needed <= 2.0 * span.damping or needed * F64(duration) <= 0.5 * period { return false }

  // A weightless rope resonates at whole numbers of half waves, and a heavy one up to this share
  // away from them.
  half_waves = span.half_waves(period)
  mode = max(half_waves.round_half_even(), 1.0)
  doubt = min(heaviness(span) / (8.0 * pi * pi * mode * mode), 0.25 / mode)
  if (half_waves / mode - 1.0).abs() - doubt < needed { return true }

  // If the rope rings a whole number of times in a few sways, their crests can keep missing each
  // other. That matters less the larger the numbers are, and only while the ringing lasts. A rope
  // whose frequency is 32 times the sway's hardly rings at all.
  if needed <= 8.0 * span.damping or half_waves <= 1.0 / 32.0 { return false }
  [1.0, 2.0, 3.0, 4.0, 5.0, 6.0, 7.0, 8.0].any(sways => {
    rings = max((sways / half_waves).round_half_even(), 2.0)
    ((half_waves * rings / sways - 1.0).abs() - doubt) * rings * sways < needed
  })
}

// About how far out the chain's mode nearest to the sway is, as a share of its frequency. Some of
// that comes from a wave crossing less than a segment in each step, and some from the rope's
// weight. In a very slack rope, most comes from the lowest segment, whose tension varies the most.
fn mistuning(span: Span, period: F64, grid: Grid) -> F64 {
  segments = F64(grid.segments)
  crossed = segments / (span.travel_time * F64(grid.steps_per_second))
  turn = pi * max(span.half_waves(period), 1.0)
  heavy = heaviness(span)
  from_weight = heavy * (1.5 + 0.04 * heavy)
  ((1.0 - crossed * crossed) * turn * turn + from_weight) / (24.0 * segments * segments)
}

// A long rope's overtones are a large part of its swing, and are further out of tune. If they ring
// for 300 periods, their crests line up at other times than a continuous rope's do.
pub fn overtones_drift(span: Span, period: F64, duration: Int) -> Bool {
  span.damping < 1.0 / 1200.0 and F64(duration) > 300.0 * period and span.half_waves(period) > 1.0
}

// The slack end of a long rope cracks like a whip whenever many overtones line up, so its peak
// depends on their tuning at any period of sway. The chain may only fall a little behind while they
// ring, and less the slacker the rope is.
pub fn whips_out_of_time(span: Span, period: F64, duration: Int, grid: Grid) -> Bool {
  if span.half_waves(period) <= 1.0 { return false }
  ringing_periods = 1.0 / max(period / F64(duration), tau * span.damping)
  mistuning(span, period, grid) * ringing_periods * min(heaviness(span), 10.0) > 0.1
}

// How much the wave speed changes along the rope, squared, over the product of those at its ends.
pub fn heaviness(span: Span) -> F64 {
  gain = gravity / 2.0 * span.travel_time
  gain * gain / (span.bottom_speed * (span.bottom_speed + gain))
}
