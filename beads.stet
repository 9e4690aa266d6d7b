// Works out the masses of sixteen chains and the forces on them, with one chain in each SIMD lane.

import math { pi }
import ./chain { Chain, gravity }

pub const lanes = 16

pub type Row = [F32; lanes]
pub type WideRow = [F64; lanes]

pub const zeros: Row = [0.0; lanes]
pub const wide_zeros: WideRow = [0.0; lanes]

// Unlike `max`, this is one instruction.
pub inline fn larger(a: F32, b: F32) -> F32 {
  if a > b { a } else { b }
}

// One point of every chain. The unit of time is a step. At a rope's ends, and past the upper one,
// the pulls are zero. The point then stays at zero, so the integration needs no mask.
pub data Bead {
  // What one step adds to the point's velocity, for each unit that a neighbor is to one side of it.
  below: Row = zeros,
  above: Row = zeros,

  // How far the shaft moves here, and what a step adds as the shaft bends away from the rope's
  // line.
  lean: Row = zeros,
  bend: Row = zeros,

  // The point's mass, and 1 / the stiffness of the segment above it. No stiffness is over 1.
  mass: Row = zeros,
  compliance: Row = zeros,
}

// A bead for each point but the longest chain's upper end, from the bottom.
pub type Beads {
  pub readonly points: List<Bead>,

  // The chains that they were worked out from, by lane.
  pub readonly chains: ProofOnly<List<Chain>>,
}

// Beads don't depend on the period, so they suit any chains that differ only in that.
pub spec fn Beads.suit(self, chains: [Chain]) -> Bool {
  chains.size == @chains.size and every lane, chain in chains {
    identical(chain.span, @chains[lane].span) and chain.grid == @chains[lane].grid
  }
}

// How the sway shakes each chain.
pub data Shaking {
  chains: ProofOnly<List<Chain>> = proof_only([]),

  // The sine of the angle that the sway advances by in one step.
  sine: WideRow = wide_zeros,

  // The shaft's acceleration for each unit that it has moved, which is 2 - 2 cos of that angle.
  flinging: WideRow = wide_zeros,

  // A step multiplies velocities by (1 - drag) / (1 + drag), and divides forces by 1 + drag.
  drag: WideRow = wide_zeros,
}

// Spare lanes repeat the last chain.
pub simd fn beads_of(chains: [Chain]) -> Beads {
  require 1 <= chains.size <= lanes

  claim identical(result.chains, chains)

  // Heights are shares of the upper end's, and speeds of a wave's speed there. Both are given at
  // the lower end, with what they gain in each segment.
  var height = wide_zeros, rise = wide_zeros, rise_gain = wide_zeros, shape = wide_zeros
  var speed = wide_zeros, speed_gain = wide_zeros, segments = zeros, tautness = zeros, longest = 0
  for k in 0..lanes {
    Chain { span, grid, .. } = chains[min(k, chains.size - 1)]
    crossing_time = span.travel_time / F64(grid.segments)
    gain = gravity / 2.0 * crossing_time
    top_speed = span.bottom_speed + gravity / 2.0 * span.travel_time

    // A rope that's all underground has no height that counts.
    per_metre = if span.top > 0.0 { 1.0 / span.top } else { 0.0 }
    height[k] = span.bottom * per_metre
    rise[k] = crossing_time * span.bottom_speed * per_metre
    rise_gain[k] = crossing_time * gain / 2.0 * per_metre
    shape[k] = span.shape
    speed[k] = span.bottom_speed / top_speed
    speed_gain[k] = gain / top_speed
    segments[k] = F32(grid.segments)
    tautness[k] = F32(2.0 / (crossing_time * F64(grid.steps_per_second)).powi(2))
    longest = max(longest, grid.segments)
  }

  var beads = List<Bead>(), here = wide_zeros, tug_below = wide_zeros, stiffness_below = zeros
  beads.reserve(longest)
  for k in 0..lanes { here[k] = lean(height[k], shape[k]) }
  for point in 0..longest {
    next = F64(point + 1)
    var bead = Bead {}
    for k in 0..lanes {
      // With even crossing times, a segment's stiffness and mass both go by its wave speed.
      stiffness = speed_gain[k].mul_add(next - 0.5, speed[k])
      there = lean(rise_gain[k].mul_add(next, rise[k]).mul_add(next, height[k]), shape[k])
      tug = stiffness * (there - here[k])

      moves = (F32(point) > 0.0) & (F32(point) < segments[k])
      per_mass = if moves { tautness[k] / (stiffness_below[k] + F32(stiffness)) } else { 0.0 }
      bead.below[k] = stiffness_below[k] * per_mass
      bead.above[k] = F32(stiffness) * per_mass
      bead.mass[k] = if moves { 1.0 / per_mass } else { 0.0 }
      bead.compliance[k] = if F32(point) < segments[k] { 1.0 / F32(stiffness) } else { 0.0 }
      bead.lean[k] = if moves { F32(here[k]) } else { 0.0 }

      // The two tugs nearly cancel, which is why they're F64s.
      bead.bend[k] = F32(tug - tug_below[k]) * per_mass
      here[k] = there
      tug_below[k] = tug
      stiffness_below[k] = F32(stiffness)
    }

    beads.push(bead)
  }

  Beads { points: beads, chains: proof_only(chains) }
}

// How far the shaft moves at a share of the upper end's height, as a share of how far that end
// does. A short chain's lane goes on past its upper end, where the power mustn't overflow.
inline fn lean(height: F64, shape: F64) -> F64 {
  inside = if (height > 0.0) & (height < 1.0) { height } else { 1.0 }
  power = (shape * inside.ln()).exp()
  if height > 0.0 { power } else { 0.0 }
}

pub simd fn Shaking.of(chains: [Chain]) -> Shaking {
  require 1 <= chains.size <= lanes

  claim identical(result.chains, chains)

  var steps_per_period = wide_zeros, damping = wide_zeros
  var shaking = Shaking { chains: proof_only(chains) }
  for k in 0..lanes {
    chain = chains[min(k, chains.size - 1)]
    steps_per_period[k] = chain.period * F64(chain.grid.steps_per_second)
    damping[k] = chain.span.damping
  }

  for k in 0..lanes {
    half_turn = pi / steps_per_period[k]
    chord = 2.0 * half_turn.sin()
    shaking.flinging[k] = chord * chord
    shaking.sine[k] = chord * (1.0 - 0.25 * chord * chord).sqrt()
    shaking.drag[k] = 2.0 * half_turn * damping[k]
  }

  shaking
}
