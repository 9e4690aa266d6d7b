// Bounds how far sixteen chains can ever swing, so that each can stop once it has reached its peak.
//
// A chain is linear, so its motion is a steady swing at the sway's period, plus a ringing that
// comes from starting at rest. The ringing is a sum of the chain's modes, which all fade at one
// rate.
//
// With K for the chain's stiffness and f for the sway's force, the steady swing is u = G f, where
// G = 1 / (K - z) and z = flinging - 2i drag sine. Whenever the car arrives, a mode with eigenvalue
// λ rings by at most q times its share of u. There q² = 1 + lift / sin² α, where α is the angle
// that the mode advances by in a step, and `lift` is next to nothing unless some mode is slower
// than the sway. Cauchy-Schwarz bounds a point's ringing in two ways, and neither needs the modes
// to be found:
// - by the length of its row of G, times the root of the sum over the modes of (f q)²
// - by the root of how far a unit force bends it, times that of the sum of λ (u q)²
//
// The second is usually the tighter, unless an overtone is near resonance.

import ./beads { Bead, Beads, Row, Shaking, lanes, larger, zeros }
import ./chain { Chain }

// After the ringing has faded to a share of its first size, no point swings by more than `steady`
// plus that share of `extra`. Where there's no bound, `steady` is infinite.
pub data Envelope {
  chains: ProofOnly<List<Chain>> = proof_only([]),
  steady: Row = zeros,
  extra: Row = zeros,

  // The most that any point rings by, at first.
  ringing: Row = zeros,
}

// Sums of squares start from this, so that one which underflows still isn't too small.
const tiny: F32 = 1.0e-30

// The slowest mode's λ × a chain's mass × its compliance. It's least, at 8.53, for eight weightless
// segments.
const least_slowest_mode: F32 = 8.4

// The standing wave that's zero at one end of a chain, followed up or down it to some point. G's
// entry for two points is the wave from below at the lower, times the wave from above at the upper,
// over what either wave comes to at the far end.
type Wave {
  real: Row = zeros,
  imaginary: Row = zeros,

  // Sums over the points so far, of the wave times the force, and of its square times the mass.
  forced_real: Row = zeros,
  forced_imaginary: Row = zeros,
  squares: Row = zeros,
}

// A complex number in each lane.
type Complex { real: Row = zeros, imaginary: Row = zeros }

pub simd fn Envelope.of(all_beads: Beads, shaking: Shaking) -> Envelope {
  require all_beads.points.size >= 2
  proved require all_beads.suit(shaking.chains)

  claim identical(result.chains, shaking.chains)

  beads = all_beads.points[..]
  var z = Complex {}
  for k in 0..lanes {
    z.real[k] = F32(shaking.flinging[k])
    z.imaginary[k] = F32(-2.0 * shaking.drag[k] * shaking.sine[k])
  }

  var from_below = List<Wave>(), wave = Wave {}, tension = Complex { real: [1.0; lanes] }
  from_below.reserve(beads.size)
  for bead in beads {
    pass_point(edit wave, edit tension, bead, z)
    from_below.push(copy wave)
    cross_segment(edit wave, tension, bead)
  }

  far_end = copy wave
  modes = Modes.of(beads, shaking)
  var above = Complex {}, strain = [tiny; lanes], inertia = [tiny; lanes]
  var steady = zeros, crest = zeros, ringing = zeros
  wave = Wave {}
  tension = Complex { real: [1.0; lanes] }
  for at in reverse 1..beads.size {
    cross_segment(edit wave, tension, beads[at])
    low = copy from_below[at]
    for k in 0..lanes {
      real = (wave.real[k] * low.forced_real[k] - wave.imaginary[k] * low.forced_imaginary[k])
        + (low.real[k] * wave.forced_real[k] - low.imaginary[k] * wave.forced_imaginary[k])
      imaginary = (wave.real[k] * low.forced_imaginary[k] + wave.imaginary[k] * low.forced_real[k])
        + (low.real[k] * wave.forced_imaginary[k] + low.imaginary[k] * wave.forced_real[k])
      row = square(wave.real[k], wave.imaginary[k]) * low.squares[k]
        + square(low.real[k], low.imaginary[k]) * wave.squares[k]

      swings = (square(real, imaginary) + tiny).sqrt()
      rings = row.sqrt() * modes.forcing[k]
      steady[k] = larger(swings, steady[k])
      ringing[k] = larger(rings, ringing[k])
      crest[k] = larger(swings + rings, crest[k])

      gap = square(above.real[k] - real, above.imaginary[k] - imaginary)
      strain[k] += if beads[at].compliance[k] > 0.0 { gap / beads[at].compliance[k] } else { 0.0 }
      inertia[k] += beads[at].mass[k] * square(real, imaginary)
      (above.real[k], above.imaginary[k]) = (real, imaginary)
    }

    pass_point(edit wave, edit tension, beads[at], z)
  }

  for k in 0..lanes {
    strain[k] += square(above.real[k], above.imaginary[k]) / beads[0].compliance[k]
    rings = (modes.per_strain[k] * strain[k] + modes.per_inertia[k] * inertia[k]).sqrt()
    ringing[k] = if rings < ringing[k] { rings } else { ringing[k] }
    crest[k] = if steady[k] + rings < crest[k] { steady[k] + rings } else { crest[k] }
  }

  // The widest point's bound is convex in the share that's left, so it's under a straight line.
  var envelope = Envelope { chains: shaking.chains }
  for k in 0..lanes {
    scale = 1.0 / square(far_end.real[k], far_end.imaginary[k]).sqrt()
    is_bounded = (modes.forcing[k] > 0.0) & (crest[k] * scale < F32.infinity())
    envelope.steady[k] = if is_bounded { steady[k] * scale } else { F32.infinity() }
    envelope.extra[k] = if is_bounded { (crest[k] - steady[k]) * scale } else { 0.0 }
    envelope.ringing[k] = if is_bounded { ringing[k] * scale } else { F32.infinity() }
  }

  envelope
}

// `tension` is the wave's sideways force along the rope, of which the point's mass takes some up.
inline fn pass_point(edit wave: Wave, edit tension: Complex, bead: Bead, z: Complex) {
  for k in 0..lanes {
    real = bead.mass[k] * wave.real[k]
    imaginary = bead.mass[k] * wave.imaginary[k]
    push = z.real[k].mul_add(bead.lean[k], bead.bend[k])
    wave.forced_real[k] = push.mul_add(real, wave.forced_real[k])
    wave.forced_imaginary[k] = push.mul_add(imaginary, wave.forced_imaginary[k])
    wave.squares[k] += real.mul_add(wave.real[k], imaginary * wave.imaginary[k])
    tension.real[k] -= z.real[k].mul_add(real, -z.imaginary[k] * imaginary)
    tension.imaginary[k] -= z.real[k].mul_add(imaginary, z.imaginary[k] * real)
  }
}

inline fn cross_segment(edit wave: Wave, tension: Complex, lower: Bead) {
  for k in 0..lanes {
    wave.real[k] = lower.compliance[k].mul_add(tension.real[k], wave.real[k])
    wave.imaginary[k] = lower.compliance[k].mul_add(tension.imaginary[k], wave.imaginary[k])
  }
}

// What the two bounds need to know about the sums over a chain's modes.
type Modes {
  // At least the root of the sum of (f q)². It's zero if the damping may be so heavy that the
  // slowest mode creeps back without ringing, since that fades more slowly.
  forcing: Row = zeros,

  // The second bound's square is at most so much for each unit of the sums of λ u² and of u². Those
  // are the steady swing's strain and inertia.
  per_strain: Row = zeros,
  per_inertia: Row = zeros,
}

// 1 / sin² α is at most 1 / (λ - low) + 1 / (high - λ), where low and high are 2 ∓ 2 √(1 - drag²).
// The first term sums to about the energy of the rope's sag under a steady force f. The second is
// under a straight line in λ, so it sums to the squares of the pushes and of their differences.
inline fn Modes.of(beads: [Bead], shaking: Shaking) -> Modes {
  require beads.size >= 2

  var flinging = zeros, mass = zeros, compliance = zeros, shear = zeros, sag = zeros
  var sag_squares = [tiny; lanes], push_squares = zeros, gap_squares = zeros, last_push = zeros
  for k in 0..lanes { flinging[k] = F32(shaking.flinging[k]) }
  for bead in beads {
    for k in 0..lanes {
      push = flinging[k].mul_add(bead.lean[k], bead.bend[k])
      force = bead.mass[k] * push
      gap = push - last_push[k]
      mass[k] += bead.mass[k]
      compliance[k] += bead.compliance[k]
      shear[k] += force
      sag[k] += bead.compliance[k] * shear[k]
      sag_squares[k] = (bead.compliance[k] * shear[k]).mul_add(shear[k], sag_squares[k])
      push_squares[k] = force.mul_add(push, push_squares[k])
      gap_squares[k] = gap.mul_add(gap, gap_squares[k])
      last_push[k] = push
    }
  }

  // A step is at most 1/64 of a period, so drag is under 0.1, which gives the 1.01 and the 3.99.
  var modes = Modes {}
  for k in 0..lanes {
    low = F32(1.01 * shaking.drag[k] * shaking.drag[k])
    high: F32 = 3.99
    highest_mode = 2.0 * (beads[1].below[k] + beads[1].above[k])

    slowest_mode = least_slowest_mode / (mass[k] * compliance[k])
    undamped_share = 1.0 - low / slowest_mode

    // No mode has a smaller sin² α than the slowest.
    (sine, drag) = (F32(shaking.sine[k]), F32(shaking.drag[k]))
    least_turn = larger(0.25 * (slowest_mode - low) * (high - slowest_mode), 0.0)
    lift = larger(sine * sine - least_turn, 0.0) + drag * (sine + drag)

    // No stiffness is over 1, so the compliance is at least the number of terms that were rounded.
    rounding = 1.0 + 2.0 * F32.epsilon() * compliance[k]
    sag_energy = sag_squares[k] * rounding - sag[k] * sag[k] / compliance[k]
    gaps = last_push[k].mul_add(last_push[k], gap_squares[k])
    sum = sag_energy / undamped_share + (push_squares[k] + gaps / (high - highest_mode)) / high
    forcing = lift.mul_add(sum, push_squares[k]).sqrt()
    modes.forcing[k] = if undamped_share > 0.1 { forcing } else { 0.0 }

    // A unit force bends no point by over a quarter of the compliance. The 1.01 is for rounding.
    bending = 1.01 * 0.25 * compliance[k]
    modes.per_inertia[k] = bending * lift / undamped_share * (4.0 / high)
    modes.per_strain[k] = bending + modes.per_inertia[k] / (high - highest_mode)
  }

  modes
}

inline fn square(real: F32, imaginary: F32) -> F32 { real.mul_add(real, imaginary * imaginary) }
