// Checks the plain version, on the grids that the package chooses, against continuous ropes whose
// motion is known.

import math { pi, tau }
import ../chain { Chain, Grid }
import ../study { Floor, Rope, Study, Sway, Tower }
import ../watch { usable_share }
import ./plain { PlainRope, WorstArrival }
import ./samples { Case, compensation_rope, dialed, small_study }

const length = 300.0

// The peak swing of a rope that runs from the ground to the top of a leaning tower.
fn peak_swing(tension: F64, damping: F64, period: F64, seconds: Int, arrival: F64 = 0.0) -> F64 {
  rope = Rope { ..compensation_rope(), lower: :fixed(0.0), upper: :fixed(length), tension, damping }
  study = Study {
    ..small_study(),
    tower: Tower { height: length, shape: 1.0 },
    floors: [Floor { height: 0.0 }],
  }

  sway = Sway { amplitude: 1.0, period }
  chain = Chain.of(study, rope, 0, 0.0, sway) else panic("an ordinary rope")
  var plain = PlainRope(study, rope, 0, 0.0, sway, chain.grid, arrival)
  for _ in 0..seconds { plain.advance_second() }
  plain.peak
}

// With this tension the rope's weight hardly counts, and a wave takes 0.1 s from end to end.
const taut = 1.8e7

test "a taut rope in resonance settles at the textbook swing" {
  // Mode n of a string that's shaken at one end settles at 1 / (n pi damping) times the shaking.
  mode = each(1.0, 2.0)
  expected = 1.0 / (mode * pi * 0.01)
  expect (peak_swing(taut, 0.01, 0.2 / mode, 20) / expected - 1.0).abs() < 0.01
}

test "an undamped rope in resonance gains twice the shaking in each period" {
  expect (peak_swing(taut, 0.0, 0.2, 20) / 200.0 - 1.0).abs() < 0.01
}

test "a rope that's far from resonance just bows" {
  // At x of the way up, it's flung out by the sway, and it sags because the tower leans.
  bows = List.filled_by(100, i => F64(i) / 100.0).map(x => {
    flung = (tau / 20.0).powi(2) * (x - x * x * x) / 6.0
    sag = 9.80665 / length * (x - x * x) / 2.0
    (flung + sag) * 0.1.powi(2)
  })

  expected = bows.max() else panic("there are 100")
  expect (peak_swing(taut, 1.0, 20.0, 10) / expected - 1.0).abs() < 0.02

  // If the tower is furthest over, all that force comes at once, and the rope goes twice as far.
  expect (peak_swing(taut, 0.0, 20.0, 1, pi / 2.0) / (2.0 * expected) - 1.0).abs() < 0.02
}

test "a heavy rope resonates where a continuous one does" {
  tension = each(200.0, 2500.0)
  period = natural_period(tension, each(1, 2, 3))
  swing_at = [0.997, 1.0, 1.003].map(scale => peak_swing(tension, 0.003, period * scale, 300))
  expect swing_at[1] > swing_at[0] and swing_at[1] > swing_at[2]
}

test "a grid four times as fine finds the same peak swing" {
  study = small_study()
  rope = study.ropes[each(0, 1)]
  floor = each(0..7)
  sway = study.sways[1]
  grid = Chain.of(study, rope, floor, 800.0, sway)?.grid else panic("an ordinary rope")
  finer = Grid { segments: 4 * grid.segments, steps_per_second: 4 * grid.steps_per_second }

  var usual = WorstArrival(study, rope, floor, 800.0, sway, grid)
  var fine = WorstArrival(study, rope, floor, 800.0, sway, finer)
  for _ in 0..40 {
    usual.advance_second()
    fine.advance_second()
  }

  expect (usual.peak - fine.peak).abs() <= 0.02 * fine.peak  // Underground, both are 0.
}

test "the margin on a clearance covers what the grid misses, for any rope" (dials: [u8; 10]) {
  expect_covered(dials, 30)
}

test "it covers undamped ropes that ring, which eight segments didn't" {
  expect_covered([0, 0, 238, 12, 33, 0, 0, 1, 111, 84], 30)
  expect_covered([9, 142, 252, 55, 0, 229, 0, 100, 51, 166], 88)
}

fn expect_covered(dials: [u8; 10], seconds: Int) {
  Case { study, rope, load, sway } = dialed(dials)
  grid = Chain.of(study, rope, 1, load, sway)?.grid else panic("an ordinary rope")
  finer = Grid { segments: 3 * grid.segments, steps_per_second: 3 * grid.steps_per_second }

  var usual = WorstArrival(study, rope, 1, load, sway, grid)
  var fine = WorstArrival(study, rope, 1, load, sway, finer)
  for _ in 0..seconds {
    usual.advance_second()
    fine.advance_second()
  }

  expect usual.peak >= usable_share * fine.peak
}

// Finds a mode's period by bisection. The faster a rope is shaken, the more nodes it has.
fn natural_period(tension: F64, mode: Int) -> F64 {
  var short = 1.0, long = 60.0
  for _ in 0..24 {
    middle = (short + long) / 2.0
    if count_nodes(tension, middle) >= mode { short = middle } else { long = middle }
  }

  short
}

// Follows the standing wave (T u')' = -m w^2 u up the rope, and counts where it crosses zero.
fn count_nodes(tension: F64, period: F64) -> Int {
  mass = compensation_rope().mass_per_metre
  dz = length / 3000.0
  var offset = 0.0, force = 1.0, nodes = 0
  for i in 0..3000 {
    next = offset + dz * force / (tension + mass * 9.80665 * dz * (F64(i) + 0.5))
    if next * offset < 0.0 { nodes += 1 }
    offset = next
    force -= dz * mass * (tau / period).powi(2) * offset
  }

  nodes
}
