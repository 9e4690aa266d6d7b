// Checks that the margin on a clearance covers what a grid misses, at every second of a long sway.
// A chain three times as fine stands in for the continuous rope.

import math { tau }
import ../chain { Chain, Grid }
import ../study { Floor, Rope, Study, Sway, Tower }
import ./plain { WorstArrival }
import ./samples { between, compensation_rope }

const clearance = 0.3

// One rope of 1 kg/m, so its tension is the square of a wave's speed at its lower end.
fn study_of(bottom: F64, top: F64, speed: F64, damping: F64) -> Study {
  rope = Rope {
    ..compensation_rope(),
    lower: :fixed(bottom),
    upper: :fixed(top),
    mass_per_metre: 1.0,
    tension: speed * speed,
    clearance,
    damping,
  }

  Study {
    tower: Tower { height: top },
    floors: [Floor { height: 0.0 }],
    ropes: [rope],
    loads: [0.0],
    sways: [],
    duration: 1,
    stop_time: 1,
  }
}

// The peak after each second, on the package's grid and on the finer one.
fn peaks_of(take study: Study, sway: Sway, duration: Int) -> List<(F64, F64)> {
  study.sways = [sway]
  study.duration = duration
  rope = study.ropes[0]
  grid = Chain.of(study, rope, 0, 0.0, sway)?.grid else panic("an ordinary rope")
  finer = Grid { segments: 3 * grid.segments, steps_per_second: 3 * grid.steps_per_second }

  var usual = WorstArrival(study, rope, 0, 0.0, sway, grid), peaks = List<(F64, F64)>()
  var fine = WorstArrival(study, rope, 0, 0.0, sway, finer)
  for _ in 0..duration {
    usual.advance_second()
    fine.advance_second()
    peaks.push((usual.peak, fine.peak))
  }

  peaks
}

fn expect_covered(study: Study, period: F64, duration: Int, amplitude: F64 = 0.1) {
  for at, (usual, fine) in peaks_of(study, Sway { amplitude, period }, duration) {
    // A chain lags in its first steps, which is harmless while the rope is far from its shaft.
    expect usual >= 0.98 * fine or (at == 0 and fine < 0.5 * clearance)
  }
}

// Finds the period of a continuous rope's mode by bisection. The faster it's shaken, the more nodes
// it has.
fn natural_period(study: Study, mode: Int) -> F64 {
  rope = study.ropes[0]
  length = study.height_of(rope.upper, 0) - study.height_of(rope.lower, 0)
  var short = 0.1, long = 60.0
  for _ in 0..28 {
    middle = (short + long) / 2.0
    if has_nodes(rope.tension, length, middle, mode) { short = middle } else { long = middle }
  }

  short
}

// Follows the standing wave (T u')' = -m w^2 u up the rope, and counts where it crosses zero.
fn has_nodes(tension: F64, length: F64, period: F64, count: Int) -> Bool {
  dz = length / 2000.0
  var offset = 0.0, force = 1.0, nodes = 0
  for i in 0..2000 {
    next = offset + dz * force / (tension + 9.80665 * dz * (F64(i) + 0.5))
    if next * offset < 0.0 { nodes += 1 }
    offset = next
    force -= dz * (tau / period).powi(2) * offset
  }

  nodes >= count
}

// Runs for so many periods, with the sway's period a little to one side of a multiple of a mode's.
fn expect_covered_near(study: Study, mode: Int, multiple: F64, off: F64, periods: F64) {
  period = natural_period(study, mode) * multiple * (1.0 + off / periods)
  expect_covered(study, period, (period * periods).to_int() else panic("a few minutes"))
}

test "the margin covers a long sway beside a resonance" {
  set_time_limit(120s)
  expect_covered_near(
    study_of(38.4, 380.0, 108.4, each(0.0, 0.0005)),
    1,
    1.0,
    each(-0.4, 0.4),
    500.0,
  )
}

test "it covers a rope that rings twice in each sway, until their crests meet" {
  set_time_limit(120s)
  expect_covered_near(study_of(125.0, 442.0, 99.8, 0.0), 1, 2.0, each(-0.05, 0.05), 150.0)
}

test "it covers a long rope whose overtones ring for an hour" {
  set_time_limit(120s)
  expect_covered(study_of(185.0, 568.0, 110.0, 0.0), 4.4, 3600)
}

test "it covers a heavy rope, which resonates well away from where a weightless one would" {
  set_time_limit(120s)
  expect_covered_near(study_of(100.0, 160.0, each(1.5, 6.0), 0.0), 1, 1.0, each(-0.4, 0.4), 280.0)
}

test "it covers a rope that rings three times in two sways" {
  set_time_limit(120s)
  expect_covered_near(study_of(46.0, 86.0, 25.2, 0.0), 1, 1.5, each(-0.03, 0.0, 0.03), 800.0)
}

test "it covers a rope that has almost no tension at its lower end" {
  expect_covered(study_of(135.0, 172.0, each(0.2, 0.5), each(0.01, 0.2)), each(8.96, 7.0), 100)
  expect_covered(study_of(96.0, 111.0, 0.06, 1.0), 11.76, 20)
}

test "it covers the first second of a slow sway, however violent" {
  amplitude = each(0.6, 0.61, 3.0, 15.0)
  expect_covered(study_of(105.0, 286.0, 52.0, 0.01), each(5.5, 8.0, 11.27), 3, amplitude)
}

table Tuning   | mode: Int | multiple: F64 {
  first        | 1         | 1.0
  second       | 2         | 1.0
  twice        | 1         | 2.0
  five_times   | 1         | 5.0
  three_in_two | 1         | 1.5
}

type Dials = [u8; 5]

test "it covers any lightly damped rope near any such period" (tuning: Tuning, dials: Dials) {
  set_time_limit(120s)
  bottom = between(0.0, 200.0, dials[0])
  top = bottom + between(50.0, 400.0, dials[1])
  study = study_of(bottom, top, between(20.0, 160.0, dials[2]), between(0.0, 0.002, dials[3]))
  off = between(-0.6, 0.6, dials[4]) / tuning.multiple
  expect_covered_near(study, tuning.mode, tuning.multiple, off, 200.0 / tuning.multiple)
}

// Where a rope passes through the ground, a chain is only held to 2% of the clearance.
fn expect_covered_at_ground(take study: Study, shape: F64, sway: Sway) {
  study.tower.shape = shape
  for (usual, fine) in peaks_of(study, sway, 6) {
    expect fine - usual <= 0.02 * max(fine, clearance)
  }
}

test "it covers the bend in the shaft at the ground" {
  sway = Sway { amplitude: each(0.15, 0.5), period: 6.0 }
  expect_covered_at_ground(study_of(each(-9.0, -20.0), 60.0, 60.0, 0.01), each(0.3, 0.6, 1.0), sway)
}

test "it covers that bend in any tower" (dials: [u8; 6]) {
  set_time_limit(120s)
  study = study_of(
    between(-30.0, 0.0, dials[0]),
    between(40.0, 400.0, dials[1]),
    between(15.0, 80.0, dials[2]),
    0.01,
  )
  sway = Sway { amplitude: between(0.0, 0.6, dials[3]), period: between(3.0, 12.0, dials[4]) }
  expect_covered_at_ground(study, between(0.5, 2.5, dials[5]), sway)
}
