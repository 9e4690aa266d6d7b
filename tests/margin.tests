// Checks that the margin on a clearance covers what a grid misses. A chain that's three or four
// times as fine stands in for the continuous rope.

import ../study { Floor, Rope, Study, Sway, Tower }
import ../watch { usable_share }
import ./continuous { Peaks, natural_period, peaks_on_two_grids }
import ./samples { Setup, between, compensation_rope, dialed, small_study }

test "a grid four times as fine finds the same peak swing" {
  study = small_study()
  setup = Setup { study, rope: study.ropes[each(0, 1)], load: 800.0, sway: study.sways[1] }
  Peaks { usual, fine } = peaks_on_two_grids(setup, each(0..7), 40, fineness: 4)[39]
  expect (usual - fine).abs() <= 0.02 * fine  // Underground, both are 0.
}

fn expect_last_peak_covered(dials: [u8; 10], seconds: Int) {
  Peaks { usual, fine } = peaks_on_two_grids(dialed(dials), 1, seconds)[seconds - 1]
  expect usual >= usable_share * fine
}

test "the margin on a clearance covers what the grid misses, for any rope" (dials: [u8; 10]) {
  expect_last_peak_covered(dials, 30)
}

test "it covers undamped ropes that ring, which need more than eight segments" {
  expect_last_peak_covered([0, 0, 238, 12, 33, 0, 0, 1, 111, 84], 30)
  expect_last_peak_covered([9, 142, 252, 55, 0, 229, 0, 100, 51, 166], 88)
}

// The rest of these tests check every second, of ropes that are hard for a grid.

const clearance = 0.3

// One rope of 1 kg/m, so its tension is the square of a wave's speed at its lower end.
fn study_of(bottom: F64, top: F64, speed: F64, damping: F64) -> Study {
  rope = Rope {
    ..compensation_rope(),
    lower: :fixed(bottom),
    upper: :fixed(top),
    mass_per_metre: 1.0,
    tension: speed * speed,
    clearance,
    damping,
  }

  Study {
    tower: Tower { height: top },
    floors: [Floor { height: 0.0 }],
    ropes: [rope],
    loads: [0.0],
    sways: [],
    duration: 1,
    stop_time: 1,
  }
}

// The package chooses its grid for just this sway and duration.
fn peaks_of(take study: Study, sway: Sway, duration: Int) -> List<Peaks> {
  study.sways = [sway]
  study.duration = duration
  peaks_on_two_grids(Setup { study, rope: study.ropes[0], load: 0.0, sway }, 0, duration)
}

fn expect_covered(study: Study, period: F64, duration: Int, amplitude: F64 = 0.1) {
  for at, peaks in peaks_of(study, Sway { amplitude, period }, duration) {
    // A chain lags in its first steps, which is harmless while the rope is far from its shaft.
    expect peaks.usual >= 0.98 * peaks.fine or (at == 0 and peaks.fine < 0.5 * clearance)
  }
}

// Runs for so many periods, with the sway's period a little to one side of a multiple of a mode's.
fn expect_covered_near(study: Study, mode: Int, multiple: F64, off: F64, periods: F64) {
  period = natural_period(study, mode) * multiple * (1.0 + off / periods)
  expect_covered(study, period, (period * periods).to_int() else panic("a few minutes"))
}

test "the margin covers a long sway beside a resonance" {
  set_time_limit(120s)
  expect_covered_near(
    study_of(38.4, 380.0, 108.4, each(0.0, 0.0005)),
    1,
    1.0,
    each(-0.4, 0.4),
    500.0,
  )
}

test "it covers a rope that rings twice in each sway, until their crests meet" {
  set_time_limit(120s)
  expect_covered_near(study_of(125.0, 442.0, 99.8, 0.0), 1, 2.0, each(-0.05, 0.05), 150.0)
}

test "it covers a long rope whose overtones ring for an hour" {
  set_time_limit(120s)
  expect_covered(study_of(185.0, 568.0, 110.0, 0.0), 4.4, 3600)
}

test "it covers a heavy rope, which resonates well away from where a weightless one would" {
  set_time_limit(120s)
  expect_covered_near(study_of(100.0, 160.0, each(1.5, 6.0), 0.0), 1, 1.0, each(-0.4, 0.4), 280.0)
}

test "it covers a rope that rings three times in two sways" {
  set_time_limit(120s)
  expect_covered_near(study_of(46.0, 86.0, 25.2, 0.0), 1, 1.5, each(-0.03, 0.0, 0.03), 800.0)
}

test "it covers a rope that has almost no tension at its lower end" {
  expect_covered(study_of(135.0, 172.0, each(0.2, 0.5), each(0.01, 0.2)), each(8.96, 7.0), 100)

  // No study may have a damping of 1. It shows that damping doesn't cure the lowest segment's
  // error.
  expect_covered(study_of(96.0, 111.0, 0.06, 1.0), 11.76, 20)
}

test "it covers the first second of a slow sway, however violent" {
  amplitude = each(0.6, 0.61, 3.0, 15.0)
  expect_covered(study_of(105.0, 286.0, 52.0, 0.01), each(5.5, 8.0, 11.27), 3, amplitude)
}

table Tuning   | mode: Int | multiple: F64 {
  first        | 1         | 1.0
  second       | 2         | 1.0
  twice        | 1         | 2.0
  five_times   | 1         | 5.0
  three_in_two | 1         | 1.5
}

type Dials = [u8; 5]

// The tautest of these ropes resonate at under 0.5 s, which no study may have. The grid is chosen
// in the same way there.
test "it covers any lightly damped rope near any such period" (tuning: Tuning, dials: Dials) {
  set_time_limit(120s)
  bottom = between(0.0, 200.0, dials[0])
  top = bottom + between(50.0, 400.0, dials[1])
  study = study_of(bottom, top, between(20.0, 160.0, dials[2]), between(0.0, 0.002, dials[3]))
  off = between(-0.6, 0.6, dials[4]) / tuning.multiple
  expect_covered_near(study, tuning.mode, tuning.multiple, off, 200.0 / tuning.multiple)
}

// Where a rope passes through the ground, a chain is only held to 2% of the clearance.
fn expect_covered_at_ground(take study: Study, shape: F64, sway: Sway) {
  study.tower.shape = shape
  for peaks in peaks_of(study, sway, 6) {
    expect peaks.fine - peaks.usual <= 0.02 * max(peaks.fine, clearance)
  }
}

test "it covers the bend in the shaft at the ground" {
  sway = Sway { amplitude: each(0.15, 0.5), period: 6.0 }
  expect_covered_at_ground(study_of(each(-9.0, -20.0), 60.0, 60.0, 0.01), each(0.3, 0.6, 1.0), sway)
}

test "it covers that bend in any tower" (dials: [u8; 6]) {
  set_time_limit(120s)
  study = study_of(
    between(-30.0, 0.0, dials[0]),
    between(40.0, 400.0, dials[1]),
    between(15.0, 80.0, dials[2]),
    0.01,
  )
  sway = Sway { amplitude: between(0.0, 0.6, dials[3]), period: between(3.0, 12.0, dials[4]) }
  expect_covered_at_ground(study, between(0.5, 2.5, dials[5]), sway)
}
