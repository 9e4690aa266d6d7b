// Checks the plain version, on the grids that the package chooses, against continuous ropes whose
// motion is known.

import math { pi, tau }
import ../chain { Chain }
import ../study { Floor, Rope, Study, Sway, Tower }
import ./continuous { natural_period }
import ./plain { PlainRope }
import ./samples { compensation_rope, small_study }

const length = 300.0

// One rope, that runs from the ground to the top of a leaning tower.
fn study_of(tension: F64, damping: F64) -> Study {
  rope = Rope { ..compensation_rope(), lower: :fixed(0.0), upper: :fixed(length), tension, damping }
  Study {
    ..small_study(),
    tower: Tower { height: length, shape: 1.0 },
    floors: [Floor { height: 0.0 }],
    ropes: [rope],
  }
}

fn peak_swing(study: Study, period: F64, seconds: Int, arrival: F64 = 0.0) -> F64 {
  sway = Sway { amplitude: 1.0, period }
  chain = Chain.of(study, study.ropes[0], 0, 0.0, sway) else panic("an ordinary rope")
  var plain = PlainRope(study, study.ropes[0], 0, 0.0, sway, chain.grid, arrival)
  for _ in 0..seconds { plain.advance_second() }
  plain.peak
}

// With this tension the rope's weight hardly counts, as the textbook's answers assume. A wave then
// takes 0.1 s from end to end, so it resonates at 0.2 s and under. No study may have such a period,
// but the motion only depends on how the period compares with that time.
const taut = 1.8e7

test "a taut rope in resonance settles at the textbook swing" {
  // Mode n of a string that's shaken at one end settles at 1 / (n pi damping) times the shaking.
  mode = each(1.0, 2.0)
  expected = 1.0 / (mode * pi * 0.01)
  expect (peak_swing(study_of(taut, 0.01), 0.2 / mode, 20) / expected - 1.0).abs() < 0.01
}

test "an undamped rope in resonance gains twice the shaking in each period" {
  expect (peak_swing(study_of(taut, 0.0), 0.2, 20) / 200.0 - 1.0).abs() < 0.01
}

test "a rope that's far from resonance just bows" {
  // At x of the way up, it's flung out by the sway, and it sags because the tower leans.
  bows = List.filled_by(100, i => F64(i) / 100.0).map(x => {
    flung = (tau / 20.0).powi(2) * (x - x * x * x) / 6.0
    sag = 9.80665 / length * (x - x * x) / 2.0
    (flung + sag) * 0.1.powi(2)
  })

  // No study may have a damping of 1. It's here to stop the ringing at once, and leave the bow.
  expected = bows.max() else panic("there are 100")
  expect (peak_swing(study_of(taut, 1.0), 20.0, 10) / expected - 1.0).abs() < 0.02

  // If the tower is furthest over, all that force comes at once, and the rope goes twice as far.
  expect (peak_swing(study_of(taut, 0.0), 20.0, 1, pi / 2.0) / (2.0 * expected) - 1.0).abs() < 0.02
}

test "a heavy rope resonates where a continuous one does" {
  study = study_of(each(200.0, 2500.0), 0.003)
  period = natural_period(study, each(1, 2, 3))
  swing_at = [0.997, 1.0, 1.003].map(scale => peak_swing(study, period * scale, 300))
  expect swing_at[1] > swing_at[0] and swing_at[1] > swing_at[2]
}
