// A car may arrive at any moment of the sway. cases/main.stet has the demo's cases.

import math { pi }
import ../cases/studies { readme_study }
import ../chain { Chain }
import ../ropesway { Study, Table }
import ./plain { PlainRope }
import ./samples { Setup, dialed }

test "a wait is for the worst moment of arrival" {
  var study = readme_study()
  study.sways[1].stop_time = 20
  level = Table.of(study).levels[1]
  expect level.rules[72].safe_wait == 19 and level.rules[72].avoid
  expect level.rules[67].may_park
}

test "a trial has the worst of many arrivals, for any rope" (dials: [u8; 10]) {
  set_time_limit(120s)
  Setup { study, rope, load, sway } = dialed(dials)
  alone = Study { ..study, ropes: [rope], loads: [load], sways: [sway], duration: 10 }
  trial = Table.of(alone).trials[0][1][0]
  grid = Chain.of(alone, rope, 1, load, sway)?.grid else panic("an ordinary rope")

  // The other half of the sway mirrors this one.
  var widest = 0.0
  for twelfth in 0..12 {
    var plain = PlainRope(alone, rope, 1, load, sway, grid, pi * F64(twelfth) / 12.0)
    for second in 1..=alone.duration {
      plain.advance_second()
      expect second > trial.safe_seconds or plain.peak < 0.981 * rope.clearance
    }

    widest = max(widest, plain.peak / rope.clearance)
  }

  // One of those is within 7.5 degrees of the worst, which costs under 1%.
  expect 0.99 * trial.peak <= widest <= 1.001 * trial.peak
}
