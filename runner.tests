// Checks when chains stop, against the same chain run alone for the whole duration. The two do the
// same arithmetic, so this is much more exact than a comparison with the plain version can be.

import ./beads { Shaking, beads_of }
import ./study { Floor, Rope, Study, Sway }
import ./sweep { sweep }
import ./tests/samples { Setup, compensation_rope, dialed, small_study }

// The peak after each step.
fn peaks_alone(chain: Chain, duration: Int) -> List<F32> {
  steps = duration * chain.grid.steps_per_second
  var batch = Batch(), peaks = List<F32>()
  batch.start(0, Lineup.of(beads_of([chain]), Shaking.of([chain])), 0, chain.grid.segments)
  while peaks.size < steps {
    batch.advance()
    for row in batch.peaks { peaks.push(row[0]) }
  }

  peaks.truncate(steps)
  peaks
}

// The study has one rope and load, and its sways have one period.
fn expect_nothing_missed(study: Study, floor: Size) {
  chain = Chain.of(study, study.ropes[0], floor, study.loads[0], study.sways[0])
    else panic("an ordinary rope")
  rate = chain.grid.steps_per_second
  peaks = peaks_alone(chain, study.duration)
  for sway, floors in sweep(study) {
    trial = floors[floor][0]
    reach = chain.span.reach(study.sways[sway].amplitude)
    shares = peaks.map(peak => F64(F32(F64(peak) * reach)))
    expect trial.safe_seconds == shares.count(share => share < 0.98) / rate

    whole = shares[shares.size - 1]
    expect trial.peak <= whole <= trial.peak * 1.00006
    expect (trial.peak > study.slow_share) == (whole > study.slow_share)
  }
}

// This rope resonates at a period of about 7.02 s.
fn study_of(period: F64, damping: F64, duration: Int) -> Study {
  Study {
    ..small_study(),
    floors: [Floor { height: 0.0 }],
    ropes: [Rope { ..compensation_rope(), upper: :fixed(149.0), damping }],
    loads: [0.0],
    sways: List.filled_by(12, at => Sway { amplitude: 0.002 * 1.7.powi(at), period }),
    duration,
    stop_time: 1,
  }
}

test "each wait is the steps before the clearance is lost, rounded down to seconds" (
  dials: [u8; 10],
  seconds: u8,
) {
  set_time_limit(120s)
  Setup { study, rope, load, sway } = dialed(dials)
  sways = List.filled_by(12, at => Sway { ..sway, amplitude: 0.002 * 1.7.powi(at) })
  duration = Int(seconds) / 2 + 1
  expect_nothing_missed(
    Study { ..study, ropes: [rope], loads: [load], sways, duration, stop_time: 1 },
    1,
  )
}

test "a lightly damped rope doesn't stop short in resonance" {
  expect_nothing_missed(study_of(each(7.0, 7.02, 7.04), each(0.002, 0.02), 3600), 0)
}

test "a chain whose ringing soon dies misses nothing, in resonance or to either side" {
  expect_nothing_missed(study_of(each(6.0, 7.0, 7.02, 8.0), each(0.1, 0.15, 0.2), 900), 0)
}
