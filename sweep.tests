import ./study { Rope, Sway }
import ./tests/plain { PlainRope }
import ./tests/samples { small_study }

test "each trial is what the plain version finds for its own rope, floor, load and sway" {
  expect count_cut_short(small_study()) >= 4
}

test "so it is where sways share a period, and ropes mirror each other" {
  var study = small_study()
  study.ropes[0] = Rope { ..study.ropes[1], upper: :car(-1.0), clearance: each(0.3, 0.2) }
  study.loads = [1600.0, 0.0]
  study.sways = [(0.0, 6.2), (0.04, 6.2), (0.1, 6.0), (0.15, 6.2), (0.16, 6.2)].map(
    ((amplitude, period)) => Sway { amplitude, period }
  )
  expect count_cut_short(study) >= 4
}

// Checks every trial against the plain version, and counts those that lost their clearance.
fn count_cut_short(study: Study) -> Int {
  var cut_short = 0
  for level, floors in sweep(study) {
    expect floors.size == 7
    for floor, trials in floors {
      expect trials.map(trial => (trial.rope, trial.load)) == [(0, 0), (0, 1), (1, 0), (1, 1)]
      for trial in trials {
        expect_plain_trial(study, study.sways[level], floor, trial)
        if trial.safe_seconds < study.duration { cut_short += 1 }
      }
    }
  }

  cut_short
}

fn expect_plain_trial(study: Study, sway: Sway, floor: Size, trial: Trial) {
  rope = study.ropes[trial.rope]
  load = study.loads[trial.load]
  grid = Chain.of(study, rope, floor, load, sway)?.grid else panic("an ordinary rope")
  var plain = PlainRope(study, rope, floor, load, sway, grid)
  for second in 1..=study.duration {
    plain.advance_second()

    // The second in which the rope gets to 98% of its clearance doesn't count.
    share = plain.peak / rope.clearance
    expect if second <= trial.safe_seconds { share < 0.981 } else { share > 0.979 }
  }

  expect (trial.peak * rope.clearance - plain.peak).abs() <= 0.001 * plain.peak
}

test "with no sway, nothing swings" {
  study = Study { ..small_study(), sways: [Sway { amplitude: 0.0, period: 6.0 }] }
  expect sweep(study)[0].flatten().all(trial => trial.safe_seconds == 40 and trial.peak == 0.0)
}

test "a rope that swings beyond any F32 isn't safe for a second" {
  var study = small_study()
  study.ropes[1].clearance = 2.0e-39
  study.sways[1].period = 6.9  // This puts the rope in resonance at floor 3.
  study.duration = 200
  trial = sweep(study)[1][3][2]
  expect trial.safe_seconds == 0 and trial.peak == F64.infinity()
}

test "a study that can't be simulated is refused" {
  var study = small_study()
  study.ropes[1].tension = 1.0e30
  expect sweep(study) fails Invalid { field: "ropes[1]", .. }
  expect sweep(Study { ..small_study(), loads: [] }) fails Invalid { field: "loads", .. }
}

test "the weakest sway that can't be simulated is the one that's blamed" {
  var study = small_study()
  study.ropes[1].clearance = 1.0e-39
  expect sweep(study) fails Invalid {
    reason: "is too extreme to simulate at floor 0 in sways[1]: check the units",
    ..,
  }
}
