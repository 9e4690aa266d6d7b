import ./study { Rope, Sway }
import ./tests/plain { WorstArrival }
import ./tests/samples { Setup, dialed, hoist_rope, small_study }

test "each trial is what the plain version finds for its own rope, floor, load and sway" {
  expect count_cut_short(small_study()) >= 4
}

test "so it is where sways share a period, and ropes mirror each other" {
  var study = small_study()
  study.ropes[0] = Rope { ..study.ropes[1], upper: :car(-1.0), clearance: each(0.3, 0.2) }
  study.loads = [1600.0, 0.0]
  study.sways = [(0.0, 6.2), (0.04, 6.2), (0.1, 6.0), (0.15, 6.2), (0.16, 6.2)].map(
    ((amplitude, period)) => Sway { amplitude, period }
  )
  expect count_cut_short(study) >= 4
}

test "so it is where some periods share a rope's grid, and others don't" {
  // The least rate of steps changes at 6.4 s, among other places.
  periods = [6.5, 6.2, 6.3, 4.0, 6.6, 4.1, 6.7, 4.2, 13.0]
  sways =
    List.filled_by(periods.size, at => Sway { amplitude: 0.02 * F64(at + 1), period: periods[at] })
  study = Study { ..small_study(), sways }
  expect count_cut_short(study) >= 4
}

// Ways in which a rope can differ from its twin.
type Difference =
  | name
  | lower
  | upper
  | mass
  | tension
  | load_share
  | trailing_mass
  | clearance
  | damping

fn changed(rope: Rope, difference: Difference) -> Rope {
  match difference {
    :name => Rope { ..rope, name: "twin" }
    :lower => Rope { ..rope, lower: :car(30.0) }
    :upper => Rope { ..rope, upper: :fixed(280.0) }
    :mass => Rope { ..rope, mass_per_metre: 1.8 }
    :tension => Rope { ..rope, tension: 5000.0 }
    :load_share => Rope { ..rope, load_share: 0.25 }
    :trailing_mass => Rope { ..rope, trailing_mass_per_metre: 0.0 }
    :clearance => Rope { ..rope, clearance: 0.4 }
    :damping => Rope { ..rope, damping: 0.05 }
  }
}

fn twin_study(differences: [List<Difference>]) -> Study {
  var study = small_study()
  study.floors.truncate(2)
  study.ropes = differences.map(its_differences => {
    var rope = Rope { ..hoist_rope(), load_share: 0.0 }
    for difference in its_differences { rope = changed(rope, difference) }
    rope
  })

  study
}

test "a rope doesn't get the trials of one that differs from it in just one way" {
  study = twin_study([[], [each(Difference.all)], []])
  expect_plain_trials(study, each(0, 1))
}

type Twins = List<List<Difference>> where 1 <= it.size <= 4
type Choices = List<u8> where 1 <= it.size <= 4

test "nor of another load or sway, in any mix of them" (
  twins: Twins,
  loads: Choices,
  periods: Choices,
) {
  var study = twin_study(twins)
  study.loads = loads.map(load => 800.0 * F64(load % 3))
  study.sways = List.filled_by(periods.size, at => {
    Sway { amplitude: 0.05 * F64(at + 1), period: [6.2, 6.3, 6.5, 4.0][periods[at] % 4] }
  })

  expect_plain_trials(study, each(0, 1))
}

// Checks every trial against the plain version, and counts those that lost their clearance.
fn count_cut_short(study: Study) -> Int {
  var cut_short = 0
  for sway, floors in sweep(study) {
    expect floors.size == 7
    for floor, trials in floors {
      expect trials.map(trial => (trial.rope, trial.load)) == [(0, 0), (0, 1), (1, 0), (1, 1)]
      for trial in trials {
        expect_plain_trial(study, study.sways[sway], floor, trial)
        if trial.safe_seconds < study.duration { cut_short += 1 }
      }
    }
  }

  cut_short
}

fn expect_plain_trial(study: Study, sway: Sway, floor: Size, trial: Trial) {
  rope = study.ropes[trial.rope]
  load = study.loads[trial.load]
  grid = Chain.of(study, rope, floor, load, sway)?.grid else panic("an ordinary rope")
  var plain = WorstArrival(study, rope, floor, load, sway, grid)
  for second in 1..=study.duration {
    plain.advance_second()

    // The second in which the rope gets to 98% of its clearance doesn't count.
    share = plain.peak / rope.clearance
    expect if second <= trial.safe_seconds { share < 0.981 } else { share > 0.979 }
  }

  expect (trial.peak * rope.clearance - plain.peak).abs() <= 0.001 * plain.peak
}

test "with no sway, nothing swings" {
  study = Study { ..small_study(), sways: [Sway { amplitude: 0.0, period: 6.0 }] }
  expect sweep(study)[0].flatten().all(trial => trial.safe_seconds == 40 and trial.peak == 0.0)
}

test "a rope that swings beyond any F32 isn't safe for a second" {
  set_time_limit(120s)
  var study = small_study()
  study.ropes[1].clearance = 2.0e-39
  study.floors = [study.floors[0], study.floors[3], study.floors[6]]
  study.sways[1].period = 6.9  // This puts the rope in resonance at the middle floor.
  study.duration = 200
  trial = sweep(study)[1][1][2]
  expect trial.safe_seconds == 0 and trial.peak == F64.infinity()
}

test "a study that can't be simulated is refused" {
  var study = small_study()
  study.ropes[1].tension = 1.0e30
  expect sweep(study) fails Invalid { field: "ropes[1]", .. }
  expect sweep(Study { ..small_study(), loads: [] }) fails Invalid { field: "loads", .. }
}

test "the weakest sway that can't be simulated is the one that's blamed" {
  var study = small_study()
  study.ropes[1].clearance = 1.0e-39
  expect sweep(study) fails Invalid {
    reason: "is too extreme to simulate at floor 0 in sways[1]: check the units",
    ..,
  }
}

// Runs the plain version for the whole duration, which most chains stop long before.
fn expect_plain_trials(study: Study, floor: Size) {
  for sway, floors in sweep(study) {
    for trial in floors[floor] { expect_plain_trial(study, study.sways[sway], floor, trial) }
  }
}

test "stopping early misses nothing, for any rope and duration" (dials: [u8; 10], seconds: u8) {
  set_time_limit(120s)
  Setup { study, rope, load, sway } = dialed(dials)
  sways = [1.0, 3.0].map(scale => Sway { ..sway, amplitude: scale * (sway.amplitude + 0.01) })
  duration = Int(seconds) + 1
  expect_plain_trials(
    Study { ..study, ropes: [rope], loads: [load], sways, duration, stop_time: 1 },
    1,
  )
}

// This rope resonates at a period of about 7.02 s.
fn ringing_study(period: F64, damping: F64, duration: Int) -> Study {
  study = small_study()
  Study {
    ..study,
    floors: [study.floors[0], study.floors[3], study.floors[6]],
    ropes: [Rope { ..study.ropes[1], upper: :fixed(149.0), damping }],
    loads: [0.0],
    sways: [Sway { amplitude: 0.01, period }, Sway { amplitude: 0.05, period }],
    duration,
    stop_time: 1,
  }
}

test "nor does it in resonance or near it, with any damping" {
  expect_plain_trials(ringing_study(each(6.9, 7.0, 7.02, 7.3), each(0.0, 0.01, 0.2), 1500), 1)
}

test "a rope that's still gaining swing is judged at the duration's last step" {
  expect_plain_trials(ringing_study(7.0, 0.0, each(1..14)), 1)
}

test "a damped rope settles, however long the sway lasts" {
  period = each(7.0, 7.02)
  hour = sweep(ringing_study(period, 0.01, 3600))
  ever = sweep(ringing_study(period, 0.01, Size.largest()))
  expect ever[0][1][0].peak == hour[0][1][0].peak and ever[1][1][0] == hour[1][1][0]
  expect ever[0][1][0].safe_seconds == Size.largest()
}

test "a chain doesn't stop just short of its clearance, or of the slow share" {
  // Near resonance the swing creeps up, and stops a few parts in 100,000 short of where it's
  // heading.
  var study = ringing_study(each(7.0, 7.02), 0.05, 3600)
  stopped = sweep(study)[0][1][0].peak
  study.slow_share = stopped * 1.000002
  expect sweep(study)[0][1][0].peak > study.slow_share

  study.slow_share = 0.5
  study.ropes[0].clearance *= stopped * 1.000002 / 0.98
  expect sweep(study)[0][1][0].safe_seconds < 3600
}

test "a study that's divided into jobs gets the same trials as each of its loads does alone" {
  study = Study { ..small_study(), loads: List.filled_by(40, at => 50.0 * F64(at)), duration: 600 }
  together = sweep(study)
  for load in [0, 17, 39] {
    for sway, floors in sweep(Study { ..study, loads: [study.loads[load]] }) {
      for floor, trials in floors {
        for trial in trials {
          expect together[sway][floor][trial.rope * 40 + load] == Trial { ..trial, load }
        }
      }
    }
  }
}

test "a rope that ends at the ground isn't shaken" {
  var study = small_study()
  study.ropes = [Rope { ..study.ropes[1], upper: :fixed(0.0), clearance: 1.0e-30, damping: -0.0 }]
  expect sweep(study)[1].flatten().all(trial => trial.safe_seconds == 40 and trial.peak == 0.0)
}

test "a tower of any shape shakes its ropes as it does the plain version's" {
  set_time_limit(120s)
  var study = small_study()
  study.tower.shape = each(0.01, 0.5, 1.0, 8.0)
  expect_plain_trials(study, each(0, 3, 5))
}
