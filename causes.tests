import ./cases/studies { one_sway_study }
import ./ropesway { Table }
import ./study { Floor, Range, Sway }
import ./tests/samples { small_study }

// Takes the safe seconds and the peak of each sway's trials at one floor, with two ropes and two
// loads, for 40 s. Returns the sway, rope and load that each level blames.
fn blamed(sways: [[(Size, F64); 4]]) -> List<(Int, Int, Int)?> {
  study = Study {
    ..small_study(),
    floors: [Floor { height: 0.0 }],
    sways: List.filled_by(sways.size, at => Sway { amplitude: F64(at), period: 6.0 }),
  }

  trials = sways.map(outcomes => {
    List.filled(1, List.filled_by(4, at => {
      Trial { rope: at / 2, load: at % 2, safe_seconds: outcomes[at].0, peak: outcomes[at].1 }
    }))
  })

  find_causes(study, trials, Map())
    .map(floors => floors[0].map(cause => { (Int(cause.sway), Int(cause.rope), Int(cause.load)) }))
}

const calm: (Size, F64) = (40, 0.5)

test "the trial that sets the wait is the cause, though another swings wider" {
  expect blamed([[(40, 0.9), (30, 5.0), (29, 1.0), (31, 9.0)]]) == [(0, 1, 0)]
}

test "if every rope keeps its clearance, the widest swing is the cause" {
  expect blamed([[calm, calm, calm, calm], [(40, 0.6), (40, 0.8), (40, 0.7), calm]])
    == [none, (1, 0, 1)]
}

test "a tie goes to the weakest sway, then the first rope, then the first load" {
  worst: (Size, F64) = each((40, 0.7), (12, 3.0))
  expect blamed([[calm, worst, worst, worst], [worst, calm, calm, calm]]) == [(0, 0, 1), (0, 0, 1)]
  expect blamed([[calm, calm, worst, worst]]) == [(0, 1, 0)]
  expect blamed([[(12, 1.0), (12, 2.0), calm, calm]]) == [(0, 0, 0)]
}

test "a stronger sway is only the cause where it's the worse" {
  var study = one_sway_study()
  study.sways.push(Sway { amplitude: 0.06, period: 7.0 })
  level = Table.of(study).levels[1]
  expect level.rules[74].safe_wait == 52
  expect level.rules[70].slow and level.rules[70].may_park
  expect level.causes[each(70, 74)]
    == Cause { sway: 0, rope: 0, load: 0, period: 6.0, tension: 2500.0 }
  expect level.causes[10] is none
  expect level.causes.map(cause => cause is not none) == level.rules.map(rule => rule.slow)

  study.sways[1].period = 6.01
  expect Table.of(study).levels[1].causes[74]
    == Cause { sway: 1, rope: 0, load: 0, period: 6.01, tension: 2500.0 }
}

test "with ranges, a cause's period and tension give the wait, or else the widest swing" {
  // With more loads, the one that's to blame might lie between them.
  var study = Study { ..small_study(), loads: [800.0], slow_share: 0.2 }
  study.sways[0].periods = Range { low: 5.6, high: 6.4 }
  study.ropes[0].tensions = Range { low: 5500.0, high: 6500.0 }
  table = Table.of(study)

  var waits = 0, swings = 0
  for level in table.levels {
    for floor, found in level.causes {
      cause = found else continue
      at = cause.rope * study.loads.size + cause.load
      trial = table.trials[cause.sway][floor][at]

      // Over ranges, a rope only has 95% of its clearance.
      share = if cause.sway == 1 and cause.rope == 1 { 1.0 } else { 0.95 }
      var exact = study.without_ranges()
      exact.sways[cause.sway].period = cause.period
      exact.ropes[cause.rope].tension = cause.tension
      exact.ropes[cause.rope].clearance *= share
      again = Table.of(exact).trials[cause.sway][floor][at]

      expect again.safe_seconds == level.rules[floor].safe_wait
      if again.safe_seconds < study.duration {
        waits += 1
      } else {
        expect (again.peak * share / trial.peak - 1.0).abs() < 1.0e-4
        swings += 1
      }
    }
  }

  expect waits >= 2 and swings >= 2
}
