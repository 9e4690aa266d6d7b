import ./study { Floor, Sway }
import ./sweep { Trial }
import ./tests/samples { small_study }

// The study lasts 40 s, and a stop takes 10 s.
fn study_of(heights: [F64], sways: Size) -> Study {
  Study {
    ..small_study(),
    floors: heights.map(height => Floor { height }),
    sways: List.filled_by(sways, at => Sway { amplitude: F64(at + 1), period: 6.0 }),
  }
}

fn trial(safe_seconds: Size, peak: F64) -> Trial { Trial { rope: 0, load: 0, safe_seconds, peak } }

// Decides from a single trial at each floor, which lasted for the given number of seconds.
fn decide_from(study: Study, seconds: [List<Size>]) -> List<Level> {
  trials = seconds.map(floors => floors.map(safe => {
    List.filled(1, trial(safe, if safe == 40 { 0.1 } else { 1.5 }))
  }))

  decide(study, study.floor_heights(), trials)
}

test "the worst load decides" {
  study = study_of([0.0], 1)
  expect judge(study, 0, 0, [trial(40, 0.1), trial(39, 1.0), trial(40, 0.2)])
    == Rule { safe_wait: 39, avoid: false, slow: true, may_park: false }
}

test "a floor is avoided when an ordinary stop is too long" {
  study = study_of([0.0], 1)
  expect judge(study, 0, 0, [trial(9, 3.0)]).avoid
  expect not judge(study, 0, 0, [trial(10, 3.0)]).avoid
}

test "a car slows down where a rope swings widely, though it may park there" {
  study = study_of([0.0], 1)
  expect judge(study, 0, 0, [trial(40, 0.5)])
    == Rule { safe_wait: 40, avoid: false, slow: false, may_park: true }
  expect judge(study, 0, 0, [trial(40, 0.1), trial(40, 0.51)])
    == Rule { safe_wait: 40, avoid: false, slow: true, may_park: true }
  expect judge(Study { ..study, slow_share: 1.0 }, 0, 0, [trial(39, 0.99)]).slow
}

test "a stronger sway that misses a resonance keeps the weaker one's restrictions" {
  levels = decide_from(study_of([0.0, 4.0, 8.0], 3), [[40, 5, 40], [20, 40, 40], [40, 40, 40]])
  expect levels[2].rules.map(rule => rule.safe_wait) == [20, 5, 40]
  expect levels[2].rules.map(rule => rule.slow) == [true, true, false]
  expect levels[2].floors_to_avoid() == [1]
  expect levels[2].parking == [2, 2, 2]
  expect levels[0].parking == [0, 0, 2]
}

test "nearness is by height, and a tie goes to the lower floor" {
  expect decide_from(study_of([0.0, 90.0, 94.0, 98.0], 1), [[40, 0, 0, 40]])[0].parking
    == [0, 3, 3, 3]

  // As floats, 9.9 - 6.6 is less than 6.6 - 3.3.
  expect decide_from(study_of([3.3, 6.6, 3.0 * 3.3], 1), [[40, 0, 40]])[0].parking == [0, 0, 2]
}

test "a car isn't parked in an express zone, or anywhere if no floor is safe" {
  var study = study_of([0.0, 4.0, 8.0], 2)
  study.floors[1].allows_parking = false
  levels = decide_from(study, [[40, 40, 20], [39, 40, 20]])
  expect levels[0].parking == [0, 0, 0]
  expect levels[1].parking == [none, none, none]
  expect levels[1].rules[1].safe_wait == 40
}
