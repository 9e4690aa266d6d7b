import ./tests/samples { small_study }

// Returns the field that's blamed when a sound study is changed, or none if it's still sound.
fn blamed(change: fn(edit Study)) -> Text? {
  var study = small_study()
  change(edit study)
  study.check() catch e { return e.field }
  none
}

expect small_study().check() succeeds

test "a number that's negative or not finite is refused by name" {
  bad = each(-1.0, F64.nan(), F64.infinity())
  expect blamed((edit s) => { s.tower.height = bad }) == "tower.height"
  expect blamed((edit s) => { s.tower.shape = bad }) == "tower.shape"
  expect blamed((edit s) => { s.floors[1].height = bad }) == "floors[1].height"
  expect blamed((edit s) => { s.ropes[1].mass_per_metre = bad }) == "ropes[1].mass_per_metre"
  expect blamed((edit s) => { s.ropes[1].tension = bad }) == "ropes[1].tension"
  expect blamed((edit s) => { s.ropes[0].load_share = bad }) == "ropes[0].load_share"
  expect blamed((edit s) => { s.ropes[0].trailing_mass_per_metre = bad })
    == "ropes[0].trailing_mass_per_metre"
  expect blamed((edit s) => { s.ropes[0].clearance = bad }) == "ropes[0].clearance"
  expect blamed((edit s) => { s.ropes[0].damping = bad }) == "ropes[0].damping"
  expect blamed((edit s) => { s.ropes[0].upper = :fixed(bad) }) == "ropes[0].upper"
  expect blamed((edit s) => { s.loads[1] = bad }) == "loads[1]"
  expect blamed((edit s) => { s.sways[0].amplitude = bad }) == "sways[0].amplitude"
  expect blamed((edit s) => { s.sways[1].period = bad }) == "sways[1].period"
  expect blamed((edit s) => { s.slow_share = bad }) == "slow_share"
}

// With nothing to test, every floor would pass.
test "an empty list or a sway that takes no time is refused" {
  expect blamed((edit s) => s.floors.clear()) == "floors"
  expect blamed((edit s) => s.ropes.clear()) == "ropes"
  expect blamed((edit s) => s.loads.clear()) == "loads"
  expect blamed((edit s) => s.sways.clear()) == "sways"
  expect blamed((edit s) => { s.duration = 0 }) == "duration"
}

test "a duration has to fit in a table" {
  expect blamed((edit s) => { s.duration = Size.largest() }) is none
  expect blamed((edit s) => { s.duration = Size.largest() + 1 }) == "duration"
}

test "floors and sways have to rise" {
  expect blamed((edit s) => s.floors.swap(2, 3)) == "floors[3].height"
  expect blamed((edit s) => { s.floors[1].height = 0.0004 }) == "floors[1].height"
  expect blamed((edit s) => s.sways.reverse()) == "sways[1].amplitude"
  expect blamed((edit s) => { s.sways[1].amplitude = 0.04 }) == "sways[1].amplitude"
}

test "a stop has to fit in the duration" {
  expect blamed((edit s) => { s.stop_time = 0 }) == "stop_time"
  expect blamed((edit s) => { s.stop_time = 41 }) == "stop_time"
  expect blamed((edit s) => { s.stop_time = 40 }) is none
}

test "so does a sway's own, which is refused by its name" {
  expect blamed((edit s) => { s.sways[1].stop_time = each(0, -1, 41) }) == "sways[1].stop_time"
  expect blamed((edit s) => { s.sways[0].stop_time = each(1, 40) }) is none
}

test "the study's own duration and stop time are blamed first, though every sway gives one" {
  var study = small_study()
  seconds = each(0, 15)
  for edit sway in study.sways { sway.stop_time = seconds }
  expect Study { ..study, stop_time: 0 }.check() fails Invalid { field: "stop_time", .. }
  expect Study { ..study, duration: 0 }.check() fails Invalid { field: "duration", .. }
}

test "a rope has to have some length at every floor" {
  var study = small_study()
  study.ropes[0].upper = :fixed(304.0)
  study.check() catch e {
    expect "{e}" == "ropes[0].upper must be above the lower end at floor 6"
  }

  expect study.check() fails Invalid { .. }
}

test "the counterweight goes down as the car goes up" {
  var study = small_study()
  study.floors[0].height = -10.0
  expect study.height_of(:car(4.0), 1) == 54.0
  expect study.height_of(:counterweight(1.0), 0) == 301.0
  expect study.height_of(:counterweight(1.0), 1) == 241.0
  expect study.height_of(:counterweight(1.0), 6) == -9.0
  expect study.height_of(:fixed(7.0), 3) == 7.0
}

test "a range of periods has to be finite, above 0 and around the sway's own" {
  (low, high) = each(
    (6.3, 6.5),
    (6.0, 6.1),
    (6.5, 6.0),
    (F64.nan(), 6.5),
    (6.0, F64.nan()),
    (0.0, 6.5),
    (-1.0, 6.5),
    (6.0, F64.infinity()),
  )
  expect blamed((edit s) => { s.sways[1].periods = Range { low, high } }) == "sways[1].periods"
  expect blamed((edit s) => { s.sways[1].periods = Range { low: 6.2, high: 6.2 } }) is none
}

test "so does a range of tensions, around the rope's own" {
  (low, high) = each(
    (2600.0, 2750.0),
    (2750.0, 2250.0),
    (0.0, 2750.0),
    (2250.0, F64.infinity()),
    (2250.0, F64.nan()),
  )
  expect blamed((edit s) => { s.ropes[1].tensions = Range { low, high } }) == "ropes[1].tensions"
  expect blamed((edit s) => { s.ropes[1].tensions = Range { low: 2500.0, high: 2500.0 } }) is none
}
