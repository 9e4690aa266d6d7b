import ./tests/samples { small_study }

// Returns the field that's blamed for ranges that reach so many times a period of 6 s, and so many
// times the second rope's tension.
fn blamed(damping: F64, duration: Int, periods: F64, tensions: F64) -> Text? {
  var study = Study { ..small_study(), duration }
  study.sways[0].periods = Range { low: 6.0, high: 6.0 * periods }
  study.ropes[1].tensions = Range { low: 2500.0, high: 2500.0 * tensions }
  study.ropes[1].damping = damping
  check_widths(study) catch e { return e.field }
  none
}

test "with next to no damping, a range may take a thousand steps" {
  // A step is 1 part in 6,000 in the first, and 1 in 4,000 in the second.
  (damping, duration, periods) = each((0.0, 3600, 1.1813), (0.001, 86_400, 1.284))
  expect blamed(damping, duration, periods, periods * periods) is none
  expect blamed(damping, duration, periods * 1.001, 1.0) == "ropes[1]"
  expect blamed(damping, duration, 1.0, periods * periods * 1.001) == "ropes[1]"
}

test "no range is too wide for a damping of 0.002, and no duration too long without ranges" {
  // A hundred times the period is beyond the limits on units, so it's wider than any study's range.
  expect blamed(0.002, Size.largest(), each(1.1 / 0.9, 100.0), each(1.1 / 0.9, 100.0)) is none
  expect blamed(0.0, Size.largest(), 1.0, 1.0) is none
}

test "with next to no damping, loads may be a thousand steps apart" {
  // A step is 1 part in 6,000, and a kilogram adds a 6,000th to the tension.
  var study = Study { ..small_study(), loads: [2373.0, 0.0], duration: 3600 }
  study.ropes[0] = Rope { ..study.ropes[0], load_share: 1.0 / 9.80665, damping: 0.0 }
  expect check_widths(study) succeeds

  study.loads[0] = 2374.0
  expect check_widths(study) fails Invalid {
    field: "ropes[0]",
    reason: "has too little damping to cover loads so far apart in sways[0]",
  }

  study.ropes[0].damping = 0.002
  expect check_widths(study) succeeds
}
