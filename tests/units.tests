// Numbers that can only come from mistaken units.

import ../cases/studies { readme_study }
import ../ropesway { Invalid, Range, Study, Table }

// Returns why README.md's example is refused when it's changed, or none if it gets a table.
fn refusal(change: fn(edit Study)) -> Text? {
  var study = readme_study()
  change(edit study)
  _ = Table.of(study) catch e { return "{e}" }
  none
}

test "a clearance over 5 m is refused" {
  expect refusal((edit s) => { s.ropes[0].clearance = each(350.0, 35.0, 5.001) })
    == "ropes[0].clearance must be above 0 and at most 5 m"
}

test "a tower over 2,000 m high is refused" {
  expect refusal((edit s) => { s.tower.height = each(310_000.0, 2000.1) })
    == "tower.height must be above 0 and at most 2000 m"
}

test "a damping over 0.2 is refused" {
  expect refusal((edit s) => { s.ropes[0].damping = each(1.0, 0.5, 0.201) })
    == "ropes[0].damping must be from 0 to 0.2"
}

test "a period under 0.5 s or over 60 s is refused" {
  expect refusal((edit s) => { s.sways[0].period = each(6000.0, 60.1, 0.499, 0.01) })
    == "sways[0].period must be from 0.5 to 60 s"
}

test "so is an end of a range of periods" {
  (low, high) = each((5.7, 1.0e300), (5.7, 60.1), (0.499, 6.3), (0.057, 6.3))
  expect refusal((edit s) => { s.sways[0].periods = Range { low, high } })
    == "sways[0].periods must have ends from 0.5 to 60 s"
}

test "of several mistakes, the tower's is named first, then the rope's and then the sway's" {
  var study = readme_study()
  study.tower.height = 310_000.0
  study.ropes[0].clearance = 350.0
  study.ropes[0].damping = 1.0
  study.sways[0].period = 6000.0
  expect Table.of(study) fails Invalid { field: "tower.height", .. }

  study.tower.height = 310.0
  expect Table.of(study) fails Invalid { field: "ropes[0].clearance", .. }

  study.ropes[0].clearance = 0.35
  expect Table.of(study) fails Invalid { field: "ropes[0].damping", .. }

  study.ropes[0].damping = 0.015
  expect Table.of(study) fails Invalid { field: "sways[0].period", .. }
}

test "the limits themselves get a table" {
  set_time_limit(120s)
  expect refusal((edit s) => { s.ropes[0].clearance = 5.0 }) is none
  expect refusal((edit s) => { s.tower.height = 2000.0 }) is none
  expect refusal((edit s) => { s.ropes[0].damping = 0.2 }) is none
  expect refusal((edit s) => { (s.sways[0].period, s.sways[1].period) = (0.5, 60.0) }) is none
}
