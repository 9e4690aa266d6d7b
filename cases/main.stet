// Checks the worked cases that take too many steps for a test that isn't optimized.

import ropesway { Range, Study, Sway, Table }
import ../demo/main as demo
import ./studies { closed, floor_range, one_sway_study, readme_study, undamped_study }

type Unmet { expectation: Text }

Unmet is Shown {
  fn text(self) -> Text { "expected that {@expectation}" }
}

fn check(holds: Bool, expectation: Str) {
  if not holds { fail Unmet { expectation } }
}

fn narrow_resonance() {
  var study = one_sway_study()
  study.ropes[0].damping = 0.002
  for period in [5.7, 6.0, 6.15, 6.6] {
    study.sways = [Sway { amplitude: 0.005, period }]
    check(Table.of(study).trials[0][72][0].peak < 0.25, "{period} s misses the resonance")
  }

  study.sways = [Sway { amplitude: 0.005, period: 6.0, periods: Range { low: 5.7, high: 6.6 } }]
  table = Table.of(study)
  level = table.levels[0]
  check(closed(level) == floor_range(70, 75), "the resonance closes floors 70 to 75")
  check(596 <= level.rules[72].safe_wait <= 757, "the wait in it is from 596 to 757 s")
  check(1.19 < table.trials[0][72][0].peak < 1.25, "its swing is 1.22 of the clearance")
  check(level.causes[72] is some(cause) and 5.86 < cause.period < 5.90, "it's near 5.877 s")
}

fn both_ranges() {
  var study = one_sway_study()
  study.sways[0].periods = Range { low: 5.7, high: 6.3 }
  study.ropes[0].tensions = Range { low: 2250.0, high: 2750.0 }
  level = Table.of(study).levels[0]
  surely_closed = closed(level).filter(floor => floor != 33 and floor != 34)
  check(surely_closed == floor_range(65, 75), "both ranges together close floors 65 to 75")
  check(level.parking[65..].all(floor => floor == 64), "a car there is sent to 64")
  check(53 <= level.rules[66].safe_wait <= 73, "the wait at floor 66 is from 53 to 73 s")
}

fn least_damping() {
  var study = one_sway_study()
  study.ropes[0].damping = 0.002
  study.sways[0].periods = Range { low: 5.4, high: 6.6 }
  study.ropes[0].tensions = Range { low: 2250.0, high: 2750.0 }
  half_hour = Table.of(study).levels[0]

  study.duration = Size.largest()
  ever = Table.of(study).levels[0]
  check(closed(ever) == closed(half_hour), "a damping of 0.002 is covered for any duration")
}

fn short_stops_in_a_storm() {
  var study = demo.roughly(demo.shuttle())
  usual = Table.of(study)
  check(usual.levels[3].rules.all(rule => rule.avoid), "stops of 30 s avoid every floor in a storm")

  study.sways[3].stop_time = 15
  table = Table.of(study)
  level = table.levels[3]
  rest = floor_range(0, 75).filter(floor => floor < 34 or floor > 43)
  check(level.floors_to_avoid() == rest, "stops of 15 s avoid every floor but 34 to 43")
  check(level.parking.all(floor => floor is none), "there's still nowhere to park")
  check(table.levels[..3] == usual.levels[..3], "the weaker levels stay as they were")
  check(table.trials == usual.trials, "so do all the trials")
}

fn no_damping() {
  for duration in [1920, 1980] {
    rule = Table.of(undamped_study(duration)).levels[0].rules[84]
    check(not rule.may_park, "an undamped rope closes floor 84 in {duration} s")
    check(8 <= rule.safe_wait <= 1886, "the wait there is from 8 to 1,886 s")
  }
}

fn loads_for_eight_hours() {
  var study = demo.shuttle()
  study.ropes.truncate(1)
  study.sways.truncate(1)
  study.duration = 28_800

  study.ropes[0].damping = 0.0
  check(
    refusal(study) == "ropes[0] has too little damping to cover loads so far apart in sways[0]",
    "an undamped hoist rope's loads are refused for eight hours",
  )

  study.ropes[0].damping = 0.002
  level = Table.of(study).levels[0]
  check(closed(level) == floor_range(3, 13), "a damping of 0.002 closes floors 3 to 13")
}

fn refusal(study: Study) -> Text? {
  _ = Table.of(study) catch e { return "{e}" }
  none
}

fn nearly_a_step_at_the_ground() {
  var study = readme_study()
  study.tower.shape = 0.2
  levels = Table.of(study).levels
  check(
    closed(levels[0]) == floor_range(30, 34) + floor_range(70, 75),
    "with a shape of 0.2, the first level closes floors 30 to 34 and 70 to 75",
  )

  check(closed(levels[1]) == floor_range(28, 75), "the second closes floors 28 to 75")
}

fn unlisted_ground_floor() {
  var study = demo.shuttle()
  check(Table.of(study).levels[2].rules[57].safe_wait == 12, "at 0.1 m, the wait at 228 m is 12 s")

  study.floors.remove(0)
  check(Table.of(study).levels[2].rules[56].may_park, "without the ground floor, it's for parking")
}

fn worst_arrival() {
  levels = Table.of(demo.shuttle()).levels
  for floor in [27, 50] {
    rule = levels[3].rules[floor]
    check(rule.avoid and not rule.may_park, "0.2 m closes floor {floor}, and it's avoided")
    check(5 <= rule.safe_wait <= 6, "the wait at floor {floor} is 5 or 6 s")
  }

  check(levels[3].rules[46..48].all(rule => rule.may_park), "floors 46 and 47 stay open")
  check(closed(levels[2]).has(20) and closed(levels[2]).has(57), "0.1 m closes floors 20 and 57")
  check(9 <= levels[2].rules[20].safe_wait <= 11, "the wait at floor 20 is from 9 to 11 s")
  check(closed(levels[1]).has(62), "0.05 m closes floor 62")
  check(
    closed(levels[0]) == [4, 5, 6, 7, 8, 9, 10, 11, 12, 66, 67, 68, 69],
    "0.02 m closes floors 4 to 12 and 66 to 69",
  )
}

fn main() {
  narrow_resonance()
  both_ranges()
  least_damping()
  short_stops_in_a_storm()
  no_damping()
  loads_for_eight_hours()
  nearly_a_step_at_the_ground()
  unlisted_ground_floor()
  worst_arrival()
}
