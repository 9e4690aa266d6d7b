import ./study { Rope }
import ./tests/samples { compensation_rope, hoist_rope, small_study }

fn grid_of(rope: Rope, floor: Size, sway: Sway = Sway { amplitude: 0.1, period: 6.4 }) -> Grid? {
  Chain.of(small_study(), rope, floor, 0.0, sway)?.grid
}

test "a long rope gets more points, and a short one more steps" {
  expect grid_of(compensation_rope(), 0) == Grid { segments: 60, steps_per_second: 10 }
  expect grid_of(compensation_rope(), 6) == Grid { segments: 16, steps_per_second: 143 }
}

test "only a lightly damped rope that rings for a long time pays for a finer grid" {
  // At floor 3, this rope resonates at a period of about 7.02 s.
  expect rate_of(0.0, 7.02, 3600) == 19
  expect rate_of(0.001, 7.02, 3600) == 11
  expect rate_of(0.01, 7.02, 3600) == 10
  expect rate_of(0.0, 7.5, 3600) == 19
  expect rate_of(0.01, 7.5, 3600) == 9
  expect rate_of(0.0, 7.02, 300) == 10
}

test "a short undamped rope only pays for one in a sway that takes it near its shaft" {
  rope = Rope { ..hoist_rope(), damping: 0.0 }
  segments = [0.15, 150.0].map(amplitude => {
    sway = Sway { amplitude, period: 6.0 }
    Chain.of(
      Study { ..small_study(), sways: [sway], duration: 1800 },
      rope,
      6,
      0.0,
      sway,
    )?.grid.segments
  })

  expect segments[0] == 8 and segments[1] is some(count) and count > 100
}

fn rate_of(damping: F64, period: F64, duration: Int) -> Int? {
  rope = Rope { ..compensation_rope(), damping }
  sway = Sway { amplitude: 0.1, period }
  Chain.of(Study { ..small_study(), duration }, rope, 3, 0.0, sway)?.grid.steps_per_second
}

test "a wave never crosses a whole segment in one step" (millis: u16, period_tenths: u8) {
  // A grid is chosen for any period, so these go below the least that a study may have.
  travel_time = F64(Int(millis) + 1) / 1000.0
  period = F64(Int(period_tenths) + 1) / 10.0
  grid = choose_grid(travel_time, period) else panic("these are all within the limits")
  expect travel_time / F64(grid.segments) > 1.0 / F64(grid.steps_per_second)
  expect F64(grid.steps_per_second) * period >= 63.999
}

test "numbers that are too extreme give no chain" {
  rope = compensation_rope()
  expect grid_of(Rope { ..rope, tension: 1.0e300 }, 0) is none
  expect grid_of(Rope { ..rope, tension: 1.0e-9 }, 0) is none
  expect grid_of(Rope { ..rope, mass_per_metre: 1.0e-320 }, 0) is none
  expect grid_of(Rope { ..rope, lower: :fixed(-1.0e12) }, 0) is none
  expect grid_of(Rope { ..rope, clearance: 1.0e-60 }, 0) is none
  expect grid_of(rope, 0, Sway { amplitude: 0.1, period: 1.0e-9 }) is none
}
