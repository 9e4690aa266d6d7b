// Two ways to tell what a continuous rope would do.

import math { tau }
import ../chain { Chain, Grid }
import ../study { Study }
import ./plain { WorstArrival }
import ./samples { Setup }

// The plain version's peak swing, on the grid that the package chooses and on a finer one.
pub data Peaks { usual: F64, fine: F64 }

// Returns the peaks after each second. The finer grid has `fineness` times the segments and steps.
pub fn peaks_on_two_grids(
  setup: Setup,
  floor: Size,
  seconds: Int,
  fineness: Int = 3,
) -> List<Peaks> {
  Setup { study, rope, load, sway } = setup
  grid = Chain.of(study, rope, floor, load, sway)?.grid else panic("an ordinary rope")
  finer = Grid {
    segments: fineness * grid.segments,
    steps_per_second: fineness * grid.steps_per_second,
  }

  var usual = WorstArrival(study, rope, floor, load, sway, grid), peaks = List<Peaks>()
  var fine = WorstArrival(study, rope, floor, load, sway, finer)
  for _ in 0..seconds {
    usual.advance_second()
    fine.advance_second()
    peaks.push(Peaks { usual: usual.peak, fine: fine.peak })
  }

  peaks
}

// Finds the period of a mode of the study's first rope, with an empty car at the lowest floor. It
// bisects, since the faster a rope is shaken, the more nodes it has.
pub fn natural_period(study: Study, mode: Int) -> F64 {
  var short = 0.1, long = 60.0
  for _ in 0..28 {
    middle = (short + long) / 2.0
    if count_nodes(study, middle) >= mode { short = middle } else { long = middle }
  }

  short
}

// Follows the standing wave (T u')' = -m w^2 u up the rope, and counts where it crosses zero.
fn count_nodes(study: Study, period: F64) -> Int {
  rope = study.ropes[0]
  mass = rope.mass_per_metre
  dz = (study.height_of(rope.upper, 0) - study.height_of(rope.lower, 0)) / 3000.0
  var offset = 0.0, force = 1.0, nodes = 0
  for i in 0..3000 {
    next = offset + dz * force / (rope.tension + mass * 9.80665 * dz * (F64(i) + 0.5))
    if next * offset < 0.0 { nodes += 1 }
    offset = next
    force -= dz * mass * (tau / period).powi(2) * offset
  }

  nodes
}
