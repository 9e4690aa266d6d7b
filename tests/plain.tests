// The plain version of a rope's motion: masses joined by taut strings, whose two ends are moved
// with the shaft. It works in F64 and in metres from upright, one rope at a time. All that it takes
// from the package is the study, and how finely to divide the rope and the time.

import math { tau }
import ../chain { Grid }
import ../study { End, Rope, Study, Sway }

const gravity = 9.80665

pub type PlainRope {
  grid: Grid,
  sway: Sway,
  damping: F64,

  // For each segment, the sideways force for each metre that its ends are apart.
  stiffness: List<F64>,

  // For each point, from the bottom.
  mass: List<F64>,
  shaft_amplitude: List<F64>,
  position: List<F64>,
  previous: List<F64>,

  steps: Int = 0,

  // The farthest that any point has been from its place in the shaft.
  pub readonly peak: F64 = 0.0,
}

pub fn PlainRope.new(
  study: Study,
  rope: Rope,
  floor: Size,
  load: F64,
  sway: Sway,
  grid: Grid,
) -> PlainRope {
  bottom = end_height(study, rope.lower, floor)
  top = end_height(study, rope.upper, floor)
  lowest = List.filled_by(study.floors.size, at => end_height(study, rope.lower, at)).min()
    else panic("a study has floors")
  tension = rope.tension
    + gravity * rope.load_share * load
    + gravity * rope.trailing_mass_per_metre * (bottom - lowest)

  // Points that a wave reaches at even times are evenly spaced in the root of the tension.
  weight = gravity * rope.mass_per_metre
  low = tension.sqrt()
  high = (tension + weight * (top - bottom)).sqrt()
  roots = List.filled_by(grid.segments + 1, i => low + (high - low) * F64(i) / F64(grid.segments))
  heights = roots.map(root => bottom + (root * root - tension) / weight)

  var stiffness = List<F64>(), mass = List.filled(heights.size, 0.0)
  for i in 0..grid.segments {
    length = heights[i + 1] - heights[i]
    stiffness.push(((roots[i] + roots[i + 1]) / 2.0).powi(2) / length)
    mass[i] += rope.mass_per_metre * length / 2.0
    mass[i + 1] += rope.mass_per_metre * length / 2.0
  }

  tower = study.tower
  shaft_amplitude = heights.map(z => sway.amplitude * (max(z, 0.0) / tower.height).pow(tower.shape))

  // The rope starts out moving with its shaft.
  phase_before = phase(sway, grid, -1)
  PlainRope {
    grid,
    sway,
    damping: rope.damping,
    stiffness,
    mass,
    position: List.filled(heights.size, 0.0),
    previous: shaft_amplitude.map(amplitude => amplitude * phase_before),
    shaft_amplitude,
  }
}

fn end_height(study: Study, end: End, floor: Size) -> F64 {
  risen = study.floors[floor].height - study.floors[0].height
  match end {
    :fixed(height) => height
    :car(offset) => study.floors[floor].height + offset
    :counterweight(offset) => study.floors[study.floors.size - 1].height - risen + offset
  }
}

fn phase(sway: Sway, grid: Grid, step: Int) -> F64 {
  (tau * F64(step) / F64(grid.steps_per_second) / sway.period).sin()
}

pub fn PlainRope.advance_second(edit self) {
  for _ in 0..@grid.steps_per_second { _ = @step() }
}

// Returns how far the widest point then is from its place in the shaft.
pub fn PlainRope.step(edit self) -> F64 {
  dt = 1.0 / F64(@grid.steps_per_second)
  drag = @damping * tau / @sway.period * dt
  before = phase(@sway, @grid, @steps - 1)
  after = phase(@sway, @grid, @steps + 1)

  // Newton's law by central differences, with drag on a point's speed relative to the shaft.
  var next = @shaft_amplitude.map(amplitude => amplitude * after), swing = 0.0
  for i in 1..@grid.segments {
    force = @stiffness[i] * (@position[i + 1] - @position[i])
      + @stiffness[i - 1] * (@position[i - 1] - @position[i])
    undamped = 2.0 * @position[i] - @previous[i] + dt * dt * force / @mass[i]
    shaft_travel = @shaft_amplitude[i] * (after - before)
    next[i] = (undamped + drag * (@previous[i] + shaft_travel)) / (1.0 + drag)
    swing = max(swing, (next[i] - @shaft_amplitude[i] * after).abs())
  }

  @previous = replace(edit @position, next)
  @steps += 1
  @peak = max(@peak, swing)
  swing
}

// How far a point is from its place in the shaft.
pub fn PlainRope.offset(self, point: Size) -> F64 {
  @position[point] - @shaft_amplitude[point] * phase(@sway, @grid, @steps)
}
