// The plain version of a rope's motion: masses joined by taut strings, whose two ends are moved
// with the shaft. It works in F64 and in metres from upright, one rope at a time. All that it takes
// from the package is the study, and how finely to divide the rope and the time.

import math { pi, tau }
import ../chain { Grid }
import ../study { End, Rope, Study, Sway }

const gravity = 9.80665

pub type PlainRope {
  grid: Grid,
  sway: Sway,
  damping: F64,

  // The sway's angle when the car arrives. At 0, the tower is passing through upright.
  arrival: F64,

  // For each segment, the sideways force for each metre that its ends are apart.
  stiffness: List<F64>,

  // For each point, from the bottom.
  mass: List<F64>,
  shaft_amplitude: List<F64>,
  position: List<F64>,
  previous: List<F64>,

  steps: Int = 0,

  // The farthest that any point has been from its place in the shaft.
  pub readonly peak: F64 = 0.0,
}

pub fn PlainRope.new(
  study: Study,
  rope: Rope,
  floor: Size,
  load: F64,
  sway: Sway,
  grid: Grid,
  arrival: F64,
) -> PlainRope {
  bottom = end_height(study, rope.lower, floor)
  top = end_height(study, rope.upper, floor)
  lowest = List.filled_by(study.floors.size, at => end_height(study, rope.lower, at)).min()
    else panic("a study has floors")
  tension = rope.tension
    + gravity * rope.load_share * load
    + gravity * rope.trailing_mass_per_metre * (bottom - lowest)

  // Points that a wave reaches at even times are evenly spaced in the root of the tension.
  weight = gravity * rope.mass_per_metre
  low = tension.sqrt()
  high = (tension + weight * (top - bottom)).sqrt()
  roots = List.filled_by(grid.segments + 1, i => low + (high - low) * F64(i) / F64(grid.segments))
  heights = roots.map(root => bottom + (root * root - tension) / weight)

  var stiffness = List<F64>(), mass = List.filled(heights.size, 0.0)
  for i in 0..grid.segments {
    length = heights[i + 1] - heights[i]
    stiffness.push(((roots[i] + roots[i + 1]) / 2.0).powi(2) / length)
    mass[i] += rope.mass_per_metre * length / 2.0
    mass[i + 1] += rope.mass_per_metre * length / 2.0
  }

  tower = study.tower
  shaft_amplitude = heights.map(z => sway.amplitude * (max(z, 0.0) / tower.height).pow(tower.shape))

  var plain = PlainRope {
    grid,
    sway,
    damping: rope.damping,
    arrival,
    stiffness,
    mass,
    position: shaft_amplitude.map(amplitude => amplitude * arrival.sin()),
    previous: [],
    shaft_amplitude,
  }

  plain.previous = plain.step_before_arrival()
  plain
}

// The rope starts out in its shaft and moving with it, but the forces on it already act.
fn PlainRope.step_before_arrival(self) -> List<F64> {
  dt = 1.0 / F64(@grid.steps_per_second)
  travel = (@phase(1) - @phase(-1)) / 2.0
  List.filled_by(@position.size, i => {
    if i == 0 or i == @grid.segments { return @shaft_amplitude[i] * @phase(-1) }
    @position[i] - @shaft_amplitude[i] * travel + dt * dt / 2.0 * @force(i) / @mass[i]
  })
}

fn end_height(study: Study, end: End, floor: Size) -> F64 {
  risen = study.floors[floor].height - study.floors[0].height
  match end {
    :fixed(height) => height
    :car(offset) => study.floors[floor].height + offset
    :counterweight(offset) => study.floors[study.floors.size - 1].height - risen + offset
  }
}

fn PlainRope.phase(self, step: Int) -> F64 {
  (@arrival + tau * F64(step) / F64(@grid.steps_per_second) / @sway.period).sin()
}

inline fn PlainRope.force(self, i: Int) -> F64 {
  @stiffness[i] * (@position[i + 1] - @position[i])
    + @stiffness[i - 1] * (@position[i - 1] - @position[i])
}

pub fn PlainRope.advance_second(edit self) {
  for _ in 0..@grid.steps_per_second { _ = @step() }
}

// Returns how far the widest point then is from its place in the shaft.
pub fn PlainRope.step(edit self) -> F64 {
  dt = 1.0 / F64(@grid.steps_per_second)
  drag = @damping * tau / @sway.period * dt
  before = @phase(@steps - 1)
  after = @phase(@steps + 1)

  // Newton's law by central differences, with drag on a point's speed relative to the shaft.
  var next = @shaft_amplitude.map(amplitude => amplitude * after), swing = 0.0
  for i in 1..@grid.segments {
    undamped = 2.0 * @position[i] - @previous[i] + dt * dt * @force(i) / @mass[i]
    shaft_travel = @shaft_amplitude[i] * (after - before)
    next[i] = (undamped + drag * (@previous[i] + shaft_travel)) / (1.0 + drag)
    swing = max(swing, (next[i] - @shaft_amplitude[i] * after).abs())
  }

  @previous = replace(edit @position, next)
  @steps += 1
  @peak = max(@peak, swing)
  swing
}

// How far a point is from its place in the shaft.
pub fn PlainRope.offset(self, point: Size) -> F64 {
  @position[point] - @shaft_amplitude[point] * @phase(@steps)
}

// One rope, for every moment that its car could arrive. Its motion is linear, so at any angle it's
// the cosine's share of the first of these, and the sine's share of the second.
pub type WorstArrival {
  pub readonly upright: PlainRope,
  pub readonly leaning: PlainRope,

  // The farthest that any point could have been from its place in the shaft.
  pub readonly peak: F64 = 0.0,
}

pub fn WorstArrival.new(
  study: Study,
  rope: Rope,
  floor: Size,
  load: F64,
  sway: Sway,
  grid: Grid,
) -> WorstArrival {
  WorstArrival {
    upright: PlainRope(study, rope, floor, load, sway, grid, 0.0),
    leaning: PlainRope(study, rope, floor, load, sway, grid, pi / 2.0),
  }
}

pub fn WorstArrival.advance_second(edit self) {
  for _ in 0..@upright.grid.steps_per_second { _ = @step() }
}

// Returns how far the widest point could then be from its place in the shaft.
pub fn WorstArrival.step(edit self) -> F64 {
  _ = @upright.step()
  _ = @leaning.step()
  (sine, cosine) = (@upright.phase(@upright.steps), @leaning.phase(@leaning.steps))

  var square = 0.0
  for i, amplitude in @upright.shaft_amplitude {
    first = @upright.position[i] - amplitude * sine
    second = @leaning.position[i] - amplitude * cosine
    square = max(square, first * first + second * second)
  }

  @peak = max(@peak, square.sqrt())
  square.sqrt()
}
