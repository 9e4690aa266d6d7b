// A stand-in for a continuous rope, which takes nothing from the package, not even its grid. It has
// many more points than a chain, and its swing is measured between them too.

import math { tau }

pub const gravity = 9.80665

// `speed` is a wave's, at the rope's lower end.
pub data DrawnRope {
  bottom: F64,
  top: F64,
  speed: F64,
  damping: F64,
  shape: F64,
  period: F64,
  duration: Size,

  // The farthest that its upper end may move, in a sway that it's tried in.
  strongest: F64,
}

fn DrawnRope.speed_at(self, height: F64) -> F64 {
  (@speed * @speed + gravity * (height - @bottom)).sqrt()
}

// The tower's top is at the rope's upper end, unless that's higher than a study allows.
pub fn DrawnRope.tower_height(self) -> F64 { min(@top, 2000.0) }

pub fn DrawnRope.lean_at(self, height: F64) -> F64 {
  (max(height, 0.0) / @tower_height()).pow(@shape)
}

// A place that's `along` of the way up a segment.
data Probe { segment: Size, along: F64, lean: F64 }

// The widest swing by the end of each second, when the top of the tower sways by a metre, and the
// car arrives at the worst moment for that second.
pub fn DrawnRope.peaks(self) -> List<F64> {
  travel_time = 2.0 * (@top - @bottom) / (@speed + @speed_at(@top))
  least_segments = max(128.0, 4.0 * @speed_at(@top) / @speed)
  least_rate = max(least_segments / travel_time, max(400.0 / @period, 50.0))

  // A wave crosses a whole segment in each step, which carries even a sharp kink without blurring
  // it. So seconds end between steps.
  segments = whole((travel_time * least_rate).ceil())
  rate = 1.000001 * F64(segments) / travel_time
  heights = List.filled_by(segments + 1, at => {
    time = travel_time * F64(at) / F64(segments)
    @bottom + time * (@speed + gravity / 4.0 * time)
  })

  // These are exact for a segment whose tension grows along it.
  stiffness = List.filled_by(segments, at => {
    gravity / 2.0 / (@speed_at(heights[at + 1]) / @speed_at(heights[at])).ln()
  })

  var below = List.filled(segments + 1, 0.0), above = copy below
  for at in 1..segments {
    mass = (heights[at + 1] - heights[at - 1]) / 2.0 * rate * rate
    below[at] = stiffness[at - 1] / mass
    above[at] = stiffness[at] / mass
  }

  turn = tau / @period / rate
  leans = heights.map(height => @lean_at(height))
  rope = FineRope { below, above, leans, turn, drag: @damping * turn }
  probes = @probes(heights)

  // The motion is linear, so any arrival is a mix of these two, by its angle's cosine and sine.
  var upright = rope.arrive(0.0), leaning = rope.arrive(tau / 4.0)
  var squares = List.filled(leans.size + probes.size, 0.0), peaks = List<F64>(), steps = 0
  for second in 1..=@duration {
    end = F64(second) * rate
    var before = 0.0
    for step in steps..=whole(end.floor()) {
      if F64(step + 1) > end { before = widest(squares) }
      rope.step(edit upright)
      rope.step(edit leaning)
      note_swings(upright, leaning, leans, probes, edit squares)
      steps += 1
    }

    peaks.push(before + (end - end.floor()) * (widest(squares) - before))
  }

  peaks
}

fn widest(squares: [F64]) -> F64 { (squares.max() else panic("a rope has points")).sqrt() }

// The lists have an item for each point. `turn` is the angle that the sway advances by in a step.
type FineRope { below: List<F64>, above: List<F64>, leans: List<F64>, turn: F64, drag: F64 }

// Positions are from upright, and `sway` is where the top of the tower is.
type Motion { now: List<F64>, before: List<F64>, angle: F64, sway: F64, sway_before: F64 }

// The rope starts out in its shaft and moving with it, but the forces on it already act.
fn FineRope.arrive(self, angle: F64) -> Motion {
  now = @leans.map(lean => lean * angle.sin())
  before = List.filled_by(now.size, at => {
    force = if 0 < at < now.size - 1 { @force(now, at) } else { 0.0 }
    now[at] - @leans[at] * angle.cos() * @turn.sin() + force / 2.0
  })

  Motion { now, before, angle, sway: angle.sin(), sway_before: (angle - @turn).sin() }
}

inline fn FineRope.force(self, now: [F64], at: Int) -> F64 {
  @above[at] * (now[at + 1] - now[at]) + @below[at] * (now[at - 1] - now[at])
}

simd fn FineRope.step(self, edit motion: Motion) {
  motion.angle += @turn
  sway = motion.angle.sin()
  travel = sway - motion.sway_before
  (motion.sway_before, motion.sway) = (motion.sway, sway)

  // The new positions take the place of the older ones.
  last = @leans.size - 1
  for at in 1..last {
    undamped = 2.0 * motion.now[at] - motion.before[at] + @force(motion.now, at)
    dragged = @drag * (motion.before[at] + @leans[at] * travel)
    motion.before[at] = (undamped + dragged) * (1.0 / (1.0 + @drag))
  }

  motion.before[0] = @leans[0] * sway
  motion.before[last] = @leans[last] * sway
  swap(edit motion.now, edit motion.before)
}

// `squares` has the square of the widest swing so far, for each point and then for each probe.
simd fn note_swings(
  upright: Motion,
  leaning: Motion,
  leans: [F64],
  probes: [Probe],
  edit squares: [F64],
) {
  for at, lean in leans {
    first = upright.now[at] - lean * upright.sway
    second = leaning.now[at] - lean * leaning.sway
    squares[at] = max(squares[at], first * first + second * second)
  }

  for at, probe in probes {
    square = upright.offset_at(probe).powi(2) + leaning.offset_at(probe).powi(2)
    if square > squares[leans.size + at] { squares[leans.size + at] = square }
  }
}

inline fn Motion.offset_at(self, probe: Probe) -> F64 {
  (lower, upper) = (@now[probe.segment], @now[probe.segment + 1])
  lower + probe.along * (upper - lower) - probe.lean * @sway
}

// The shaft may bend within a segment at the ground, so it's probed there and ever closer above it.
fn DrawnRope.probes(self, heights: [F64]) -> List<Probe> {
  base = max(@bottom, 0.0)
  List.filled_by(32, nth => {
    height = if nth == 0 { base } else { base + 0.03 * (@top - base) * 0.7.powi(nth) }
    segment = heights.partition_point(point => point <= height) - 1
    along = (height - heights[segment]) / (heights[segment + 1] - heights[segment])
    Probe { segment, along, lean: @lean_at(height) }
  })
}

pub fn whole(number: F64) -> Size { number.to_int(0, 1 << 40) else panic("a modest count") }
