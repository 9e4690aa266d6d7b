// Integrates several chains side by side, one in each SIMD lane.

import ./beads { Row, Shaking, WideRow, beads_of, lanes, zeros }
import ./chain { Chain, StepsPerSecond }

// One point of every chain. A step adds `push` times the sine of the sway's angle to its velocity.
// Offsets are from the point's own place in the moving shaft.
type Point {
  offset: Row = zeros,
  velocity: Row = zeros,
  below: Row = zeros,
  above: Row = zeros,
  push: Row = zeros,
}

// The sine and cosine of an angle in each lane. They're F64s because the sway's angle is turned
// millions of times, and F32s would drift.
type Angles { sine: WideRow = [0.0; lanes], cosine: WideRow = [1.0; lanes] }

pub type Batch {
  steps_per_second: StepsPerSecond,

  // From the lowest point that moves, up to and including the longest chain's upper end.
  points: List<Point>,
  loss: Row = [0.0; lanes],
  sway: Angles = Angles {},
  turn: Angles = Angles {},

  // The farthest that any point of each chain has swung.
  pub readonly peak: Row = [0.0; lanes],
}

// Each chain starts out hanging still in its shaft, as the tower passes through upright.
pub simd fn Batch.new(chains: [Chain]) -> Batch {
  require 1 <= chains.size <= lanes
  require chains.all(chain => chain.grid.steps_per_second == chains[0].grid.steps_per_second)

  var batch = Batch { steps_per_second: chains[0].grid.steps_per_second, points: [] }
  shaking = Shaking.of(chains)
  var damped = zeros, flinging = zeros
  for k in 0..lanes {
    damped[k] = F32(1.0 / (1.0 + shaking.drag[k]))
    flinging[k] = F32(shaking.flinging[k])
    batch.loss[k] = F32(2.0 * shaking.drag[k] / (1.0 + shaking.drag[k]))
    batch.turn.sine[k] = shaking.sine[k]
    batch.turn.cosine[k] = 1.0 - 0.5 * shaking.flinging[k]
  }

  for bead in beads_of(chains)[1..] {
    var point = Point {}
    for k in 0..lanes {
      point.below[k] = bead.below[k] * damped[k]
      point.above[k] = bead.above[k] * damped[k]
      point.push[k] = flinging[k].mul_add(bead.lean[k], bead.bend[k]) * damped[k]
    }

    batch.points.push(point)
  }

  batch.points.push(Point {})
  batch
}

// How far a point is from its place in the shaft. Point 0 is the rope's lower end.
pub fn Batch.offset(self, lane: Size, point: Size) -> F32 {
  if point == 0 { 0.0 } else { @points[point - 1].offset[lane] }
}

pub simd fn Batch.advance_second(edit self) {
  loss = @loss
  turn = @turn
  var sway = @sway, peak = @peak
  for _ in 0..@steps_per_second {
    var drive = [F32(0); lanes]
    for k in 0..lanes { drive[k] = F32(sway.sine[k]) }
    step(edit @points, drive, loss, edit peak)

    for k in 0..lanes {
      (sine, cosine) = (sway.sine[k], sway.cosine[k])
      sway.sine[k] = sine * turn.cosine[k] + cosine * turn.sine[k]
      sway.cosine[k] = cosine * turn.cosine[k] - sine * turn.sine[k]
    }
  }

  @sway = sway
  @peak = peak
}

// One leapfrog step, in place. The gap to the point below is carried over from that point's turn,
// since it has moved by now.
inline fn step(edit points: [Point], drive: Row, loss: Row, edit peak: Row) {
  var here = points[0].offset, gap_below = copy here
  for at in 1..points.size {
    // Loading and storing outside the loop over the lanes keeps all its rows in registers.
    next = points[at].offset
    Point { below, above, push, .. } = copy points[at - 1]
    var velocity = points[at - 1].velocity
    for k in 0..lanes {
      gap_above = next[k] - here[k]
      velocity[k] = (-loss[k]).mul_add(velocity[k], velocity[k])
      velocity[k] = push[k].mul_add(drive[k], velocity[k])
      velocity[k] = above[k].mul_add(gap_above, velocity[k])
      velocity[k] = (-below[k]).mul_add(gap_below[k], velocity[k])
      here[k] += velocity[k]
      peak[k] = if here[k].abs() > peak[k] { here[k].abs() } else { peak[k] }
      gap_below[k] = gap_above
    }

    points[at - 1].velocity = velocity
    points[at - 1].offset = here
    here = next
  }
}
