// Integrates several chains side by side, one in each SIMD lane.

import ./chain { Chain, StepsPerSecond }

pub const lanes = 16

type Row = [F32; lanes]

// One point of every chain. Where a chain is too short to have this point, or a lane is unused, the
// pulls are zero. The point then stays at zero, like a rope's end, so no lane needs a mask.
type Point {
  offset: Row = [0.0; lanes],
  velocity: Row = [0.0; lanes],
  below: Row = [0.0; lanes],
  above: Row = [0.0; lanes],
  push: Row = [0.0; lanes],
}

// The sine and cosine of an angle in each lane. They're F64s because the sway's angle is turned
// millions of times, and F32s would drift.
type Angles { sine: [F64; lanes] = [0.0; lanes], cosine: [F64; lanes] = [1.0; lanes] }

pub type Batch {
  steps_per_second: StepsPerSecond,

  // From the lowest point that moves, up to and including the longest chain's upper end.
  points: List<Point>,
  loss: Row = [0.0; lanes],
  sway: Angles = Angles {},
  turn: Angles = Angles {},

  // The farthest that any point of each chain has swung.
  pub readonly peak: Row = [0.0; lanes],
}

// Each chain starts out hanging still in its shaft, as the tower passes through upright.
pub fn Batch.new(chains: [Chain]) -> Batch {
  require 1 <= chains.size <= lanes
  require chains.all(chain => chain.grid.steps_per_second == chains[0].grid.steps_per_second)

  var batch = Batch { steps_per_second: chains[0].grid.steps_per_second, points: [] }
  for lane, chain in chains {
    batch.loss[lane] = F32(chain.loss())
    batch.turn.sine[lane] = chain.turn().sin()
    batch.turn.cosine[lane] = chain.turn().cos()
    batch.points.grow_to(chain.grid.segments, Point {})

    for at, pull in chain.pulls() {
      edit point = batch.points[at]
      point.below[lane] = F32(pull.below)
      point.above[lane] = F32(pull.above)
      point.push[lane] = F32(pull.push)
    }
  }

  batch
}

// How far a point is from its place in the shaft. Point 0 is the rope's lower end.
pub fn Batch.offset(self, lane: Size, point: Size) -> F32 {
  if point == 0 { 0.0 } else { @points[point - 1].offset[lane] }
}

pub simd fn Batch.advance_second(edit self) {
  loss = @loss
  turn = @turn
  var sway = @sway, peak = @peak
  for _ in 0..@steps_per_second {
    var drive = [F32(0); lanes]
    for k in 0..lanes { drive[k] = F32(sway.sine[k]) }
    step(edit @points, drive, loss, edit peak)

    for k in 0..lanes {
      (sine, cosine) = (sway.sine[k], sway.cosine[k])
      sway.sine[k] = sine * turn.cosine[k] + cosine * turn.sine[k]
      sway.cosine[k] = cosine * turn.cosine[k] - sine * turn.sine[k]
    }
  }

  @sway = sway
  @peak = peak
}

// One leapfrog step, in place. The gap to the point below is carried over from that point's turn,
// since it has moved by now.
inline fn step(edit points: [Point], drive: Row, loss: Row, edit peak: Row) {
  var here = points[0].offset, gap_below = copy here
  for at in 1..points.size {
    // Loading and storing outside the loop over the lanes keeps all its rows in registers.
    next = points[at].offset
    Point { below, above, push, .. } = copy points[at - 1]
    var velocity = points[at - 1].velocity
    for k in 0..lanes {
      gap_above = next[k] - here[k]
      velocity[k] = (-loss[k]).mul_add(velocity[k], velocity[k])
      velocity[k] = push[k].mul_add(drive[k], velocity[k])
      velocity[k] = above[k].mul_add(gap_above, velocity[k])
      velocity[k] = (-below[k]).mul_add(gap_below[k], velocity[k])
      here[k] += velocity[k]
      peak[k] = if here[k].abs() > peak[k] { here[k].abs() } else { peak[k] }
      gap_below[k] = gap_above
    }

    points[at - 1].velocity = velocity
    points[at - 1].offset = here
    here = next
  }
}
