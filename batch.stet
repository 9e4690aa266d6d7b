// Integrates sixteen chains side by side, one in each SIMD lane. Each lane has its own time step
// and its own clock, so a new chain can start in one while the others go on.

import ./beads { Bead, Row, Shaking, WideRow, lanes, wide_zeros, zeros }

// How many steps the lanes take together.
pub const stretch = 32

pub type Lane = Int where 0 <= it < lanes

// What a step adds to a point's velocity: `below` and `above` times how far each neighbor is to one
// side of it, and `push` times the sine of the sway's angle.
type Pull { below: Row = zeros, above: Row = zeros, push: Row = zeros }

// One point of every chain. Offsets are from the point's own place in the moving shaft.
type Point { offset: Row = zeros, velocity: Row = zeros, pull: Pull = Pull {} }

// The sine and cosine of an angle in each lane. They're F64s because the sway's angle is turned
// millions of times, and F32s would drift.
type Angles { sine: WideRow = wide_zeros, cosine: WideRow = wide_zeros }

// Sixteen chains that are ready to be moved into lanes.
pub type Lineup {
  pulls: List<Pull>,
  loss: Row = zeros,
  turn: Angles = Angles {},

  // The share of a chain's ringing that's left after a stretch.
  pub readonly fading: WideRow = wide_zeros,
}

pub simd fn Lineup.of(beads: [Bead], shaking: Shaking) -> Lineup {
  var lineup = Lineup { pulls: [] }, damped = zeros, flinging = zeros
  for k in 0..lanes {
    drag = shaking.drag[k]
    damped[k] = F32(1.0 / (1.0 + drag))
    flinging[k] = F32(shaking.flinging[k])
    lineup.loss[k] = F32(2.0 * drag / (1.0 + drag))
    lineup.fading[k] = ((1.0 - drag) / (1.0 + drag)).powi(stretch / 2)
    lineup.turn.sine[k] = shaking.sine[k]
    lineup.turn.cosine[k] = 1.0 - 0.5 * shaking.flinging[k]
  }

  lineup.pulls.reserve(beads.size)
  for bead in beads {
    var pull = Pull {}
    for k in 0..lanes {
      pull.below[k] = bead.below[k] * damped[k]
      pull.above[k] = bead.above[k] * damped[k]
      pull.push[k] = flinging[k].mul_add(bead.lean[k], bead.bend[k]) * damped[k]
    }

    lineup.pulls.push(pull)
  }

  lineup
}

pub type Batch {
  // From the lower end to the longest chain's upper one. All that no chain uses is zero.
  points: List<Point>,
  segments: [Size; lanes] = [0; lanes],
  loss: Row = zeros,
  sway: Angles = Angles {},
  turn: Angles = Angles {},

  // The farthest that any point of each chain had swung, after each step of the last stretch.
  pub readonly peaks: [Row; stretch] = [zeros; stretch],
}

pub fn Batch.new() -> Batch { Batch { points: [] } }

// The chain starts out hanging still in its shaft, as the tower passes through upright.
pub fn Batch.start(edit self, lane: Lane, lineup: Lineup, from: Lane, segments: Size) {
  @points.grow_to(segments + 1, Point {})
  pulls = lineup.pulls[..segments]
  for at, edit point in @points[..segments] {
    point.offset[lane] = 0.0
    point.velocity[lane] = 0.0
    point.pull.below[lane] = pulls[at].below[from]
    point.pull.above[lane] = pulls[at].above[from]
    point.pull.push[lane] = pulls[at].push[from]
  }

  @shorten(lane, segments)
  @loss[lane] = lineup.loss[from]
  @turn.sine[lane] = lineup.turn.sine[from]
  @turn.cosine[lane] = lineup.turn.cosine[from]
  @sway.sine[lane] = 0.0
  @sway.cosine[lane] = 1.0
  @peaks[stretch - 1][lane] = 0.0
}

// Empties a lane, so that its chain's length no longer slows the others.
pub fn Batch.stop(edit self, lane: Lane) { @shorten(lane, 0) }

fn Batch.shorten(edit self, lane: Lane, segments: Size) {
  before = replace(edit @segments[lane], segments)
  if before <= segments { return }

  for edit point in @points[segments..before] {
    point.offset[lane] = 0.0
    point.velocity[lane] = 0.0
    point.pull.below[lane] = 0.0
    point.pull.above[lane] = 0.0
    point.pull.push[lane] = 0.0
  }

  var longest = 0
  for count in @segments { longest = max(longest, count) }
  @points.truncate(longest + 1)
}

// How far a point is from its place in the shaft. Point 0 is the rope's lower end.
pub fn Batch.offset(self, lane: Lane, point: Size) -> F32 { @points[point].offset[lane] }

pub simd fn Batch.advance(edit self) {
  loss = @loss
  turn = @turn
  var sway = @sway, peak = @peaks[stretch - 1]
  for at in 0..stretch {
    var drive = zeros
    for k in 0..lanes { drive[k] = F32(sway.sine[k]) }
    step(edit @points[1..], drive, loss, edit peak)
    @peaks[at] = peak

    for k in 0..lanes {
      (sine, cosine) = (sway.sine[k], sway.cosine[k])
      sway.sine[k] = sine * turn.cosine[k] + cosine * turn.sine[k]
      sway.cosine[k] = cosine * turn.cosine[k] - sine * turn.sine[k]
    }
  }

  @sway = sway
}

// One leapfrog step, in place. The gap to the point below is carried over from that point's turn,
// since it has moved by now.
inline fn step(edit points: [Point], drive: Row, loss: Row, edit peak: Row) {
  var here = points[0].offset, gap_below = copy here
  for at in 1..points.size {
    // Loading and storing outside the loop over the lanes keeps all its rows in registers.
    next = points[at].offset
    Pull { below, above, push } = copy points[at - 1].pull
    var velocity = points[at - 1].velocity
    for k in 0..lanes {
      gap_above = next[k] - here[k]
      velocity[k] = (-loss[k]).mul_add(velocity[k], velocity[k])
      velocity[k] = push[k].mul_add(drive[k], velocity[k])
      velocity[k] = above[k].mul_add(gap_above, velocity[k])
      velocity[k] = (-below[k]).mul_add(gap_below[k], velocity[k])
      here[k] += velocity[k]
      peak[k] = if here[k].abs() > peak[k] { here[k].abs() } else { peak[k] }
      gap_below[k] = gap_above
    }

    points[at - 1].velocity = velocity
    points[at - 1].offset = here
    here = next
  }
}
