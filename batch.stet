// Integrates sixteen chains side by side, one in each SIMD lane. Each lane has its own time step
// and its own clock, so a new chain can start in one while the others go on.
//
// A car may arrive at any moment of the sway. A rope's motion is linear, so that motion is always a
// mix of just two, by the cosine and sine of the sway's angle at the time. Each lane has both, and
// the widest that any mix takes a point is the root of the sum of their squares.

part proofs/batch

import ./beads { Beads, Row, Shaking, WideRow, lanes, larger, wide_zeros, zeros }
import ./chain { Chain }

// How many steps the lanes take together.
pub const stretch = 1 << doublings
const doublings = 5

pub type Lane = Int where 0 <= it < lanes

// The car arrives as the tower passes through upright, or as it's furthest over. The first is
// driven by the sine of the angle since then, and the second by its cosine.
pub type Arrival = upright | leaning

const ones: Row = [1.0; lanes]

// What a step adds to a point's velocity: `below` and `above` times how far each neighbor is to one
// side of it, and `push` times the sway's drive.
type Pull { below: Row = zeros, above: Row = zeros, push: Row = zeros }

// Offsets are from a point's own place in the moving shaft, and velocities are per step.
type Motion { offset: Row = zeros, velocity: Row = zeros }

// One point of every chain.
type Point { upright: Motion = Motion {}, leaning: Motion = Motion {}, pull: Pull = Pull {} }

fn Point.motion(self, arrival: Arrival) -> Motion {
  match arrival {
    :upright => @upright
    :leaning => @leaning
  }
}

// The sine and cosine of an angle in each lane. They're F64s because the sway's angle is turned
// millions of times, and F32s would drift.
type Angles { sine: WideRow = wide_zeros, cosine: WideRow = wide_zeros }

// A share of each offset, and of each velocity.
type Shares { offset: Row = zeros, velocity: Row = zeros }

// Damping would take a multiplication for each point in each step. So within a stretch, velocities
// aren't damped, and everything else grows by as much. It's all scaled back before the next.
type Pace {
  // What a step multiplies offsets by, and the share of them that would undo that.
  growth: Row = zeros,
  loss: Row = zeros,

  // What a step adds to the sway, as a multiple of it: growth × e^(i angle) - 1.
  nudge_real: Row = zeros,
  nudge_imaginary: Row = zeros,

  // The angle that the sway advances by in a stretch, and what has to be taken off after one.
  turn: Angles = Angles {},
  excess: Shares = Shares {},
}

// Sixteen chains that are ready to be moved into lanes.
pub type Lineup {
  pub readonly chains: ProofOnly<List<Chain>>,
  pulls: List<Pull>,
  pace: Pace,
  onset: Row,

  // The share of a chain's ringing that's left after a stretch.
  pub readonly fading: WideRow,
}

pub simd fn Lineup.of(beads: Beads, shaking: Shaking) -> Lineup {
  proved require beads.suit(shaking.chains)

  claim identical(result.chains, shaking.chains)

  var pace = Pace {}, fading = wide_zeros, damped = zeros, flinging = zeros, onset = zeros
  for k in 0..lanes {
    drag = shaking.drag[k]
    kept = (1.0 - drag) / (1.0 + drag)
    pace.growth[k] = F32(1.0 / kept)

    // The rest uses the rounded growth, so that its error doesn't outlast a stretch.
    growth = F64(pace.growth[k])
    undo = 1.0 / growth
    var sine = shaking.sine[k], cosine = 1.0 - 0.5 * shaking.flinging[k]
    pace.loss[k] = F32(1.0 - undo)
    pace.nudge_real[k] = F32(growth * cosine - 1.0)
    pace.nudge_imaginary[k] = F32(growth * sine)
    damped[k] = F32(growth / (1.0 + drag))
    flinging[k] = F32(shaking.flinging[k])
    onset[k] = F32((1.0 + drag) / 2.0)

    var all_undone = undo, all_kept = kept
    for _ in 0..doublings {
      (sine, cosine) = (2.0 * sine * cosine, 1.0 - 2.0 * sine * sine)
      all_undone *= all_undone
      all_kept *= all_kept
    }

    pace.turn.sine[k] = sine
    pace.turn.cosine[k] = cosine
    pace.excess.offset[k] = F32(1.0 - all_undone)
    pace.excess.velocity[k] = F32(1.0 - all_kept)
    fading[k] = all_kept.sqrt()
  }

  var pulls = List<Pull>()
  pulls.reserve(beads.points.size)
  for bead in beads.points {
    var pull = Pull {}
    for k in 0..lanes {
      pull.below[k] = bead.below[k] * damped[k]
      pull.above[k] = bead.above[k] * damped[k]
      pull.push[k] = flinging[k].mul_add(bead.lean[k], bead.bend[k]) * damped[k]
    }

    pulls.push(pull)
  }

  Lineup { chains: shaking.chains, pulls, pace, onset, fading }
}

// What a lane has done since it was last started. It's only kept in proofs. `peaks[n]` is the peak
// after n steps, and a lane that has been stopped has no chain.
pub spec data History { chain: Chain?, peaks: List<F32> }

// A peak starts at zero and never falls. So it's never NaN.
pub spec fn History.rises(self) -> Bool {
  @peaks.size > 0 and @peaks[0] == 0.0 and every later, peak in @peaks {
    every earlier in 0..later + 1 { @peaks[earlier] <= peak }
  }
}

pub spec fn History.steps(self) -> Int { @peaks.size - 1 }

pub spec fn History.peak_after(self, step: Int) -> F32 { @peaks.get(step) else F32.nan() }

pub spec fn History.extends(self, before: History) -> Bool {
  identical(@chain, before.chain)
    and @peaks.size >= before.peaks.size
    and every step, peak in before.peaks { identical(@peaks[step], peak) }
}

// One lane of the rows has its peaks, from the step after `before`.
pub spec fn History.has_rows(self, rows: [Row], lane: Lane, before: Int) -> Bool {
  0 <= before <= @steps() - rows.size
    and every step, row in rows { identical(@peaks[before + 1 + step], row[lane]) }
}

pub type Batch {
  // From the lower end to the longest chain's upper one. All that no chain uses is zero.
  points: List<Point>,
  segments: [Size; lanes] = [0; lanes],
  pace: Pace = Pace {},
  sway: Angles = Angles {},

  // What has yet to be taken off the points. In a lane that was just started or stopped, it's all.
  excess: Shares = Shares {},

  // The share of its drive that the next step gets. From rest, a force moves a point half as far.
  onset: Row = ones,

  // The farthest that any point of each chain could have swung, after each step of the last
  // stretch. As an array, it would have the loop over the steps unrolled, which is slower.
  pub readonly peaks: List<Row>,
  pub readonly histories: ProofOnly<List<History>>,
}
  claim @peaks.size == stretch and @histories.size == lanes
  claim every lane in 0..lanes {
    @histories[lane].rises()
      and identical(@histories[lane].peaks[@histories[lane].steps()], @peaks[stretch - 1][lane])
  }

pub fn Batch.new() -> Batch {
  Batch {
    points: [],
    peaks: List.filled(stretch, zeros),
    histories: proof_only(range_list(0, lanes).map(_ => History { chain: none, peaks: [0.0] })),
  }
}

// The chain starts out hanging still in its shaft.
pub fn Batch.start(edit self, lane: Lane, lineup: Lineup, from: Lane, segments: Size) {
  require segments >= 2
  proved require from < lineup.chains.size and segments == lineup.chains[from].grid.segments

  spec fresh = History { chain: lineup.chains[from], peaks: [0.0] }
  claim identical(@histories, (old @histories).with_item_at(lane, fresh))

  @points.grow_to(segments + 1, Point {})
  pulls = lineup.pulls[..segments]
  for at, edit point in @points[..segments] {
    point.pull.below[lane] = pulls[at].below[from]
    point.pull.above[lane] = pulls[at].above[from]
    point.pull.push[lane] = pulls[at].push[from]
  }

  @reset(lane, segments)
  @pace.growth[lane] = lineup.pace.growth[from]
  @pace.loss[lane] = lineup.pace.loss[from]
  @pace.nudge_real[lane] = lineup.pace.nudge_real[from]
  @pace.nudge_imaginary[lane] = lineup.pace.nudge_imaginary[from]
  @pace.turn.sine[lane] = lineup.pace.turn.sine[from]
  @pace.turn.cosine[lane] = lineup.pace.turn.cosine[from]
  @pace.excess.offset[lane] = lineup.pace.excess.offset[from]
  @pace.excess.velocity[lane] = lineup.pace.excess.velocity[from]
  @onset[lane] = lineup.onset[from]
  @sway.sine[lane] = 0.0
  @sway.cosine[lane] = 1.0
  @peaks[stretch - 1][lane] = 0.0
  @histories = proof_only(@histories.with_item_at(lane, fresh))
}

// Empties a lane, so that its chain's length no longer slows the others.
pub fn Batch.stop(edit self, lane: Lane) {
  spec stopped = History { ..old @histories[lane], chain: none }
  claim identical(@histories, (old @histories).with_item_at(lane, stopped))

  @reset(lane, 0)
  @histories = proof_only(@histories.with_item_at(lane, stopped))
}

fn Batch.reset(edit self, lane: Lane, segments: Size) {
  @excess.offset[lane] = 1.0
  @excess.velocity[lane] = 1.0
  before = replace(edit @segments[lane], segments)
  if before <= segments { return }

  for edit point in @points[segments..before] {
    point.pull.below[lane] = 0.0
    point.pull.above[lane] = 0.0
    point.pull.push[lane] = 0.0
  }

  var longest = 0
  for count in @segments { longest = max(longest, count) }
  @points.truncate(longest + 1)
}

// How far a point is from its place in the shaft. Point 0 is the rope's lower end.
pub fn Batch.offset(self, lane: Lane, arrival: Arrival, point: Size) -> F32 {
  less(@points[point].motion(arrival).offset[lane], @excess.offset[lane])
}

inline fn less(value: F32, share: F32) -> F32 { (-share).mul_add(value, value) }

inline fn Motion.less(self, excess: Shares) -> Motion {
  var offset = @offset, velocity = @velocity
  for k in 0..lanes {
    offset[k] = less(offset[k], excess.offset[k])
    velocity[k] = less(velocity[k], excess.velocity[k])
  }

  Motion { offset, velocity }
}

// Takes a stretch of steps. Some lane has to have a chain.
pub simd fn Batch.advance(edit self) {
  claim every lane in 0..lanes {
    @histories[lane].extends(old @histories[lane])
      and @histories[lane].steps() == (old @histories[lane]).steps() + stretch
      and @histories[lane].has_rows(@peaks, lane, @histories[lane].steps() - stretch)
  }

  excess = replace(edit @excess, @pace.excess)
  for edit point in @points {
    point.upright = point.upright.less(excess)
    point.leaning = point.leaning.less(excess)
  }

  var sine = zeros, cosine = zeros, sway = @sway
  for k in 0..lanes {
    sine[k] = F32(sway.sine[k])
    cosine[k] = F32(sway.cosine[k])
    (sway.sine[k], sway.cosine[k]) = (
      sway.sine[k].mul_add(@pace.turn.cosine[k], sway.cosine[k] * @pace.turn.sine[k]),
      sway.cosine[k].mul_add(@pace.turn.cosine[k], -sway.sine[k] * @pace.turn.sine[k]),
    )
  }

  @sway = sway
  growth = copy @pace.growth
  var peak = @peaks[stretch - 1], scale = ones, onset = replace(edit @onset, ones)
  for at in 0..@peaks.size {
    invariant every lane in 0..lanes {
      rises_to(old @peaks[stretch - 1][lane], @peaks[..at], lane, peak[lane])
    }

    var eased = zeros
    for k in 0..lanes { eased[k] = cosine[k] * onset[k] }
    onset = ones
    note_swing(take_step(edit @points, growth, sine, eased), @pace.loss, edit scale, edit peak)
    nudge(edit sine, edit cosine, @pace)
    @peaks[at] = peak
  }

  @histories =
    proof_only(range_list(0, lanes).map(lane => extended(@histories[lane], @peaks, lane)))
}

spec fn extended(history: History, rows: [Row], lane: Int) -> History {
  History { ..history, peaks: history.peaks + rows.map(row => row.get(lane) else 0.0) }
}

// One lane of the rows rises from `first`, and ends at `last`.
spec fn rises_to(first: F32, rows: [Row], lane: Lane, last: F32) -> Bool {
  first <= last
    and (rows.size == 0 or identical(rows[rows.size - 1][lane], last))
    and every later, row in rows {
      first <= row[lane] <= last and every earlier in 0..later { rows[earlier][lane] <= row[lane] }
    }
}

inline fn nudge(edit sine: Row, edit cosine: Row, pace: Pace) {
  for k in 0..lanes {
    (real, imaginary) = (pace.nudge_real[k], pace.nudge_imaginary[k])
    (sine[k], cosine[k]) = (
      sine[k] + real.mul_add(sine[k], imaginary * cosine[k]),
      cosine[k] + real.mul_add(cosine[k], -imaginary * sine[k]),
    )
  }
}

inline fn note_swing(square: Row, loss: Row, edit scale: Row, edit peak: Row) {
  claim every lane in 0..lanes { (old peak)[lane].is_nan() or peak[lane] >= (old peak)[lane] }

  for k in 0..lanes {
    scale[k] = less(scale[k], loss[k])
    peak[k] = larger(square[k].sqrt() * scale[k], peak[k])
  }
}

// Takes one leapfrog step, and returns the square of the widest swing after it.
inline fn take_step(edit points: [Point], growth: Row, sine: Row, cosine: Row) -> Row {
  require points.size >= 3

  // In each lane, it's exactly a plain step for each arrival, and the swing leaves out no point.
  spec step = Step { points: old points, growth, sine, cosine }
  claim every at in 1..points.size - 1 { step.is_done_at(at, points[at], result) }

  var upright = Climb(points[1].upright, sine), leaning = Climb(points[1].leaning, cosine)
  var widest = zeros
  for at in 1..points.size - 1 {
    invariant points.size == step.points.size and every lane in 0..lanes { widest[lane] >= 0.0 }
    invariant upright.is_at(at, step, :upright) and leaning.is_at(at, step, :leaning)
    invariant every above in at..points.size { identical(points[above], step.point(above)) }
    invariant every below in 1..at { step.is_done_at(below, points[below], widest) }

    pull = loaded(points[at].pull)
    first = upright.pass(points[at].upright.velocity, pull, points[at + 1].upright.offset, growth)
    second = leaning.pass(points[at].leaning.velocity, pull, points[at + 1].leaning.offset, growth)
    widen(edit widest, first, second)
    points[at].upright = first
    points[at].leaning = second
  }

  widest
}

// A plain copy would be read from the list again at each use.
inline fn loaded(pull: Pull) -> Pull {
  claim identical(result, pull)

  var below = zeros, above = zeros, push = zeros
  for k in 0..lanes {
    (below[k], above[k], push[k]) = (pull.below[k], pull.above[k], pull.push[k])
  }

  Pull { below, above, push }
}

// One arrival's step, on its way up the chains.
type Climb {
  drive: Row,

  // The offset of the next point, and its gap to the one below, before either moved.
  offset: Row,
  gap_below: Row,
}

inline fn Climb.new(lowest: Motion, drive: Row) -> Climb {
  Climb { drive, offset: lowest.offset, gap_below: lowest.offset }
}

// Moves the next point.
inline fn Climb.pass(
  edit self,
  velocity: Row,
  pull: Pull,
  offset_above: Row,
  growth: Row,
) -> Motion {
  claim identical(@drive, old @drive) and identical(@offset, offset_above)
  claim every lane in 0..lanes {
    spot = Spot { offset: (old @offset)[lane], velocity: velocity[lane] }
    moved = leap(spot, (old @gap_below)[lane], @gap_below[lane], pull, lane, @drive, growth)
    identical(@gap_below[lane], offset_above[lane] - spot.offset) and is_spot(result, lane, moved)
  }

  var offset = @offset, speed = velocity, gap = @gap_below
  for k in 0..lanes {
    speed[k] = pull.push[k].mul_add(@drive[k], speed[k])
    speed[k] = (-pull.below[k]).mul_add(gap[k], speed[k])
    gap[k] = offset_above[k] - offset[k]
    speed[k] = pull.above[k].mul_add(gap[k], speed[k])
    offset[k] = growth[k].mul_add(offset[k], speed[k])
  }

  @offset = offset_above
  @gap_below = gap
  Motion { offset, velocity: speed }
}

inline fn widen(edit widest: Row, upright: Motion, leaning: Motion) {
  claim every lane in 0..lanes {
    if (old widest)[lane] >= 0.0 {
      widest[lane] >= (old widest)[lane] and is_within(upright, leaning, lane, widest)
    }
  }

  for k in 0..lanes {
    square = upright.offset[k].mul_add(upright.offset[k], leaning.offset[k] * leaning.offset[k])
    widest[k] = larger(square, widest[k])
  }
}
