// What batch.stet's kernel works out, one lane and one point at a time.

part of batch

spec data Spot { offset: F32, velocity: F32 }

// One leapfrog step of one point, given the gaps to the points below and above it.
spec fn leap(
  spot: Spot,
  gap_below: F32,
  gap_above: F32,
  pull: Pull,
  lane: Lane,
  drive: Row,
  growth: Row,
) -> Spot {
  opaque

  pushed = pull.push[lane].mul_add(drive[lane], spot.velocity)
  velocity = pull.above[lane].mul_add(gap_above, (-pull.below[lane]).mul_add(gap_below, pushed))
  Spot { offset: growth[lane].mul_add(spot.offset, velocity), velocity }
}

spec data TwoSteps { points: List<Point>, growth: Row, first_drive: Row, second_drive: Row }

spec fn TwoSteps.point(self, at: Int) -> Point { @points.get(at) else Point {} }

spec fn TwoSteps.before(self, lane: Lane, at: Int) -> Spot {
  Spot { offset: @point(at).motion.offset[lane], velocity: @point(at).motion.velocity[lane] }
}

// The lower end stays at zero, so the lowest gap is just an offset.
spec fn TwoSteps.first_gap(self, lane: Lane, at: Int) -> F32 {
  offset = @before(lane, at).offset
  if at == 1 { offset } else { offset - @before(lane, at - 1).offset }
}

spec fn TwoSteps.once(self, lane: Lane, at: Int) -> Spot {
  leap(
    @before(lane, at),
    @first_gap(lane, at),
    @first_gap(lane, at + 1),
    @point(at).pull,
    lane,
    @first_drive,
    @growth,
  )
}

// The upper end stays at zero too.
spec fn TwoSteps.second_gap(self, lane: Lane, at: Int) -> F32 {
  offset = if at == @points.size - 1 { 0.0 } else { @once(lane, at).offset }
  if at == 1 { offset } else { offset - @once(lane, at - 1).offset }
}

spec fn TwoSteps.twice(self, lane: Lane, at: Int) -> Spot {
  leap(
    @once(lane, at),
    @second_gap(lane, at),
    @second_gap(lane, at + 1),
    @point(at).pull,
    lane,
    @second_drive,
    @growth,
  )
}

spec fn is_spot(motion: Motion, lane: Lane, spot: Spot) -> Bool {
  identical(motion.offset[lane], spot.offset) and identical(motion.velocity[lane], spot.velocity)
}

spec fn Step.includes(self, lane: Lane, offset: F32) -> Bool {
  not (offset > @highest[lane] or offset < @lowest[lane]) and @lowest[lane] <= @highest[lane]
}

spec fn Step.has_moved(
  self,
  before: Step,
  lane: Lane,
  motion: Motion,
  pull: Pull,
  offset_above: Row,
  growth: Row,
  moved: Motion,
) -> Bool {
  spot = Spot { offset: motion.offset[lane], velocity: motion.velocity[lane] }
  identical(@gap_below[lane], offset_above[lane] - spot.offset)
    and is_spot(
      moved,
      lane,
      leap(spot, before.gap_below[lane], @gap_below[lane], pull, lane, @drive, growth),
    )
    and (not before.includes(lane, 0.0)
      or (@includes(lane, moved.offset[lane])
        and @lowest[lane] <= before.lowest[lane]
        and @highest[lane] >= before.highest[lane]))
}

// The points below `at` have had their first step, and all but the highest of them their second.
spec fn Climb.is_at(self, at: Int, points: [Point], job: TwoSteps) -> Bool {
  points.size == job.points.size
    and 2 <= at < points.size
    and identical(@growth, job.growth)
    and identical(@first.drive, job.first_drive)
    and identical(@second.drive, job.second_drive)
    and identical(@behind.pull, job.point(at - 1).pull)
    and (every above in at..points.size { identical(points[above], job.point(above)) })
    and every lane in 0..lanes { @is_at_in(lane, at, points, job) }
}

spec fn Climb.is_at_in(self, lane: Lane, at: Int, points: [Point], job: TwoSteps) -> Bool {
  0 <= at <= points.size
    and identical(@ahead[lane], job.before(lane, at).offset)
    and identical(@first.gap_below[lane], job.first_gap(lane, at))
    and identical(@second.gap_below[lane], job.second_gap(lane, at - 1))
    and is_spot(@behind.motion, lane, job.once(lane, at - 1))
    and @first.includes(lane, 0.0)
    and @second.includes(lane, 0.0)
    and (every below in 1..at { @first.includes(lane, job.once(lane, below).offset) })
    and every below in 1..at - 1 {
      is_spot(points[below].motion, lane, job.twice(lane, below))
        and @second.includes(lane, job.twice(lane, below).offset)
    }
}
