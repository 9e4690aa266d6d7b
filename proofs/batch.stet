// What batch.stet's kernel works out, one lane, arrival and point at a time.

part of batch

spec data Spot { offset: F32, velocity: F32 }

// One leapfrog step of one point, given the gaps to the points below and above it.
spec fn leap(
  spot: Spot,
  gap_below: F32,
  gap_above: F32,
  pull: Pull,
  lane: Lane,
  drive: Row,
  growth: Row,
) -> Spot {
  opaque

  pushed = pull.push[lane].mul_add(drive[lane], spot.velocity)
  velocity = pull.above[lane].mul_add(gap_above, (-pull.below[lane]).mul_add(gap_below, pushed))
  Spot { offset: growth[lane].mul_add(spot.offset, velocity), velocity }
}

// A step that's about to be taken.
spec data Step { points: List<Point>, growth: Row, sine: Row, cosine: Row }

spec fn Step.point(self, at: Int) -> Point { @points.get(at) else Point {} }

spec fn Step.drive(self, arrival: Arrival) -> Row {
  if arrival == :upright { @sine } else { @cosine }
}

spec fn Step.before(self, arrival: Arrival, lane: Lane, at: Int) -> Spot {
  motion = @point(at).motion(arrival)
  Spot { offset: motion.offset[lane], velocity: motion.velocity[lane] }
}

// The lower end stays at zero, so the lowest gap is just an offset.
spec fn Step.gap_below(self, arrival: Arrival, lane: Lane, at: Int) -> F32 {
  offset = @before(arrival, lane, at).offset
  if at == 1 { offset } else { offset - @before(arrival, lane, at - 1).offset }
}

spec fn Step.after(self, arrival: Arrival, lane: Lane, at: Int) -> Spot {
  (below, above) = (@gap_below(arrival, lane, at), @gap_below(arrival, lane, at + 1))
  leap(@before(arrival, lane, at), below, above, @point(at).pull, lane, @drive(arrival), @growth)
}

spec fn Step.is_done_at(self, at: Int, point: Point, widest: Row) -> Bool {
  every lane in 0..lanes {
    is_spot(point.upright, lane, @after(:upright, lane, at))
      and is_spot(point.leaning, lane, @after(:leaning, lane, at))
      and is_within(point.upright, point.leaning, lane, widest)
  }
}

spec fn is_spot(motion: Motion, lane: Lane, spot: Spot) -> Bool {
  identical(motion.offset[lane], spot.offset) and identical(motion.velocity[lane], spot.velocity)
}

// The squares of a point's two offsets add up to no more than `widest`.
spec fn is_within(upright: Motion, leaning: Motion, lane: Lane, widest: Row) -> Bool {
  (first, second) = (upright.offset[lane], leaning.offset[lane])
  widest[lane] >= 0.0 and not (first.mul_add(first, second * second) > widest[lane])
}

spec fn Climb.is_at(self, at: Int, step: Step, arrival: Arrival) -> Bool {
  identical(@drive, step.drive(arrival)) and every lane in 0..lanes {
    identical(@offset[lane], step.before(arrival, lane, at).offset)
      and identical(@gap_below[lane], step.gap_below(arrival, lane, at))
  }
}
