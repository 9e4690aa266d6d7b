import ./study { Rope, Study, Sway }
import ./tests/plain { PlainRope }
import ./tests/samples { Case, compensation_rope, dialed, small_study }

// As a share of the rope's peak swing so far.
const tolerance = 0.001

fn expect_plain_motion(study: Study, rope: Rope, floor: Size, load: F64, sway: Sway, seconds: Int) {
  chain = Chain.of(study, rope, floor, load, sway) else panic("an ordinary rope")
  metres = chain.span.reach(sway.amplitude) * rope.clearance
  var batch = Batch([chain]), plain = PlainRope(study, rope, floor, load, sway, chain.grid)
  for _ in 0..seconds {
    batch.advance_second()
    plain.advance_second()

    allowed = tolerance * plain.peak
    expect (F64(batch.peak[0]) * metres - plain.peak).abs() <= allowed
    for point in 0..=chain.grid.segments {
      expect (F64(batch.offset(0, point)) * metres - plain.offset(point)).abs() <= allowed
    }
  }
}

test "every point follows the plain version" {
  study = small_study()
  expect_plain_motion(study, study.ropes[each(0, 1)], each(0..7), 800.0, study.sways[1], 20)
}

test "so do the points of any rope in any tower" (dials: [u8; 10]) {
  Case { study, rope, load, sway } = dialed(dials)
  expect_plain_motion(study, rope, 1, load, sway, 8)
}

test "rounding doesn't build up in an hour of resonance with no damping" {
  rope = Rope { ..compensation_rope(), damping: 0.0 }
  expect_plain_motion(small_study(), rope, 3, 0.0, Sway { amplitude: 0.1, period: 6.9 }, 3600)
}

test "a rope's motion doesn't depend on its lane or its neighbors" {
  study = small_study()
  chains = List.filled_by(each(3, lanes), lane => {
    sway = Sway { amplitude: 0.01 * F64(lane + 1), period: 6.4 + 0.04 * F64(lane) }
    rope = Rope { ..compensation_rope(), damping: 0.001 * F64(lane) }
    Chain.of(study, rope, lane % 5, 0.0, sway) else panic("an ordinary rope")
  })

  var together = Batch(chains)
  for _ in 0..10 { together.advance_second() }

  for lane, chain in chains {
    var alone = Batch([chain])
    for _ in 0..10 { alone.advance_second() }
    expect together.peak[lane] == alone.peak[0] and alone.peak[0] > 0.0
    for point in 0..=chain.grid.segments {
      expect together.offset(lane, point) == alone.offset(0, point)
    }
  }
}
