import ./beads { beads_of }
import ./chain { Chain }
import ./study { Rope, Study, Sway }
import ./tests/plain { WorstArrival }
import ./tests/samples { Setup, compensation_rope, dialed, small_study }

// As a share of the rope's peak swing so far.
const tolerance = 0.001

fn lineup_of(chains: [Chain]) -> Lineup { Lineup.of(beads_of(chains), Shaking.of(chains)) }

fn batch_of(chain: Chain) -> Batch {
  var batch = Batch()
  batch.start(0, lineup_of([chain]), 0, chain.grid.segments)
  batch
}

fn expect_plain_motion(study: Study, rope: Rope, floor: Size, load: F64, sway: Sway, seconds: Int) {
  chain = Chain.of(study, rope, floor, load, sway) else panic("an ordinary rope")
  metres = chain.span.reach(sway.amplitude) * rope.clearance
  var batch = batch_of(chain), plain = WorstArrival(study, rope, floor, load, sway, chain.grid)
  for _ in 0..(seconds * chain.grid.steps_per_second).ceil_div(stretch) {
    batch.advance()
    for peak in batch.peaks {
      _ = plain.step()
      expect (F64(peak[0]) * metres - plain.peak).abs() <= tolerance * plain.peak
    }

    for point in 0..=chain.grid.segments {
      for arrival in Arrival.all {
        offset = if arrival == :upright {
          plain.upright.offset(point)
        } else {
          plain.leaning.offset(point)
        }

        expect (F64(batch.offset(0, arrival, point)) * metres - offset).abs()
          <= tolerance * plain.peak
      }
    }
  }
}

test "every point follows the plain version" {
  study = small_study()
  expect_plain_motion(study, study.ropes[each(0, 1)], each(0..7), 800.0, study.sways[1], 20)
}

test "so do the points of any rope in any tower" (dials: [u8; 10]) {
  Setup { study, rope, load, sway } = dialed(dials)
  expect_plain_motion(study, rope, 1, load, sway, 8)
}

test "rounding doesn't build up in an hour of resonance with no damping" {
  rope = Rope { ..compensation_rope(), damping: 0.0 }
  expect_plain_motion(small_study(), rope, 3, 0.0, Sway { amplitude: 0.1, period: 6.9 }, 3600)
}

test "a rope's motion doesn't depend on its lane, its neighbors or what ran before it" {
  study = small_study()
  chains = List.filled_by(each(3, lanes), at => {
    sway = Sway { amplitude: 0.01 * F64(at + 1), period: 6.4 + 0.04 * F64(at) }
    rope = Rope { ..compensation_rope(), damping: 0.001 * F64(at) }
    Chain.of(study, rope, at % 6, 0.0, sway) else panic("an ordinary rope")
  })

  // Chain n takes over lane n from the end, a stretch after the one before it.
  lineup = lineup_of(chains)
  var together = Batch()
  for lane, chain in chains { together.start(lane, lineup, lane, chain.grid.segments) }
  for at, chain in chains {
    together.advance()
    together.start(chains.size - 1 - at, lineup, at, chain.grid.segments)
  }

  together.stop(chains.size - 1)
  for _ in 0..3 { together.advance() }

  for at in 1..chains.size {
    lane = chains.size - 1 - at
    var alone = batch_of(chains[at])
    for _ in 0..lane + 3 { alone.advance() }
    expect together.peaks.all(peak => peak[lane] > 0.0)
    expect together.peaks.map(peak => peak[lane]) == alone.peaks.map(peak => peak[0])
    for point in 0..=chains[at].grid.segments {
      for arrival in Arrival.all {
        expect together.offset(lane, arrival, point) == alone.offset(0, arrival, point)
      }
    }
  }
}

test "rounding doesn't put a rope out of tune over thousands of periods" {
  set_time_limit(120s)

  // No study may have so short a period. It's here to fit over 2,000 of them into a short run.
  rope = Rope { ..compensation_rope(), damping: 0.0, tension: each(2500.0, 2600.0, 2700.0) }
  expect_plain_motion(small_study(), rope, 6, 0.0, Sway { amplitude: 0.1, period: 0.23 }, 500)
}
