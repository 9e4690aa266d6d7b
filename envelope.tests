import ./beads { beads_of }
import ./chain { Chain, Grid }
import ./study { Rope, Study, Sway }
import ./tests/plain { WorstArrival }
import ./tests/samples { Setup, between, compensation_rope, dialed, small_study }

fn envelope_of(chains: [Chain]) -> Envelope { Envelope.of(beads_of(chains), Shaking.of(chains)) }

// Checks each step of the plain version, and returns the nearest that it comes to the bound.
fn closest_approach(setup: Setup, floor: Size, seconds: Int) -> F64 {
  Setup { study, rope, load, sway } = setup
  chain = Chain.of(study, rope, floor, load, sway) else panic("an ordinary rope")
  envelope = envelope_of([chain])
  metres = chain.span.reach(sway.amplitude) * rope.clearance
  drag = Shaking.of([chain]).drag[0]

  var plain = WorstArrival(study, rope, floor, load, sway, chain.grid), left = 1.0, closest = 0.0
  for _ in 0..seconds * chain.grid.steps_per_second {
    swing = plain.step()
    left *= ((1.0 - drag) / (1.0 + drag)).sqrt()
    if swing > 0.0 {
      closest =
        max(closest, swing / metres / (F64(envelope.steady[0]) + left * F64(envelope.extra[0])))
    }
  }

  expect closest <= 1.00002
  closest
}

test "a plain rope stays inside its envelope, and comes close to it" {
  study = small_study()
  rope = Rope { ..study.ropes[each(0, 1)], damping: 0.1 }
  setup = Setup { study, rope, load: 800.0, sway: study.sways[1] }
  expect closest_approach(setup, each(0..6), 70) > 0.99
}

test "any rope in any tower stays inside its envelope" (dials: [u8; 10]) {
  _ = closest_approach(dialed(dials), 1, 30)
}

// No study may have a damping over 0.2. But that's at the sway's frequency, and it weighs more on a
// slower mode. So a damping of up to 1 does to these short ropes what 0.2 does to far longer ones.
test "so does one with no damping, or with very heavy damping" {
  study = small_study()
  rope = Rope { ..compensation_rope(), damping: each(0.0, 0.3, 1.0) }
  _ = closest_approach(Setup { study, rope, load: 0.0, sway: study.sways[1] }, each(0, 3, 5), 40)
}

test "so does any rope whose slowest mode barely rings" (dials: [u8; 10], damping: u8) {
  var setup = dialed(dials)
  setup.rope.damping = between(0.1, 1.0, damping)
  _ = closest_approach(setup, 1, 30)
}

fn chain_at(floor: Size, damping: F64) -> Chain {
  study = small_study()
  Chain.of(study, Rope { ..compensation_rope(), damping }, floor, 0.0, study.sways[1])
    else panic("an ordinary rope")
}

test "a rope that's damped too heavily to ring has no bound" {
  // As above, a damping of 1 stands for 0.2 in a longer rope.
  envelope = envelope_of([chain_at(0, 1.0), chain_at(5, 1.0)])
  expect envelope.steady[0] == F32.infinity() and envelope.steady[1].is_finite()
}

test "a longer neighbor doesn't change a chain's envelope" {
  alone = envelope_of([chain_at(3, 0.01)])
  beside = envelope_of([chain_at(0, 0.01), chain_at(3, 0.01)])
  expect beside.steady[1] == alone.steady[0] and beside.extra[1] == alone.extra[0]
}

test "no chain's slowest mode is slower than the bound takes it to be" (dials: [u8; 10]) {
  Setup { study, rope, load, sway } = dialed(dials)
  chain = Chain.of(study, rope, each(0, 1), load, sway) else panic("an ordinary rope")
  expect_no_slower_mode(chain)
  expect_no_slower_mode(Chain { ..chain, grid: Grid { segments: 8, steps_per_second: 1 } })
}

// A standing wave that's slower than every mode never crosses zero.
fn expect_no_slower_mode(chain: Chain) {
  beads = beads_of([chain]).points
  mass = beads.sum(bead => F64(bead.mass[0]))
  compliance = beads.sum(bead => F64(bead.compliance[0]))
  eigenvalue = F64(least_slowest_mode) / (mass * compliance)

  var offset = 0.0, tension = 1.0
  for bead in beads {
    tension -= eigenvalue * F64(bead.mass[0]) * offset
    offset += F64(bead.compliance[0]) * tension
    expect offset > 0.0
  }
}
