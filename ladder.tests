import ./study { Sway }
import ./tests/samples { small_study }

type Dials = List<[u8; 2]> where 1 <= it.size <= 4

// Its sways' ranges may overlap, nest, touch or lie apart.
fn study_of(dials: Dials, damping: u8) -> Study {
  var study = Study { ..small_study(), loads: [0.0], duration: 1800 }
  study.ropes[0].damping = F64(damping) / 5000.0
  study.sways = List.filled_by(dials.size, at => {
    low = 5.0 + F64(dials[at][0]) / 128.0
    high = low + F64(dials[at][1]) / 256.0
    Sway { amplitude: F64(at), period: low, periods: Range { low, high } }
  })

  study
}

test "each range is tried from end to end, in steps well inside a resonance" (
  dials: Dials,
  damping: u8,
) {
  study = study_of(dials, damping)
  periods = plan_passes(study, 0).map(pass => pass.period)
  ranges = study.sways.map(sway => sway.period_range()).filter(range => range.low < range.high)
  expect periods.all(period => ranges.any(range => range.has(period)))

  for range in ranges {
    inside = periods.filter(period => range.has(period))
    expect inside.first() == range.low and inside.last() == range.high
    for at in 1..inside.size {
      allowed = max(study.ropes[0].damping / 4.0, inside[at] / 18_000.0)
      expect 0.0 < (inside[at] / inside[at - 1]).ln() <= 1.0001 * allowed
    }
  }
}

// The tensions that are tried at a period.
fn tensions_at(passes: [Pass], period: F64) -> List<F64> {
  passes.filter(pass => pass.period == period).flat_map(pass => pass.tensions)
}

test "tensions are close together on the rails, and there are more rungs if the rope is slack" {
  (tension, rungs) = each((60_000.0, 7), (1.0, 22))
  var study = study_of([[0, 64]], 40)
  study.ropes[0].tension = tension
  study.ropes[0].tensions = Range { low: 0.9 * tension, high: 1.1 * tension }
  passes = plan_passes(study, 0)
  for pass in passes {
    tensions = tensions_at(passes, pass.period)
    expect tensions.first() == 0.9 * tension and tensions.last() == 1.1 * tension
    expect tensions.is_sorted()
    expect tensions.size == if pass.period == 5.0 or pass.period == 5.25 { 52 } else { rungs }
  }
}

type Loads = List<u8> where 1 <= it.size <= 5

test "no load is more than a step from one that's tried, in any order and with any tensions" (
  loads: Loads,
  width: u8,
) {
  var study = Study { ..small_study(), loads: loads.map(load => 10.0 * F64(load)), duration: 1800 }
  high = 6000.0 + F64(width % 4) * F64(width)
  study.ropes[0].tensions = Range { low: 6000.0, high }
  study.sways[0].periods = Range { low: 6.0, high: 6.0001 }

  // What the rope's lower end is pulled by, for each try.
  var pulls = List<F64>()
  for pass in plan_passes(study, 0).filter(pass => pass.period == 6.0) {
    for tried in pass.loads {
      distance = (study.loads[tried.listed] - tried.mass).abs()
      expect study.loads.all(load => distance <= (load - tried.mass).abs())
      pulls.append(pass.tensions.map(tension => tension + 9.80665 * 0.125 * tried.mass))
    }
  }

  pulls.sort_by(pull => pull)
  expect pulls.first() == study.loads.min().map(load => 6000.0 + 9.80665 * 0.125 * load)
  expect pulls.last() == study.loads.max().map(load => high + 9.80665 * 0.125 * load)
  for at in 1..pulls.size {
    expect (pulls[at] / pulls[at - 1]).ln() <= 1.0001 * 0.005 / 2.0
  }
}
