// Chooses the loads to try a rope with: those that are listed, and enough to fill the gaps between.

import ./chain { gravity }
import ./passes { TriedLoad }
import ./steps { steps_inside }
import ./study { Range, Rope, Study, is_sound }

pub fn listed_loads(study: Study) -> List<TriedLoad> {
  proved require is_sound(study)

  claim result.size > 0 and every load in result { load.is_in_range(study) }

  List.filled_by(study.loads.size, listed => TriedLoad { mass: study.loads[listed], listed })
}

// The loads to try at a rope's greatest tension, between the listed ones. The nearer of the two
// answers for each, as often as it's listed.
pub fn gap_loads(study: Study, rope: Rope, step: F64) -> List<TriedLoad> {
  claim every load in result { load.is_in_range(study) }

  var masses = study.loads.sorted_by(mass => mass), loads = List<TriedLoad>()
  masses.dedup()
  for at in 1..masses.size {
    invariant every load in loads { load.is_in_range(study) }

    (lighter, heavier) = (masses[at - 1], masses[at])
    for mass in masses_between(rope, lighter, heavier, step) {
      nearer = if mass - lighter <= heavier - mass { lighter } else { heavier }
      for listed, load in study.loads {
        if load == nearer { loads.push(TriedLoad { mass, listed }) }
      }
    }
  }

  loads
}

// The gap is from the greatest tension with the lighter load, to the least with the heavier.
fn masses_between(rope: Rope, lighter: F64, heavier: F64, step: F64) -> List<F64> {
  claim every mass in result { lighter < mass < heavier }

  Range { low, high } = rope.tension_range()
  gap = Range { low: high + weight_on(rope, lighter), high: low + weight_on(rope, heavier) }
  if gap.low >= gap.high { return [] }
  steps_inside(gap, step)
    .map(tension => (tension - high) / weight_on(rope, 1.0))
    .filter(mass => lighter < mass < heavier)
}

// What a load adds to a rope's tension.
pub fn weight_on(rope: Rope, load: F64) -> F64 { gravity * rope.load_share * load }
