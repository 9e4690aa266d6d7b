// Refuses ranges and loads that would take too many steps to cover.

import ./loads { weight_on }
import ./steps { step_for, width_of }
import ./study { Invalid, Range, Rope, Study, Sway, is_sound }

// With less damping than this, the steps get smaller without end as the duration grows.
const next_to_no_damping = 0.002
const max_steps = 1000.0

// What takes too many steps, and how a refusal says so.
table Excess | wording: Str {
  ranges     | "such wide ranges"
  loads      | "loads so far apart"
}

pub fn check_widths(study: Study) fails Invalid {
  proved require is_sound(study)

  claim fails == is_too_wide(study)

  for at, rope in study.ropes {
    if rope.damping >= next_to_no_damping { continue }
    for sway in 0..study.sways.size {
      if find_excess(study, study.sways[sway], rope) is some(excess) {
        fail Invalid {
          field: "ropes[{at}]",
          reason: "has too little damping to cover {excess.wording} in sways[{sway}]",
        }
      }
    }
  }
}

fn find_excess(study: Study, sway: Sway, rope: Rope) -> Excess? {
  if not study.has_several_settings(sway, rope) { return none }
  (periods, tensions) = (sway.period_range(), rope.tension_range())
  limit = max_steps * step_for(rope, periods.low, study.duration)
  if max(width_of(periods), width_of(tensions) / 2.0) > limit { return :ranges }

  loaded = study.loads.map(load => tensions.low + weight_on(rope, load))
  spread = Range { low: try loaded.min(), high: try loaded.max() }
  if width_of(spread) / 2.0 > limit { :loads } else { none }
}

// What the claims know of this refusal: it takes a rope whose damping is under 0.002. Where
// `find_excess` draws the line is only tested.
pub spec fn is_too_wide(study: Study) -> Bool {
  any rope in study.ropes {
    rope.damping < 0.002 and any sway in study.sways { find_excess(study, sway, rope) is not none }
  }
}
