// Defines a pass, which tries one rope at other settings than its own. A setting is a period, a
// tension and a load. ladder.stet chooses the passes, and survey.stet runs them.

import ./study { Rope, Study, Sway, is_sound }

// In a pass, a rope gets only this share of its clearance. The rest covers the wider swing that it
// may have at a setting that isn't tried, which was under 2% in ropes that were tried far more
// closely.
pub const tried_share = 0.95

// One rope at one period, with each of several tensions and loads, at every floor and strength of
// sway.
pub data Pass { rope: Size, period: F64, tensions: List<F64>, loads: List<TriedLoad> }

// `listed` is the position of the study's load whose trial answers for this one.
pub data TriedLoad { mass: F64, listed: Size }

// It only tries settings that the study has to answer for.
pub spec fn Pass.is_in_range(self, study: Study) -> Bool {
  @rope < study.ropes.size
    and is_period_to_cover(study, study.ropes[@rope], @period)
    and @tensions.size > 0
    and every tension in @tensions { study.ropes[@rope].tension_range().has(tension) }
    and @loads.size > 0
    and every load in @loads { load.is_in_range(study) }
}

// It's from the lightest listed load to the heaviest.
pub spec fn TriedLoad.is_in_range(self, study: Study) -> Bool {
  @listed < study.loads.size
    and (any lighter in study.loads { lighter <= @mass })
    and any heavier in study.loads { @mass <= heavier }
}

// It's in the range of a sway in which the rope has several settings.
pub spec fn is_period_to_cover(study: Study, rope: Rope, period: F64) -> Bool {
  any sway in study.sways {
    study.has_several_settings(sway, rope) and sway.period_range().has(period)
  }
}

// A trial that has just one setting keeps its exact answer, though another sway's pass may match
// it.
pub fn Pass.counts_for(self, study: Study, sway: Size) -> Bool {
  require @rope < study.ropes.size, sway < study.sways.size

  study.has_several_settings(study.sways[sway], study.ropes[@rope])
    and study.sways[sway].period_range().has(@period)
}

// The pass as a study that has no ranges, with a rope for each tension.
pub fn Pass.study(self, whole: Study) -> Study {
  require @rope < whole.ropes.size

  claim if is_sound(whole) and @is_in_range(whole) { is_sound(result) }
  claim every at, sway in result.sways {
    identical(sway, Sway { amplitude: whole.sways[at].amplitude, period: @period })
  }

  claim result.ropes.size == @tensions.size and every at, tried in result.ropes {
    identical(tried.tension, @tensions[at])
      and identical(tried.clearance, whole.ropes[@rope].clearance * 0.95)
  }

  claim result.loads.size == @loads.size
    and every at, mass in result.loads { identical(mass, @loads[at].mass) }

  rope = whole.ropes[@rope]
  clearance = rope.clearance * tried_share
  proof some_clearance_is_left(rope.clearance)
  Study {
    ..whole,
    ropes: @tensions.map(tension => Rope { ..rope, tension, tensions: none, clearance }),
    loads: @loads.map(load => load.mass),
    sways: whole.sways.map(sway => Sway { amplitude: sway.amplitude, period: @period }),
  }
}

proof fn some_clearance_is_left(clearance: F64) {
  claim if 0.0 < clearance < F64.infinity() { 0.0 < clearance * tried_share < F64.infinity() }

  if 0.0 < clearance < F64.infinity() { scaling_keeps_order(tried_share, 5.0e-324, clearance) }
}

proof fn scaling_keeps_order(share: F64, lower: F64, higher: F64) {
  require 0.0 < share <= 1.0, 0.0 < lower <= higher < F64.infinity()

  claim lower * share <= higher * share
}
