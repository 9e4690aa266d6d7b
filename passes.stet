// Chooses the periods, tensions and loads to try a rope at, so that nothing much worse lies between
// them.
//
// A swing depends sharply on how the rope's frequencies compare with the sway's. But more tension
// raises all of them by nearly the same share, so it does much the same as a longer period. The
// settings that are tried therefore form a ladder. Its two rails have closely spaced tensions, at
// the shortest and the longest period, and its rungs have closely spaced periods, at a few
// tensions. Any other setting is tuned like a nearby one on the ladder.
//
// A load only adds to the tension. So there's a ladder for each listed load, and where those of two
// neighbors don't meet, the loads between them fill the gap in each rail and rung.
//
// The constants here are estimates, which come from comparing many ropes with ones that were tried
// far more closely.

import ./chain { Span, gravity }
import ./drift { heaviness }
import ./study { Invalid, Range, Rope, Study, Sway, is_sound }

// In a pass, a rope gets only this share of its clearance. The rest covers the wider swing that it
// may have at a setting that isn't tried, which was under 2% in those comparisons.
pub const tried_share = 0.95

// One rope at one period, with each of several tensions and loads, at every floor and strength of
// sway.
pub data Pass { rope: Size, period: F64, tensions: List<F64>, loads: List<TriedLoad> }

// `listed` is the position of the study's load whose trial answers for this one.
pub data TriedLoad { mass: F64, listed: Size }

// These only bound the memory that a pass takes.
const max_tensions_per_pass = 16
const max_loads_per_pass = 64

// It's inside its rope's range, and inside that of a sway in which the rope has several settings.
pub spec fn Pass.is_in_range(self, study: Study) -> Bool {
  @rope < study.ropes.size
    and is_wanted(study, study.ropes[@rope], @period)
    and @tensions.size > 0
    and every tension in @tensions { study.ropes[@rope].tension_range().has(tension) }
    and @loads.size > 0
    and every load in @loads { load.is_in_range(study) }
}

// It's from the lightest listed load to the heaviest.
pub spec fn TriedLoad.is_in_range(self, study: Study) -> Bool {
  @listed < study.loads.size
    and (any lighter in study.loads { lighter <= @mass })
    and any heavier in study.loads { @mass <= heavier }
}

spec fn is_wanted(study: Study, rope: Rope, period: F64) -> Bool {
  any sway in study.sways {
    study.is_rough(sway, rope) and sway.period_range().has(period)
  }
}

// A trial that has just one setting keeps its exact answer, though another sway's pass may match
// it.
pub fn Pass.counts_for(self, study: Study, sway: Size) -> Bool {
  require @rope < study.ropes.size, sway < study.sways.size

  study.is_rough(study.sways[sway], study.ropes[@rope])
    and study.sways[sway].period_range().has(@period)
}

// The pass as a study that has no ranges, with a rope for each tension.
pub fn Pass.study(self, whole: Study) -> Study {
  require @rope < whole.ropes.size

  claim if is_sound(whole) and @is_in_range(whole) { is_sound(result) }
  claim every at, sway in result.sways {
    identical(sway, Sway { amplitude: whole.sways[at].amplitude, period: @period })
  }

  claim result.ropes.size == @tensions.size and every at, tried in result.ropes {
    identical(tried.tension, @tensions[at])
      and identical(tried.clearance, whole.ropes[@rope].clearance * 0.95)
  }

  claim result.loads.size == @loads.size
    and every at, mass in result.loads { identical(mass, @loads[at].mass) }

  rope = whole.ropes[@rope]
  clearance = rope.clearance * tried_share
  proof some_clearance_is_left(rope.clearance)
  Study {
    ..whole,
    ropes: @tensions.map(tension => Rope { ..rope, tension, tensions: none, clearance }),
    loads: @loads.map(load => load.mass),
    sways: whole.sways.map(sway => Sway { amplitude: sway.amplitude, period: @period }),
  }
}

proof fn some_clearance_is_left(clearance: F64) {
  claim if 0.0 < clearance < F64.infinity() { 0.0 < clearance * tried_share < F64.infinity() }

  if 0.0 < clearance < F64.infinity() { scaling_keeps_order(tried_share, 5.0e-324, clearance) }
}

proof fn scaling_keeps_order(share: F64, lower: F64, higher: F64) {
  require 0.0 < share <= 1.0, 0.0 < lower <= higher < F64.infinity()

  claim lower * share <= higher * share
}

// With less damping than this, the steps get smaller without end as the duration grows.
const next_to_no_damping = 0.002
const max_steps = 1000.0

pub spec fn is_too_wide(study: Study) -> Bool {
  any rope in study.ropes {
    rope.damping < 0.002 and any sway in study.sways { too_wide(study, sway, rope) is not none }
  }
}

// Says what would take too many steps, if anything would.
fn too_wide(study: Study, sway: Sway, rope: Rope) -> Str? {
  if not study.is_rough(sway, rope) { return none }
  (periods, tensions) = (sway.period_range(), rope.tension_range())
  limit = max_steps * step_for(rope, periods.low, study.duration)
  if max(width_of(periods), width_of(tensions) / 2.0) > limit { return "such wide ranges" }

  loaded = study.loads.map(load => tensions.low + weight_on(rope, load))
  spread = Range { low: try loaded.min(), high: try loaded.max() }
  if width_of(spread) / 2.0 > limit { "loads so far apart" } else { none }
}

pub fn check_widths(study: Study) fails Invalid {
  proved require is_sound(study)

  claim fails == is_too_wide(study)

  for at, rope in study.ropes {
    if rope.damping >= next_to_no_damping { continue }
    for level, sway in study.sways {
      if too_wide(study, sway, rope) is some(what) {
        fail Invalid {
          field: "ropes[{at}]",
          reason: "has too little damping to cover {what} in sways[{level}]",
        }
      }
    }
  }
}

// A rope that's too extreme to simulate shows it at the ends of the ranges.
pub fn corner_passes(study: Study, at: Size) -> List<Pass> {
  proved require is_sound(study) and at < study.ropes.size

  claim every pass in result { pass.is_in_range(study) }

  rope = study.ropes[at]
  Range { low, high } = rope.tension_range()
  range_ends(rough_ranges(study, rope))
    .map(period => Pass { rope: at, period, tensions: [low, high], loads: listed_loads(study) })
}

// Covers a rope's tensions and loads in every sway's range. Where those overlap, the sways share
// passes.
pub fn plan_passes(study: Study, at: Size) -> List<Pass> {
  proved require is_sound(study) and at < study.ropes.size

  claim every pass in result { pass.is_in_range(study) }

  rope = study.ropes[at]
  ranges = rough_ranges(study, rope)
  ends = range_ends(ranges)

  var passes = List<Pass>()
  for nth, end in ends {
    // A frequency goes up no faster than the root of the tension.
    step = step_for(rope, end, study.duration)
    passes.append(passes_at(study, at, end, 2.0 * step))

    next = ends.get(nth + 1) else break
    if not ranges.any(range => range.has(end) and range.has(next)) { continue }
    rungs = rung_step(study, rope, step)
    for period in between(Range { low: end, high: next }, step) {
      passes.append(passes_at(study, at, period, rungs))
    }
  }

  passes
}

// The periods of each sway in which a rope has more than one setting.
fn rough_ranges(study: Study, rope: Rope) -> List<Range> {
  claim every range in result {
    any sway in study.sways {
      study.is_rough(sway, rope) and identical(range, sway.period_range())
    }
  }

  study.sways.filter(sway => study.is_rough(sway, rope)).map(sway => sway.period_range())
}

fn range_ends(ranges: [Range]) -> List<F64> {
  claim every end in result {
    any range in ranges { identical(end, range.low) or identical(end, range.high) }
  }

  var ends = ranges.map(range => range.low) + ranges.map(range => range.high)
  ends.sort_by(period => period)
  ends.dedup()
  ends
}

// Tries a rope at one period, with tensions that are a step apart once the load has been added.
fn passes_at(study: Study, at: Size, period: F64, step: F64) -> List<Pass> {
  proved require is_sound(study) and at < study.ropes.size
  proved require is_wanted(study, study.ropes[at], period)

  claim every pass in result { pass.is_in_range(study) }

  rope = study.ropes[at]
  range = rope.tension_range()
  listed = listed_loads(study)
  gaps = gap_loads(study, rope, step)

  // A few large passes keep the lanes busier than many small ones.
  if range.low == range.high { return passes_of(at, period, [range.high], listed + gaps) }
  passes_of(at, period, across(range, step), listed) + passes_of(at, period, [range.high], gaps)
}

fn passes_of(rope: Size, period: F64, all_tensions: [F64], all_loads: [TriedLoad]) -> List<Pass> {
  claim every pass in result {
    pass.rope == rope
      and identical(pass.period, period)
      and pass.tensions.size > 0
      and (every tension in pass.tensions {
        any given in all_tensions { identical(tension, given) }
      })
      and pass.loads.size > 0
      and every load in pass.loads {
        any given in all_loads { identical(load, given) }
      }
  }

  var passes = List<Pass>()
  for tensions in all_tensions.chunks(max_tensions_per_pass) {
    for loads in all_loads.chunks(max_loads_per_pass) {
      passes.push(Pass { rope, period, tensions, loads })
    }
  }

  passes
}

fn listed_loads(study: Study) -> List<TriedLoad> {
  proved require is_sound(study)

  claim result.size > 0 and every load in result { load.is_in_range(study) }

  List.filled_by(study.loads.size, listed => TriedLoad { mass: study.loads[listed], listed })
}

// The loads to try at a rope's greatest tension, between the listed ones. The nearer of the two
// answers for each, as often as it's listed.
fn gap_loads(study: Study, rope: Rope, step: F64) -> List<TriedLoad> {
  claim every load in result { load.is_in_range(study) }

  var masses = study.loads.sorted_by(mass => mass), loads = List<TriedLoad>()
  masses.dedup()
  for at in 1..masses.size {
    invariant every load in loads { load.is_in_range(study) }

    (lighter, heavier) = (masses[at - 1], masses[at])
    for mass in masses_between(rope, lighter, heavier, step) {
      nearer = if mass - lighter <= heavier - mass { lighter } else { heavier }
      for listed, load in study.loads {
        if load == nearer { loads.push(TriedLoad { mass, listed }) }
      }
    }
  }

  loads
}

// The gap is from the greatest tension with the lighter load, to the least with the heavier.
fn masses_between(rope: Rope, lighter: F64, heavier: F64, step: F64) -> List<F64> {
  claim every mass in result { lighter < mass < heavier }

  Range { low, high } = rope.tension_range()
  gap = Range { low: high + weight_on(rope, lighter), high: low + weight_on(rope, heavier) }
  if gap.low >= gap.high { return [] }
  between(gap, step)
    .map(tension => (tension - high) / weight_on(rope, 1.0))
    .filter(mass => lighter < mass < heavier)
}

// What a load adds to a rope's tension.
fn weight_on(rope: Rope, load: F64) -> F64 { gravity * rope.load_share * load }

// Even a rope that hardly rings has a swing that curves with the period.
const max_step = 0.02

// How far apart two periods may be, as a share of either. A resonance is about as wide as the
// damping, unless the sway ends before it has grown that sharp.
fn step_for(rope: Rope, period: F64, duration: Int) -> F64 {
  min(max(rope.damping / 4.0, period / F64(duration) / 10.0), max_step)
}

// How far apart two rungs' tensions may be. The more of a rope's tension comes from its own weight,
// the more a change of tension moves its frequencies apart, which no change of period does.
fn rung_step(study: Study, rope: Rope, step: F64) -> F64 {
  slackest = Rope { ..rope, tension: rope.tension_range().low }
  var heaviest = 0.0
  for floor in 0..study.floors.size {
    heaviest = max(heaviest, heaviness(Span.of(study, slackest, floor)))
  }

  min(step / min(heaviest / 40.0, 0.2), 2.0 * max_step)
}

fn across(range: Range, step: F64) -> List<F64> {
  claim if range.low <= range.high {
    every value in result { range.has(value) }
  }

  if range.low == range.high { return [range.low] }
  [range.low] + between(range, step) + [range.high]
}

// Divides a range into equal ratios, with logarithms of at most `step`. The ends are left out.
fn between(range: Range, step: F64) -> List<F64> {
  claim every value in result { range.low < value < range.high }

  (start, width) = (range.low.ln(), width_of(range))
  steps = (width / step).ceil().to_int() else panic("a range has a modest number of steps")
  values = List.filled_by(max(steps - 1, 0), at => (start + width * F64(at + 1) / F64(steps)).exp())

  // In a range that's only a few roundings wide, one can land outside.
  values.filter(value => range.low < value < range.high)
}

fn width_of(range: Range) -> F64 { range.high.ln() - range.low.ln() }
