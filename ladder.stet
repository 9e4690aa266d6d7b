// Chooses the periods, tensions and loads to try a rope at, so that nothing much worse lies between
// them.
//
// A swing depends sharply on how the rope's frequencies compare with the sway's. But more tension
// raises all of them by nearly the same share, so it does much the same as a longer period. The
// settings that are tried therefore form a ladder. Its two rails have closely spaced tensions, at
// the shortest and the longest period, and its rungs have closely spaced periods, at a few
// tensions. Any other setting is tuned like a nearby one on the ladder.
//
// A load only adds to the tension. So there's a ladder for each listed load, and where those of two
// neighbors don't meet, the loads between them fill the gap in each rail and rung (loads.stet).
//
// The constants here and in steps.stet are estimates, which come from comparing many ropes with
// ones that were tried far more closely.

import ./chain { Span }
import ./drift { heaviness }
import ./loads { gap_loads, listed_loads }
import ./passes { Pass, TriedLoad, is_period_to_cover }
import ./steps { max_step, step_for, steps_across, steps_inside }
import ./study { Range, Rope, Study, is_sound }

// These only bound the memory that a pass takes.
const max_tensions_per_pass = 16
const max_loads_per_pass = 64

// A rope that's too extreme to simulate shows it at the ends of the ranges.
pub fn corner_passes(study: Study, at: Size) -> List<Pass> {
  proved require is_sound(study) and at < study.ropes.size

  claim every pass in result { pass.is_in_range(study) }

  rope = study.ropes[at]
  Range { low, high } = rope.tension_range()
  range_ends(periods_to_cover(study, rope))
    .map(period => Pass { rope: at, period, tensions: [low, high], loads: listed_loads(study) })
}

// Covers a rope's tensions and loads in every sway's range. Where those overlap, the sways share
// passes.
pub fn plan_passes(study: Study, at: Size) -> List<Pass> {
  proved require is_sound(study) and at < study.ropes.size

  claim every pass in result { pass.is_in_range(study) }

  rope = study.ropes[at]
  ranges = periods_to_cover(study, rope)
  ends = range_ends(ranges)

  var passes = List<Pass>()
  for nth, end in ends {
    // A frequency goes up no faster than the root of the tension.
    step = step_for(rope, end, study.duration)
    passes.append(passes_at(study, at, end, 2.0 * step))

    next = ends.get(nth + 1) else break
    if not ranges.any(range => range.has(end) and range.has(next)) { continue }
    rungs = rung_step(study, rope, step)
    for period in steps_inside(Range { low: end, high: next }, step) {
      passes.append(passes_at(study, at, period, rungs))
    }
  }

  passes
}

// The range of periods of each sway in which a rope has several settings.
fn periods_to_cover(study: Study, rope: Rope) -> List<Range> {
  claim every range in result {
    any sway in study.sways {
      study.has_several_settings(sway, rope) and identical(range, sway.period_range())
    }
  }

  study.sways
    .filter(sway => study.has_several_settings(sway, rope))
    .map(sway => sway.period_range())
}

fn range_ends(ranges: [Range]) -> List<F64> {
  claim every end in result {
    any range in ranges { identical(end, range.low) or identical(end, range.high) }
  }

  var ends = ranges.map(range => range.low) + ranges.map(range => range.high)
  ends.sort_by(period => period)
  ends.dedup()
  ends
}

// Tries a rope at one period, with tensions that are a step apart once the load has been added.
fn passes_at(study: Study, at: Size, period: F64, step: F64) -> List<Pass> {
  proved require is_sound(study) and at < study.ropes.size
  proved require is_period_to_cover(study, study.ropes[at], period)

  claim every pass in result { pass.is_in_range(study) }

  rope = study.ropes[at]
  range = rope.tension_range()
  listed = listed_loads(study)
  gaps = gap_loads(study, rope, step)

  // A few large passes keep the lanes busier than many small ones.
  if range.low == range.high { return passes_of(at, period, [range.high], listed + gaps) }
  passes_of(at, period, steps_across(range, step), listed)
    + passes_of(at, period, [range.high], gaps)
}

fn passes_of(rope: Size, period: F64, all_tensions: [F64], all_loads: [TriedLoad]) -> List<Pass> {
  claim every pass in result {
    pass.rope == rope
      and identical(pass.period, period)
      and pass.tensions.size > 0
      and (every tension in pass.tensions {
        any given in all_tensions { identical(tension, given) }
      })
      and pass.loads.size > 0
      and every load in pass.loads {
        any given in all_loads { identical(load, given) }
      }
  }

  var passes = List<Pass>()
  for tensions in all_tensions.chunks(max_tensions_per_pass) {
    for loads in all_loads.chunks(max_loads_per_pass) {
      passes.push(Pass { rope, period, tensions, loads })
    }
  }

  passes
}

// How far apart two rungs' tensions may be. The more of a rope's tension comes from its own weight,
// the more a change of tension moves its frequencies apart, which no change of period does.
fn rung_step(study: Study, rope: Rope, step: F64) -> F64 {
  slackest = Rope { ..rope, tension: rope.tension_range().low }
  var heaviest = 0.0
  for floor in 0..study.floors.size {
    heaviest = max(heaviest, heaviness(Span.of(study, slackest, floor)))
  }

  min(step / min(heaviest / 40.0, 0.2), 2.0 * max_step)
}
