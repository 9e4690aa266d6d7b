// Chooses the periods to try a rope at, so that nothing much worse lies between them.
//
// The constants here are estimates, which come from comparing many ropes with ones that were tried
// far more closely.

import ./study { Range, Rope, Study, Sway, is_rough }

// In a pass, a rope gets only this share of its clearance. The rest covers the wider swing that it
// may have between two passes, which was under 2% in those comparisons.
pub const tried_share = 0.95

// One rope at one period, at every floor, and with every load and strength of sway.
pub data Pass { rope: Size, period: F64 }

// The pass as a study that has no ranges.
pub fn Pass.study(self, whole: Study) -> Study {
  rope = whole.ropes[@rope]
  Study {
    ..whole,
    ropes: [Rope { ..rope, clearance: tried_share * rope.clearance }],
    sways: whole.sways.map(sway => Sway { amplitude: sway.amplitude, period: @period }),
  }
}

// Covers every sway's range, with both of its ends. Where ranges overlap, their sways share passes.
pub fn plan_passes(study: Study, at: Size) -> List<Pass> {
  rope = study.ropes[at]
  ranges = study.sways.filter(sway => is_rough(sway)).map(sway => sway.period_range())
  var ends = ranges.map(range => range.low) + ranges.map(range => range.high)
  ends.sort_by(period => period)
  ends.dedup()

  var passes = List<Pass>()
  for nth, end in ends {
    passes.push(Pass { rope: at, period: end })

    next = ends.get(nth + 1) else break
    if not ranges.any(range => range.has(end) and range.has(next)) { continue }
    for period in between(Range { low: end, high: next }, step_for(rope, end, study.duration)) {
      passes.push(Pass { rope: at, period })
    }
  }

  passes
}

// Even a rope that hardly rings has a swing that curves with the period.
const max_step = 0.02

// How far apart two periods may be, as a share of either. A resonance is about as wide as the
// damping, unless the sway ends before it has grown that sharp.
fn step_for(rope: Rope, period: F64, duration: Int) -> F64 {
  min(max(rope.damping / 4.0, period / F64(duration) / 10.0), max_step)
}

// Divides a range into equal ratios, with logarithms of at most `step`. The ends are left out.
fn between(range: Range, step: F64) -> List<F64> {
  (start, width) = (range.low.ln(), width_of(range))
  steps = (width / step).ceil().to_int() else panic("a range has a modest number of steps")
  List.filled_by(max(steps - 1, 0), at => (start + width * F64(at + 1) / F64(steps)).exp())
}

fn width_of(range: Range) -> F64 { range.high.ln() - range.low.ln() }
