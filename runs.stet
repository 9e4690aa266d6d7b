// Runs a chain for every span and period, and finds what each strength of sway does to it.

import parallel
import ./batch { Batch }
import ./beads { lanes }
import ./chain { Chain, Span }
import ./study { Study, Sway }

// A rope counts as having lost its clearance at this share of it. The rest covers the difference
// between a chain of points in F32 and a continuous rope.
pub const usable_share = 0.98

// The sways that have one period, from the weakest. `levels` are their positions in the study.
pub data SwayGroup { period: F64, levels: List<Int>, amplitudes: List<F64> }

pub data Outcome { safe_seconds: Size = 0, peak: F64 = 0.0 }

data Run { chain: Chain, span: Int, group: Int }

// Returns an outcome for each sway, and within that for each span, or none if one of them is too
// extreme to simulate.
pub fn run_all(spans: [Span], groups: [SwayGroup], study: Study) -> List<Outcome>? {
  var runs = List<Run>()
  for group, sways in groups {
    strongest = Sway {
      amplitude: sways.amplitudes[sways.amplitudes.size - 1],
      period: sways.period,
    }

    for at, span in spans {
      runs.push(Run { chain: try span.chain(strongest), span: at, group })
    }
  }

  // A batch's chains have to take the same steps, and waste least if they're about as long.
  runs.sort_by(run => (-run.chain.grid.steps_per_second, -run.chain.grid.segments))
  var batches = List<List<Run>>()
  for same_steps in runs.chunks_by(run => run.chain.grid.steps_per_second) {
    for batch in same_steps.chunks(lanes) { batches.push(copy batch) }
  }

  results = parallel.map(batches, batch => run_batch(batch, groups, study.duration))
  var outcomes = List.filled(study.sways.size * spans.size, Outcome {})
  for index, batch in batches {
    for lane, run in batch {
      for at, level in groups[run.group].levels {
        outcomes[level * spans.size + run.span] = results[index][lane][at]
      }
    }
  }

  outcomes
}

// Returns an outcome for each run, and within that for each of its sways.
fn run_batch(runs: [Run], groups: [SwayGroup], duration: Int) -> List<List<Outcome>> {
  // allow(slow-guard): It compares at most sixteen numbers, once for a whole batch.
  var batch = Batch(runs.map(run => run.chain))
  var outcomes = runs.map(run => List.filled(groups[run.group].levels.size, Outcome {}))
  for second in 1..=duration {
    batch.advance_second()

    // A peak never falls, so a rope that has lost its clearance once gains no more seconds.
    for lane, run in runs {
      for at, edit outcome in outcomes[lane] {
        reach = run.chain.span.reach(groups[run.group].amplitudes[at])
        outcome.peak = share_of_clearance(batch.peak[lane], reach)
        if outcome.peak < usable_share { outcome.safe_seconds = second }
      }
    }
  }

  outcomes
}

// It's rounded to an F32, which is all the precision that the swing has.
fn share_of_clearance(swing: F32, reach: F64) -> F64 { F64(F32(F64(swing) * reach)) }
