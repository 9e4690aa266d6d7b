// Follows one chain's peak. It notes when each strength of sway loses its clearance, and decides
// when the rest of the duration couldn't change the outcomes.

import ./batch { Lane, stretch }
import ./beads { Row }
import ./chain { Chain }
import ./groups { SwayGroup }
import ./study { Study }

// A rope counts as having lost its clearance at this share of it. The rest covers the difference
// between a chain of points in F32 and a continuous rope.
pub const usable_share = 0.98

// A rope in resonance creeps up on its steady swing forever. So a chain may stop when its peak
// can't grow by more than this factor, unless that could take it past its clearance or the slow
// share.
pub const slack: F32 = 1.00005

// A step that the clock never reaches.
pub const too_late = Int.max_value()

pub data Outcome { safe_seconds: Size, peak: F64 }

// One chain's envelope, and the share of its ringing that's left after a stretch.
pub data Bound { steady: F32, extra: F32, ringing: F32, fading: F64 }

pub type Watch {
  chain: Chain,
  amplitudes: [F64],
  duration: Size,
  slow_share: F64,

  // The step where the duration ends, and the one from which the chain only repeats itself.
  end: Int,
  repeats: Int,

  // For each sway that has lost its clearance, from the strongest, how many steps it kept it for.
  safe_steps: List<Int> = [],
}

pub fn Watch.new(chain: Chain, sways: SwayGroup, bound: Bound, study: Study) -> Watch {
  rate = chain.grid.steps_per_second
  Watch {
    chain,
    amplitudes: sways.amplitudes,
    duration: study.duration,
    slow_share: study.slow_share,
    end: study.duration.checked_mul(rate) else too_late,
    repeats: steps_to_repeat(sways.cycle, rate, bound) else too_late,
  }
}

// Where the sway's phases repeat, the steps may always miss the crest of the steady swing, so the
// chain never reaches its envelope. But a cycle after its ringing has died, it has nothing new to
// do.
fn steps_to_repeat(cycle: F64?, rate: Int, bound: Bound) -> Int? {
  seconds = try cycle
  (steps_to_die(bound) + seconds * F64(rate)).ceil().to_int()
}

fn steps_to_die(bound: Bound) -> F64 {
  // The ringing could hold one cycle's peak down and another's up. Half the slack is for rounding.
  allowed = 0.25 * (slack - 1.0) * bound.steady / bound.ringing
  if allowed >= 1.0 { 0.0 } else { (F64(allowed).ln() / bound.fading.ln()).abs() * F64(stretch) }
}

// The step by which the chain has to be reviewed, whatever its peak.
pub fn Watch.due(self) -> Int { min(@end, @repeats) }

// A little under the peak at which the strongest sway that's still clear loses its clearance.
pub fn Watch.alarm(self) -> F32 {
  if @clear() == 0 { return F32.infinity() }
  F32(0.999999 * usable_share / @reach(@clear() - 1))
}

// How many of the sways, from the weakest, have kept their clearance.
fn Watch.clear(self) -> Int { @amplitudes.size - @safe_steps.size }

fn Watch.reach(self, rank: Int) -> F64 { @chain.span.reach(@amplitudes[rank]) }

// Takes in the stretch that brought the chain to so many steps, after which its envelope is down to
// `limit`. If the chain has finished, it adds an outcome for each sway, and returns true.
pub fn Watch.review(
  edit self,
  stretch_peaks: [Row],
  lane: Lane,
  steps: Int,
  limit: F32,
  edit outcomes: List<Outcome>,
) -> Bool {
  // The duration may have ended partway through the stretch.
  before = steps - stretch
  peaks = stretch_peaks[..min(stretch, @end - before)]
  peak = peaks[peaks.size - 1][lane]

  @note_losses(peaks, lane, before)
  if steps < @end and not @can_stop_early(steps, peak, limit) { return false }
  for rank in 0..@amplitudes.size { outcomes.push(@outcome(rank, peak)) }
  true
}

// A peak never falls, so a rope that has lost its clearance once gains no more steps.
fn Watch.note_losses(edit self, peaks: [Row], lane: Lane, before: Int) {
  while @clear() > 0 {
    reach = @reach(@clear() - 1)
    if is_clear(peaks[peaks.size - 1][lane], reach) { break }
    @safe_steps.push(before + peaks.partition_point(row => is_clear(row[lane], reach)))
  }
}

fn Watch.can_stop_early(self, steps: Int, peak: F32, limit: F32) -> Bool {
  if steps < @repeats and not (limit <= slack * peak) { return false }

  // The most that the peak could yet come to.
  ceiling = min(max(limit, peak), slack * peak)
  for rank in 0..@amplitudes.size {
    share = share_of_clearance(peak, @reach(rank))
    most = share_of_clearance(ceiling, @reach(rank))
    if share < usable_share <= most or share <= @slow_share < most { return false }
  }

  true
}

fn Watch.outcome(self, rank: Int, peak: F32) -> Outcome {
  safe_seconds = if rank < @clear() {
    @duration
  } else {
    @safe_steps[@amplitudes.size - 1 - rank] / @chain.grid.steps_per_second
  }

  Outcome { safe_seconds, peak: share_of_clearance(peak, @reach(rank)) }
}

fn is_clear(swing: F32, reach: F64) -> Bool { share_of_clearance(swing, reach) < usable_share }

// It's rounded to an F32, which is all the precision that the swing has.
fn share_of_clearance(swing: F32, reach: F64) -> F64 { F64(F32(F64(swing) * reach)) }
