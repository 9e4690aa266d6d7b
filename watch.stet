// Follows one chain's peak. It notes when each strength of sway loses its clearance, and decides
// when the rest of the duration couldn't change the outcomes.

part proofs/watch

import ./batch { History, Lane, stretch }
import ./beads { Row }
import ./chain { Chain }
import ./groups { SwayGroup }
import ./outcome {
  Log, Outcome, has_died_by, has_settled, is_decided, is_outcome, is_rounded_down, share,
}
import ./study { Study }

// A rope counts as having lost its clearance at this share of it. The rest covers the difference
// between a chain of points in F32 and a continuous rope.
pub const usable_share = 0.98

// A rope in resonance creeps up on its steady swing forever. So a chain may stop when its peak
// can't grow by more than this factor, unless that could take it past its clearance or the slow
// share.
pub const allowed_rise: F32 = 1.00005

// A step that the clock never reaches.
pub const too_late = Int.max_value()

// One chain's envelope, and the share of its ringing that's left after a stretch.
pub data Bound { steady: F32, extra: F32, ringing: F32, fading: F64 }

pub type Watch {
  pub readonly chain: Chain,
  pub readonly sways: read SwayGroup,
  pub readonly study: read Study,
  pub readonly bound: ProofOnly<Bound>,

  // The step where the duration ends, and the one by which the ringing has died.
  end: Int,
  steady_from: Int,

  // For each sway that has lost its clearance, from the strongest, how many steps it kept it for.
  safe_steps: List<Int> = [],
}
  claim can_watch(@chain, @sways, @study) and @safe_steps.size <= @sways.amplitudes.size
  claim @end == min(@study.duration * @chain.grid.steps_per_second, too_late)
  claim @steady_from == too_late or has_died_by(@steady_from, @bound)

pub spec fn can_watch(chain: Chain, sways: SwayGroup, study: Study) -> Bool {
  1 <= study.duration <= 1 << 56
    and identical(chain.period, sways.period)
    and chain.span.top_lean != 0.0
    and every rank, amplitude in sways.amplitudes {
      0.0 <= chain.span.reach(amplitude) <= 1.2e38 and every weaker in 0..rank {
        chain.span.reach(sways.amplitudes[weaker]) <= chain.span.reach(amplitude)
      }
    }
}

// It knows which sways had lost their clearance by some step of its chain's history, and when.
pub spec fn Watch.has_seen(self, history: History, step: Int) -> Bool {
  opaque

  @has_losses(history, step)
    and every rank in 0..@clear() { is_clear(history.peaks[step], @reach(rank)) }
}

spec fn Watch.has_losses(self, history: History, step: Int) -> Bool {
  history.chain is some(chain)
    and identical(chain, @chain)
    and history.rises()
    and 0 <= step <= history.steps()
    and every nth, safe in @safe_steps {
      0 <= safe < step
        and is_clear(history.peaks[safe], @reach(@sways.amplitudes.size - 1 - nth))
        and not is_clear(history.peaks[safe + 1], @reach(@sways.amplitudes.size - 1 - nth))
    }
}

pub spec fn Watch.is_running_at(self, step: Int) -> Bool { step < @end }

pub spec fn Watch.log(self, history: History) -> Log {
  Log { chain: @chain, history, bound: @bound }
}

pub fn Watch.new(chain: Chain, sways: SwayGroup, bound: Bound, study: Study) -> Watch {
  proved require can_watch(chain, sways, study)

  claim identical(result.chain, chain) and identical(result.bound, bound)
  claim identical(result.sways, sways) and identical(result.study, study)
  claim result.has_seen(History { chain, peaks: [0.0] }, 0) and result.is_running_at(0)

  Watch {
    chain,
    sways,
    study,
    bound: proof_only(bound),
    end: study.duration.checked_mul(chain.grid.steps_per_second) else too_late,
    steady_from: steps_to_die(bound) else too_late,
  }
}

// Rounding can keep a chain just short of its envelope for good. But once its ringing has died, it
// has nothing new to do, since the worst arrival always has it at the crest of its steady swing.
pub fn steps_to_die(bound: Bound) -> Int? {
  // The ringing could hold one step's swing down and another's up. Half the allowed rise is for
  // rounding.
  allowed = 0.25 * (allowed_rise - 1.0) * bound.steady / bound.ringing
  if allowed >= 1.0 { return 0 }
  ((F64(allowed).ln() / bound.fading.ln()).abs() * F64(stretch)).ceil().to_int()
}

// The step by which the chain has to be reviewed, whatever its peak.
pub fn Watch.due(self) -> Int { min(@end, @steady_from) }

// A little under the peak at which the strongest sway that's still clear loses its clearance.
pub fn Watch.alarm(self) -> F32 {
  if @clear() == 0 { F32.infinity() } else { alarm_for(@reach(@clear() - 1)) }
}

fn alarm_for(reach: F64) -> F32 { F32(0.999999 * usable_share / reach) }

// How many of the sways, from the weakest, have kept their clearance.
fn Watch.clear(self) -> Int { @sways.amplitudes.size - @safe_steps.size }

fn Watch.reach(self, rank: Int) -> F64 { @chain.span.reach(@sways.amplitudes[rank]) }

// Takes in the stretch that brought the chain to so many steps, after which its envelope is down to
// `limit`. If the chain has finished, it adds an outcome for each sway, and returns true.
pub fn Watch.review(
  edit self,
  stretch_peaks: [Row],
  lane: Lane,
  steps: Int,
  limit: F32,
  edit outcomes: List<Outcome>,
  history: ProofOnly<History>,
) -> Bool {
  proved require steps == history.steps() and steps % stretch == 0 and stretch_peaks.size == stretch
  proved require @has_seen(history, steps - stretch) and @is_running_at(steps - stretch)
  proved require history.has_rows(stretch_peaks, lane, steps - stretch)
  proved require identical(limit, @log(history).limit())

  spec first = (old outcomes).size
  claim @is_same_watch(old self)
  claim if not result {
    @has_seen(history, steps) and @is_running_at(steps) and identical(outcomes, old outcomes)
  }

  claim if result {
    outcomes.size == first + @sways.amplitudes.size
      and (every at, outcome in old outcomes { identical(outcomes[at], outcome) })
      and every rank, amplitude in @sways.amplitudes {
        is_outcome(outcomes[first + rank], @log(history), amplitude, @study)
      }
  }

  // The duration may have ended partway through the stretch.
  before = steps - stretch
  peaks = stretch_peaks[..min(stretch, @end - before)]
  peak = peaks[peaks.size - 1][lane]

  @note_losses(peaks, lane, before, history)
  if steps < @end and not @can_stop_early(steps, peak, limit, history) { return false }
  for rank in 0..@sways.amplitudes.size { outcomes.push(@outcome(rank, peak, history)) }

  true
}

pub spec fn Watch.is_same_watch(self, other: Watch) -> Bool {
  identical(@chain, other.chain)
    and identical(@sways, other.sways)
    and identical(@study, other.study)
    and identical(@bound, other.bound)
}

// A peak never falls, so a rope that has lost its clearance once gains no more steps.
fn Watch.note_losses(
  edit self,
  peaks: [Row],
  lane: Lane,
  before: Int,
  history: ProofOnly<History>,
) {
  proved require peaks.size > 0
    and @has_seen(history, before)
    and history.has_rows(peaks, lane, before)

  claim @is_same_watch(old self) and @has_seen(history, before + peaks.size)

  while @clear() > 0 {
    invariant @is_same_watch(old self) and @has_losses(history, before + peaks.size)
    invariant every rank in 0..@clear() { is_clear(history.peaks[before], @reach(rank)) }

    reach = @reach(@clear() - 1)
    if is_clear(peaks[peaks.size - 1][lane], reach) { break }
    @safe_steps.push(before + peaks.partition_point(row => is_clear(row[lane], reach)))
  }

  proof weaker_sways_are_clear(self, history.peaks[before + peaks.size])
}

fn Watch.can_stop_early(
  self,
  steps: Int,
  peak: F32,
  limit: F32,
  history: ProofOnly<History>,
) -> Bool {
  spec log = @log(history)
  proved require steps == history.steps() and steps < @end and peak >= 0.0
  proved require identical(peak, log.peak()) and identical(limit, log.limit())

  claim if result { has_settled(log) }
  claim if result {
    every rank in 0..@sways.amplitudes.size { is_decided(log, @reach(rank), @study.slow_share) }
  }

  if steps < @steady_from and not (limit <= allowed_rise * peak) { return false }

  // The most that the peak could yet come to.
  ceiling = if limit < allowed_rise * peak { max(limit, peak) } else { allowed_rise * peak }
  for rank in 0..@sways.amplitudes.size {
    now = share_of_clearance(peak, @reach(rank))
    most = share_of_clearance(ceiling, @reach(rank))
    if now < usable_share <= most or now <= @study.slow_share < most { return false }
    proof ceiling_decides(log, ceiling, @reach(rank), @study.slow_share)
  }

  true
}

fn Watch.outcome(self, rank: Int, peak: F32, history: ProofOnly<History>) -> Outcome {
  spec log = @log(history)
  spec last = min(history.steps(), @end)
  proved require 0 <= rank < @sways.amplitudes.size and history.steps() < too_late
  proved require @has_seen(history, last) and identical(peak, history.peak_after(last))
  proved require last == @end
    or (has_settled(log) and is_decided(log, @reach(rank), @study.slow_share))

  claim is_outcome(result, log, @sways.amplitudes[rank], @study)

  safe_seconds = if rank < @clear() {
    @study.duration
  } else {
    safe_steps = @safe_steps[@sways.amplitudes.size - 1 - rank]
    proof rounds_down(log, safe_steps, @reach(rank), @study.duration)
    safe_steps / @chain.grid.steps_per_second
  }

  Outcome { safe_seconds, peak: share_of_clearance(peak, @reach(rank)) }
}

fn is_clear(swing: F32, reach: F64) -> Bool { share_of_clearance(swing, reach) < usable_share }

// It's rounded to an F32, which is all the precision that the swing has.
fn share_of_clearance(swing: F32, reach: F64) -> F64 { F64(F32(F64(swing) * reach)) }
