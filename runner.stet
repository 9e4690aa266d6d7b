// Keeps a batch's lanes busy. It notes when each chain loses its clearance, and gives its lane to
// the next as soon as the rest of the duration couldn't change its outcomes.

import ./batch { Batch, Lane, Lineup, stretch }
import ./beads { Row, WideRow, lanes, wide_zeros, zeros }
import ./chain { Chain, Span }
import ./envelope { Envelope }

// A rope counts as having lost its clearance at this share of it. The rest covers the difference
// between a chain of points in F32 and a continuous rope.
pub const usable_share = 0.98

// A rope in resonance creeps up on its steady swing forever. So a chain may stop when its peak
// can't grow by more than this factor, unless that could take it past its clearance or the slow
// share.
const slack: F32 = 1.00005

// The sways that have one period.
pub type SwayGroup {
  pub readonly period: F64,

  // From the weakest.
  pub readonly amplitudes: List<F64>,

  // After this many seconds, the steps fall on the same phases of the sway again.
  cycle: F64?,
}

// A longer cycle's phases are so close together that one is within `slack` of the crest.
const max_periods_per_cycle = 256

pub fn SwayGroup.new(period: F64, take amplitudes: List<F64>) -> SwayGroup {
  for periods in 1..=max_periods_per_cycle {
    seconds = period * F64(periods)
    if (seconds - seconds.round_half_even()).abs() <= 4.0 * F64.epsilon() * seconds {
      return SwayGroup { period, amplitudes, cycle: seconds }
    }
  }

  SwayGroup { period, amplitudes, cycle: none }
}

pub fn SwayGroup.add(edit self, amplitude: F64) { @amplitudes.push(amplitude) }

pub spec fn SwayGroup.rises_to(self, strongest: F64) -> Bool {
  every rank, amplitude in @amplitudes {
    0.0 <= amplitude <= strongest and every weaker in 0..rank { @amplitudes[weaker] <= amplitude }
  }
}

pub data Outcome { safe_seconds: Size = 0, peak: F64 = 0.0 }

// The chain in one lane.
data Watch {
  span: Span,
  steps_per_second: Int,
  group: Int,

  // Where its outcomes begin, and how many of its sways, from the weakest, have kept their
  // clearance.
  first: Int,
  clear: Int,

  // Steps on the runner's clock: where it started, where its duration ends, and from where it only
  // repeats itself.
  start: Int,
  end: Int,
  repeats: Int,
}

// A step that the clock never reaches.
const too_late = Int.max_value()

pub type Runner {
  groups: [SwayGroup],
  duration: Size,
  slow_share: F64,
  batch: Batch,
  watches: [Watch?; lanes] = [none; lanes],

  // A bit for each lane.
  busy: u16 = 0,

  // How many steps have been taken.
  now: Int = 0,

  // A lane is looked at when the clock reaches `due`, its peak reaches `alarm`, or what's left of
  // its envelope is down to its peak.
  due: [Int; lanes] = [0; lanes],
  alarm: Row = zeros,
  steady: Row = zeros,
  extra: WideRow = wide_zeros,
  fading: WideRow = wide_zeros,
}

pub fn Runner.new(groups: [SwayGroup], duration: Size, slow_share: F64) -> Runner {
  Runner { groups, duration, slow_share, batch: Batch() }
}

// Starts a chain once a lane is free. It has an outcome for each of its group's sways, from
// `first`, and they're filled in by the time that `finish` returns.
pub fn Runner.run(
  edit self,
  chain: Chain,
  group: Int,
  first: Int,
  lineup: Lineup,
  envelope: Envelope,
  from: Lane,
  edit outcomes: [Outcome],
) {
  proved require from < lineup.chains.size and identical(lineup.chains[from], chain)
  proved require identical(envelope.chains, lineup.chains)

  sways = @groups[group]

  // A rope that nothing shakes would never swing up to its envelope.
  if chain.span.top_lean == 0.0 {
    outcomes[first..first + sways.amplitudes.size].fill(Outcome {
      safe_seconds: @duration,
      peak: 0.0,
    })

    return
  }

  while @busy == u16.max_value() { @advance(edit outcomes) }
  lane = Int((~@busy).trailing_zeros())
  @busy |= u16(1) << lane
  @batch.start(lane, lineup, from, chain.grid.segments)

  rate = chain.grid.steps_per_second
  watch = Watch {
    span: chain.span,
    steps_per_second: rate,
    group,
    first,
    clear: sways.amplitudes.size,
    start: @now,
    end: @duration.checked_mul(rate)?.checked_add(@now) else too_late,
    repeats: steps_to_repeat(sways, rate, envelope, lineup, from)?.checked_add(@now) else too_late,
  }

  @watches[lane] = watch
  @due[lane] = min(watch.end, watch.repeats)
  @alarm[lane] = alarm_for(watch, sways)
  @steady[lane] = envelope.steady[from]
  @extra[lane] = envelope.extra[from]
  @fading[lane] = lineup.fading[from]
}

pub fn Runner.finish(edit self, edit outcomes: [Outcome]) {
  while @busy != 0 {
    for lane in 0..lanes {
      if @watches[lane] is none { @batch.stop(lane) }
    }

    @advance(edit outcomes)
  }
}

// Where the sway's phases repeat, the steps may always miss the crest of the steady swing, so the
// chain never reaches its envelope. But a cycle after its ringing has died, it has nothing new to
// do.
fn steps_to_repeat(
  sways: SwayGroup,
  rate: Int,
  envelope: Envelope,
  lineup: Lineup,
  from: Lane,
) -> Int? {
  cycle = try sways.cycle

  // The ringing could hold one cycle's peak down and another's up. Half the slack is for rounding.
  allowed = 0.25 * (slack - 1.0) * envelope.steady[from] / envelope.ringing[from]
  stretches = if allowed >= 1.0 {
    0.0
  } else {
    (F64(allowed).ln() / lineup.fading[from].ln()).abs()
  }

  (stretches * F64(stretch) + cycle * F64(rate)).ceil().to_int()
}

// A little under the peak at which the strongest sway that's still clear loses its clearance.
fn alarm_for(watch: Watch, sways: SwayGroup) -> F32 {
  if watch.clear == 0 { return F32.infinity() }
  F32(0.999999 * usable_share / watch.span.reach(sways.amplitudes[watch.clear - 1]))
}

// Takes steps until some lanes need to be looked at, and does that.
fn Runner.advance(edit self, edit outcomes: [Outcome]) {
  var flagged = @advance_to_event()
  while flagged != 0 {
    lane = Int(flagged.trailing_zeros())
    flagged &= flagged - 1
    if @review(lane, edit outcomes) {
      @watches[lane] = none
      @busy &= ~(u16(1) << lane)
    }
  }
}

simd fn Runner.advance_to_event(edit self) -> u16 {
  loop {
    @batch.advance()
    @now += stretch

    peak = copy @batch.peaks[stretch - 1]
    var extra = @extra, flagged: u16 = 0
    for k in 0..lanes {
      extra[k] *= @fading[k]
      is_flagged = (peak[k] >= @alarm[k]) | (@steady[k] + F32(extra[k]) <= slack * peak[k])
      flagged |= if is_flagged { u16(1) << k } else { 0 }
    }

    for k in 0..lanes {
      flagged |= if @due[k] <= @now { u16(1) << k } else { 0 }
    }

    @extra = extra
    if flagged & @busy != 0 { return flagged & @busy }
  }
}

// Notes the sways that have just lost their clearance, and returns whether the chain has finished.
fn Runner.review(edit self, lane: Lane, edit outcomes: [Outcome]) -> Bool {
  edit watch = @watches[lane] else panic("a busy lane has a chain")
  sways = @groups[watch.group]

  // The duration may have ended partway through the stretch.
  before = @now - stretch
  peaks = @batch.peaks[..min(stretch, watch.end - before)]
  peak = peaks[peaks.size - 1][lane]

  // A peak never falls, so a rope that has lost its clearance once gains no more seconds.
  while peak >= @alarm[lane] and watch.clear > 0 {
    reach = watch.span.reach(sways.amplitudes[watch.clear - 1])
    if share_of_clearance(peak, reach) < usable_share { break }

    safe_steps = peaks.partition_point(row => share_of_clearance(row[lane], reach) < usable_share)
    watch.clear -= 1
    outcomes[watch.first + watch.clear].safe_seconds =
      (before - watch.start + safe_steps) / watch.steps_per_second
    @alarm[lane] = alarm_for(watch, sways)
  }

  // `ceiling` is the most that the peak could yet come to.
  bound = @steady[lane] + F32(@extra[lane])
  if @now < watch.end and @now < watch.repeats and not (bound <= slack * peak) { return false }
  ceiling = if @now >= watch.end { peak } else { min(max(bound, peak), slack * peak) }

  for rank, amplitude in sways.amplitudes {
    reach = watch.span.reach(amplitude)
    share = share_of_clearance(peak, reach)
    most = share_of_clearance(ceiling, reach)
    if share < usable_share <= most or share <= @slow_share < most { return false }

    edit outcome = outcomes[watch.first + rank]
    outcome.peak = share
    if rank < watch.clear { outcome.safe_seconds = @duration }
  }

  true
}

// It's rounded to an F32, which is all the precision that the swing has.
fn share_of_clearance(swing: F32, reach: F64) -> F64 { F64(F32(F64(swing) * reach)) }
