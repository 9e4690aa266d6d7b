// Keeps a batch's lanes busy. It has each chain reviewed whenever its outcomes might have changed,
// and gives its lane to the next as soon as it has finished.

part proofs/runner

import ./batch { Batch, History, Lane, Lineup, stretch }
import ./beads { Row, WideRow, lanes, wide_zeros, zeros }
import ./chain { Chain, Span }
import ./envelope { Envelope }
import ./groups { SwayGroup }
import ./outcome { Log, Outcome, faded, is_outcome }
import ./study { Study }
import ./watch { Bound, Watch, can_watch, allowed_rise, stays_clear, still_seen, too_late }

// Which chain it is, by the positions of its span and of its group of sways.
pub data Ticket { span: u32, group: u32 }

// A chain that has finished. It has an outcome for each of its group's sways, from `first`.
pub data Entry { ticket: Ticket, first: u32, log: ProofOnly<Log> }

// Both lists are in the order that the chains finished.
pub data Results { entries: List<Entry> = [], outcomes: List<Outcome> = [] }

// Each chain's outcomes are right for the span and the sways that its ticket names.
pub spec fn Results.are_right(self, spans: [Span], groups: [SwayGroup], study: Study) -> Bool {
  every entry in @entries {
    is_ticket_for(entry.ticket, entry.log.chain, spans, groups, study)
      and are_outcomes(@outcomes, entry.first, entry.log, groups[entry.ticket.group], study)
  }
}

pub spec fn is_ticket_for(
  ticket: Ticket,
  chain: Chain,
  spans: [Span],
  groups: [SwayGroup],
  study: Study,
) -> Bool {
  ticket.span < spans.size
    and ticket.group < groups.size
    and chain.is_for(spans[ticket.span], groups[ticket.group].period, study)
}

pub spec fn are_outcomes(
  outcomes: [Outcome],
  first: Int,
  log: Log,
  sways: SwayGroup,
  study: Study,
) -> Bool {
  0 <= first <= outcomes.size - sways.amplitudes.size
    and every rank, amplitude in sways.amplitudes {
      is_outcome(outcomes[first + rank], log, amplitude, study)
    }
}

// The chain in one lane, and when it started on the runner's clock.
data Tenant { ticket: Ticket, start: Int, watch: Watch }

pub type Runner {
  pub readonly spans: ProofOnly<List<Span>>,
  pub readonly groups: [SwayGroup],
  pub readonly study: read Study,
  batch: Batch,
  tenants: [Tenant?; lanes] = [none; lanes],

  // A bit for each lane.
  busy: u16 = 0,

  // How many steps have been taken.
  now: Size = 0,

  // A lane is looked at when the clock reaches `due`, its peak reaches `alarm`, or what's left of
  // its envelope is down to its peak.
  due: [Int; lanes] = [0; lanes],
  alarm: Row = zeros,
  steady: Row = zeros,
  extra: WideRow = wide_zeros,
  fading: WideRow = wide_zeros,
}

pub fn Runner.new(spans: [Span], groups: [SwayGroup], study: Study) -> Runner {
  claim result.is_working_on(spans, groups, study)

  Runner { spans: proof_only(spans), groups, study, batch: Batch() }
}

// Its work is still the same, and the results so far are right.
pub spec fn Runner.goes_on(self, before: Runner, flagged: u16, results: Results) -> Bool {
  @has_same_work(before) and @is_up_to_date(flagged) and results.are_right(@spans, @groups, @study)
}

// Every lane's watch is up to date.
pub spec fn Runner.is_working_on(self, spans: [Span], groups: [SwayGroup], study: Study) -> Bool {
  identical(@spans, spans)
    and identical(@groups, groups)
    and identical(@study, study)
    and @is_up_to_date(0)
}

// Starts a chain once a lane is free. It's among the results by the time that `finish` returns.
pub fn Runner.run(
  edit self,
  ticket: Ticket,
  chain: Chain,
  lineup: Lineup,
  envelope: Envelope,
  from: Lane,
  edit results: Results,
) {
  proved require from < lineup.chains.size and identical(lineup.chains[from], chain)
  proved require identical(envelope.chains, lineup.chains)
  proved require is_ticket_for(ticket, chain, @spans, @groups, @study)
  proved require chain.span.top_lean == 0.0 or can_watch(chain, @groups[ticket.group], @study)
  proved require @is_up_to_date(0) and results.are_right(@spans, @groups, @study)

  claim @goes_on(old self, 0, results)

  // A rope that nothing shakes would never swing up to its envelope.
  if chain.span.top_lean == 0.0 {
    first = results.outcomes.size
    still = Outcome { safe_seconds: @study.duration, peak: 0.0 }
    results.outcomes.grow_by(@groups[ticket.group].amplitudes.size, still)
    results.entries.push(Entry { ticket, first: u32(first), log: proof_only(empty_log(chain)) })
    return
  }

  while @busy == u16.max_value() { @advance(edit results) }

  @start(Int((~@busy).trailing_zeros()), ticket, chain, lineup, envelope, from)
}

fn Runner.start(
  edit self,
  lane: Lane,
  ticket: Ticket,
  chain: Chain,
  lineup: Lineup,
  envelope: Envelope,
  from: Lane,
) {
  proved require from < lineup.chains.size and identical(lineup.chains[from], chain)
  proved require identical(envelope.chains, lineup.chains)
  proved require is_ticket_for(ticket, chain, @spans, @groups, @study)
  proved require can_watch(chain, @groups[ticket.group], @study)
  proved require @is_up_to_date(0) and @tenants[lane] is none

  claim @has_same_work(old self) and @is_up_to_date(0)

  @busy |= u16(1) << lane
  @batch.start(lane, lineup, from, chain.grid.segments)

  bound = Bound {
    steady: envelope.steady[from],
    extra: envelope.extra[from],
    ringing: envelope.ringing[from],
    fading: lineup.fading[from],
  }

  watch = Watch(chain, @groups[ticket.group], bound, @study)
  @due[lane] = watch.due().checked_add(@now) else too_late
  @alarm[lane] = watch.alarm()
  @steady[lane] = bound.steady
  @extra[lane] = bound.extra
  @fading[lane] = bound.fading
  @tenants[lane] = Tenant { ticket, start: @now, watch }
  prove @is_watched(lane, false)
  prove every other in 0..lanes { other == lane or @is_watched(other, false) } by {
    prove (old self).is_watched(other, false)
  }
}

pub fn Runner.finish(edit self, edit results: Results) {
  proved require @is_up_to_date(0) and results.are_right(@spans, @groups, @study)

  claim @goes_on(old self, 0, results)

  while @busy != 0 {
    for lane in 0..lanes {
      if @tenants[lane] is none { @batch.stop(lane) }
    }

    @advance(edit results)
  }
}

// Takes steps until some lanes need to be looked at, and does that.
fn Runner.advance(edit self, edit results: Results) {
  proved require @is_up_to_date(0) and results.are_right(@spans, @groups, @study)

  claim @goes_on(old self, 0, results)

  var flagged = @advance_to_event()
  while flagged != 0 {
    lane = Int(flagged.trailing_zeros())
    @review(lane, edit results, proof_only(flagged))
    flagged &= ~(u16(1) << lane)
  }
}

simd fn Runner.advance_to_event(edit self) -> u16 {
  proved require @is_up_to_date(0)

  claim @has_same_work(old self) and @is_up_to_date(result)

  loop {
    flagged = @advance_stretch()
    if flagged != 0 { return flagged }
  }
}

// Returns a bit for each lane that needs to be looked at.
inline fn Runner.advance_stretch(edit self) -> u16 {
  proved require @is_up_to_date(0)

  claim @has_same_work(old self) and @is_up_to_date(result)

  @batch.advance()
  @now += stretch
  fade(edit @extra, @fading)
  flagged = @flag() & @busy
  proof stretch_passes(old self, self, flagged)
  flagged
}

inline fn fade(edit extra: WideRow, fading: WideRow) {
  claim every lane in 0..lanes { identical(extra[lane], (old extra)[lane] * fading[lane]) }

  for k in 0..lanes { extra[k] *= fading[k] }
}

inline fn Runner.flag(self) -> u16 {
  claim every lane in 0..lanes { has_bit(result, lane) or @is_quiet(lane) }

  peak = copy @batch.peaks[stretch - 1]
  var flagged: u16 = 0
  for k in 0..lanes {
    invariant every lane in 0..k { has_bit(flagged, lane) or peak[lane] < @alarm[lane] }

    is_flagged =
      (not (peak[k] < @alarm[k])) | (@steady[k] + F32(@extra[k]) <= allowed_rise * peak[k])
    flagged |= if is_flagged { u16(1) << k } else { 0 }
  }

  for k in 0..lanes {
    invariant every lane in 0..lanes { has_bit(flagged, lane) or peak[lane] < @alarm[lane] }
    invariant every lane in 0..k { has_bit(flagged, lane) or @now < @due[lane] }

    flagged |= if @due[k] <= @now { u16(1) << k } else { 0 }
  }

  flagged
}

fn Runner.review(edit self, lane: Lane, edit results: Results, flagged: ProofOnly<u16>) {
  proved require has_bit(flagged, lane) and @is_up_to_date(flagged)
  proved require results.are_right(@spans, @groups, @study)

  claim @goes_on(old self, flagged & ~(u16(1) << lane), results)

  edit tenant = @tenants[lane] else panic("a busy lane has a chain")
  first = results.outcomes.size
  limit = @steady[lane] + F32(@extra[lane])
  spec history = @batch.histories[lane]
  steps = @now - tenant.start
  if tenant.watch.review(
    @batch.peaks,
    lane,
    steps,
    limit,
    edit results.outcomes,
    proof_only(history),
  ) {
    results.entries.push(Entry {
      ticket: tenant.ticket,
      first: u32(first),
      log: proof_only(tenant.watch.log(history)),
    })

    @tenants[lane] = none
    @busy &= ~(u16(1) << lane)
  } else {
    @alarm[lane] = tenant.watch.alarm()
  }
}
