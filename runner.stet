// Keeps a batch's lanes busy. It has each chain reviewed whenever its outcomes might have changed,
// and gives its lane to the next as soon as it has finished.

import ./batch { Batch, Lane, Lineup, stretch }
import ./beads { Row, WideRow, lanes, wide_zeros, zeros }
import ./chain { Chain }
import ./envelope { Envelope }
import ./groups { SwayGroup }
import ./outcome { Outcome }
import ./study { Study }
import ./watch { Bound, Watch, slack, too_late }

// Which chain it is, by the positions of its span and of its group of sways.
pub data Ticket { span: u32, group: u32 }

// A chain that has finished. It has an outcome for each of its group's sways, from `first`.
pub data Entry { ticket: Ticket, first: u32 }

// Both lists are in the order that the chains finished.
pub data Results { entries: List<Entry> = [], outcomes: List<Outcome> = [] }

// The chain in one lane, and when it started on the runner's clock.
data Tenant { ticket: Ticket, start: Int, watch: Watch }

pub type Runner {
  groups: [SwayGroup],
  study: read Study,
  batch: Batch,
  tenants: [Tenant?; lanes] = [none; lanes],

  // A bit for each lane.
  busy: u16 = 0,

  // How many steps have been taken.
  now: Int = 0,

  // A lane is looked at when the clock reaches `due`, its peak reaches `alarm`, or what's left of
  // its envelope is down to its peak.
  due: [Int; lanes] = [0; lanes],
  alarm: Row = zeros,
  steady: Row = zeros,
  extra: WideRow = wide_zeros,
  fading: WideRow = wide_zeros,
}

pub fn Runner.new(groups: [SwayGroup], study: Study) -> Runner {
  Runner { groups, study, batch: Batch() }
}

// Starts a chain once a lane is free. It's among the results by the time that `finish` returns.
pub fn Runner.run(
  edit self,
  ticket: Ticket,
  chain: Chain,
  lineup: Lineup,
  envelope: Envelope,
  from: Lane,
  edit results: Results,
) {
  proved require from < lineup.chains.size and identical(lineup.chains[from], chain)
  proved require identical(envelope.chains, lineup.chains)

  // A rope that nothing shakes would never swing up to its envelope.
  if chain.span.top_lean == 0.0 {
    results.entries.push(Entry { ticket, first: u32(results.outcomes.size) })
    still = Outcome { safe_seconds: @study.duration, peak: 0.0 }
    results.outcomes.grow_by(@groups[ticket.group].amplitudes.size, still)
    return
  }

  while @busy == u16.max_value() { @advance(edit results) }
  lane = Int((~@busy).trailing_zeros())
  @busy |= u16(1) << lane
  @batch.start(lane, lineup, from, chain.grid.segments)

  bound = Bound {
    steady: envelope.steady[from],
    extra: envelope.extra[from],
    ringing: envelope.ringing[from],
    fading: lineup.fading[from],
  }

  watch = Watch(chain, @groups[ticket.group], bound, @study)
  @due[lane] = watch.due().checked_add(@now) else too_late
  @alarm[lane] = watch.alarm()
  @steady[lane] = bound.steady
  @extra[lane] = bound.extra
  @fading[lane] = bound.fading
  @tenants[lane] = Tenant { ticket, start: @now, watch }
}

pub fn Runner.finish(edit self, edit results: Results) {
  while @busy != 0 {
    for lane in 0..lanes {
      if @tenants[lane] is none { @batch.stop(lane) }
    }

    @advance(edit results)
  }
}

// Takes steps until some lanes need to be looked at, and does that.
fn Runner.advance(edit self, edit results: Results) {
  var flagged = @advance_to_event()
  while flagged != 0 {
    lane = Int(flagged.trailing_zeros())
    flagged &= flagged - 1
    @review(lane, edit results)
  }
}

simd fn Runner.advance_to_event(edit self) -> u16 {
  loop {
    @batch.advance()
    @now += stretch

    peak = copy @batch.peaks[stretch - 1]
    var extra = @extra, flagged: u16 = 0
    for k in 0..lanes {
      extra[k] *= @fading[k]
      is_flagged = (peak[k] >= @alarm[k]) | (@steady[k] + F32(extra[k]) <= slack * peak[k])
      flagged |= if is_flagged { u16(1) << k } else { 0 }
    }

    for k in 0..lanes {
      flagged |= if @due[k] <= @now { u16(1) << k } else { 0 }
    }

    @extra = extra
    if flagged & @busy != 0 { return flagged & @busy }
  }
}

fn Runner.review(edit self, lane: Lane, edit results: Results) {
  edit tenant = @tenants[lane] else panic("a busy lane has a chain")
  first = results.outcomes.size
  limit = @steady[lane] + F32(@extra[lane])
  spec history = @batch.histories[lane]
  steps = @now - tenant.start
  if tenant.watch.review(
    @batch.peaks,
    lane,
    steps,
    limit,
    edit results.outcomes,
    proof_only(history),
  ) {
    results.entries.push(Entry { ticket: tenant.ticket, first: u32(first) })
    @tenants[lane] = none
    @busy &= ~(u16(1) << lane)
  } else {
    @alarm[lane] = tenant.watch.alarm()
  }
}
