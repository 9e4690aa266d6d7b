// What a runner keeps true of its lanes.

part of runner

spec fn has_bit(mask: u16, lane: Lane) -> Bool { mask & (u16(1) << lane) != 0 }

spec fn Runner.has_same_work(self, other: Runner) -> Bool {
  identical(@spans, other.spans)
    and identical(@groups, other.groups)
    and identical(@study, other.study)
}

// Each lane's watch has seen all of its steps, but for the last stretch in a lane that's flagged.
pub spec fn Runner.is_up_to_date(self, flagged: u16) -> Bool {
  every lane in 0..lanes { @is_watched(lane, has_bit(flagged, lane)) }
}

spec fn Runner.is_watched(self, lane: Lane, is_flagged: Bool) -> Bool {
  tenant = @tenants[lane] else return not has_bit(@busy, lane) and not is_flagged
  history = @batch.histories[lane]
  seen = history.steps() - if is_flagged { stretch } else { 0 }
  watch = tenant.watch

  has_bit(@busy, lane)
    and is_ticket_for(tenant.ticket, watch.chain, @spans, @groups, @study)
    and identical(watch.sways, @groups[tenant.ticket.group])
    and identical(watch.study, @study)
    and history.steps() == @now - tenant.start
    and history.steps() % stretch == 0
    and watch.has_seen(history, seen)
    and watch.is_running_at(seen)
    and (not is_flagged or history.has_rows(@batch.peaks, lane, seen))
    and @due[lane] <= tenant.start + watch.due()
    and identical(@alarm[lane], watch.alarm())
    and identical(@steady[lane], watch.bound.steady)
    and identical(@fading[lane], watch.bound.fading)
    and identical(@extra[lane], faded(watch.bound, history.steps() / stretch))
}

spec fn Runner.is_quiet(self, lane: Lane) -> Bool {
  @batch.peaks[stretch - 1][lane] < @alarm[lane] and @now < @due[lane]
}

spec fn empty_log(chain: Chain) -> Log {
  bound = Bound { steady: 0.0, extra: 0.0, ringing: 0.0, fading: 0.0 }
  Log { chain, history: History { chain: none, peaks: [] }, bound }
}

proof fn stretch_passes(before: Runner, after: Runner, flagged: u16) {
  require before.is_up_to_date(0), after.now == before.now + stretch
  require identical(after, Runner {
    ..before,
    batch: after.batch,
    now: after.now,
    extra: after.extra,
  })

  require every lane in 0..lanes {
    after.batch.histories[lane].extends(before.batch.histories[lane])
      and after.batch.histories[lane].steps() == before.batch.histories[lane].steps() + stretch
      and after.batch.histories[lane].has_rows(
        after.batch.peaks,
        lane,
        before.batch.histories[lane].steps(),
      )
      and identical(after.extra[lane], before.extra[lane] * before.fading[lane])
      and if has_bit(flagged, lane) {
        has_bit(after.busy, lane)
      } else {
        after.is_quiet(lane) or not has_bit(after.busy, lane)
      }
  }

  claim after.is_up_to_date(flagged)

  prove every lane in 0..lanes { after.is_watched(lane, has_bit(flagged, lane)) } by {
    if before.tenants[lane] is some(tenant) {
      seen = before.batch.histories[lane].steps()
      still_seen(tenant.watch, before.batch.histories[lane], after.batch.histories[lane], seen)
      if not has_bit(flagged, lane) { stays_clear(tenant.watch, after.batch.histories[lane], seen) }
    }
  }
}
