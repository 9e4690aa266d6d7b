// Lemmas for watch.stet. Most say that rounding keeps the order of peaks and of sways.

part of watch

// Between reviews, a peak that's under the alarm can't have cost any sway its clearance.
pub proof fn stays_clear(watch: Watch, history: History, seen: Int) {
  require watch.has_seen(history, seen), history.peak_after(history.steps()) < watch.alarm()

  claim watch.has_seen(history, history.steps())

  peak = history.peaks[history.steps()]
  if watch.clear() > 0 { alarm_is_early(peak, watch.reach(watch.clear() - 1)) }
  weaker_sways_are_clear(watch, peak)
}

// What a watch has seen is still so when the history goes on.
pub proof fn still_seen(watch: Watch, before: History, history: History, seen: Int) {
  require watch.has_seen(before, seen), history.extends(before), history.rises()

  claim watch.has_seen(history, seen)
}

proof fn alarm_is_early(peak: F32, reach: F64) {
  require 0.0 <= peak < alarm_for(reach), 0.0 <= reach <= 1.2e38

  claim is_clear(peak, reach)

  prove peak <= F32.max_value()
}

proof fn weaker_sways_are_clear(watch: Watch, peak: F32) {
  require peak >= 0.0, watch.clear() == 0 or is_clear(peak, watch.reach(watch.clear() - 1))

  claim every rank in 0..watch.clear() { is_clear(peak, watch.reach(rank)) }

  prove every rank in 0..watch.clear() { is_clear(peak, watch.reach(rank)) } by {
    less_reach_is_clear(peak, watch.reach(rank), watch.reach(watch.clear() - 1))
  }
}

proof fn less_reach_is_clear(peak: F32, less: F64, reach: F64) {
  require peak >= 0.0, 0.0 <= less <= reach <= 1.2e38, is_clear(peak, reach)

  claim is_clear(peak, less)

  widening_keeps_order(peak, peak)
  prove peak.is_finite()
}

// An infinite peak in no sway has a NaN share, which isn't clear and passes no threshold.
pub proof fn share_keeps_order(lower: F32, higher: F32, reach: F64) {
  require 0.0 <= lower <= higher, 0.0 <= reach <= 1.2e38

  claim share(lower, reach) <= share(higher, reach) or (reach == 0.0 and not higher.is_finite())
  claim if reach == 0.0 { not (share(lower, reach) > 0.0) }
  claim if not higher.is_finite() { not (share(higher, reach) < 0.98) }

  widening_keeps_order(lower, higher)
  if reach > 0.0 {
    prove 0.0 <= F64(lower) * reach <= F64(higher) * reach
    prove 0.0 <= F32(F64(lower) * reach) <= F32(F64(higher) * reach)
    widening_keeps_order(F32(F64(lower) * reach), F32(F64(higher) * reach))
  }
}

proof fn widening_keeps_order(lower: F32, higher: F32) {
  require 0.0 <= lower <= higher

  claim 0.0 <= F64(lower) <= F64(higher)
  claim if not higher.is_finite() { F64(higher) == F64.infinity() }

  prove if higher.is_finite() { F64(lower) <= F64(higher) }
}

proof fn ceiling_decides(log: Log, ceiling: F32, reach: F64, slow_share: F64) {
  spec now = share(log.peak(), reach)
  spec most = share(ceiling, reach)

  require log.peak() >= 0.0, 0.0 <= reach <= 1.2e38
  require every later: F32 {
    if log.could_reach(later) { later <= ceiling }
  }

  require not (now < 0.98 <= most or now <= slow_share < most)

  claim is_decided(log, reach, slow_share)

  prove every later: F32 {
    if log.could_reach(later) {
      not (now < 0.98 <= share(later, reach) or now <= slow_share < share(later, reach))
    }
  } by {
    share_keeps_order(later, ceiling, reach)
  }
}

proof fn rounds_down(log: Log, safe_steps: Int, reach: F64, duration: Int) {
  spec rate = log.chain.grid.steps_per_second
  spec peaks = log.history.peaks

  require log.history.rises(), 0.0 <= reach <= 1.2e38
  require 0 <= safe_steps < min(log.history.steps(), duration * rate)
  require is_clear(peaks[safe_steps], reach), not is_clear(peaks[safe_steps + 1], reach)

  claim is_rounded_down(safe_steps / rate, log, reach, duration)

  seconds = safe_steps / rate
  share_keeps_order(peaks[seconds * rate], peaks[safe_steps], reach)
  share_keeps_order(
    peaks[safe_steps + 1],
    peaks[min((seconds + 1) * rate, log.history.steps())],
    reach,
  )
}
