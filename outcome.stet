// What one strength of sway does to one chain, and what it takes for that to be right. The rules
// here give their numbers again, so that a slip in the code's constants is noticed.

import ./batch { History, stretch }
import ./chain { Chain }
import ./study { Study }
import ./watch { Bound, steps_to_die }

pub data Outcome { safe_seconds: Size, peak: F64 }

// All that's known of a chain's run when it stops: its lane's peaks, and the bound that it started
// with.
pub spec data Log { chain: Chain, history: History, bound: Bound }

pub spec fn is_outcome(outcome: Outcome, log: Log, amplitude: F64, study: Study) -> Bool {
  opaque

  // A rope that's all underground isn't shaken, and isn't run.
  if log.chain.span.top_lean == 0.0 {
    return outcome.safe_seconds == study.duration and outcome.peak == 0.0
  }

  reach = log.chain.span.reach(amplitude)
  0.0 <= reach <= 1.2e38
    and log.history.chain is some(chain)
    and identical(chain, log.chain)
    and log.history.rises()
    and is_rounded_down(outcome.safe_seconds, log, reach, study.duration)
    and identical(outcome.peak, log.share_after(study.duration, reach))
    and (log.history.steps() >= study.duration * log.chain.grid.steps_per_second
      or (has_settled(log) and is_decided(log, reach, study.slow_share)))
}

// The rope is clear after so many seconds. Unless that's the whole duration, it isn't a second
// later.
pub spec fn is_rounded_down(seconds: Int, log: Log, reach: F64, duration: Int) -> Bool {
  seconds <= duration
    and log.share_after(seconds, reach) < 0.98
    and (seconds == duration or not (log.share_after(seconds + 1, reach) < 0.98))
}

// The peak after so many seconds, or where the chain stopped, as a share of the clearance.
pub spec fn Log.share_after(self, seconds: Int, reach: F64) -> F64 {
  step = min(seconds * @chain.grid.steps_per_second, @history.steps())
  share(@history.peak_after(step), reach)
}

pub spec fn share(peak: F32, reach: F64) -> F64 { F64(F32(F64(peak) * reach)) }

// Its envelope is down to within 1 part in 20,000 of its peak, or else its ringing has died.
pub spec fn has_settled(log: Log) -> Bool {
  log.limit() <= 1.00005 * log.peak() or has_died_by(log.history.steps(), log.bound)
}

pub spec fn has_died_by(steps: Int, bound: Bound) -> Bool {
  steps_to_die(bound) is some(needed) and steps >= needed
}

// No peak that a settled chain could yet come to would lose the clearance or pass the slow share,
// unless its present one does.
pub spec fn is_decided(log: Log, reach: F64, slow_share: F64) -> Bool {
  now = share(log.peak(), reach)
  every later: F32 {
    if log.could_reach(later) {
      not (now < 0.98 <= share(later, reach) or now <= slow_share < share(later, reach))
    }
  }
}

pub spec fn Log.could_reach(self, peak: F32) -> Bool {
  @peak() <= peak <= 1.00005 * @peak() and not (peak > @limit())
}

pub spec fn Log.peak(self) -> F32 { @history.peak_after(@history.steps()) }

// What its envelope has come down to.
pub spec fn Log.limit(self) -> F32 {
  @bound.steady + F32(faded(@bound, @history.steps() / stretch))
}

pub spec fn faded(bound: Bound, stretches: Int) -> F64 {
  if stretches <= 0 { F64(bound.extra) } else { faded(bound, stretches - 1) * bound.fading }
}
