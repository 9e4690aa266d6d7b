// Groups a study's sways by period, since one chain stands for all the sways that have its period.

import ./study { Study, Sway, are_sound_sways }

// The sways that have one period.
pub type SwayGroup {
  pub readonly period: F64,

  // From the weakest.
  pub readonly amplitudes: List<F64>,

  // After this many seconds, the steps fall on the same phases of the sway again.
  pub readonly cycle: F64?,
}
  claim if @cycle is some(seconds) { is_cycle(seconds, @period) }

// It's a whole number of periods, and a whole number of seconds but for rounding.
pub spec fn is_cycle(seconds: F64, period: F64) -> Bool {
  (any periods in 1..257 { identical(seconds, period * F64(periods)) })
    and (seconds - seconds.round_half_even()).abs() <= 4.0 * F64.epsilon() * seconds
}

// A longer cycle's phases are so close together that one is within 1 part in 20,000 of the crest.
const max_periods_per_cycle = 256

fn SwayGroup.new(period: F64) -> SwayGroup {
  for periods in 1..=max_periods_per_cycle {
    seconds = period * F64(periods)
    if (seconds - seconds.round_half_even()).abs() <= 4.0 * F64.epsilon() * seconds {
      return SwayGroup { period, amplitudes: [], cycle: seconds }
    }
  }

  SwayGroup { period, amplitudes: [], cycle: none }
}

pub spec fn SwayGroup.rises_to(self, strongest: F64) -> Bool {
  every rank, amplitude in @amplitudes {
    0.0 <= amplitude <= strongest and every weaker in 0..rank { @amplitudes[weaker] <= amplitude }
  }
}

// Returns a group for each period, from the shortest, and each sway's group and position in it.
pub fn group_sways(study: Study) -> (List<SwayGroup>, List<(Int, Int)>) {
  proved require are_sound_sways(study.sways)

  claim result.1.size == study.sways.size
  claim every level, sway in study.sways { is_seated(result.0, result.1[level], sway) }
  claim every group in result.0 { group.rises_to(study.strongest_amplitude()) }

  var periods = study.sways.map(sway => sway.period)
  periods.sort_by(period => period)
  periods.dedup()
  var groups = periods.map(period => SwayGroup(period)), seats = List<(Int, Int)>()
  for level, sway in study.sways {
    invariant seats.size == level
    invariant every at in 0..level { is_seated(groups, seats[at], study.sways[at]) }
    invariant every group in groups { group.rises_to(study.sways[max(level - 1, 0)].amplitude) }

    group = groups.partition_point(group => group.period < sway.period)
    if groups[group].period != sway.period { panic("every period has a group") }
    seats.push((group, groups[group].amplitudes.size))
    groups[group].amplitudes.push(sway.amplitude)
  }

  (groups, seats)
}

pub spec fn is_seated(groups: [SwayGroup], seat: (Int, Int), sway: Sway) -> Bool {
  groups.get(seat.0) is some(group)
    and identical(group.period, sway.period)
    and group.amplitudes.get(seat.1) is some(amplitude)
    and identical(amplitude, sway.amplitude)
}
