// Groups a study's sways by period, since one chain stands for all the sways that have its period.

import ./study { Study, Sway, are_sound_sways }

// The sways that have one period.
pub type SwayGroup {
  pub readonly period: F64,

  // From the weakest.
  pub readonly amplitudes: List<F64>,
}

pub spec fn SwayGroup.rises_to(self, strongest: F64) -> Bool {
  every rank, amplitude in @amplitudes {
    0.0 <= amplitude <= strongest and every weaker in 0..rank { @amplitudes[weaker] <= amplitude }
  }
}

// Returns a group for each period, from the shortest, and each sway's group and position in it.
pub fn group_sways(study: Study) -> (List<SwayGroup>, List<(Int, Int)>) {
  proved require are_sound_sways(study.sways)

  claim result.1.size == study.sways.size
  claim every at, sway in study.sways { is_seated(result.0, result.1[at], sway) }
  claim every group in result.0 { group.rises_to(study.strongest_amplitude()) }

  var periods = study.sways.map(sway => sway.period)
  periods.sort_by(period => period)
  periods.dedup()
  var groups = periods.map(period => SwayGroup { period, amplitudes: [] })
  var seats = List<(Int, Int)>()
  for at, sway in study.sways {
    invariant seats.size == at
    invariant every group in groups { group.rises_to(study.sways[max(at - 1, 0)].amplitude) }

    group = groups.partition_point(group => group.period < sway.period)
    if groups[group].period != sway.period { panic("every period has a group") }
    seats.push((group, groups[group].amplitudes.size))
    groups[group].amplitudes.push(sway.amplitude)
  }

  (groups, seats)
}

pub spec fn is_seated(groups: [SwayGroup], seat: (Int, Int), sway: Sway) -> Bool {
  groups.get(seat.0) is some(group)
    and identical(group.period, sway.period)
    and group.amplitudes.get(seat.1) is some(amplitude)
    and identical(amplitude, sway.amplitude)
}
