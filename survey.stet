// Finds each trial's worst over the ranges. It starts from the study's own periods and tensions,
// and each pass can only make a trial worse.

import ./passes { Pass, check_widths, corner_passes, plan_passes, tried_share }
import ./study { Invalid, Study, is_rough }
import ./sweep { FloorTrials, Trial, sweep }

pub data Setting { period: F64, tension: F64 }

// Which trial it is, by positions in the study's lists.
pub data TrialId { sway: Size, floor: Size, rope: Size, load: Size }

// What gave a trial its safe seconds, or its peak if it lasts the whole duration. A trial is left
// out if that's its own period and tension, so a study without ranges pays nothing for this.
pub type Settings = Map<TrialId, Setting>

pub data Survey { trials: List<List<FloorTrials>>, settings: Settings }

pub fn Survey.of(study: Study) -> Survey fails Invalid {
  study.check()
  check_widths(study)
  var survey = Survey { trials: sweep(study.without_ranges()), settings: Map() }
  for rope in 0..study.ropes.size {
    // An end that's in the wrong units is refused before all the steps to it are planned.
    for pass in corner_passes(study, rope) { _ = run_pass(study, pass) }
    for pass in plan_passes(study, rope) { survey.take_in(study, pass, run_pass(study, pass)) }
  }

  survey
}

fn run_pass(study: Study, pass: Pass) -> List<List<FloorTrials>> fails Invalid {
  // The study has been checked, so there's only one reason to refuse it.
  sweep(pass.study(study)) catch _ {
    fail Invalid {
      field: "ropes[{pass.rope}]",
      reason: "is too extreme to simulate throughout the ranges: check the units",
    }
  }
}

fn Survey.take_in(edit self, study: Study, pass: Pass, found: [List<FloorTrials>]) {
  for sway, floors in found {
    if not is_rough(study.sways[sway], study.ropes[pass.rope]) { continue }
    if not study.sways[sway].period_range().has(pass.period) { continue }

    for floor, trials in floors {
      for tried in trials {
        id = TrialId { sway, floor, rope: pass.rope, load: tried.load }
        setting = Setting { period: pass.period, tension: pass.tensions[tried.rope] }
        @note(study, id, Trial { ..tried, peak: tried_share * tried.peak }, setting)
      }
    }
  }
}

fn Survey.note(edit self, study: Study, id: TrialId, tried: Trial, setting: Setting) {
  edit trial = @trials[id.sway][id.floor][id.rope * study.loads.size + id.load]
  if tried.is_worse_than(trial, study) { @settings[id] = setting }
  trial.safe_seconds = min(trial.safe_seconds, tried.safe_seconds)
  if tried.peak > trial.peak { trial.peak = tried.peak }
}
