// Runs a chain for every span and period, and finds what each strength of sway does to it.

import math { tau }
import parallel
import ./batch { Lineup }
import ./beads { Shaking, beads_of, lanes }
import ./chain { Chain, Grid, Span }
import ./envelope { Envelope }
import ./groups { SwayGroup }
import ./runner { Entry, Results, Runner, Ticket, are_outcomes }
import ./study { Study }
import ./watch { can_watch }
import ./outcome { Log, Outcome, is_outcome }

// A span at several periods that give it the same grid, so that its beads are worked out once.
// `cost` is a guess at one chain's points times its steps.
data Run { span: Int, first_group: Int, groups: Int, grid: Grid, cost: F64 }

// Its grid suits each of its periods, and no sway is too strong to simulate.
spec fn Run.is_planned(self, spans: [Span], groups: [SwayGroup], study: Study) -> Bool {
  0 <= @span < spans.size
    and 0 <= @first_group <= @first_group + @groups <= groups.size
    and spans[@span].can_sway_by(study.strongest_amplitude())
    and every group in @first_group..@first_group + @groups {
      spans[@span].grid(study, groups[group].period) == @grid
    }
}

spec fn are_planned(runs: [Run], spans: [Span], groups: [SwayGroup], study: Study) -> Bool {
  every run in runs { run.is_planned(spans, groups, study) }
}

pub spec fn can_run(groups: [SwayGroup], study: Study) -> Bool {
  study.sways.size > 0
    and 1 <= study.duration <= 1 << 56
    and every group in groups { group.rises_to(study.strongest_amplitude()) }
}

// Where a chain's outcomes begin.
data Place { job: u32, first: u32, log: ProofOnly<Log> }

pub type Outcomes {
  by_job: List<Results>,

  // For each group, and within that for each span.
  places: List<Place?>,
  spans: Size,
}

// `rank` is the sway's position in its group.
pub fn Outcomes.of(self, span: Int, group: Int, rank: Int) -> Outcome {
  claim @get(span, group, rank) is some((outcome, _)) and identical(result, outcome)

  Place { job, first, .. } = @places[group * @spans + span] else panic("every chain is run")
  @by_job[job].outcomes[Int(first) + rank]
}

// The outcome that `of` returns, and the run that it came from.
pub spec fn Outcomes.get(self, span: Int, group: Int, rank: Int) -> (Outcome, Log)? {
  place = try (try @places.get(group * @spans + span))
  (try (try @by_job.get(place.job)).outcomes.get(place.first + rank), place.log)
}

// Whatever is found for a span and a sway comes from a run of that span, at that sway's period.
pub spec fn Outcomes.are_right(self, spans: [Span], groups: [SwayGroup], study: Study) -> Bool {
  every span in 0..spans.size {
    every group, sways in groups {
      every rank, amplitude in sways.amplitudes {
        if @get(span, group, rank) is some((outcome, log)) {
          log.chain.is_for(spans[span], sways.period, study)
            and is_outcome(outcome, log, amplitude, study)
        }
      }
    }
  }
}

// Returns none if a span is too extreme to simulate.
pub fn run_all(spans: [Span], groups: [SwayGroup], study: Study) -> Outcomes? {
  proved require can_run(groups, study)

  claim if result is some(outcomes) { outcomes.are_right(spans, groups, study) }

  var runs = try list_runs(spans, groups, study)

  // Chains that run together waste least if they're about as long. Those that should be quickest
  // come last, when the lanes are emptying. The top bits of a positive float sort as it does.
  runs.sort_by_int(run => -(run.grid.segments << 15 | Int(run.cost.bits() >> 48)))
  prove are_planned(runs, spans, groups, study)
  jobs = divide(runs)

  // The lists are allocated on the thread that frees them, or the memory is slow to be reused.
  var by_job = jobs.map(job => room_for(runs[job.start..job.end], groups))
  by_job.parallel_each((at, edit results) => {
    run_job(runs[jobs[at].start..jobs[at].end], spans, groups, study, edit results)
  })

  places = list_places(by_job, spans, groups, study)
  Outcomes { by_job, places, spans: spans.size }
}

fn list_places(
  by_job: [Results],
  spans: [Span],
  groups: [SwayGroup],
  study: Study,
) -> List<Place?> {
  proved require every results in by_job { results.are_right(spans, groups, study) }

  claim are_placed(result, by_job, spans, groups, study)

  var places: List<Place?> = List.filled(groups.size * spans.size, none)
  for job, results in by_job {
    for entry in results.entries {
      Entry { ticket, first, log } = entry
      places[Int(ticket.group) * spans.size + ticket.span] = Place { job: u32(job), first, log }
    }
  }

  places
}

spec fn are_placed(
  places: [Place?],
  by_job: [Results],
  spans: [Span],
  groups: [SwayGroup],
  study: Study,
) -> Bool {
  every span in 0..spans.size {
    every group, sways in groups {
      if places.get(group * spans.size + span) is some(some(place)) {
        place.job < by_job.size
          and place.log.chain.is_for(spans[span], sways.period, study)
          and are_outcomes(by_job[place.job].outcomes, place.first, place.log, sways, study)
      }
    }
  }
}

fn room_for(runs: [Run], groups: [SwayGroup]) -> Results {
  claim result.entries.size == 0

  var results = Results {}
  results.entries.reserve(runs.sum(run => run.groups))
  results.outcomes.reserve(runs.sum(run => {
    groups[run.first_group..run.first_group + run.groups].sum(group => group.amplitudes.size)
  }))

  results
}

fn list_runs(spans: [Span], groups: [SwayGroup], study: Study) -> List<Run>? {
  claim if result is some(runs) { are_planned(runs, spans, groups, study) }

  strongest = study.strongest_amplitude()
  grids = parallel.filled_by(spans.size * groups.size, at => {
    spans[at / groups.size].grid(study, groups[at % groups.size].period)
  })

  var runs = List<Run>()
  for at, span in spans {
    if not span.can_sway_by(strongest) { return none }
    for group, sways in groups {
      invariant are_planned(runs, spans, groups, study)
      invariant group == 0
        or (runs.last() is some(run) and run.span == at and run.first_group + run.groups == group)

      grid = try grids[at * groups.size + group]
      if group > 0 and runs[runs.size - 1].grid == grid {
        runs[runs.size - 1].groups += 1
      } else {
        seconds = likely_seconds(span, sways.period, study.duration)
        cost = F64(grid.segments * grid.steps_per_second) * seconds
        runs.push(Run { span: at, first_group: group, groups: 1, grid, cost })
      }
    }
  }

  runs
}

// Guesses how long a chain will run, to share the work evenly. One near a resonance peaks after
// half a beat, and one right on it creeps up for ten time constants.
fn likely_seconds(span: Span, period: F64, duration: Int) -> F64 {
  half_waves = span.half_waves(period)
  detuning = (half_waves - max(half_waves.round_half_even(), 1.0)).abs()
  time_constant = period / (tau * span.damping.abs())  // The damping may be -0.
  half_beat = span.travel_time / detuning
  min(period + 0.1 * time_constant + min(half_beat, 10.0 * time_constant), F64(duration))
}

// A job's lanes empty one by one at its end, which wastes more the smaller it is. So each job takes
// a share of the work that's left, and only the last are small, to let the cores finish together.
const job_share = 1.0 / 6.0
const min_job_cost = 1.0e6
const max_job_cost = 50.0e6

// A range of the runs.
data Job { start: Size, end: Size }

fn divide(runs: [Run]) -> List<Job> {
  var left = runs.sum(run => run.cost * F64(run.groups))

  var jobs = List<Job>(), start = 0, cost = 0.0, slowest = 0.0
  for at, run in runs {
    cost += run.cost * F64(run.groups)
    slowest = max(slowest, run.cost)

    // A job lasts as long as its slowest chain, so it may as well fill the other lanes meanwhile.
    share = (job_share * left).clamp(min_job_cost, max_job_cost)
    if cost >= max(share, F64(lanes) * slowest) or at == runs.size - 1 {
      jobs.push(Job { start, end: at + 1 })
      left -= cost
      (start, cost, slowest) = (at + 1, 0.0, 0.0)
    }
  }

  jobs
}

fn run_job(runs: [Run], spans: [Span], groups: [SwayGroup], study: Study, edit results: Results) {
  proved require can_run(groups, study) and are_planned(runs, spans, groups, study)
  proved require results.are_right(spans, groups, study)

  claim results.are_right(spans, groups, study)

  var runner = Runner(spans, groups, study)
  for start in 0..runs.size by lanes {
    invariant runner.is_working_on(spans, groups, study) and results.are_right(spans, groups, study)

    run_together(
      runs[start..min(start + lanes, runs.size)],
      spans,
      groups,
      study,
      edit runner,
      edit results,
    )
  }

  runner.finish(edit results)
}

// Works out the beads of a lane's worth of runs at once, and starts their chains, period by period.
fn run_together(
  runs: [Run],
  spans: [Span],
  groups: [SwayGroup],
  study: Study,
  edit runner: Runner,
  edit results: Results,
) {
  proved require can_run(groups, study) and are_planned(runs, spans, groups, study)
  proved require runner.is_working_on(spans, groups, study)
    and results.are_right(spans, groups, study)

  claim runner.is_working_on(spans, groups, study) and results.are_right(spans, groups, study)

  var chains = runs.map(run => run.chain(0, spans, groups)), nth = 0
  beads = beads_of(chains)
  while runs.any(run => nth < run.groups) {
    invariant runner.is_working_on(spans, groups, study) and results.are_right(spans, groups, study)
    invariant nth >= 0 and beads.suit(chains)

    for from, run in runs {
      invariant every at in 0..from {
        nth >= runs[at].groups or identical(chains[at], runs[at].chain(nth, spans, groups))
      }

      if nth < run.groups { chains[from].period = groups[run.first_group + nth].period }
    }

    shaking = Shaking.of(chains)
    lineup = Lineup.of(beads, shaking)
    envelope = Envelope.of(beads, shaking)
    for from, run in runs {
      if nth >= run.groups { continue }
      ticket = Ticket { span: u32(run.span), group: u32(run.first_group + nth) }
      proof reaches_rise(chains[from], groups[ticket.group], study)
      runner.run(ticket, chains[from], lineup, envelope, from, edit results)
    }

    nth += 1
  }
}

fn Run.chain(self, nth: Int, spans: [Span], groups: [SwayGroup]) -> Chain {
  Chain { span: spans[@span], period: groups[@first_group + nth].period, grid: @grid }
}

// A stronger sway moves the shaft at least as far, however that's rounded.
proof fn reaches_rise(chain: Chain, sways: SwayGroup, study: Study) {
  require 1 <= study.duration <= 1 << 56,
    study.sways.size > 0,
    identical(chain.period, sways.period)

  spec strongest = study.strongest_amplitude()

  require sways.rises_to(strongest), chain.span.can_sway_by(strongest)

  claim chain.span.top_lean == 0.0 or can_watch(chain, sways, study)

  prove every amplitude in sways.amplitudes { 0.0 <= chain.span.reach(amplitude) <= 1.2e38 } by {
    reach_rises(chain.span, amplitude, strongest)
  }
}

proof fn reach_rises(span: Span, weaker: F64, stronger: F64) {
  require 0.0 <= weaker <= stronger, span.can_sway_by(stronger)

  claim 0.0 <= span.reach(weaker) <= span.reach(stronger) <= 1.2e38
  claim span.can_sway_by(weaker)
}
