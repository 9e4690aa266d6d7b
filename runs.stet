// Runs a chain for every span and period, and finds what each strength of sway does to it.

import math { tau }
import ./batch { Lineup }
import ./beads { Shaking, beads_of, lanes }
import ./chain { Chain, Grid, Span }
import ./envelope { Envelope }
import ./groups { SwayGroup }
import ./runner { Results, Runner, Ticket }
import ./study { Study }
import ./outcome { Outcome }

// A span at several periods that give it the same grid, so that its beads are worked out once.
// `cost` is a guess at one chain's points times its steps.
data Run { span: Int, first_group: Int, groups: Int, grid: Grid, cost: F64 }

// Where a chain's outcomes begin.
data Place { job: u32, first: u32 }

pub type Outcomes {
  by_job: List<Results>,

  // For each group, and within that for each span.
  places: List<Place?>,
  spans: Size,
}

// `rank` is the sway's position in its group.
pub fn Outcomes.of(self, span: Int, group: Int, rank: Int) -> Outcome {
  Place { job, first } = @places[group * @spans + span] else panic("every chain is run")
  @by_job[job].outcomes[Int(first) + rank]
}

// Returns none if a span is too extreme to simulate.
pub fn run_all(spans: [Span], groups: [SwayGroup], study: Study) -> Outcomes? {
  var runs = try list_runs(spans, groups, study)

  // Chains that run together waste least if they're about as long. Those that should be quickest
  // come last, when the lanes are emptying. The top bits of a positive float sort as it does.
  runs.sort_by_int(run => -(run.grid.segments << 15 | Int(run.cost.bits() >> 48)))
  jobs = divide(runs)

  // The lists are allocated on the thread that frees them, or the memory is slow to be reused.
  var by_job = jobs.map(its_runs => room_for(its_runs, groups))
  by_job.parallel_each((job, edit results) => {
    run_job(jobs[job], spans, groups, study, edit results)
  })

  var places: List<Place?> = List.filled(groups.size * spans.size, none)
  for job, results in by_job {
    for entry in results.entries {
      Ticket { span, group } = entry.ticket
      places[Int(group) * spans.size + span] = Place { job: u32(job), first: entry.first }
    }
  }

  Outcomes { by_job, places, spans: spans.size }
}

fn room_for(runs: [Run], groups: [SwayGroup]) -> Results {
  var results = Results {}
  results.entries.reserve(runs.sum(run => run.groups))
  results.outcomes.reserve(runs.sum(run => {
    groups[run.first_group..run.first_group + run.groups].sum(group => group.amplitudes.size)
  }))

  results
}

fn list_runs(spans: [Span], groups: [SwayGroup], study: Study) -> List<Run>? {
  strongest = study.strongest_amplitude()
  var runs = List<Run>()
  for at, span in spans {
    if not span.can_sway_by(strongest) { return none }
    for group, sways in groups {
      grid = try span.grid(study, sways.period)
      if group > 0 and runs[runs.size - 1].grid == grid {
        runs[runs.size - 1].groups += 1
      } else {
        seconds = likely_seconds(span, sways.period, study.duration)
        cost = F64(grid.segments * grid.steps_per_second) * seconds
        runs.push(Run { span: at, first_group: group, groups: 1, grid, cost })
      }
    }
  }

  runs
}

// Guesses how long a chain will run, to share the work evenly. One near a resonance peaks after
// half a beat, and one right on it creeps up for ten time constants.
fn likely_seconds(span: Span, period: F64, duration: Int) -> F64 {
  half_waves = span.half_waves(period)
  detuning = (half_waves - max(half_waves.round_half_even(), 1.0)).abs()
  time_constant = period / (tau * span.damping.abs())  // The damping may be -0.
  half_beat = span.travel_time / detuning
  min(period + 0.1 * time_constant + min(half_beat, 10.0 * time_constant), F64(duration))
}

// A job's lanes empty one by one at its end, which wastes more the smaller it is. So each job takes
// a share of the work that's left, and only the last are small, to let the cores finish together.
const job_share = 1.0 / 6.0
const min_job_cost = 1.0e6
const max_job_cost = 50.0e6

fn divide(runs: [Run]) -> List<[Run]> {
  var left = runs.sum(run => run.cost * F64(run.groups))

  var jobs = List<[Run]>(), start = 0, cost = 0.0, slowest = 0.0
  for at, run in runs {
    cost += run.cost * F64(run.groups)
    slowest = max(slowest, run.cost)

    // A job lasts as long as its slowest chain, so it may as well fill the other lanes meanwhile.
    share = (job_share * left).clamp(min_job_cost, max_job_cost)
    if cost >= max(share, F64(lanes) * slowest) or at == runs.size - 1 {
      jobs.push(runs[start..at + 1])
      left -= cost
      (start, cost, slowest) = (at + 1, 0.0, 0.0)
    }
  }

  jobs
}

fn run_job(runs: [Run], spans: [Span], groups: [SwayGroup], study: Study, edit results: Results) {
  var runner = Runner(spans, groups, study)
  for some_runs in runs.chunks(lanes) {
    var chains = some_runs.map(run => {
      Chain { span: spans[run.span], period: groups[run.first_group].period, grid: run.grid }
    })

    beads = beads_of(chains)
    var nth = 0
    while some_runs.any(run => nth < run.groups) {
      invariant beads.suit(chains)

      for from, run in some_runs {
        invariant beads.suit(chains)

        if nth < run.groups { chains[from].period = groups[run.first_group + nth].period }
      }

      shaking = Shaking.of(chains)
      lineup = Lineup.of(beads, shaking)
      envelope = Envelope.of(beads, shaking)
      for from, run in some_runs {
        if nth >= run.groups { continue }
        ticket = Ticket { span: u32(run.span), group: u32(run.first_group + nth) }
        runner.run(ticket, chains[from], lineup, envelope, from, edit results)
      }

      nth += 1
    }
  }

  runner.finish(edit results)
}
