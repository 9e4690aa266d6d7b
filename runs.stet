// Runs a chain for every span and period, and finds what each strength of sway does to it.

import parallel
import ./batch { Lineup }
import ./beads { Shaking, beads_of, lanes }
import ./chain { Chain, Grid, Span }
import ./envelope { Envelope }
import ./runner { Outcome, Runner, SwayGroup }
import ./study { Study, Sway }

// Each job keeps its own sixteen lanes busy, until they empty one by one at its end.
const jobs_per_study = 8

pub type Outcomes {
  outcomes: List<Outcome>,

  // Where the outcomes of each group and span begin.
  firsts: List<Int>,
  spans: Size,
}

// `rank` is the sway's position in its group.
pub fn Outcomes.of(self, span: Int, group: Int, rank: Int) -> Outcome {
  @outcomes[@firsts[group * @spans + span] + rank]
}

data Run { span: Int, group: Int, grid: Grid }

// Returns none if a span is too extreme to simulate.
pub fn run_all(spans: [Span], groups: [SwayGroup], study: Study) -> Outcomes? {
  var runs = List<Run>()
  for group, sways in groups {
    strongest = Sway {
      amplitude: sways.amplitudes[sways.amplitudes.size - 1],
      period: sways.period,
    }

    for at, span in spans {
      runs.push(Run { span: at, group, grid: (try span.chain(strongest)).grid })
    }
  }

  // Chains that run together waste least if they're about as long.
  runs.sort_by_int(run => -(run.grid.segments * 32 + run.grid.steps_per_second.bit_width()))
  jobs = runs.chunks(runs.size.ceil_div(jobs_per_study)).list()

  var firsts = List.filled(runs.size, 0), bounds = List.filled(1, 0), count = 0
  for job in jobs {
    for run in job {
      firsts[run.group * spans.size + run.span] = count
      count += groups[run.group].amplitudes.size
    }

    bounds.push(count)
  }

  var outcomes = List.filled(count, Outcome {})
  parallel.parts(edit outcomes, bounds, (job, edit part) => {
    run_job(jobs[job], spans, groups, study, edit part)
  })

  Outcomes { outcomes, firsts, spans: spans.size }
}

fn run_job(
  runs: [Run],
  spans: [Span],
  groups: [SwayGroup],
  study: Study,
  edit outcomes: [Outcome],
) {
  var runner = Runner(groups, study.duration, study.slow_share)
  for some_runs in runs.chunks(lanes) {
    chains = some_runs.map(run => {
      Chain { span: spans[run.span], period: groups[run.group].period, grid: run.grid }
    })

    beads = beads_of(chains)
    shaking = Shaking.of(chains)
    lineup = Lineup.of(beads, shaking)
    envelope = Envelope.of(beads, shaking)
    for from, run in some_runs {
      runner.run(chains[from], run.group, lineup, envelope, from, edit outcomes)
    }
  }

  runner.finish(edit outcomes)
}
