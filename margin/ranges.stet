// Draws ropes with ranges, and looks for the worst period, tension and load in them much more
// closely than the package does. No car may wait until a fine rope reaches its shaft there, and
// none may be kept from waiting by one that stays under 90% of its clearance.

import random { Rng }
import ropesway { Level, Range, Rope, Study, Sway, Table }
import ./drawn { between, clearance, draw_rope, first_catch, study_of, sways_to_catch }
import ./fine { DrawnRope, gravity, whole }

pub table Kind | draws: Int {
  ordinary     | 200
  in_resonance | 400
  undamped     | 100
  slack        | 60
  in_step      | 200
  long         | 40
  deadened     | 200
}

// `rope` has the shortest period and the least tension, with no load.
pub data UncertainRope {
  rope: DrawnRope,
  periods: Range,
  tensions: Range,
  loads: List<F64> = [0.0],
  seed: u64,
}

const load_share = 0.25

// The loads are in any order, and may repeat. The heaviest adds up to 16% to the tension. A
// third of these ropes have no other range.
pub fn draw_loaded(kind: Kind, edit rng: Rng) -> UncertainRope {
  var uncertain = draw(kind, edit rng)
  heaviest = uncertain.tensions.low * between(edit rng, 0.04, 0.16) / (gravity * load_share)
  uncertain.loads =
    [heaviest] + List.filled_by(1 + rng.below(3), _ => { heaviest * F64(rng.below(8)) / 16.0 })

  rng.shuffle(edit uncertain.loads)
  if rng.below(3) == 0 {
    uncertain.at(uncertain.periods.low, uncertain.tensions.low)
  } else {
    uncertain
  }
}

pub fn draw(kind: Kind, edit rng: Rng) -> UncertainRope {
  // A little over a resonance or a simple ratio, so that the ranges reach down through it.
  over = 1.0 + 0.03 * rng.float()
  mode = over * F64(1 + rng.below(4))
  ratio = mode / F64(2 + rng.below(6))
  var rope = match kind {
    :ordinary | :deadened => draw_rope(edit rng, half_waves: (0.05, 5.0), slackness: (0.005, 3.0))
    :in_resonance | :undamped =>
      draw_rope(edit rng, half_waves: (mode, mode), slackness: (0.005, 1.5))
    :slack => draw_rope(edit rng, half_waves: (0.7, 4.0), slackness: (3.0, 30.0))
    :in_step => draw_rope(edit rng, half_waves: (ratio, ratio), slackness: (0.002, 0.3))
    :long => draw_rope(edit rng, half_waves: (5.0, 15.0), slackness: (0.005, 3.0))
  }

  rope.duration = whole(rope.period * between(edit rng, 3.0, 150.0))
  if kind == :undamped { rope.damping = 0.0 }
  if kind == :deadened { rope.damping = between(edit rng, 0.02, 0.2) }

  // A third have only a range of periods, and a third only one of tensions.
  which = rng.below(3)
  longer = if which == 0 { 1.0 } else { 1.0 + between(edit rng, 0.01, 0.08) }
  tauter = if which == 1 { 1.0 } else { 1.0 + between(edit rng, 0.02, 0.16) }
  tension = rope.speed * rope.speed
  UncertainRope {
    rope,
    periods: Range { low: rope.period, high: longer * rope.period },
    tensions: Range { low: tension, high: tauter * tension },
    seed: u64(rng.below(1 << 32)),
  }
}

// Only its load is still uncertain.
fn UncertainRope.at(self, period: F64, tension: F64) -> UncertainRope {
  UncertainRope {
    ..self,
    periods: Range { low: period, high: period },
    tensions: Range { low: tension, high: tension },
  }
}

// The worst of so many settings, in a study that has no ranges and one load, and its peak for each
// metre of sway. A load is just more tension.
fn UncertainRope.worst(self, settings: Size) -> (DrawnRope, F64) {
  weights = @loads.map(load => gravity * load_share * load).sorted_by(weight => weight)
  loaded = Range {
    low: @tensions.low + weights[0],
    high: @tensions.high + weights[weights.size - 1],
  }

  var rng = random.new(@seed)
  periods = scatter(edit rng, @periods, if loaded.low == loaded.high { settings } else { 32 })
  tensions = scatter(edit rng, loaded, settings / periods.size)

  var study = study_of(@rope, List.filled_by(periods.size, at => {
    Sway { amplitude: 1.0e-6 * F64(at + 1), period: periods[at] }
  }))

  study.ropes = tensions.map(tension => Rope { ..study.ropes[0], tension })

  var worst = @rope, widest = 0.0
  for at, floors in (Table.of(study) catch e { panic("{e}") }).trials {
    for trial in floors[0] {
      swing = trial.peak / study.sways[at].amplitude
      if swing > widest {
        worst = DrawnRope { ..@rope, period: periods[at], speed: tensions[trial.rope].sqrt() }
        widest = swing
      }
    }
  }

  (worst, widest)
}

fn scatter(edit rng: Rng, range: Range, count: Size) -> List<F64> {
  if range.low == range.high { return [range.low] }
  List.filled_by(count, _ => between(edit rng, range.low, range.high))
}

pub fn UncertainRope.find_fault(self) -> Text? {
  (worst, swing) = @worst(1024)
  (sways, seconds) = sways_to_catch(worst, worst.peaks())
  if sways.is_empty() { return none }

  // In the first sway, the widest swing is about half of the clearance.
  amplitudes = [sways[0].amplitude / 2.0] + sways.map(sway => sway.amplitude)
  var study = study_of(@rope, amplitudes.map(amplitude => {
    Sway { amplitude, period: @rope.period, periods: @periods }
  }))

  study.ropes[0].tensions = @tensions
  study.ropes[0].load_share = load_share
  study.loads = @loads
  study.slow_share = 0.1

  table = Table.of(study) catch e { return "{self} is refused: {e}" }
  if first_catch(worst, table.levels[1..], seconds) is some(fault) { return "{self}: {fault}" }

  // The package allows 5% for the settings that it doesn't try, and should need under half of it.
  peak = table.trials[0][0].map(trial => trial.peak).max() else panic("a floor has trials")
  missed = swing * amplitudes[0] / peak
  if missed > 1.025 {
    return "{self} swings {missed} times as wide between the settings"
  }

  widest = max(0.5, @share_at_cause(table.levels[0], @rope.duration))
  if not (0.9 * widest < peak < 1.1 * widest) { return "{self} swings {widest}, and not {peak}" }

  for level in [table.levels[1], table.levels[table.levels.size - 1]] {
    share = @share_at_cause(level, level.rules[0].safe_wait + 1)
    if share < 0.9 {
      return "{self} is only at {share} after its wait at {level.amplitude} m"
    }
  }

  none
}

// The share of its clearance that a fine rope swings through, at the period and tension that a
// level blames, and with the worst load there.
fn UncertainRope.share_at_cause(self, level: Level, seconds: Size) -> F64 {
  cause = level.causes[0] else panic("the floor is slow")
  var blamed = @at(cause.period, cause.tension)
  blamed.rope.duration = seconds
  peaks = blamed.worst(256).0.peaks()
  peaks[seconds - 1] * level.amplitude / clearance
}
