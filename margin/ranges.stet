// Draws ropes with ranges, and looks for the worst period and tension in them much more closely
// than the package does. No car may wait until a fine rope reaches its shaft there, and none may be
// kept from waiting by one that stays under 90% of its clearance. The argument multiplies how many
// are drawn.

import parallel
import random { Rng }
import ropesway { Level, Range, Rope, Study, Sway, Table }
import ./fine { Case, whole }
import ./main { between, clearance, draw_case, first_catch, study_of, sways_to_catch }

table Kind     | draws: Int {
  ordinary     | 200
  in_resonance | 400
  undamped     | 100
  slack        | 60
  in_step      | 200
  long         | 40
  deadened     | 200
}

// The case has the shortest period and the least tension.
data Rough { case: Case, periods: Range, tensions: Range, seed: u64 }

fn draw(kind: Kind, edit rng: Rng) -> Rough {
  // A little over a resonance or a simple ratio, so that the ranges reach down through it.
  over = 1.0 + 0.03 * rng.float()
  mode = over * F64(1 + rng.below(4))
  ratio = mode / F64(2 + rng.below(6))
  var case = match kind {
    :ordinary | :deadened => draw_case(edit rng, half_waves: (0.05, 5.0), slackness: (0.005, 3.0))
    :in_resonance | :undamped =>
      draw_case(edit rng, half_waves: (mode, mode), slackness: (0.005, 1.5))
    :slack => draw_case(edit rng, half_waves: (0.7, 4.0), slackness: (3.0, 30.0))
    :in_step => draw_case(edit rng, half_waves: (ratio, ratio), slackness: (0.002, 0.3))
    :long => draw_case(edit rng, half_waves: (5.0, 15.0), slackness: (0.005, 3.0))
  }

  case.duration = whole(case.period * between(edit rng, 3.0, 150.0))
  if kind == :undamped { case.damping = 0.0 }
  if kind == :deadened { case.damping = between(edit rng, 0.02, 0.2) }

  // A third have only a range of periods, and a third only one of tensions.
  which = rng.below(3)
  longer = if which == 0 { 1.0 } else { 1.0 + between(edit rng, 0.01, 0.08) }
  tauter = if which == 1 { 1.0 } else { 1.0 + between(edit rng, 0.02, 0.16) }
  tension = case.speed * case.speed
  Rough {
    case,
    periods: Range { low: case.period, high: longer * case.period },
    tensions: Range { low: tension, high: tauter * tension },
    seed: u64(rng.below(1 << 32)),
  }
}

fn Rough.at(self, period: F64, tension: F64) -> Case {
  Case { ..@case, period, speed: tension.sqrt() }
}

// The worst of a thousand settings, in a study that has no ranges, and its peak for each metre of
// sway.
fn Rough.worst(self) -> (Case, F64) {
  var rng = random.new(@seed)
  periods = scatter(edit rng, @periods, if @tensions.low == @tensions.high { 1024 } else { 32 })
  tensions = scatter(edit rng, @tensions, 1024 / periods.size)

  var study = study_of(@case, List.filled_by(periods.size, at => {
    Sway { amplitude: 1.0e-6 * F64(at + 1), period: periods[at] }
  }))

  study.ropes = tensions.map(tension => Rope { ..study.ropes[0], tension })

  var worst = @case, widest = 0.0
  for at, floors in (Table.of(study) catch e { panic("{e}") }).trials {
    for trial in floors[0] {
      swing = trial.peak / study.sways[at].amplitude
      if swing > widest {
        (worst, widest) = (@at(periods[at], tensions[trial.rope]), swing)
      }
    }
  }

  (worst, widest)
}

fn scatter(edit rng: Rng, range: Range, count: Size) -> List<F64> {
  if range.low == range.high { return [range.low] }
  List.filled_by(count, _ => between(edit rng, range.low, range.high))
}

fn Rough.find_fault(self) -> Text? {
  (worst, swing) = @worst()
  (sways, seconds) = sways_to_catch(worst, worst.peaks())
  if sways.is_empty() { return none }

  // In the first sway, the widest swing is about half of the clearance.
  amplitudes = [sways[0].amplitude / 2.0] + sways.map(sway => sway.amplitude)
  var study = study_of(@case, amplitudes.map(amplitude => {
    Sway { amplitude, period: @case.period, periods: @periods }
  }))

  study.ropes[0].tensions = @tensions
  study.slow_share = 0.1

  table = Table.of(study) catch e { return "{self} is refused: {e}" }
  if first_catch(worst, table.levels[1..], seconds) is some(fault) { return "{self}: {fault}" }

  // The package allows 5% for the settings that it doesn't try, and should need under half of it.
  peak = table.trials[0][0][0].peak
  missed = swing * amplitudes[0] / peak
  if missed > 1.025 {
    return "{self} swings {missed} times as wide between the settings"
  }

  widest = max(0.5, @share_at_cause(table.levels[0], @case.duration))
  if not (0.9 * widest < peak < 1.1 * widest) { return "{self} swings {widest}, and not {peak}" }

  for level in [table.levels[1], table.levels[table.levels.size - 1]] {
    share = @share_at_cause(level, level.rules[0].safe_wait + 1)
    if share < 0.9 {
      return "{self} is only at {share} after its wait at {level.amplitude} m"
    }
  }

  none
}

// The share of its clearance that a fine rope swings through, at the setting that a level blames.
fn Rough.share_at_cause(self, level: Level, seconds: Size) -> F64 {
  cause = level.causes[0] else panic("the floor is slow")
  peaks = Case { ..@at(cause.period, cause.tension), duration: seconds }.peaks()
  peaks[seconds - 1] * level.amplitude / clearance
}

fn main() -> u8 {
  times = Env.args().first()?.to_int() else 1
  var status: u8 = 0
  for kind in Kind.all {
    var rng = random.new(1)
    cases = List.filled_by(times * kind.draws, _ => draw(kind, edit rng))
    faults = parallel.map(cases, rough => rough.find_fault()).filter_map(it => it)
    Console.print("{kind.name}: {faults.size} of {cases.size} ropes with ranges get a wrong table")
    for description in faults.first_items(3) { Console.print("  {description}") }
    if not faults.is_empty() { status = 1 }
  }

  status
}
