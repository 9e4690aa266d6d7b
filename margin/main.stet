// Holds the tables of many drawn ropes against a nearly continuous rope. The first argument
// multiplies how many are drawn. A second names a script in test/, and keeps to that one's share.

import parallel
import random { Rng }
import ./exact
import ./ground
import ./ranges

fn main() -> u8 {
  args = Env.args()
  times = args.first()?.to_int() else 1

  var faults = 0
  for kind in exact.Kind.all {
    if not is_asked_for(kind.script) { continue }
    ropes = draw_many(times * kind.draws, (edit rng) => exact.draw(kind, edit rng))
      .filter(rope => rope != ground.example)
    faults += report(kind.name, parallel.map(ropes, rope => exact.find_fault(rope, kind.limit)))
  }

  if is_asked_for("bends") {
    faults += report("the known limit", [exact.find_fault(ground.example, ground.example_limit)])
  }

  for kind in ranges.Kind.all {
    if is_asked_for("ranges") {
      ropes = draw_many(times * kind.draws, (edit rng) => ranges.draw(kind, edit rng))
      faults += report("{kind.name} with ranges", parallel.map(ropes, rope => rope.find_fault()))
    }

    if is_asked_for("loads") {
      ropes = draw_many(times * kind.draws / 2, (edit rng) => ranges.draw_loaded(kind, edit rng))
      faults += report("{kind.name} with loads", parallel.map(ropes, rope => rope.find_fault()))
    }
  }

  if faults == 0 { 0 } else { 1 }
}

fn is_asked_for(script: Str) -> Bool {
  if Env.args().get(1) is some(asked) { asked == script } else { true }
}

// Every run draws the same ropes.
fn draw_many<T: Owned>(count: Size, draw: fn(edit Rng) -> T) -> List<T> {
  var rng = random.new(1)
  List.filled_by(count, _ => draw(edit rng))
}

// Takes each rope's fault, if it has one. Prints the first few, and returns how many there are.
fn report(name: Str, found: [Text?]) -> Int {
  faults = found.filter_map(fault => fault)
  Console.print("{name}: {faults.size} of {found.size} ropes get a wrong table")
  for description in faults.first_items(3) { Console.print("  {description}") }
  faults.size
}
