# ropesway
Wind rocks a tower gently, but an elevator rope of just the wrong length can swing far enough to catch on the shaft. This package finds the floors where that can happen.

You describe the tower, its floors, the ropes, the car's loads and the sways to plan for. That's a *study*. The package simulates every rope with the car at every floor, and returns a *table* for the elevator's controller. The table has a *level* for each sway, which says how long a car may wait at each floor, which floors to avoid or slow down at, and where to park.

## Running a study
Add the package to your project with `stet add PATH/TO/THIS/FOLDER lifts/ropesway`. Units are metres, kilograms, newtons and seconds, and a floor's number is its position in the list. This program studies one rope in a tower of 76 floors, for half an hour of sway:

```stet
import lifts/ropesway { Floor, Rope, Study, Sway, Table, Tower }

fn main() {
  compensation = Rope {
    name: "compensation",
    lower: :fixed(-5.0),  // A sheave in the pit.
    upper: :car(-1.0),  // A metre below the car's floor.
    mass_per_metre: 2.0,
    tension: 2500.0,
    clearance: 0.35,
    damping: 0.015,
  }

  study = Study {
    tower: Tower { height: 310.0 },
    floors: List.filled_by(76, floor => Floor { height: 4.0 * F64(floor) }),
    ropes: [compensation],
    loads: [0.0, 800.0, 1600.0],
    sways: [Sway { amplitude: 0.05, period: 6.0 }, Sway { amplitude: 0.1, period: 6.1 }],
    duration: 1800,
  }

  // The top of the tower is measured to sway by 0.08 m.
  table = Table.of(study)
  level = table.for_sway(0.08) else {
    Console.print("No floor is known to be safe in this sway.")
    return
  }

  Console.print("Avoid floors {level.floors_to_avoid()}.")
  Console.print("A car may wait at floor 68 for {level.rules[68].safe_wait} s.")
  if level.parking[68] is some(floor) { Console.print("It can park at floor {floor}.") }
}
```

It prints:

```text
Avoid floors [70, 71, 72, 73, 74, 75].
A car may wait at floor 68 for 31 s.
It can park at floor 67.
```

**A table answers only for a standing car.** A wait is how long a car may stand at a floor before a rope could catch there, and it leaves no time to get away. Neither a wait nor slowing down makes it safe to leave or pass a restricted floor. A study has no speeds, so that needs an analysis of its own. In the example's second level, a car that stops at floor 69 for 30 s and then leaves for 67 can swing its rope to 111% of its clearance. Leaving 10 s early isn't a cure, and going slowly can make it worse. Read the other [limits](#limits) too, before you rely on a table.

The example has one rope, but a real study should list every free span of every rope. The demo has four, and prints a whole table. To see it, run `stet build demo/main.stet -o tmp/demo && tmp/demo` in this folder.

study.stet describes each input. If one makes no sense, `Table.of` fails with an `Invalid` that names it. It also refuses these as mistaken units, though it accepts the limits themselves:
- a clearance over 5 m
- a tower over 2,000 m high
- a period, or an end of a range of periods, under 0.5 s or over 60 s
- a damping over 0.2, where 0.01 is 1%

### Reading the table
`for_sway` returns the weakest level that's at least as strong as the measured sway, or none if there's no such level. Each level also answers for the weaker sways that you list, each at its own period or over its own range.

| In a level | Meaning |
|-|-|
| `rules[floor].safe_wait` | Every rope keeps its clearance for this many whole seconds while the car stands still. It's at most the study's `duration`. |
| `rules[floor].avoid` | The wait is shorter than the level's `stop_time`, or a weaker level avoids the floor. |
| `rules[floor].slow` | A rope loses its clearance, or swings through more than the study's `slow_share` of it, which is half by default. |
| `rules[floor].may_park` | Every rope keeps its clearance for the whole duration, and the floor `allows_parking`. |
| `parking[floor]` | This is the nearest floor by height where a car may park, if there is one. A tie goes to the lower. |
| `causes[floor]` | For a slow floor, this names the sway, rope, load, period and tension that set its wait. If the wait is the whole duration, it names those that swing widest. The load is the nearest listed one. |
| `stop_time` | A stop takes this many seconds. It's the sway's `stop_time`, or else the study's, which is 30 by default. |

The levels are decided from *trials*. A trial is the result for one rope, floor, load and sway. It has its *safe seconds*, for which the rope keeps its clearance, and its *peak*, which is its widest swing as a share of that clearance. `table.trials[sway][floor]` lists them by rope, and then by load.

### Ranges
Nobody knows a tower's period or a rope's tension exactly, and a period that's 2% out can put a rope into its shaft at a parking floor. So give each sway its shortest and longest period, and each rope its least and greatest tension. The table then answers for every period and tension in those ranges, in any combination. Add these lines to the end of the example's `main`:

```stet
  periods = ropesway.Range { low: 5.7, high: 6.3 }
  tensions = ropesway.Range { low: 2250.0, high: 2750.0 }
  rough = Table.of(Study {
    ..study,
    ropes: [Rope { ..compensation, tensions }],
    sways: [Sway { amplitude: 0.05, period: 6.0, periods }],
  })

  // The tower is measured to sway by 0.03 m, every 5.9 s.
  if rough.for_sway_at(0.03, 5.9) is some(found) and found.causes[66] is some(cause) {
    Console.print("With ranges, a car may wait at floor 66 for {found.rules[66].safe_wait} s.")
    Console.print("The worst is a period of {cause.period.to_fixed(1)} s, at {cause.tension} N.")
  }
```

It then also prints:

```text
With ranges, a car may wait at floor 66 for 61 s.
The worst is a period of 5.7 s, at 2250 N.
```

`for_sway_at` returns the level of the weakest sway that's at least that strong and whose range contains the period, or none. A sway without a range contains only its own period.

Each trial has its shortest safe time and its widest swing over the ranges. A wait is then a little cautious, but it's at least the whole seconds for which every rope stays under 90% of its clearance.

### Loads
The table answers for every load from the lightest that you list to the heaviest, in any order, so an empty car and a full one are enough. Each listed load has a trial, which may also answer for loads between it and its neighbors. List more only to see which load is to blame. A load adds to the tension of a rope that carries a share of it, so the loads are covered as a range of tensions is, with the same caution.

### Stop times
A controller may close its doors early in a storm. So a sway can give its own stop time, from 1 s to the duration, which may be shorter or longer than the study's. The example's second level avoids floors 70 to 75, but it avoids none if its sway is `Sway { amplitude: 0.1, period: 6.1, stop_time: 15 }`.

Set the doors by `level.stop_time`, since the floors that a level leaves open may be safe for no longer. A stop time changes only which floors are avoided. A stronger sway never relaxes a restriction, so its shorter stop doesn't reopen a floor that a weaker level avoids. To open that floor, shorten the weaker sway's stop too.

## Limits
These are besides the limit on leaving a floor, above.

**What a study has to say**
- List the lowest and highest floors of the travel, since the counterweight and the trailing mass go by them. Without its ground floor, the demo offers the floor at 228 m for parking at 0.1 m, where the wait is really 12 s.
- Make the duration cover the storm. A parking floor is only known to be safe for that long, and a rope with little damping can go on gaining swing for many minutes.
- A study has one direction of sway, in one mode. A tower with two axes needs a study for each, and the stricter of the two answers. Measure each study's clearance along its own axis, to the side of a clear rectangle. A radius won't do.
- A mistake inside the limits on units isn't caught, such as a damping of 0.1 that's meant as 0.1%.

**What a table doesn't answer for**
- `for_sway` goes by the amplitude alone, so it can't tell that a period wasn't tested. In the example, 0.1 m at 6.0 s swings the rope at parking floor 67 to 101% of its clearance. A controller should use ranges and `for_sway_at`.
- The sway is taken to be steady, and gusts can be worse. A sway that swells to 0.1 m every 65 s swings that same rope to 112%.
- A car is taken to arrive with its ropes hanging still. Swing that it brings from another floor isn't counted, so waits can't be chained from one restricted floor to the next.

**The known limit at the ground.** Where a rope passes through the ground, its shaft has a corner, which the simulation follows with no more than about 800 segments. So a swing can be further out than the 2% that's allowed for, if the tower bends sharply at the ground and the sway is wider than the clearance. With a tower shape under 0.6 and a sway of five clearances, a swing has been up to 4% short. With a shape under 0.25, the shaft is nearly a step there, and a rope that reaches the ground can be about 10% out either way, even in a narrower sway. Such a study isn't refused. margin/ground.stet has an example.

**Studies that are slow or refused**
- A slack cable with little damping can take minutes with ranges.
- A rope with next to no tension needs thousands of points. At a hundredth of a newton, a study can take minutes, so give a hanging cable the weight of its loop.
- A rope with no damping is slow. With no damping, the demo takes 35 s, and far longer with ranges. Such a rope's grid also gets finer with the duration, so eight hours take a minute even with one load.
- If a rope's damping is under 0.002, its ranges and loads may only be so far apart, or the study is refused, naming the rope. With no damping and a sway of 6 s, periods may be within about 14% either way for half an hour, 7% for an hour or 1% for eight hours, and tensions within nearly twice as much. [How it works](#how-it-works) has the exact rule.

NOTES.md has a few smaller rules, such as how far a peak can move when the rest of a study changes.

## What's proved
It's proved that the table follows from the simulated swings. That those are a real rope's swings is only tested, as the next section says.

The rules below hold for any table that's returned. They cover only the sways that you list, and a standing car that arrived with its ropes still. proved.stet and the claims on `Table.of` have the exact words.

**The table**
- While a car stops, waits or parks as a level allows, no simulated rope reaches 98% of its clearance, in that level's sway or a weaker one. That's proved for the steps that are run, at each period, tension and load that's tried. Most runs stop early, as described under Trials.
- A waiting time is the shortest safe time of the floor's trials, in that sway and each weaker one.
- A floor is offered for parking exactly when it allows parking and all those trials last the whole duration.
- `avoid` and `slow` mean just what "Reading the table" says, and `floors_to_avoid` lists exactly the avoided floors. No floor is both avoided and offered for parking.
- A level's stop time is its sway's, or else the study's. At a floor that it doesn't avoid, the wait is at least that long.
- A car is sent to the nearest parking floor, and to none only if there's none. Heights are compared to the nearest millimetre.
- A measured sway gets the weakest level that's at least as strong. It gets none exactly when it's negative, NaN or stronger than every level. With a measured period, only the levels whose range has that period count.
- A stronger measured sway never gets a longer wait, lifts an `avoid` or a `slow`, or opens a floor for parking. That holds by amplitude alone, and at any one measured period.
- A floor has a cause exactly when it's slow. It names the trial with the shortest wait, or with the widest swing if all last the duration. A tie goes to the weakest sway, then the first rope, then the first load. Its period and tension are in their ranges, but that they're the ones which gave the wait or the swing is only tested.

**Studies**
- A table is only returned for a study that makes sense, as `is_sound` in study.stet spells out. That includes the limits on units above.
- A study that makes sense is refused for just two reasons: a rope is too extreme to simulate, or the ranges or loads are too far apart for a rope whose damping is under 0.002. Where those two limits fall, and so that ordinary ropes are accepted, is only tested.

**Trials at one period, tension and load** (outcome.stet has the exact words)
- There's a trial for every sway, floor, rope and load. It comes from a run that was started for that rope, floor and load, at that sway's period, and is scaled by that sway's amplitude. Ropes share a run only if they hang alike in every way.
- Safe seconds are rounded down: the swing is under 98% of the clearance at every step in them. Unless they're the whole duration, it has reached 98% a second later.
- A trial's peak is the greatest that its run reported, by the end of the duration or until it stopped.
- A run stops early in just two cases. Either a bound says that its peak can't grow by more than 1 part in 20,000, or the ringing from its start has died. Even then it goes on if so small a rise could take it past 98% or the slow share. That the bound is right, and that the ringing has died, are only tested.
- A rope whose upper end doesn't move isn't run, and is safe for the whole duration.

**Ranges and loads** (proofs/survey.stet has the exact words)
- A trial with no range to cover, and no other load that its rope carries, is exactly the one for its own period, tension and load. Any other is never better than that, in safe seconds or in peak.
- No trial is better than the run at any period, tension and load that's tried for it, which gets 95% of the clearance. All that are tried are in the ranges, and from the lightest listed load to the heaviest.
- Adding ranges to a study that had none never lengthens a wait, lifts an `avoid` or a `slow`, or opens a floor.

That the table is safe *throughout* the ranges and *between* the listed loads is only tested. The proofs don't say that enough periods, tensions and loads are tried, or that a load counts for the nearest listed one, or that each try keeps the rest of your study, such as the rope's mass and damping. Nor do they say that a wait isn't shorter than it needs to be.

**The vector code**
- The inner loop gives each point of each lane exactly what a plain F32 step would, for both of the arrivals that it follows. The squares of a point's two offsets never add up to more than it reports. The rest of the vector code is only tested.

## What's only tested
It's tested, and not proved, that a simulated swing is the swing of the rope that you described. That covers the rope's tension and length, how far its upper end moves for its clearance, how finely it's divided, its points' masses and forces, loading them into the vector code, the sway's angle and the damping.

The tests compare the package with the *plain version*, which simulates one rope at a time in F64, and with much finer ropes. [How it works](#how-it-works) explains the chains, grids and lanes that they mention.
- Every point of a rope stays within 0.1% of its peak swing of the plain version (tests/plain.tests), on generated ropes and through an hour of undamped resonance. A rope's motion doesn't depend on its lane or its neighbors.
- Any moment of arrival is a mix of two, a quarter of a period apart. A trial has the worst of twelve plain ropes that arrive at different moments (tests/arrival.tests).
- Each trial matches the plain version for its own rope, floor, load and sway, even among ropes that differ in just one way.
- The plain version stays inside the bound that lets a chain stop. A chain that stops early, by its bound or as its ringing dies, gets the same wait as it does from the whole duration, and a peak within 6 parts in 100,000.
- The plain version matches known motions of continuous ropes.
- The 2% margin covers the difference from a chain three times as fine (tests/margin.tests). That's tested on generated ropes, for hundreds of periods beside resonances with little or no damping, with almost no tension, in a violent sway's first second, and where a rope passes through the ground. The rules that choose a finer grid are estimates, and no test runs an undamped rope for over an hour.
- No car may wait until a nearly continuous rope reaches its shaft, and no wait ends while it's under 90% of its clearance (margin/exact.stet). That's tested at every second, on drawn ropes that are slack, that ring for hundreds of periods, or whose shafts bend sharply. Those that ring get only 99.25% of their clearance. For the known limit at the ground, one rope gets 110%, and a rope through the ground in a shape under 0.6 isn't tried in a sway wider than its clearance.
- No car may wait that long at the worst of a thousand settings in a rope's ranges either (test/ranges.sh, on 1,200 drawn ropes). The widest swing there is within 2.5% of the trial's, of the 5% that's allowed for. And a wait only ends where such a rope reaches 90% of its clearance, at the cause's period and tension. The steps are estimates, and these ranges are up to 8% wide in period and 16% in tension, for up to 150 periods.
- The same holds for the worst load between the listed ones, in any order, with and without ranges (test/loads.sh, on 600 drawn ropes). Their loads add up to 16% to the tension.
- A stop time changes no trial, and so no wait, slow floor, parking floor or cause, with or without ranges (tests/stop_times.tests).
- A refusal names the right field.
- The examples on this page print what's shown (test/readme.sh).
- The benchmark's totals are those of running every trial in full, on one core or several, with or without AVX-512. All the tests also run on the processor's real vector instructions.

A few things are also checked at run time: that every chain was run, that every sway is grouped with those of its period, and some indexes and sums. Each check would panic on a bug in the package.

## How it works
**The model.** A rope is a chain of points whose tension grows with height, and whose ends move with the shaft. The tower sways as a sine wave, and the car stands still. It may arrive at any moment of the sway, and every trial is for the worst moment. Swing is measured from the rope's place in the bending shaft.

A rope counts as having lost its clearance at 98% of it, to allow for the chain's error. Its *grid* is how many points and steps it gets. That's made finer where the error would otherwise be larger: when the rope rings for long with little damping, near a resonance, with almost no tension, in a sway that's wide for its clearance, and where its shaft bends sharply.

**Covering a range.** The package tries a rope at many periods, tensions and loads, and allows for what lies between by counting its clearance as lost at 93% of it there. Periods are tried a *step* apart, which is a share of the period: a quarter of the rope's damping, or a tenth of the period over the duration if that's more, and at most 2%. Tensions, with the load added, are two steps apart at the ends of a range of periods, and further apart inside it.

If a rope's damping is under 0.002, a range may take at most 1,000 steps. That is, neither `ln(longest / shortest)` nor `ln(greatest / least) / 2` may be over 1,000 times the step at the shortest period. The same goes for its least tension with the lightest load and with the heaviest.

**Speed.** Sixteen chains run side by side in F32 lanes, on all cores. Three things save most of the work:
- A lane follows just two moments of arrival, from which the worst of all is worked out at each step.
- A rope's motion is proportional to the sway's amplitude, so sways that have the same period share a chain. So do ropes that hang alike.
- A chain stops once a bound on its motion shows that the rest of the duration can't raise its peak by more than 1 part in 20,000, nor take it past its clearance or the slow share. It also stops once its ringing has died. Most stop within a minute or two. A rope with no damping, or with so much that it might not ring, runs for the whole duration, which can take hundreds of times as long.

Ranges multiply the work, and so do loads that are far apart, by more the less damping a rope has. On four cores, the demo takes 50 ms. With periods within 5% and tensions within 10%, which `tmp/demo rough` runs, it takes about 1.7 s. With a damping of 0.002 and both within 10%, it takes about 45 s.

bench/main.stet runs twelve studies of 40 to 160 floors, with 550,000 trials of an hour in all. With AVX-512 they take about 0.7 s on four cores or 2.3 s on one, in 14 MB. With AVX2 they take about three times as long. To repeat them 10 times, run `stet build bench/main.stet -o tmp/bench && tmp/bench 10`.

**The files.** Each begins by saying what it's for. These are the main ones, from the top down.

| Files | Their job |
|-|-|
| ropesway.stet, study.stet | They have what a caller sees, and the checks on a study. |
| controller.stet, causes.stet | They turn the trials into levels. |
| survey.stet, passes.stet, ladder.stet, loads.stet | They cover the ranges and the loads. |
| sweep.stet, runs.stet, runner.stet, watch.stet | They run a chain for each trial, and decide when it may stop. |
| chain.stet, beads.stet, batch.stet, envelope.stet | They build the chains, move them and bound their swing. |
| proved.stet, proofs/ | The first has the table's promises, and the second has the lemmas. |
| tests/, cases/, margin/ | They have the plain version, the worked cases and the drawn ropes. The scripts in test/ run the last two. |

To check a change, run `stet prove --thorough` and then `stet test --thorough --scripts`.
