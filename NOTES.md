# Notes

## Open questions about the spec
- **Should a level cover other periods than its own?** Here each sway is only tested at its own period, and `for_sway` goes by amplitude alone. In the demo, the level for 0.05 m at 6.05 s offers floor 62 for parking. But in 0.05 m at 6.0 s, which is the period of the level below, a rope catches there within 26 s. Two sways can't have the same amplitude, so a tower whose period is uncertain needs a study for each period, and the strictest of the answers. The alternative is to let a sway list several periods, which would close more floors.
- **When must a car slow down?** The spec doesn't say. Here it's at any floor where some rope swings through more than a share of its clearance, which the engineer sets (half, by default). Every simulated car stands still, so the table says where to slow down, and not to what speed.
- **How long is "parked"?** Here it's the study's `duration`. A rope with little damping can go on gaining swing for many minutes, so the duration has no default, and should cover the storm.
- **What is the rope doing when the car arrives?** Here it hangs still in its shaft, as the tower passes through upright. Swing that a rope brings from another floor isn't counted, so waiting times can't be chained from one restricted floor to the next.
- **Does the tower sway in one direction?** Here it does, in one mode. A tower with two axes needs a study for each, and the stricter of the two answers.
- **Must every sway strength have a lane of its own?** The spec has each lane integrate one car position, load and sway strength. Here every peak does come from integrating a chain in a lane, but strengths that share a period are scaled from one run, since the motion is linear. A model with nonlinear ropes couldn't do that, or stop early as this does.
- **How close must a chain be to a continuous rope?** The spec only compares it with the plain version. Here it has to stay within the 2% margin, and gets a finer grid where it wouldn't. A bend in the shaft earns no more than 800 segments, so a rope that passes through the ground can be further out in a sway that's wider than its clearance. With a tower shape of 0.1 and a sway of four clearances, its first second's swing is up to 8% short. With a shape of 0.6 or more and up to five clearances, the only known case is a rope that's nine tenths underground, at 2.5%. The alternatives are to refuse such studies, or to spend about a hundred times as long on those ropes.

## Rules that must always hold
1. A floor is offered for parking only if every rope keeps its clearance there, with every tested load.
2. A waiting time is whole seconds, rounded down: no rope has lost its clearance by the time it ends.
3. Stronger sway never relaxes a restriction. No wait gets longer, no floor stops being avoided or slow, and no floor opens for parking.
4. A car is sent to the nearest floor where it may park, and is told that there's none only if there's none.
5. Rope motion matches the plain version within tolerance. A chain may stop early only where the rest of the duration couldn't change a waiting time or a restriction.
6. A study that makes no sense, or a sway stronger than any that was tested, never gets an answer that looks safe.

## Other rules
- Floors have to be listed from the lowest, at least 1 mm apart, and sways by rising amplitude. They're refused and not sorted, since their positions are their numbers.
- `stop_time` can't be longer than `duration`, or a floor could be both avoided and offered for parking.
- `duration` can't be over 2^56 s, the most that a waiting time can hold.
- A rope's grid depends on the study's duration and on its strongest sway. So changing either can move a peak by a percent or so, and with it a wait, in the weaker sways too.
- The slow share has no margin, so a continuous rope may swing up to 2% past it at a floor that isn't slow.
- A floor can be both slow and offered for parking. The way to a parking floor may lead past avoided floors.
- A rope that would need over 65,536 segments or 2^24 steps a second is refused, as is one whose shaft moves about 10^38 times its clearance. These come from mistaken units, or from a tension of next to nothing: a millionth of a newton, or a thousandth in a rope with no damping.
