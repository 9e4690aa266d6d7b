# Notes

## Open questions about the spec
- Should a tower shape under 0.25 be refused? Its shaft is nearly a step at the ground, and a car that arrives as the tower is furthest over sends a front along its rope that no grid resolves. A rope that reaches the ground can then be about 10% out either way, against rules 7 and 12, even in a sway that's narrower than its clearance. For now such a study gets a table, and this counts as part of the known limit at the ground.

## Rules that must always hold
1. A floor is offered for parking only if every rope keeps its clearance there, with every load from the lightest listed to the heaviest.
2. A waiting time is whole seconds, rounded down: no rope has lost its clearance by the time it ends.
3. Stronger sway never relaxes a restriction. No wait gets longer, no floor stops being avoided or slow, and no floor opens for parking.
4. A car is sent to the nearest floor where it may park, and is told that there's none only if there's none.
5. Rope motion matches the plain version within tolerance. A chain may stop early only where the rest of the duration couldn't change a waiting time or a restriction.
6. A study that makes no sense, or a sway stronger than any that was tested, never gets an answer that looks safe. A study outside README.md's limits on units never gets a table.
7. While a car stands as the table allows, no rope reaches its shaft, whenever it arrived. That's for any period and tension in the ranges and any load from the lightest listed to the heaviest, including those between the ones that are tried. README.md gives the one accepted limit, at the ground.
8. Adding ranges to a study that had none never lengthens a wait, lifts a restriction or opens a floor.
9. At one measured period, a stronger sway never relaxes a restriction. A period that no strong enough sway covers never gets a level.
10. At a floor that a level doesn't avoid, every rope keeps its clearance for the whole of that level's stop time.
11. A stop time changes no trial, wait, slow floor, parking floor or cause.
12. A wait is at least the whole seconds for which every rope stays under 90% of its clearance, in all that its level answers for.

## Other rules
- A table answers only for a standing car. Even `slow` goes by how far a rope swings while the car stands still, so the table says where to slow down, and not to what speed or that it's then safe.
- "Parked" means for the study's `duration`. A rope with little damping can go on gaining swing for many minutes, so the duration has no default, and should cover the storm.
- When a car arrives, its ropes hang still in their shafts, at whatever moment of the sway is worst for each trial. Swing that a rope brings from another floor isn't counted, so waiting times can't be chained from one restricted floor to the next.
- The tower sways in one direction, in one mode. A tower with two axes needs a study for each, and the stricter of the two answers.
- Strengths of sway that share a period are scaled from one lane's run, since the motion is linear.
- Over ranges and between loads, a trial's swing is within a tenth of the true widest.
- A range has to contain its sway's own period or its rope's own tension, and its ends have to be finite and above 0. If they're equal, it's the same as no range.
- Ranges may be refused as too wide, and loads as too far apart, for a rope with next to no damping, but never for a damping of 0.002 or more.
- Sways whose ranges overlap share the periods that are tried. So changing one's range can move another's peaks by a percent or so, and with them a wait, unless that one has no range to cover.
- If the load that's to blame lies between two listed ones, the cause names the nearer, and a tie goes to the lighter. A load that's listed twice gets the same trial twice.
- Where several periods and tensions give a trial the same whole seconds, its cause has just one of them, which is its own if that's among them.
- Each slow floor has a cause, and no other floor does. It's the trial that sets the wait, or if the wait is the whole duration, the one that swings widest. Ties go to the weakest sway, then the first rope, then the first load.
- Floors have to be listed from the lowest, at least 1 mm apart, and sways by rising amplitude. They're refused and not sorted, since their positions are their numbers.
- A level's stop time is its sway's, or the study's if that sway gives none. It avoids a floor whose wait is shorter than that, whichever sway sets the wait, and any floor that a weaker level avoids.
- A stop time has to be from 1 to `duration`, or a floor could be both avoided and offered for parking. The study's own is checked first, even if every sway gives one.
- `duration` can't be over 2^56 s, the most that a waiting time can hold.
- A rope's grid depends on the study's duration and on its strongest sway. So changing either can move a peak by a percent or so, and with it a wait, in the weaker sways too.
- A short rope with next to no damping can have a peak that's about 4% out, if that peak is under a tenth of its clearance.
- The slow share has no margin, so a continuous rope may swing up to 2% past it at a floor that isn't slow, or about 4% somewhere in a range or between loads.
- A floor can be both slow and offered for parking. The way to a parking floor may lead past avoided floors.
- A rope that would need over 65,536 segments or 2^24 steps a second is refused, as is one whose shaft moves about 10^38 times its clearance. These come from mistaken units, or from a tension of next to nothing: a millionth of a newton, or a thousandth in a rope with no damping. The same goes for any period and tension in a range.
