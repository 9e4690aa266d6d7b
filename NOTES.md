# Notes

## Rules that must always hold
1. While a car stands as the table allows, no rope reaches its shaft. A car may stand for the whole duration at a parking floor, for its level's stop time at a floor that isn't avoided, and for its wait, in whole seconds rounded down, at any floor. That holds whenever it arrived, for any period and tension in the ranges, and for any load from the lightest listed to the heaviest, including those between the ones that are tried. README.md gives the one accepted limit, at the ground.
2. A wait is at least the whole seconds for which every rope stays under 90% of its clearance, in all that its level answers for.
3. Stronger sway never relaxes a restriction, whether it's looked up by its amplitude alone or at one measured period. Nor does adding ranges to a study that had none. No wait gets longer, no floor stops being avoided or slow, and no floor opens for parking.
4. A car is sent to the nearest floor where it may park, and is told that there's none only if there's none.
5. Rope motion matches the plain version within tolerance. A chain may stop early only where the rest of the duration couldn't change a waiting time or a restriction.
6. A study that makes no sense, or is outside README.md's limits on units, never gets a table. A measured sway never gets a level if it's stronger than any that was tested, or if it comes with a period that no strong enough sway covers.
7. A stop time decides only which floors are avoided.

## Other rules
- Even `slow` goes by how far a rope swings while the car stands still, so the table says where to slow down, and not to what speed.
- Over ranges and between loads, a trial's swing is within a tenth of the true widest.
- A range has to contain its sway's own period or its rope's own tension, and its ends have to be finite and above 0. If they're equal, it's the same as no range.
- Sways whose ranges overlap share the periods that are tried. So changing one's range can move another's peaks by a percent or so, and with them a wait, unless that one has no range to cover.
- If the load that's to blame is midway between two listed ones, the cause names the lighter. A load that's listed twice gets the same trial twice.
- Where several periods and tensions give a trial the same whole seconds, its cause has just one of them, which is its own if that's among them.
- Floors have to be listed from the lowest, at least 1 mm apart, and sways by rising amplitude. They're refused and not sorted, since their positions are their numbers.
- The study's own stop time has to be from 1 to `duration`, even if every sway gives one, and it's checked before theirs.
- `duration` can't be over 2^56 s, the most that a waiting time can hold.
- A rope's grid depends on the study's duration and on its strongest sway. So changing either can move a peak by a percent or so, and with it a wait, in the weaker sways too.
- A short rope with next to no damping can have a peak that's about 4% out, if that peak is under a tenth of its clearance.
- The slow share has no margin, so a continuous rope may swing up to 2% past it at a floor that isn't slow, or about 4% somewhere in a range or between loads.
- A floor can be both slow and offered for parking. The way to a parking floor may lead past avoided floors.
- A rope that would need over 65,536 segments or 2^24 steps a second is refused, as is one whose shaft moves about 10^38 times its clearance. These come from mistaken units, or from a tension of next to nothing: a millionth of a newton, or a thousandth in a rope with no damping. The same goes for any period and tension in a range.
