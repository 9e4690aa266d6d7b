# Reviews

## 2027-01-09, at ea3ddc0
**No bug found.** But some of the gaps that README.md and NOTES.md name could hurt a user, and they're listed below for the owner.

### What was tried
It was all done through a caller that isn't committed, against a rope solver in F64 that was written for this review, with 100 to 4,000 segments.
- 4,054 drawn buildings without ranges, with hoist, compensation and governor ropes and slack cables. In 29,000 trials, no rope reached its shaft within its wait, and none swung 2% wider than its trial.
- 540 more with ranges of up to 15% either way in period and 30% in tension. In 3,800 trials, most at the worst of 400 to 900 settings, no rope reached its shaft within its wait. Three studies were stopped after 100 s (see 6).
- The ticket's cases 1 to 3 and 5, most of case 6, and README.md's first and last examples through `stet add`. Stop times changed no trial, parking floor or cause in the demo with ranges.
- 17 of a study's numbers, each at 17 values from -1 and 5e-324 to infinity and NaN. None panicked.
- Ropes and loads reordered and repeated, one core and four, 100 sways, 1,000 floors with 100 loads, a span of 1 mm, a duration of 2^56 s, and eight hours with no damping (within 0.5%).
- The known limit at the ground, with shapes from 0.1 to 1, pits to 100 m deep and sways of up to five clearances. No rope there passed 99% of its clearance within its wait.

### For the owner to decide
Worst first. Study E is README.md's first example.

1. **A rope can catch at a parking floor if the car arrives at another moment of the sway.** NOTES.md assumes that the tower is passing through upright, which a controller can't arrange, and which isn't the worst case.
   - The demo offers floor 27 for parking at 0.2 m, where the car's hoist rope swings through 94% of its clearance with no load. If the car arrives as the tower is furthest over, the review's solver has that rope reach its shaft in the 7th second, and swing to 106%. If the rope starts out hanging freely, and not in the shape of its shaft, it's 102%.
   - The same goes for floor 50 at 0.2 m, and for floor 20 at 0.1 m. Waits move too: in E's second level, floor 72's wait of 20 s can be 19 s, so a stop time of 20 s is too long there.
   - Should the table answer for any moment of arrival, or keep a margin for it?
2. **A load between the listed ones can catch at a parking floor.** Take the demo with only its first rope, and loads of 0 and 1,600 kg. At 0.02 m it offers floor 8 for parking, where with 680 kg the wait is 54 s, and the rope swings to over twice its clearance. Nothing warns that the loads are too far apart. The demo's own five loads are close enough. Should loads be covered as a range, as tensions are?
3. **Some mistaken units give a table that looks safe,** which is near to what rule 6 forbids. E offers all 76 floors for parking in both levels if its clearance is 350 (mm), its tower's height 310,000 (mm), or its periods 6,000 and 6,100 (ms). Should such values be refused?
4. **`for_sway` can't tell that the period wasn't tested.** In E, a reading of 0.1 m gets a level that parks cars at floor 67. At 6.0 s, which the study lists for its weaker sway, the rope there swings to 101%, and the wait would be 31 s. `for_sway_at` rightly gives none. Should README.md's first example use that, with ranges?
5. **A shorter stop doesn't reopen a floor that a weaker level avoids,** which is the open question in NOTES.md. That's safe for the ropes, but leaves fewer floors to let people out at. In the demo with ranges and 5 s for its fourth sway, floors 4 to 8 and 66 to 71 stay avoided, though their waits are long enough. With the ticket's 15 s, it makes no difference.
6. **A slack cable with little damping is slow with ranges.** Take the demo's tower and sways, with only its third rope, changed to 1 kg/m, 10 N and a damping of 0.002. That takes 0.04 s, but 82 s with periods within 5% and tensions within 10%. With a damping of 0.005, it's 4 s. README.md gives each cost, but not the two together.
