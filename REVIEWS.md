# Reviews

## 2027-01-09, at ea3ddc0
**No bug found.** But some of the gaps that README.md and NOTES.md name could hurt a user, and they're listed below for the owner.

### What was tried
It was all done through a caller that isn't committed, against a rope solver in F64 that was written for this review, with 100 to 4,000 segments.
- 4,054 drawn buildings without ranges, with hoist, compensation and governor ropes and slack cables. In 29,000 trials, no rope reached its shaft within its wait, and none swung 2% wider than its trial.
- 540 more with ranges of up to 15% either way in period and 30% in tension. In 3,800 trials, most at the worst of 400 to 900 settings, no rope reached its shaft within its wait. Three studies were stopped after 100 s (see 6).
- The ticket's cases 1 to 3 and 5, most of case 6, and README.md's first and last examples through `stet add`. Stop times changed no trial, parking floor or cause in the demo with ranges.
- 17 of a study's numbers, each at 17 values from -1 and 5e-324 to infinity and NaN. None panicked.
- Ropes and loads reordered and repeated, one core and four, 100 sways, 1,000 floors with 100 loads, a span of 1 mm, a duration of 2^56 s, and eight hours with no damping (within 0.5%).
- The known limit at the ground, with shapes from 0.1 to 1, pits to 100 m deep and sways of up to five clearances. No rope there passed 99% of its clearance within its wait.

### For the owner to decide
Worst first. Study E is README.md's first example.

1. **A rope can catch at a parking floor if the car arrives at another moment of the sway.** NOTES.md assumes that the tower is passing through upright, which a controller can't arrange, and which isn't the worst case.
   - The demo offers floor 27 for parking at 0.2 m, where the car's hoist rope swings through 94% of its clearance with no load. If the car arrives as the tower is furthest over, the review's solver has that rope reach its shaft in the 7th second, and swing to 106%. If the rope starts out hanging freely, and not in the shape of its shaft, it's 102%.
   - The same goes for floor 50 at 0.2 m, and for floor 20 at 0.1 m. Waits move too: in E's second level, floor 72's wait of 20 s can be 19 s, so a stop time of 20 s is too long there.
   - Should the table answer for any moment of arrival, or keep a margin for it?
2. **A load between the listed ones can catch at a parking floor.** Take the demo with only its first rope, and loads of 0 and 1,600 kg. At 0.02 m it offers floor 8 for parking, where with 680 kg the wait is 54 s, and the rope swings to over twice its clearance. Nothing warns that the loads are too far apart. The demo's own five loads are close enough. Should loads be covered as a range, as tensions are?
3. **Some mistaken units give a table that looks safe,** which is near to what rule 6 forbids. E offers all 76 floors for parking in both levels if its clearance is 350 (mm), its tower's height 310,000 (mm), or its periods 6,000 and 6,100 (ms). Should such values be refused?
4. **`for_sway` can't tell that the period wasn't tested.** In E, a reading of 0.1 m gets a level that parks cars at floor 67. At 6.0 s, which the study lists for its weaker sway, the rope there swings to 101%, and the wait would be 31 s. `for_sway_at` rightly gives none. Should README.md's first example use that, with ranges?
5. **A shorter stop doesn't reopen a floor that a weaker level avoids,** which is the open question in NOTES.md. That's safe for the ropes, but leaves fewer floors to let people out at. In the demo with ranges and 5 s for its fourth sway, floors 4 to 8 and 66 to 71 stay avoided, though their waits are long enough. With the ticket's 15 s, it makes no difference.
6. **A slack cable with little damping is slow with ranges.** Take the demo's tower and sways, with only its third rope, changed to 1 kg/m, 10 N and a damping of 0.002. That takes 0.04 s, but 82 s with periods within 5% and tensions within 10%. With a damping of 0.005, it's 4 s. README.md gives each cost, but not the two together.

## 2027-01-09, a second review, at 6702c3f
**One small bug, in a rope with no damping.** The first gap below it is likelier to hurt a user.

### What was tried
It was all done through a caller that isn't committed, against new solvers in F64: a fine chain, the exact modes of a hanging rope, and a rope under a moving car.
- A search that kept changing a rope to make its trial fall further short of its true swing. That found the bug. With a damping of 0.0005 or more, the worst was 1.7% short, of the 2% that's allowed for.
- 14,000 drawn ropes without ranges, with periods of 0.2 to 200 s, up to 60 half waves, damping up to 1 and shapes up to 8. The worst just touched its shaft, at 100.0%, but it was 23 cm long, at 0.04 N, in a sway of 2 m every 80 s.
- 4,900 with ranges: very wide ones, overlapping ones, whipping ropes, steep shapes, and durations of under a period. None passed 94% of its clearance within its wait, and each that was checked had passed 92% a second later, at its cause's period and tension.
- 300 drawn buildings that mix sways and ropes with and without ranges, with basements, express zones and stop times. Sampled waits and causes were right, as were both lookups, and 75 gave the same trials without AVX-512.
- Times with ranges, for 40 sways (5 s), a span of 1 mm (7 s) and a duration of a year. Only well-damped cables slow down with the duration, as README.md warns. One of 1.2 kg/m and 50 N with a damping of 0.2 takes 16 s for a day. The demo with ranges was stopped after 40 s when its periods were cut to 0.3 s, which no such tower has.
- Floors 13 ft apart. A tie for parking sometimes goes to the upper floor, since heights are rounded to millimetres, as README.md says.

### The bug
**An undamped rope reaches its shaft at a floor that's offered for parking.**

```stet
Study {
  tower: Tower { height: 350.0, shape: 2.0 },
  floors: List.filled_by(85, floor => Floor { height: 4.0 * F64(floor) }),
  ropes: [Rope {
    name: "compensation",
    lower: :fixed(-5.0),
    upper: :car(-2.0),
    mass_per_metre: 1.5,
    tension: 3490.0,
    clearance: 0.3,
    damping: 0.0,
  }],
  loads: [0.0],
  sways: [Sway { amplitude: 0.115, period: 6.6 }],
  duration: 1920,
}
```

- **The right answer.** Floor 84 isn't offered for parking, and its wait is at most 1,886 s, by rules 1 and 2 of NOTES.md. Under the package's own assumptions, the rope reaches its shaft at 1,886.3 s, and swings to 100.5% of its clearance. Chains of 400 and 2,000 segments agree on that with the sum of 100 exact modes. It isn't the known limit at the ground, as the second case shows.
- **What the program did.** Floor 84 has `may_park`, a wait of 1,920 s and a peak of 0.9785, where the true one is 2.7% more. With a duration of 1,980 s its wait is 1,952 s, which is 66 s too long. With 1,981 s it's 1,754 s, which is safe.
- **A second case.** The tower is 450 m high, with a shape of 2 and one floor. The rope is fixed at 33 and 441 m, at 4,060 N, and otherwise the same. In 0.106 m at 7.32 s for 1,920 s, the floor is offered for parking, but the rope reaches its shaft at 1,909 s, and swings to 100.4%.
- **How much it matters.** The rope goes under 2 mm too far, and it's rare. There were 9 such ropes in 700,000 that were drawn to be like these, and none in 285,000 undamped ropes in the demo's tower. A damping of 0.00001 keeps the first case's rope off its shaft.

### For the owner to decide
Worst first, and besides those of the first review. Study E is README.md's first example, and all of its figures are for its second level.

1. **A car that obeys the table can catch its rope as it leaves, or on its way to park.** NOTES.md says that swing isn't carried between floors, and that the way to a parking floor may lead past avoided ones. But a wait also leaves no time to get away. In each case here, the rope starts still, and the car speeds up and brakes at 1 m/s².
   - In E, floor 69 isn't avoided, and has a wait of 31 s. A car makes its ordinary stop of 30 s, and leaves for floor 67, as it's told. Its rope reaches the shaft 2 s later, and swings to 111%, whether it's limited to 1 or 6 m/s.
   - With README.md's stop time of 15 s, floor 72 isn't avoided. A car that stops for 15 s and leaves for 67 swings its rope to 123% at 6 m/s, and to 135% at 1 m/s.
   - Slowing down can make it worse. A car that leaves floor 75 at once for 67 swings its rope to 97% at 6 m/s. At 2.5 m/s it's 105%, after the car has parked, and at 1 m/s it's 136%.
   - Should a wait keep back the time that it takes to leave? And should README.md say that `slow` doesn't make it safe to pass a floor?
2. **Leaving a floor out of the list changes the answers at the others,** since the counterweight and the trailing mass go by the lowest and highest that are listed. Only study.stet's comments say so. Without its ground floor, the demo offers the floor at 232 m for parking at 0.1 m, where the wait is really 13 s. With only floors 40 to 75, it offers ten floors at 0.05 m that the whole study closes. Should README.md say to list both ends of the travel, or the study give them itself?
3. **Damping given as a percentage gives a table that looks safe.** E with a damping of 1 or 0.5, meant as 1% or 0.5%, offers all 76 floors for parking, where with 0.01 it closes 11. This belongs with the first review's third gap.
4. **Gusts can be worse than a steady sway of their full strength.** README.md says that the sway is a sine wave. If E's swells from nothing to 0.1 m and back every 65 s, no reading is over 0.1 m, but the rope at parking floor 67 swings to 112%, and not 87%. Between 0.05 and 0.1 m, it stayed under 83%. Should README.md advise a margin in the amplitude, or a range of periods?
5. **For two axes, the stricter of two answers isn't enough if the clearance is a radius.** That's NOTES.md's advice. In E, the rope swings to 75 to 87% at parking floors 65 to 67. If both axes sway like that in step, the swings add up to 106 to 123% along the diagonal. Should NOTES.md say that each study's clearance has to be measured along its own axis, to the side of a clear rectangle?
