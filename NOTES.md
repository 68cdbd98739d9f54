# Notes

## Open questions about the spec
None.

## Rules that must always hold
1. My sketch never holds more rows than its budget, even partway through a merge.
2. The count is exactly the number of readings that were accepted, here or by a sketch that was merged in. A centred sketch's levels are the mean of those readings.
3. Up to rounding, the sketch never shows more energy along a direction than my readings had, and never misses more of it than the bound that it reports. Nor does a basis of all its directions. For a centred sketch, that's their energy about their mean, however they were ordered, split or merged.
4. The bound never falls, and after a merge it's at least the two bounds together.
5. The directions come strongest first. One is marked uncertain exactly when it's weaker than its basis's bound, which is at least the sketch's.
6. One bad reading can't spoil my sketch: a call that's refused changes nothing, the levels included.
7. A sketch that the package wrote can always be read back, with its kind and its levels. One from before there were centred sketches reads as plain.
8. A sensor that never moves adds exactly no energy to a centred sketch. With levels up to a billion times the typical movement, and up to 100,000 readings, rounding stays under a millionth of the total energy.
9. Every share, blame and coverage is from 0 to 1.
10. Up to rounding, the oddness of the readings that I fed in averages at most 1.
11. A basis with as many directions as sensors never gives an oddness.
12. Up to rounding, removing a sensor doesn't change the sketch's energy along any direction among the other sensors, and the rules above then hold of my readings without it. With budget to spare, that's so however large its readings were. Once the sensors that overloaded are removed, rounding is under a millionth of the others' energy, and the advice on budgets holds for the others alone, as if the budget were two rows smaller for each. That needs two rows to be left.
13. With a budget of twice the dimension, and up to ten million readings, the usual is right to a thousandth of itself or of the limit for having nothing to compare with, whichever is larger. That goes for merged and saved sketches too.

## Other rules
- A vector of zeros is accepted and counted.
- A wrong size is reported first, then an entry that isn't finite or a merge of mixed kinds, and then any other problem. `blames` is refused exactly when the residual is.
- An empty sketch's levels are zeros, and its usual is 0. A reading at the levels has a share of 0.
- A direction's sign is chosen so that its largest entry is positive.
- With a budget of 1, a sketch holds only its latest row, and all the earlier energy is in its bound.
- A row is *faint* if its energy is under 1e-290.
- A row is *rounding* if it's 1e12 times shorter than the rows that it's mixed from, and holds at most 1e-24 of each sensor's energy in the sketch.
- A row is *doubtful* if it's 1e12 times shorter than both the strongest one and the readings of the sensors that take part in it, levels included.
- For blame, nothing is unexplained if each entry of the residual is at most 1e-14 of what the directions took off that sensor.
- After a removal, the total energy is what the rows still hold plus all that the sketch had lost. It's accurate even if the sensor dwarfed the others.
- A merge can't tell whether two sketches saw the same vectors, so those are counted twice.
- The owner decided that a saved sketch has no checksum, and that the bound has no floor for rounding.
- A saved sketch has `lost_energy` only if its other numbers don't give that exactly. One from before sensors could be removed never has it.
- A saved sketch whose rows contradict its sizes or totals isn't read. The energy that its rows are missing from the total has to be its `lost_energy`, which is from its bound to the bound times its count. Without that field, it has to be at least the bound, and at most the bound times its dimension or its count, whichever is smaller. Rounding is allowed `1e-10 + 1e-14 * (count + dimension)` of the total, and never over a tenth. A centred sketch's first reading doesn't count toward its rows or its missing energy.
- A saved centred sketch has levels exactly when its count is above 0. They aren't read if they have the wrong size, aren't finite, or have a remainder that's more than rounding.
