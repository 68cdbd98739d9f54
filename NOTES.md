# Notes

## Open questions about the spec
- **Should a direction that could be just rounding be marked uncertain?** The spec marks those under the bound, and leaves rounding out of the bound, so it isn't. If one sensor is exactly the sum of two others and nothing has been shrunk away, rounding can make up a third direction that counts as certain, and a vector along it then scores 0. The alternative is a floor under a basis's bound, such as 1e-24 of the total energy. But then one absurd reading would make every other direction uncertain for good.
- **Should a saved sketch have a checksum?** The spec doesn't ask for saving, so that's left to whatever stores or sends it. About 95% of single flipped bits give a sketch that's still read. A checksum would change the format.
- **Should the mean be taken out first?** The spec speaks of energy and not of variance, so it isn't. If sensors sit far from zero, their resting level is the first direction, and every score is small.
- **Is the score a share or an amount?** It's the share of the vector's energy that's unexplained, from 0 to 1, and a vector of zeros scores 0. The amount is the squared length of `residual`.
- **Does the score use uncertain directions?** The spec doesn't say. It uses exactly the directions that the caller asked for, and the caller can ask to leave the uncertain ones out.

## Rules that must always hold
1. My sketch never holds more rows than its budget, even partway through a merge.
2. The count is exactly the number of vectors that were accepted, here or by a sketch that was merged in.
3. Up to rounding, the sketch never shows more energy along a direction than my vectors had.
4. Up to rounding, it never misses more energy along a direction than the bound that it reports. Nor does a basis of all its directions.
5. A direction is marked uncertain exactly when it's weaker than its basis's bound, which is at least the sketch's.
6. One bad reading can't spoil my sketch: a call that's refused changes nothing.
7. The bound never falls, and after a merge it's at least the two bounds together.
8. The directions come strongest first, and a score is from 0 to 1.
9. A sketch that the package wrote can always be read back.

## Other rules
- A vector of zeros is accepted and counted.
- A direction's sign is chosen so that its largest entry is positive.
- With a budget of 1, a sketch holds only the latest vector, and all the earlier energy is in its bound.
- A sketch uses at most twice its dimension in rows, whatever its budget, since that already loses nothing.
- A direction that's 1e12 times shorter than the vectors that it's mixed into, or has an energy under 1e-290, is treated as rounding noise. Its energy goes into the sketch's bound when it's dropped to make room, and into the basis's bound when `leading` leaves it out.
- A merge can't tell whether two sketches saw the same vectors, so those are counted twice.
- A saved sketch whose rows contradict its sizes or totals isn't read. The energy that its rows are missing from the total has to be at least its bound, and at most the bound times its dimension or its count, whichever is smaller. Rounding is allowed `1e-10 + 1e-14 * (count + dimension)` of the total, and never over a tenth.
