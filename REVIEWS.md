# Reviews

## 2027-01-07, of 8f3e4ed

### Bug: a dead sensor that reports a huge error value ruins the sketch, even once it's removed
Many lab instruments report an overload or an open thermocouple as 9.9e37.

**Input.** `Sketch.centred(2, 4)` takes [290, 293], [292, 293], [290, 9.9e37], [292, 9.9e37], [290, 9.9e37] and [292, 9.9e37]. Then `remove_sensor(1)`.

| | The right answer | What it gave |
|-|-|-|
| Total energy | 6 | 4.5e43 |
| Bound | about 0 | 4.5e43 |
| The one direction | energy 6, certain | energy 3.33, uncertain |
| `leading(0).oddness([301])` | 100 | 1.3e-41 |

**Why.** The sensor that's left read 290 and 292 three times each. README.md says "It's fine if the dead sensor's readings were fed in for a while". NOTES.md says that a budget of twice the dimension "loses nothing", and that the total after a removal "is accurate even if the sensor dwarfed the others". The bound is still true, the README says that such readings may raise it, and the ticket lets lost energy stay in the total. But here the healthy sensor's energy is lost too, and no fault can raise an alarm again. No call is refused, and the owner keeps no old readings to start again from.

One such reading is enough. In the README's example, let thermometer 1 read 9.9e37 once, add 100 healthy readings, and remove it. The main direction's energy is 26 where it should be 14,033, and the README's second fault has an oddness of 6e-38 where it should have 129. With 100 dead readings instead, that fault scores:

| The dead sensor reads | 0 | 4294967295 | 1e12 | 1e15 | 1e20 | 9.9e37 |
|-|-|-|-|-|-|-|
| Oddness | 129 | 129 | 83 | 2.1 | 9e-8 | 1e-43 |

It also happens in a plain sketch, with 200 sensors and a budget of 16, and when the error value is the largest Int.

### For the owner to decide
These follow the documents, but could hurt a user.
1. **A basis with as many directions as sensors can call every reading healthy.** `Sketch.centred(3, 4)` takes [10, 0, 0], [-10, 0, 0], [0, 10, 0], [0, -10, 0], [0, 0, 1] and [0, 0, -1], and removes sensor 2. `leading(2).without_uncertain()` then gives [1e6, -1e6] an oddness of 0. A sketch that only ever had those two sensors refuses with `:nothing_to_compare`. It needs no removal: 4 sensors, a budget of 6 and `leading(4)` gave 2e-22 to a reading in kelvin with one sensor at 0. Should such a basis always refuse?
2. **A save with no `lost_energy`, as older builds wrote, can put oddness out tenfold or more, either way.** 200 thermometers with a budget of 16 took 1,000 healthy readings, and 100 in which one read 4294967295. I took that field out of the JSON, read it, and removed the sensor. The readings that were fed in then averaged an oddness of 10.3 for three seeds and 0.05 for three, against 0.90 with the field. The README warns of it, but the call doesn't. Should it?

I also saw three limits that the owner has already accepted. Sketches that removed different sensors merge without complaint, a changed digit in a saved level is read, and readings of 1e16 and 1e16 + 2 average an oddness of 2. A sketch that's merged with itself counts its readings twice, as NOTES.md says.

### Tried, with nothing found
All through a separate program that imports the package.
- The ticket's six cases, the README's three oddness figures, and removal at -1 and at the smallest and largest Int.
- 400,000 random runs of adds, merges, self-merges and removals, of both kinds, with 2 to 14 sensors and budgets from 1 to 30. They had ties, constant, dying and dependent sensors, and scales from 1e-159 to 1e140. Nothing panicked, each count was exact, and every sketch read back from both formats. Along the axes, the leading directions and random ones, the bound held to 2e-12 of the remaining sensors' energy. The average oddness passed 1 only by rounding of 2e-14 of the total.
- 100,000 readings at up to 1e11 times their movement, with a sensor that falls to 0 early, midway or late, and is then removed.
- Ten million readings, and a million sensors, saved and read back. A small sketch that's cut short at any byte is refused in both formats.
- Times for budgets from 16 to 1,000, and removing all but one of 500 sensors. The slowest had a budget of 1,000 and 500 sensors whose scales span 1e12, where `leading` took 30 s.
