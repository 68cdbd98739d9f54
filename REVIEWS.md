# Reviews

## 2027-01-07, of 8f3e4ed

### Bug: a dead sensor that reports a huge error value ruins the sketch, even once it's removed
Many lab instruments report an overload or an open thermocouple as 9.9e37.

**Input.** `Sketch.centred(2, 4)` takes [290, 293], [292, 293], [290, 9.9e37], [292, 9.9e37], [290, 9.9e37] and [292, 9.9e37]. Then `remove_sensor(1)`.

| | The right answer | What it gave |
|-|-|-|
| Total energy | 6 | 4.5e43 |
| Bound | about 0 | 4.5e43 |
| The one direction | energy 6, certain | energy 3.33, uncertain |
| `leading(0).oddness([301])` | 100 | 1.3e-41 |

**Why.** The sensor that's left read 290 and 292 three times each. README.md says "It's fine if the dead sensor's readings were fed in for a while". NOTES.md says that a budget of twice the dimension "loses nothing", and that the total after a removal "is accurate even if the sensor dwarfed the others". The bound is still true, the README says that such readings may raise it, and the ticket lets lost energy stay in the total. But here the healthy sensor's energy is lost too, and no fault can raise an alarm again. No call is refused, and the owner keeps no old readings to start again from.

One such reading is enough. In the README's example, let thermometer 1 read 9.9e37 once, add 100 healthy readings, and remove it. The main direction's energy is 26 where it should be 14,033, and the README's second fault has an oddness of 6e-38 where it should have 129. With 100 dead readings instead, that fault scores:

| The dead sensor reads | 0 | 4294967295 | 1e12 | 1e15 | 1e20 | 9.9e37 |
|-|-|-|-|-|-|-|
| Oddness | 129 | 129 | 83 | 2.1 | 9e-8 | 1e-43 |

It also happens in a plain sketch, with 200 sensors and a budget of 16, and when the error value is the largest Int.

### For the owner to decide
These follow the documents, but could hurt a user.
1. **A basis with as many directions as sensors can call every reading healthy.** `Sketch.centred(3, 4)` takes [10, 0, 0], [-10, 0, 0], [0, 10, 0], [0, -10, 0], [0, 0, 1] and [0, 0, -1], and removes sensor 2. `leading(2).without_uncertain()` then gives [1e6, -1e6] an oddness of 0. A sketch that only ever had those two sensors refuses with `:nothing_to_compare`. It needs no removal: 4 sensors, a budget of 6 and `leading(4)` gave 2e-22 to a reading in kelvin with one sensor at 0. Should such a basis always refuse?
2. **A save with no `lost_energy`, as older builds wrote, can put oddness out tenfold or more, either way.** 200 thermometers with a budget of 16 took 1,000 healthy readings, and 100 in which one read 4294967295. I took that field out of the JSON, read it, and removed the sensor. The readings that were fed in then averaged an oddness of 10.3 for three seeds and 0.05 for three, against 0.90 with the field. The README warns of it, but the call doesn't. Should it?

I also saw three limits that the owner has already accepted. Sketches that removed different sensors merge without complaint, a changed digit in a saved level is read, and readings of 1e16 and 1e16 + 2 average an oddness of 2. A sketch that's merged with itself counts its readings twice, as NOTES.md says.

### Tried, with nothing found
All through a separate program that imports the package.
- The ticket's six cases, the README's three oddness figures, and removal at -1 and at the smallest and largest Int.
- 400,000 random runs of adds, merges, self-merges and removals, of both kinds, with 2 to 14 sensors and budgets from 1 to 30. They had ties, constant, dying and dependent sensors, and scales from 1e-159 to 1e140. Nothing panicked, each count was exact, and every sketch read back from both formats. Along the axes, the leading directions and random ones, the bound held to 2e-12 of the remaining sensors' energy. The average oddness passed 1 only by rounding of 2e-14 of the total.
- 100,000 readings at up to 1e11 times their movement, with a sensor that falls to 0 early, midway or late, and is then removed.
- Ten million readings, and a million sensors, saved and read back. A small sketch that's cut short at any byte is refused in both formats.
- Times for budgets from 16 to 1,000, and removing all but one of 500 sensors. The slowest had a budget of 1,000 and 500 sensors whose scales span 1e12, where `leading` took 30 s.

## 2027-01-07, second review, of 803ce4f
The code is the same as in the review above, so its bug and its questions are still open.

### Bug: the README's way to find a broken sensor can name a healthy one
It happens when the broken sensor has a large part in a direction that's kept. The residuals are right, but what the README and the demo conclude from them is wrong.

**Input.** `Sketch.centred(3, 6)` takes [293, 291, 291], [287, 289, 289], [290, 290.1, 289.9] and [290, 289.9, 290.1]. Then sensor 0 dies, and the reading is [0, 290, 290]. Use `leading(1).without_uncertain()`, as the README does.

**The right answer** is sensor 0. It reads 0 K, and the other two are exactly at their levels. README.md says, with no exception, "The largest entry of `residual` says which sensor to check", and the owner's ticket on oddness asked that the README and the demo find a broken sensor.

**What it did.** The residual is [-52.7, 79.1, 79.1], so the README's code names sensor 1. The dead sensor has the smallest entry.

It happens among 200 thermometers too. Let 198 follow the heating by 2 K, and two follow the weather, sensor 0 by 5.1 K and sensor 1 by 5 K, all with 0.1 K of noise (standard deviations). Sketch 1,000 readings, centred with a budget of 16, keep two directions, and pick the alarm level as the demo does, which gives 1.5. With sensor 0 off by 5 K or 100 K, or dead, all 1,000 of 1,000 alarms named the healthy sensor 1, for each of three seeds. A user who then removes sensor 1 can't undo it, and seems to have cured the fault: with sensor 0 still 100 K off, the average oddness falls from 2,070 to 1.2.

### For the owner to decide
These follow the documents, but could hurt a user.
1. **A sensor that moves on its own can be far off with no alarm.** Take those 200 thermometers, with only sensor 0 outdoors. When it was 100 K off, the oddness averaged 1.1 to 1.2, and at most 11 of 1,000 readings raised an alarm. The README's `e² / usual()`, for "the smallest fault that a level can catch", gives 4,200. It does say that a fault along a kept direction isn't seen, but not that this can mean one sensor, and its step 2 keeps that direction. Should a basis say how well it watches each sensor?
2. **On a long stream, rounding decides whether there's "nothing to compare with".** That limit stays at 1e-12 of the total, while the rounding that the README allows grows past it. Should the limit grow with the count?
   - `Sketch.new(2, 4)` takes [290 + 0.1 * (n % 2), 293 + 0.1 * (n / 2 % 2)] for n from 0. `leading(2)` explains everything, and the bound is under 1e-18. It refuses to score [0, 293] after 10,000 readings, gives it an oddness of 0 after 100,000, refuses after a million, and gives 4e-23 after ten million. Unlike the first question of the review above, this needs no lost energy.
   - `Sketch.centred(5, 10)` takes sensors that move together by 1, each with noise of 3e-6. Against `leading(1)`, the readings that were fed in average an oddness of 1.0 after 100,000, and 1.8 to 1.9 after a million. After two million, the usual is 0 and every reading is refused, though 7e-12 of the energy is still unexplained.

### Tried, with nothing found
All through separate programs that import the package.
- Saves that three older builds really wrote (572b353, d9e6c70 and 13c6e72), 5,000 from each, as bytes, as JSON, and as JSON that Python had rewritten. All were read, and still read back after a merge, removals and adds.
- Saves of 128 rows of 100,000 sensors, dense or nearly all zeros, and of 64 rows of a million, which is 1.26 GB of JSON. Both formats read back.
- 100,000 runs of 100 adds, repeated self-merges and removals at the ends of the F64 range, with entries such as -0, 5e-324, 1e-145, 1e150 and 1.7e308, and budgets from 1 to 2^55. Nothing panicked, no refusal changed a sketch, and every state read back to the same bytes.
- Fifteen shapes of stream, in both kinds of sketch, with 200 or 500 sensors and budgets of 16, 128 and 400. They include identical readings, twin sensors, sparse counts, travelling waves, random walks and decay to underflow. The directions were orthogonal, and the bound held along each to under 1e-12 of the total. No shape took over three times as long as noise, except readings near 1e-144, at eight times.
