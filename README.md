# directions
A Frequent Directions sketch for Stet. It compresses a stream of long vectors, such as the readings of hundreds of sensors, into a few rows that keep their main directions, and it reports how much it may have lost.

Add it with `stet add PATH_TO_THIS_FOLDER sketches/directions`.

```stet
import random
import sketches/directions { Sketch }

fn main() {
  // Four thermometers in kelvin, which warm and cool together.
  var rng = random.new(1), sketch = Sketch.centred(dimension: 4, row_budget: 8)
  for _ in 0..1000 {
    warmth = 2.0 * rng.normal()
    sketch.add([291.0, 293.0, 295.0, 297.0].map(level => level + warmth + 0.1 * rng.normal()))
  }

  basis = sketch.leading(1).without_uncertain()
  healthy = [294.1, 295.9, 298.0, 300.1]
  broken = [294.1, 295.9, 296.0, 300.1]
  Console.print(basis.oddness(healthy).to_fixed(1))  // 0.9
  Console.print(basis.oddness(broken).to_fixed(1))   // 102.9
  if basis.blames(broken).find_max_by(blame => blame) is some(sensor) {
    Console.print("check sensor {sensor}")           // check sensor 2
  }
}
```

demo/main.stet merges the sketches of two loggers that saw different levels, picks an alarm level, and finds one broken sensor among 200.

## Centred or plain
A *centred* sketch learns the sensors' *levels*, which are the mean of all its readings, merged ones included. Its energies, directions and bound are those of the readings less the present levels. The levels take no row of the budget, and a sensor that never moves adds no energy. A basis keeps the levels of its moment, and takes them off each reading that it measures.

A *plain* sketch measures vectors as they came, and its levels are zeros. If your sensors sit far from zero, that becomes its first direction, so use a centred one. The two kinds can't be merged.

## Picking an alarm level
A basis's `usual()` is the energy that its directions leave unexplained in an average reading. A reading's `oddness` is its own unexplained energy divided by that, so a healthy one scores about 1, or somewhat less when the bound is large. Raise alarms by oddness, and not by `unexplained_share`, which is high for a reading that's merely quiet.

1. Sketch healthy readings, many more than there are directions, over all the conditions that you expect. A fault that's fed in is learned as usual.
2. Ask for just the directions that stand well above the rest, and leave out uncertain ones. A fault along a direction that you keep isn't seen. If they explain everything, there's nothing to compare with, so ask for fewer.
3. Score some healthy readings that the sketch hasn't seen, and set the alarm above the highest, with a margin. The demo uses 1.5 times the highest. With few sensors, healthy scores vary much more than with hundreds.
4. With no such readings, start high. Oddness averages at most 1 over the readings that were fed in, so at most one in 100 of those reaches 100, one in 10 reaches 10, and so on.

A sensor's *coverage* is the share of the energy of a change in that sensor alone that the directions leave unexplained. One that's off by `e` adds about `coverage * e² / usual()`, which tells you the smallest fault in it that a level can catch.

**A sensor with little coverage needs a limit of its own,** so look at `coverages()` for each new basis. One that moves on its own, such as the only outdoor thermometer, has a direction to itself, and can be 100 K off with no alarm.

## Finding the broken sensor
After an alarm, check the sensor with the most *blame*. That's the share of the reading's unexplained energy that changing that sensor alone could remove. Don't go by the largest entry of `residual`, which can be a healthy sensor's.

- **This assumes one broken sensor.** With two or more, a healthy one can have the most blame.
- **Sensors with nearly equal blame can't be told apart,** as when two outdoor thermometers disagree. Check each before you remove one, since a removal can't be undone, and removing the healthy one can silence the alarm.
- A blame is 0 if nothing is unexplained, or if the sensor's coverage is under 1e-9. It says where to look, and only oddness says whether anything is wrong.

## When a sensor dies
A dead sensor makes every reading odd, which hides any other fault. Remove it and carry on, with no need for the old readings. To continue the example, say that thermometer 1 now reads 0:

```stet
var live: List<Int> = [0, 1, 2, 3]  // Which thermometer is at each position.
sketch.remove_sensor(1)
_ = live.remove(1)

fresh = sketch.leading(1).without_uncertain()
raw = [294.1, 0.0, 298.0, 298.1]
reading = live.map(sensor => raw[sensor])
Console.print(fresh.oddness(reading).to_fixed(1))  // 128.1
if fresh.blames(reading).find_max_by(blame => blame) is some(position) {
  Console.print("check sensor {live[position]}")   // check sensor 3
}
```

- **Later sensors move down one place.** Positions count from 0, and the sketch takes only readings, directions and merges of the new size.
- **Each logger has to remove the same sensor.** A merge sees only the sizes, so it can't tell if they removed different ones, and would mix up their sensors.
- **Make a new basis, and pick the alarm level again.** An earlier basis answers as before, for readings of the old size.
- The kind, the budget, the count and the other sensors' levels stay. Up to rounding, so do the bound and the energy along any direction among the other sensors.
- The total energy falls by the sketch's energy along the sensor. What the sketch had already lost of that sensor's energy, which is at most the bound, stays in the total, and so in `usual()`.
- **Allow two spare rows for each sensor that may die or overload.** It's fine if its readings were fed in for a while, even an overload value such as 9.9e37, but it may cost one direction. Once all such sensors are removed, rounding is under a millionth of the others' energy, and the advice on budgets holds for the others alone, as if the budget were two rows smaller for each. **If that leaves under two rows,** the bound still holds, but it and the total may stay huge, and hide every fault.
- If a build from before sensors could be removed saved the sketch after such readings, the rounding of its total then stays in the new total. That shows if the sensor had over about 1e9 times the others' energy. Nor can a removal bring back what any older build lost to an overload.

## The bound
The *energy* along a direction is the sum of the squares of the vectors' coordinates along it. Up to rounding, along every direction:

    true energy - error_bound <= the sketch's energy <= true energy

A direction that's weaker than `error_bound` is marked uncertain, since the sketch may have lost a stronger one. That's the basis's `error_bound`, which is the sketch's plus any rounding noise that `leading` left out.

- **Choosing a budget.** Half of it holds the main directions and the rest takes new vectors. For any k up to half the budget, the bound is at most the energy outside the best k directions, divided by `row_budget / 2 + 1 - k`. Four times the directions that you want is a good start. After a merge, the smallest budget is the one that counts. After a removal, the energy outside those directions still includes the removed sensor's, unless you count the budget as two rows smaller.
- **Sensors that depend exactly on others,** such as a total beside its parts, can leave a direction that's only rounding, and yet is above a bound that's near 0. Leave such a sensor out, or ask for no more directions than the readings can have.
- **Rounding** isn't part of the bound, and grows with the stream and the dimension. In tests of up to five million vectors or a million sensors it stays under `(1e-13 + 1e-15 * count + 1e-17 * dimension) * total_energy`. The worst cases are one strong vector followed by the same faint one over and over, and sensors that all read the same. A centred sketch stays under that too, of its centred total, in tests of 100,000 readings whose levels are a billion times their movement. A basis takes off the levels as rounded to an F64, so oddness means little for movement in a reading's last digit or two.
- **The usual** doesn't drift with the total. With a budget of twice the dimension, and up to ten million readings, it's right to a thousandth of itself or of the limit for `:nothing_to_compare`, whichever is larger.

## Calls
| On a `Sketch` | What it does |
|-|-|
| `Sketch.new(dimension, row_budget)` | Makes an empty plain sketch. Both numbers are at least 1. |
| `Sketch.centred(dimension, row_budget)` | Makes an empty centred sketch. |
| `add(vector)` | Adds one vector. |
| `merge(other)` | Adds all that another sketch of the same kind has seen. Their budgets and levels may differ, and the gap between the levels counts as energy. |
| `remove_sensor(position)` | Removes one sensor, counted from 0, and moves the later ones down. |
| `leading(limit)` | Returns a `Basis` of the strongest directions. Keep it to measure many vectors. |
| `energy_along(direction)` | Returns the sketch's energy along any direction. No levels come off a direction. |
| `is_centred`, `levels()` | Say which kind it is, and where the sensors rest. |
| `count`, `total_energy`, `error_bound`, `row_count()` | Say what it has seen, may have lost and holds. |

| On a `Basis` | What it does |
|-|-|
| `directions` | Lists each one's unit `vector`, its `energy` and `is_uncertain`, strongest first. |
| `error_bound` | Says how strong a direction has to be, not to be marked uncertain. |
| `levels()` | Returns the levels that the next calls take off a vector. |
| `without_uncertain()` | Returns the basis without its uncertain directions. |
| `coordinates(vector)` | Returns how far the vector reaches along each direction. |
| `unexplained_share(vector)` | Scores the share of its energy that the directions don't explain, from 0 to 1. |
| `residual(vector)` | Returns the unexplained part itself, sensor by sensor. |
| `usual()` | Returns the part of the sketch's total energy that these directions don't hold, divided by its count. |
| `oddness(vector)` | Returns the residual's squared length divided by the usual. |
| `coverages()` | Returns each sensor's coverage, from 0 to 1. |
| `blames(vector)` | Returns each sensor's blame, from 0 to 1. It's refused only when the residual is. |

A call fails with a `Problem` for a vector of the wrong size, a NaN or an infinity, a direction of zeros, or numbers that would overflow, which includes a total energy or one reading's squared length over 1e300. A merge of a plain and a centred sketch fails with `:mixed_kinds`. `remove_sensor` fails with `:no_such_sensor` for a position that's negative or past the last, and otherwise with `:only_sensor` if there's no other. `oddness` fails with `:nothing_to_compare` if there were no readings, the basis has as many directions as sensors, or the usual is at most 1e-12 of the total energy per reading.

To save or send a sketch, use `bytes.encode` or `json.encode`. One that was saved before there were centred sketches reads as plain. Update the programs that read sketches before those that write them: one from before sensors could be removed refuses today's bytes, and may refuse the JSON of a sketch that has had one removed. One from before centred sketches also takes a centred sketch's JSON for a plain one.

A vector takes about `dimension * row_budget + row_budget²` steps, on average. On one core of a server, bench/main.stet adds a vector of 500 numbers in about 15 µs with 32 rows and 240 µs with 128, and scores one in 2 µs. At those sizes, a centred sketch takes up to a fifth longer. A sensor that has read 9.9e37 can make adding several times as slow until it's removed.

## What's proved
These cover every call that doesn't panic. Some rest on the checks in the next section.

A sketch holds what it has seen as *rows*. It's *full* when they number its budget or twice its dimension. To make room, it *rotates* them to their main directions, drops those that it takes for rounding or that are too *faint* (under 1e-290), and *shrinks* the rest by the same energy each.

**The proofs stop at the rotation.** That it finds the right directions, keeps the energy along each, and reports the faint rows truly is only tested. So the inequality under "The bound", the advice on budgets and the promise about overloads aren't proved, and nothing proves that what's dropped as rounding is only that.

**Sizes and totals**
- A sketch never holds more rows than its budget, its count or twice its dimension, and its budget and its kind never change. (`leading` and `remove_sensor` work on a temporary copy of the rows.)
- The count starts at 0, and goes up by exactly 1 for each vector that's accepted, and by the other's count in a merge.
- The total energy starts at 0, stays from 0 to 1e300, and falls only in a removal. `add` raises it by the new row's energy, and `merge` by the other's total plus that of any gap between their levels. That a row's energy is its squared length is only tested.
- `add` and `merge` are refused exactly when the size is wrong, an entry isn't finite, the kinds differ, or the count, the total energy or a reading's own would be too large. A merge reports a wrong size first, and then mixed kinds. A call that's refused changes nothing, the levels included.

**Levels**
- They have the sketch's dimension, and are zeros if it's plain or empty. A centred sketch's first reading sets them, and adds no row and no energy. A basis has the levels that its sketch had.
- A plain sketch's row for a vector is the vector. A centred sketch adds one row for each later reading's gap from its levels, and a merge of two that have readings adds one for the gap between theirs.
- While a sensor has only ever read one value, in merged sketches too, that's its level and every gap is exactly 0 there. That rotating the rows keeps that 0 is only tested.
- For sensors that move, it's only tested that the levels come to the mean, and that each gap's row holds the right numbers.

**The bound**
- It starts at 0, is never negative or NaN, and never falls. After a merge it's at least the two bounds together.
- While the rows all fit, `add` and `merge` keep every row as it came, and add no error of their own.
- A merge puts in each of the other's rows once, and then any gap, making room as `add` does. That nothing else changes the rows of a sketch that fills up meanwhile is only tested.
- Making room raises the bound by the energy that the shrink takes from each row, plus that of the faint rows that the rotation reports. The shrink drops no row that's stronger than that energy, and scales down the rows that it keeps. That the scale takes off just that energy, up to rounding, is proved for rows with energies from 1e-50 to 1e50.

**Directions and scores**
- `leading` returns as many directions as were asked for, or all that it finds if that's fewer. They have the highest energies of those, strongest first, and each energy is above 0. It takes none of the rotation's rows for *noise* unless that's 1e12 times shorter than the strongest. Which way they point, and what `energy_along` returns, are only tested.
- A basis's bound is the sketch's, plus the energy of that noise and of the faint rows that the rotation reports. A direction is marked uncertain exactly when its reported energy is under that, and `without_uncertain` removes just those.
- Each coordinate is the dot product of that direction with the vector less the levels. `coordinates` is refused exactly when the size is wrong, or an entry, that difference or a coordinate isn't finite.
- A residual is finite, and has the vector's size.
- A share is from 0 to 1, and never NaN. A vector at the levels has a share of 0, and with no directions any other share is 1.
- The usual is the energy that the sketch had lost, plus that of every direction that's left out, divided by the count, also after `without_uncertain`. It's never negative, and is 0 with no readings. Adding up what's left out, here and for a basis's bound, is only tested. So is that it comes to the total less the directions' energies.
- An oddness is finite and never negative. It's refused for a wrong size first, then for an entry that isn't finite, and then exactly when there's nothing to compare with. Any other refusal is `:too_large`.
- A basis with as many directions as sensors never gives an oddness.
- Each sensor has a coverage and a blame from 0 to 1. With no directions, every coverage is 1. A sensor whose coverage is under 1e-9 has no blame, and `blames` is refused exactly when the residual is.
- Beyond that, the values of a residual, a share, an oddness, a coverage and a blame are only tested. So is that they're refused as too large only on an overflow.

**Removing a sensor**
- It's refused exactly when there's no such sensor, or else it's the only one, each with its own problem. A refusal changes nothing.
- The dimension falls by 1, and no other call changes it. The count and the other sensors' levels stay exactly, and the total doesn't rise. That the new total is right is only tested, and `usual()` and oddness depend on it.
- If the rows number at most twice the new dimension, the bound and all that the rows hold for the other sensors stay exactly. Otherwise the shortened rows go back in once each, making room as `add` does. That this loses only rounding is only tested.

**Reading a saved sketch**
- A sketch that's read keeps the limits above on its rows, its total, its bound and its levels, and has the kind and the levels that were saved.
- It's refused if its rows hold over 11% more energy than its total, or over 11% less when its bound or its count is 0. That's proved for totals from 1e-50 to 1e50, and rows that hold up to 1e50. Adding up what the rows hold, and the much closer limits in NOTES.md, are only tested.
- That a sketch which the package saved is never refused is only tested.

## What's checked on every call
A check that fails is a panic. No input is known to cause one.
- A vector's or a row's energy isn't negative or NaN. The proofs that the total, the bound, the share, the oddness, the coverage and the blame are never negative or NaN rest on this.
- The levels are finite, and the remainders that are kept beside them are too small to change them. The same test refuses a saved sketch.
- A rotation's rows become orthogonal within 64 passes.
- A rotation keeps its rows' total energy to one part in a million, unless that's under 1e-270. So `leading` finds at least one direction if any row has that much.

## What's only tested
The streams in these tests have ties, repeats, large offsets and scales from 1e-165 to 1e145.
- The bound itself, for a sketch and for a basis of all its directions, and that it's as small as "Choosing a budget" says: against the best k directions for up to 20 sensors, and the best k axes beyond that. Sketches and merges of up to 300 sensors are compared with the true covariance along all directions at once. Longer streams, and up to a million sensors, are checked along a few directions. Centred sketches are compared with the covariance about the true mean, and their levels with that mean, through adds and merges at different levels.
- That the directions are orthonormal, have the right sign, and hold all that the sketch does, and that `energy_along` agrees with them, for up to 300 sensors.
- The values of the residual and the share, and that an ordinary vector gets a share, for up to 600 sensors.
- The values of coverage and blame, and that the demo names whichever sensor is broken, for up to 12 sensors.
- That the oddness of the readings that were fed in averages at most 1, up to rounding, for both kinds and up to 12 sensors.
- That the usual is right to a thousandth, through merges and saves, for up to 6 sensors. slow/long_usual.stet checks it on ten million readings of 3, and has to be built and run by hand.
- That after a removal, the bound and the total are right for the readings without that sensor, for up to 200 sensors, and through further adds, merges and removals for up to 7. That includes a sensor that fell to 0 from a billion times its movement.
- That overloads of up to 1e148, in up to four sensors, cost up to 200 others no more than is promised, through merges and saves.
- That rounding makes up no direction among up to 20 sensors with levels up to 300, whose movements differ by up to 1e8.
- That every sketch reads back as it was written, after removals too.
