# directions
This Stet package learns how a group of sensors normally move together, so that you can tell when a reading is odd, and which sensor to check. Hundreds of sensors often move in only a few ways. The package finds those ways from a stream of readings, without keeping the readings, and says how much it may have missed. The method is called Frequent Directions, and it works on any stream of vectors.

## The words used here
- A *reading* is a vector with one number for each sensor. The *dimension* is the number of sensors.
- A *direction* is a way that the sensors move together, such as all warming at once.
- A vector's *energy* is its squared length. The energy along a direction is the sum of the squares of how far each reading reaches along it, so a strong direction has a lot.
- A *sketch* sums up all the readings in a few vectors, called its *rows*. Its *budget* is the most rows that it may hold.
- A full sketch gives up some energy to make room. Its *bound* is the most that it can be missing along any direction.
- A *basis* is a snapshot of a sketch's strongest directions, to measure readings against. A direction that's weaker than the bound is marked *uncertain*, since the sketch may have lost a stronger one.

## From readings to an alarm
This is example/main.stet. Run it from this folder with `stet run example/main.stet`.

```stet
// Learns how four thermometers move, names one that breaks, and carries on after one dies.
import directions { Sketch }
import random

// They read in kelvin, and warm and cool together.
fn healthy_reading(edit rng: random.Rng) -> List<F64> {
  warmth = 2.0 * rng.normal()
  [291.0, 293.0, 295.0, 297.0].map(level => level + warmth + 0.1 * rng.normal())
}

fn only(live: [Int], reading: [F64]) -> List<F64> { live.map(sensor => reading[sensor]) }

// `live` says which thermometer is at each of the sketch's positions.
fn watch(sketch: Sketch, live: [Int], healthy: [List<F64>], latest: [[F64; 4]]) {
  basis = sketch.leading(1).without_uncertain()

  // The alarm level is above the oddest of some healthy readings that the sketch hasn't seen.
  var oddest = 1.0
  for reading in healthy { oddest = max(oddest, basis.oddness(only(live, reading))) }
  alarm_level = 1.5 * oddest
  Console.print("watching sensors {live}, with an alarm at {alarm_level.to_fixed(1)}")

  for raw in latest {
    reading = only(live, raw)
    oddness = basis.oddness(reading)
    Console.print("  {raw} has oddness {oddness.to_fixed(1)}")
    if oddness > alarm_level and basis.blames(reading).find_max_by(blame => blame) is some(at) {
      Console.print("    alarm: check sensor {live[at]}")
    }
  }
}

fn main() {
  var rng = random.new(1), sketch = Sketch.centred(dimension: 4, row_budget: 8)
  for _ in 0..1000 { sketch.add(healthy_reading(edit rng)) }
  healthy = List.filled_by(1000, _ => healthy_reading(edit rng))

  all_well = [294.1, 295.9, 298.0, 300.1]
  sensor_2_low = [294.1, 295.9, 296.0, 300.1]
  sensor_1_dead = [294.1, 0.0, 298.0, 300.1]
  sensor_3_low_too = [294.1, 0.0, 298.0, 298.1]
  var live: List<Int> = [0, 1, 2, 3]
  watch(sketch, live, healthy, [all_well, sensor_2_low, sensor_1_dead, sensor_3_low_too])

  // The dead sensor hides the other fault. Once you've checked that it's dead, remove it.
  sketch.remove_sensor(1)
  live.remove(1)
  watch(sketch, live, healthy, [sensor_1_dead, sensor_3_low_too])
}
```

It prints:

```text
watching sensors [0, 1, 2, 3], with an alarm at 7.6
  [294.1, 295.9, 298, 300.1] has oddness 0.9
  [294.1, 295.9, 296, 300.1] has oddness 102.9
    alarm: check sensor 2
  [294.1, 0, 298, 300.1] has oddness 2190269.2
    alarm: check sensor 1
  [294.1, 0, 298, 298.1] has oddness 2180486.0
    alarm: check sensor 1
watching sensors [0, 2, 3], with an alarm at 10.1
  [294.1, 0, 298, 300.1] has oddness 0.2
  [294.1, 0, 298, 298.1] has oddness 128.1
    alarm: check sensor 3
```

To use it in your own project, run `stet add PATH_TO_THIS_FOLDER sketches/directions`, and write `import sketches/directions` in place of `import directions`.

For a larger case, run `stet run demo/main.stet`. It merges the sketches of two loggers, and finds one broken sensor among 200.

### 1. Sketch healthy readings
Feed in many more readings than there are directions, over all the conditions that you expect. **A fault that's fed in is learned as normal.** For the budget, start with four times the directions that you want, and **add two rows for each sensor that may die or overload.**

A *centred* sketch learns the sensors' *levels*, which are the mean of all its readings, and measures how they move about those. A *plain* sketch measures from zero. If your sensors sit far from zero, that would become its first direction, so use a centred one.

### 2. Make a basis
Ask for just the directions that stand well above the rest, and leave out uncertain ones. **A fault along a direction that you keep isn't seen.** If they explain everything, there's nothing to compare a reading with, so ask for fewer.

Look at `coverages()` for each new basis. When one sensor alone changes, its *coverage* is the share of that change's energy that the directions leave unexplained. **A sensor with little coverage needs a limit of its own.** The only outdoor thermometer, for instance, has a direction to itself, and can be 100 K off with no alarm.

### 3. Pick an alarm level
The *usual* is the energy that the directions leave unexplained in an average reading. A reading's *oddness* is its own unexplained energy divided by that. A healthy one scores about 1, or somewhat less when the bound is large. Raise alarms by oddness, and not by `unexplained_share`, which is high for a reading that's merely quiet.

Score some healthy readings that the sketch hasn't seen, and set the alarm above the highest, with a margin. With few sensors, healthy scores vary much more than with hundreds. If you have no such readings, start high. Oddness averages at most 1 over the readings that were fed in, so at most one in 100 of those reaches 100.

A sensor that's off by `e` adds about `coverage * e² / usual()`, which tells you the smallest fault that an alarm can catch.

### 4. Check the sensor with the most blame
A sensor's *blame* is the share of the reading's unexplained energy that changing that sensor alone could remove. It says where to look, and only oddness says whether anything is wrong. Don't go by the largest entry of `residual`, which can be a healthy sensor's.

- **Blame assumes one broken sensor.** With two or more, a healthy one can have the most.
- **Sensors with nearly equal blame can't be told apart,** as when two outdoor thermometers disagree. Check each before you remove one, since a removal can't be undone, and removing the healthy one can silence the alarm.

### 5. Remove a dead sensor
A dead sensor makes every reading odd, which hides any other fault. Remove it and carry on, with no need for the old readings. With rows to spare, it's fine if its readings were fed in for a while, even an overload value such as 9.9e37.

- **Later sensors move down one place.** The sketch then takes only readings, directions and merges of the new size.
- **Make a new basis, and pick the alarm level again.** An earlier basis answers as before, for readings of the old size.
- **Each logger has to remove the same sensor.** A merge sees only the sizes, so if they removed different ones, it would mix up their sensors.

## Calls
| On a `Sketch` | What it does |
|-|-|
| `Sketch.centred(dimension, row_budget)` | Makes an empty centred sketch. Both numbers are at least 1. The levels take no row. |
| `Sketch.new(dimension, row_budget)` | Makes an empty plain sketch, whose levels are zeros. |
| `add(vector)` | Adds one reading. It takes a row, unless it's a centred sketch's first. |
| `merge(other)` | Adds all that another sketch of the same kind has seen. Their budgets may differ. If both are centred and have readings, the gap between their levels counts as energy, and takes a row. |
| `remove_sensor(position)` | Removes one sensor, counted from 0. Up to rounding, the bound and the energy among the others stay. |
| `leading(limit)` | Returns a `Basis` of the strongest directions. Keep it to measure many readings. |
| `energy_along(direction)` | Returns the sketch's energy along any direction. No levels come off a direction. |
| `is_centred`, `levels()` | Say which kind it is, and where the sensors rest. |
| `count`, `total_energy`, `error_bound`, `row_count()` | Say what it has seen, may have lost and holds. |

| On a `Basis` | What it does |
|-|-|
| `directions` | Lists each one's unit `vector`, its `energy` and `is_uncertain`, strongest first. |
| `error_bound` | Says how strong a direction has to be, not to be uncertain. |
| `levels()` | Returns the levels that the sketch had, which the basis takes off each reading. |
| `without_uncertain()` | Returns the basis without its uncertain directions. |
| `coordinates(vector)` | Returns how far the reading reaches along each direction. |
| `residual(vector)` | Returns the part that the directions don't explain, sensor by sensor. |
| `unexplained_share(vector)` | Returns that part's share of the reading's energy. |
| `usual()`, `oddness(vector)` | Return the numbers of step 3. |
| `coverages()`, `blames(vector)` | Return a number for each sensor. A blame is 0 if nothing is unexplained, or the sensor's coverage is under 1e-9. |

To save or send a sketch, use `bytes.encode` or `json.encode`.

A call that's refused changes nothing, and fails with a `Problem`:

| Problem | When |
|-|-|
| `:wrong_size`, `:not_finite`, `:zero_direction` | A size is wrong, an entry is NaN or infinite, or a direction is all zeros. |
| `:too_large`, `:too_many_vectors` | A number or the count would overflow. That includes a total energy, or one reading's, over 1e300. |
| `:mixed_kinds` | A plain sketch and a centred one are merged. |
| `:no_such_sensor`, `:only_sensor` | The position to remove is negative or past the last, or else there's no other sensor. |
| `:nothing_to_compare` | There were no readings, the basis has as many directions as sensors, or the usual is at most 1e-12 of the total energy per reading. Only `oddness` fails this way. |

Adding a reading takes about `dimension * row_budget + row_budget²` steps, on average. With 500 sensors, one core of a server adds one in about 15 µs with 32 rows and 240 µs with 128, and scores one in 2 µs. A centred sketch takes up to a fifth longer.

## How much a sketch can miss
Up to rounding, along every direction:

    true energy - error_bound <= the sketch's energy <= true energy

**The advice on budgets** is that for any k up to half the budget, the bound is at most the energy outside the best k directions, divided by `row_budget / 2 + 1 - k`. After a merge, the smallest budget is the one that counts. After a removal, that energy still includes the removed sensor's, unless you count the budget as two rows smaller.

A sketch is full when its rows number its budget or twice its dimension. To make room, it *rotates* them to their main directions, and *shrinks* each by the same energy, just enough to free half of the room. That energy goes into the bound. A budget of twice the dimension needs no shrinking. A tiny row can also be left out in three ways, whose exact limits are in NOTES.md:

- A *faint* row is too small to compute with. Its energy goes into the bound of the sketch that drops it, or of the basis that leaves it out.
- A row that holds only *rounding* is dropped, and goes into no bound.
- A *doubtful* row could have been made up by rounding. The sketch keeps it, but a basis leaves it out, and adds its energy to its own bound.

## What's proved, and what's only tested
The proofs cover every call that doesn't panic. `stet prove --list-claims` lists all the claims.

**The proofs stop at the rotation.** That it finds the right directions, keeps the energy along each, reports the faint rows truly and drops nothing else but rounding is only tested. So the inequality above, the advice on budgets and the promise about overloads aren't proved.

### Proved
- A sketch never holds more rows than its budget, its count or twice its dimension, though `leading` and `remove_sensor` work on a temporary copy. Its budget and its kind never change.
- The count is exact. The total energy stays from 0 to 1e300, and falls only in a removal.
- `add`, `merge` and `remove_sensor` are refused only in the cases under "Calls", and then change nothing.
- The bound starts at 0 and never falls. After a merge it's at least the two bounds together. While the rows all fit, `add` and `merge` keep each as it came, and add no error of their own.
- Making room raises the bound by what the shrink takes from each row, plus the faint energy that the rotation reports. The shrink drops no row that's stronger than what it takes. For rows with energies from 1e-50 to 1e50, it scales the rest by just enough, up to rounding.
- While a sensor has only ever read one value, that's exactly its level in a centred sketch.
- `leading` returns as many directions as were asked for, or all that it finds, strongest first. A basis's bound is the sketch's plus the faint and doubtful energy that was found, and a direction is uncertain exactly when its reported energy is under that. `without_uncertain` removes just those.
- Each coordinate is the dot product of its direction with the reading less the levels.
- Every share, coverage and blame is from 0 to 1. A residual and an oddness are finite, and neither an oddness nor the usual is negative. A basis with nothing to compare with never gives an oddness.
- A removal keeps the count and the other sensors' levels exactly, and never raises the total. If the rows number at most twice the new dimension, it also keeps the bound, and all that the rows hold for the others.
- A sketch that's read back keeps the limits above, and has the kind and the levels that were saved. It's refused if the energy found in its rows is over 11% more than its total, or over 11% less when its bound or count is 0. That's proved for totals from 1e-50 to 1e50, and rows that hold up to 1e50.

### Checked on every call
Some proofs rest on these checks. One that fails is a panic, and no input is known to cause that.
- A vector's energy isn't negative or NaN.
- The levels are finite, and the extra digits that are kept beside them are too small to change them.
- A rotation's rows become orthogonal within 64 passes. It keeps their total energy to one part in a million, unless that's under 1e-270.

### Only tested
The tests' streams have ties, repeats, large offsets and scales from 1e-165 to 1e145.
- The bound holds for both kinds of sketch, through merges, and for a basis of all the directions. That's tested along all directions for up to 300 sensors, and along a few for long streams and up to a million sensors.
- The advice on budgets holds. That's tested against the best directions for up to 20 sensors, and against the strongest single sensors beyond that.
- The totals and the other sums of energy are right. The levels are the mean, and a sensor that never moves adds no energy.
- The directions are orthonormal, have the right sign, hold all that the sketch does and agree with `energy_along`, for up to 300 sensors. Rounding makes up none among up to 20 sensors with levels up to 300, whose movements differ by up to 1e8.
- Residuals and shares are right for up to 600 sensors. Coverages and blames are right, and oddness averages at most 1, for up to 12. They're refused as too large only on an overflow.
- The usual is the total less the directions' energies, divided by the count. It's right to a thousandth, through merges and saves, for up to 6 sensors.
- After a removal, the bound and the total are right for the other sensors' readings, for up to 200 sensors, and through further adds, merges and removals for up to 7. Overloads of up to 1e148, in up to four sensors, cost up to 200 others no more than is promised below.
- Every sketch that the package saves reads back as it was, and one that breaks the limits in NOTES.md is refused.

## Limits that few will meet
### Dead and overloaded sensors
- **Lost energy stays.** The total falls by the sketch's energy along the sensor. What the sketch had already lost of it, which is at most the bound, stays in the total, and so in the usual.
- **An overload may cost one direction.** Once all such sensors are removed, rounding is under a millionth of the others' energy, and the advice on budgets holds for the others alone, as if the budget were two rows smaller for each. **If that leaves under two rows,** the bound still holds, but it and the total may stay huge, and hide every fault.
- Until it's removed, a sensor that has read 9.9e37 can make adding several times as slow.

### Rounding
- **Sensors that depend exactly on others,** such as a total beside its parts, can leave a direction that's only rounding, and yet is above a bound that's near 0. Leave such a sensor out, or ask for no more directions than the readings can have.
- **Rounding isn't part of the bound,** and grows with the stream and the dimension. In tests of up to five million readings or a million sensors, it stays under `(1e-13 + 1e-15 * count + 1e-17 * dimension) * total_energy`. So does a centred sketch's, on 100,000 readings whose levels are a billion times their movement. It's worst when one strong reading is followed by the same weak one over and over, or the sensors all read the same.
- A basis takes off the levels as it reports them, rounded to an F64, so oddness means little for movement in a reading's last digit or two.
- With a budget of twice the dimension, and up to ten million readings, the usual is right to a thousandth of itself or of the limit for `:nothing_to_compare`, whichever is larger.

### Older builds
- **Update the programs that read sketches before those that write them.** One from before sensors could be removed refuses today's bytes, and may refuse the JSON of a sketch that has had one removed. One from before centred sketches also takes a centred sketch's JSON for a plain one.
- A sketch that was saved before there were centred sketches reads as plain.
- If a build from before removals saved a sketch after a sensor died or overloaded, the rounding of its total stays when you remove that sensor. That shows if the sensor had over about 1e9 times the others' energy.
- A removal can't bring back what any older build lost to an overload.

## Working on the package
directions.stet has the sketch's calls, saving.stet its saved form, basis.stet the measures of a reading, and problem.stet the refusals. The arithmetic is in numeric/. Run `stet prove` to prove the claims.

| Where | What's there | How to run it |
|-|-|-|
| A .tests file beside a module | Tests that see the module's private names | `stet test` |
| tests/ | Tests that call the package as a user would, by subject. Their exact model, streams and shared helpers are in tests/helpers/. | `stet test` |
| test/ | Programs that check sizes too large for an ordinary test | `stet test --scripts` |
| slow/ | A check of the usual on ten million readings, which only runs by hand | `stet build slow/long_usual.stet -o tmp/slow && tmp/slow` |
| bench/ | The timings above | `stet build bench/main.stet -o tmp/bench && tmp/bench` |

A change has to pass `stet prove --thorough`, and then `stet test --thorough --scripts`.
