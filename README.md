# directions
A Frequent Directions sketch for Stet. It compresses a stream of long vectors, such as the readings of hundreds of sensors, into a few rows that keep their main directions, and it reports how much it may have lost.

Add it with `stet add PATH_TO_THIS_FOLDER sketches/directions`.

```stet
import sketches/directions { Sketch }

fn main() {
  var sketch = Sketch.new(dimension: 3, row_budget: 4)
  for n in 1..=100 { sketch.add([3.0 * F64(n), 4.0 * F64(n), 0.0]) }

  basis = sketch.leading(1).without_uncertain()
  vector = [3.0, 4.0, 5.0]
  for x in basis.coordinates(vector) { Console.print(x.to_fixed(2)) }  // 5.00
  Console.print(basis.unexplained_share(vector).to_fixed(2))           // 0.50
}
```

demo/main.stet merges the sketches of two loggers, and uses the result to find a broken sensor.

## The bound
The *energy* along a direction is the sum of the squares of the vectors' coordinates along it. Up to rounding, along every direction:

    true energy - error_bound <= the sketch's energy <= true energy

A direction that's weaker than `error_bound` is marked uncertain, since the sketch may have lost a stronger one. That's the basis's `error_bound`, which is the sketch's plus any rounding noise that `leading` left out.

- **Choosing a budget.** Half of it holds the main directions and the rest takes new vectors. For any k up to half the budget, the bound is at most the energy outside the best k directions, divided by `row_budget / 2 + 1 - k`. Four times the directions that you want is a good start. After a merge, the smallest budget is the one that counts.
- **The mean isn't taken out.** If your sensors sit far from zero, subtract their usual levels first, or those become the first direction, and even a broken sensor scores near 0.
- **Sensors that depend exactly on others,** such as a total beside its parts, can leave a direction that's only rounding, and yet is above a bound that's near 0. Leave such a sensor out, or ask for no more directions than the readings can have.
- **Rounding** isn't part of the bound, and grows with the stream and the dimension. In tests of up to five million vectors or a million sensors it stays under `(1e-13 + 1e-15 * count + 1e-17 * dimension) * total_energy`. The worst cases are one strong vector followed by the same faint one over and over, and sensors that all read the same.

## Calls
| On a `Sketch` | What it does |
|-|-|
| `Sketch.new(dimension, row_budget)` | Makes an empty sketch. Both numbers are at least 1. |
| `add(vector)` | Adds one vector. |
| `merge(other)` | Adds all that another sketch has seen. Their budgets may differ. |
| `leading(limit)` | Returns a `Basis` of the strongest directions. Keep it to measure many vectors. |
| `energy_along(direction)` | Returns the sketch's energy along any direction. |
| `count`, `total_energy`, `error_bound`, `row_count()` | Say what it has seen, may have lost and holds. |

| On a `Basis` | What it does |
|-|-|
| `directions` | Lists each one's unit `vector`, its `energy` and `is_uncertain`, strongest first. |
| `error_bound` | Says how strong a direction has to be, not to be marked uncertain. |
| `without_uncertain()` | Returns the basis without its uncertain directions. |
| `coordinates(vector)` | Returns how far the vector reaches along each direction. |
| `unexplained_share(vector)` | Scores the share of its energy that the directions don't explain, from 0 to 1. |
| `residual(vector)` | Returns the unexplained part itself, sensor by sensor. |

A call fails with a `Problem` for a vector of the wrong size, a NaN or an infinity, a direction of zeros, or numbers that would overflow, which includes a total energy over 1e300. To save or send a sketch, use `bytes.encode` or `json.encode`.

A vector takes about `dimension * row_budget + row_budget²` steps, on average. On one core of a server, bench/main.stet adds a vector of 500 numbers in about 15 µs with 32 rows and 240 µs with 128, and scores one in 2 µs.

## What's proved
These cover every call that doesn't panic. Some rest on the checks in the next section.

**Sizes and totals**
- A sketch never holds more rows than its budget, its count or twice its dimension, and its budget never changes. (`leading` works on a temporary copy of the rows.)
- The count starts at 0, and goes up by exactly 1 for each vector that's accepted, and by the other's count in a merge.
- The total energy starts at 0, goes up by each vector's energy or the other's total, and stays from 0 to 1e300. That a vector's energy is its squared length is only tested.
- `add` and `merge` are refused exactly when the size is wrong, an entry isn't finite, or the count or the total energy would be too large. A call that's refused changes nothing.

**The bound**
- It starts at 0, is never negative or NaN, and never falls. After a merge it's at least the two bounds together.
- While there's room, `add` and `merge` keep every row as it came, and add no error of their own.
- A merge puts in each of the other's rows once, by the step that `add` uses. That a full sketch does nothing else to its rows between those steps is only tested.
- To make room, a sketch rotates its rows and shrinks them. The bound then grows by the shrink's loss, and by the noise that the rotation says it dropped. The shrink gives up no row that's stronger than that loss, and multiplies each of the others by the factor that takes that loss from it. The factor's accuracy is proved for energies from 1e-50 to 1e50.
- The proofs stop at the rotation. That it keeps the energy along every direction, and reports its noise truly, is only tested. So the inequality under "The bound" isn't proved.

**Directions and scores**
- `leading` returns as many directions as were asked for, or all that the rotation finds if that's fewer. They have the highest energies of those, strongest first, and each energy is above 0.
- A basis's bound is the sketch's, plus the noise that the rotation says it dropped. A direction is marked uncertain exactly when its reported energy is under that, and `without_uncertain` removes just those.
- Each coordinate is the vector's dot product with that direction. `coordinates` is refused exactly when the size is wrong, or an entry or a coordinate isn't finite.
- A residual is finite, and has the vector's size.
- A score is from 0 to 1, and never NaN. A vector of zeros scores 0, and with no directions any other score is 1.

**Reading a saved sketch**
- A sketch that's read keeps the limits above on its rows, its total and its bound.
- Its rows hold at most 1.11 times its total energy, and if its bound or its count is 0, at least 0.89 times. That's proved for totals from 1e-50 to 1e50, and rows that hold up to 1e50. Adding up what the rows hold, and the much closer limits in NOTES.md, are only tested.

## What's checked on every call
A check that fails is a panic. No input is known to cause one.
- A vector's or a row's energy isn't negative or NaN. The proofs that the total, the bound and the score are never negative or NaN rest on this.
- A rotation's rows become orthogonal within 64 passes.
- A rotation keeps its rows' total energy to one part in a million, unless that's under 1e-270. So `leading` finds at least one direction if any row has that much.

## What's only tested
The streams in these tests have ties, repeats, large offsets and scales from 1e-165 to 1e145.
- The bound itself, for a sketch and for a basis of all its directions, and that it's as small as "Choosing a budget" says: against the best k directions for up to 20 sensors, and the best k axes beyond that. Sketches and merges of up to 300 sensors are compared with the true covariance along all directions at once. Longer streams, and up to a million sensors, are checked along a few directions.
- That the directions are orthonormal, have the right sign, and hold all that the sketch does, and that `energy_along` agrees with them, for up to 300 sensors.
- The values of the residual and the score, and that an ordinary vector gets a score, for up to 600 sensors.
- That every sketch reads back as it was written.
