# directions
A Frequent Directions sketch for Stet. It compresses a stream of long vectors, such as the readings of hundreds of sensors, into a few rows that keep their main directions, and it reports how much it may have lost.

Add it with `stet add PATH_TO_THIS_FOLDER sketches/directions`.

```stet
import sketches/directions { Sketch }

fn main() {
  var sketch = Sketch.new(dimension: 3, row_budget: 4)
  for n in 1..=100 { sketch.add([3.0 * F64(n), 4.0 * F64(n), 0.0]) }

  basis = sketch.leading(1).without_uncertain()
  vector = [3.0, 4.0, 5.0]
  for x in basis.coordinates(vector) { Console.print(x.to_fixed(2)) }  // 5.00
  Console.print(basis.unexplained_share(vector).to_fixed(2))           // 0.50
}
```

demo/main.stet merges the sketches of two loggers, and uses the result to find a broken sensor.

## The bound
The *energy* along a direction is the sum of the squares of the vectors' coordinates along it. Up to rounding, along every direction:

    true energy - error_bound <= the sketch's energy <= true energy

A direction that's weaker than `error_bound` is marked uncertain, since the sketch may have lost a stronger one.

- **Choosing a budget.** Half of it holds the main directions and the rest takes new vectors. For any k up to half the budget, the bound is at most the energy outside the best k directions, divided by `row_budget / 2 + 1 - k`. Four times the directions that you want is a good start. After a merge, the smallest budget is the one that counts.
- **The mean isn't taken out.** If your sensors sit far from zero, subtract their usual levels first, or those become the first direction.
- **Rounding** isn't part of the bound, and grows with the stream. In tests of up to two million vectors it stays under `(1e-13 + 1e-16 * count) * total_energy`.

## Calls
| On a `Sketch` | What it does |
|-|-|
| `Sketch.new(dimension, row_budget)` | Makes an empty sketch. Both numbers are at least 1. |
| `add(vector)` | Adds one vector. |
| `merge(other)` | Adds all that another sketch has seen. Their budgets may differ. |
| `leading(limit)` | Returns a `Basis` of the strongest directions. Keep it to measure many vectors. |
| `energy_along(direction)` | Returns the sketch's energy along any direction. |
| `count`, `total_energy`, `error_bound`, `row_count()` | Say what it has seen, may have lost and holds. |

| On a `Basis` | What it does |
|-|-|
| `directions` | Lists each one's unit `vector`, its `energy` and `is_uncertain`, strongest first. |
| `without_uncertain()` | Returns the basis without its uncertain directions. |
| `coordinates(vector)` | Returns how far the vector reaches along each direction. |
| `unexplained_share(vector)` | Scores the share of its energy that the directions don't explain, from 0 to 1. |
| `residual(vector)` | Returns the unexplained part itself, sensor by sensor. |

A call fails with a `Problem` for a vector of the wrong size, a NaN or an infinity, a direction of zeros, or numbers that would overflow, which includes a total energy over 1e300. To save or send a sketch, use `bytes.encode` or `json.encode`.

A vector takes about `dimension * row_budget + row_budget²` steps, on average. On one core of a server, bench/main.stet adds a vector of 500 numbers in about 15 µs with 32 rows and 240 µs with 128, and scores one in 2 µs.

## What's proved
These cover every call that doesn't panic.
- A sketch never holds more rows than its budget, and its budget never changes. (`leading` works on a temporary copy of the rows.)
- The count starts at 0, and goes up by exactly 1 for each vector that's accepted, and by the other's count in a merge.
- `add` and `merge` are refused exactly when the size is wrong, an entry isn't finite, or the count or the total energy would be too large. A call that's refused changes nothing.
- A direction is marked uncertain exactly when its reported energy is under the sketch's bound, and `without_uncertain` removes just those.

## What's only tested
- The bound itself. Sketches and merges are compared with the true covariance along all directions at once, on streams with ties, repeats, large offsets and scales from 1e-165 to 1e145.
- The total energy, the directions and their energies, the coordinates, the residual and the score.
- That a sketch reads back as it was written.

The rotation checks on every call that its rows have become orthogonal, and panics if 64 passes don't get them there. No input is known to cause that.
