// Times the package on noisy sensors that move in a few ways, at several sizes.
import directions { Dimension, RowBudget, Sketch }
import random

fn readings(dimension: Size, count: Size) -> List<List<F64>> {
  var rng = random.new(1)
  loadings = List.filled_by(dimension, _ => (rng.normal(), rng.normal(), rng.normal()))
  List.filled_by(count, _ => {
    (a, b, c) = (rng.normal(), rng.normal(), rng.normal())
    loadings.map(((x, y, z)) => a * x + b * y + c * z + 0.1 * rng.normal())
  })
}

fn micros_each(start: MonotonicTime, count: Int) -> Text {
  ((Clock.monotonic() - start).float_seconds() * 1e6 / F64(count)).to_fixed(1)
}

fn measure(dimension: Dimension, row_budget: RowBudget, count: Int) {
  vectors = readings(dimension, 1000)
  var sketch = Sketch.new(dimension, row_budget)
  var start = Clock.monotonic()
  for n in 0..count { sketch.add(vectors[n % vectors.size]) }
  to_add = micros_each(start, count)

  basis = sketch.leading(3)
  start = Clock.monotonic()
  mean_score = vectors.sum(vector => basis.unexplained_share(vector)) / F64(vectors.size)
  to_score = micros_each(start, vectors.size)

  times = "{to_add} us to add a vector, {to_score} us to score one"
  Console.print("{dimension} sensors, {row_budget} rows: {times} (mean {mean_score.to_fixed(6)})")
}

fn main() {
  measure(100, 16, 100_000)
  measure(500, 32, 50_000)
  measure(500, 128, 5_000)
  measure(10_000, 64, 2_000)
}
