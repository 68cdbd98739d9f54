// Times the package on noisy sensors that move in a few ways, at several sizes.
import directions { Sketch }
import random

fn readings(dimension: Size, count: Size) -> List<List<F64>> {
  var rng = random.new(1)
  loadings = List.filled_by(dimension, _ => (rng.normal(), rng.normal(), rng.normal()))
  List.filled_by(count, _ => {
    (a, b, c) = (rng.normal(), rng.normal(), rng.normal())
    loadings.map(((x, y, z)) => a * x + b * y + c * z + 0.1 * rng.normal())
  })
}

fn micros_each(start: MonotonicTime, count: Int) -> Text {
  ((Clock.monotonic() - start).float_seconds() * 1e6 / F64(count)).to_fixed(1)
}

fn measure(take sketch: Sketch, count: Int) {
  vectors = readings(sketch.dimension, 1000)
  var start = Clock.monotonic()
  for n in 0..count { sketch.add(vectors[n % vectors.size]) }
  to_add = micros_each(start, count)

  basis = sketch.leading(3)
  start = Clock.monotonic()
  mean_score = vectors.sum(vector => basis.unexplained_share(vector)) / F64(vectors.size)
  to_score = micros_each(start, vectors.size)

  times = "{to_add} us to add a vector, {to_score} us to score one"
  kind = if sketch.is_centred { "centred" } else { "plain" }
  sizes = "{sketch.dimension} sensors, {sketch.row_budget} rows"
  Console.print("{kind}, {sizes}: {times} (mean {mean_score.to_fixed(6)})")
}

fn main() {
  measure(Sketch.new(100, 16), 100_000)
  measure(Sketch.new(500, 32), 50_000)
  measure(Sketch.new(500, 128), 5_000)
  measure(Sketch.new(10_000, 64), 2_000)
  measure(Sketch.centred(500, 32), 50_000)
  measure(Sketch.centred(10_000, 64), 2_000)
}
