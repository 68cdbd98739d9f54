import bytes
import directions { Sketch }
import random
import ./helpers/exact { Exact, expect_small_bound, expect_within_bound }
import ./helpers/sketches { merge_all, merged }
import ./helpers/streams { Shape, any_shape, stream }

test "the promises hold however a stream is split up and merged" (seed: u32) {
  var rng = random.new(seed)
  dimension = rng.between(1, 8)
  least_budget = rng.between(1, 10)
  most_budget = least_budget + each(0, 6)
  var exact = Exact.new(dimension)
  var sources = List.filled_by(rng.between(2, 6), _ => {
    Sketch.new(dimension, rng.between(least_budget, most_budget))
  })

  for vector in stream(each(Shape.all), dimension, 40, edit rng) {
    sources[rng.below(sources.size)].add(vector)
    exact.add(vector)
  }

  sketch = merge_all(sources, edit rng)
  expect_within_bound(sketch, exact)
  expect_small_bound(sketch, exact, least_budget)
}

test "the promises hold when sketches of hundreds of sensors are merged" (seed: u32) {
  var rng = random.new(seed)
  (dimension, budget) = (rng.between(100, 300), rng.between(1, 24))
  vectors = stream(any_shape(edit rng), dimension, rng.between(100, 400), edit rng)
  sketch = merged(vectors, dimension, budget, edit rng)
  exact = Exact.of(vectors, dimension)
  expect_within_bound(sketch, exact)
  expect_small_bound(sketch, exact, budget)
  expect bytes.try_decode<Sketch>(bytes.encode(sketch)) == sketch
}

// Each merge brings a little, so the result is the sum of many small errors.
test "the promises hold along a chain of hundreds of merges" {
  var rng = random.new(1), sketch = Sketch.new(50, 10)
  vectors = stream(each(Shape.all), 50, 1400, edit rng)
  for batch in vectors.chunks(7) {
    var source = Sketch.new(50, 6)
    for vector in batch { source.add(vector) }
    sketch.merge(source)
  }

  exact = Exact.of(vectors, 50)
  expect_within_bound(sketch, exact)
  expect_small_bound(sketch, exact, 6)
}
