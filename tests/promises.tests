import directions { Sketch, max_energy }
import random
import ./helpers/exact { Exact, expect_promises, expect_small_bound_for, expect_within_bound }
import ./helpers/sketches { fed, merged }
import ./helpers/streams { Shape, stream, stream_with_energies }

test "the promises hold after every vector" (seed: u32) {
  var rng = random.new(seed)
  dimension = rng.between(1, 8)
  var sketch = Sketch.new(dimension, rng.between(1, 10)), exact = Exact.new(dimension)
  for vector in stream(each(Shape.all), dimension, 30, edit rng) {
    sketch.add(vector)
    exact.add(vector)
    expect_promises(sketch, exact)
  }
}

test "the promises hold for longer vectors and streams" {
  var rng = random.new(1)
  var sketch = Sketch.new(37, each(7, 22)), exact = Exact.new(37)
  for vector in stream(each(Shape.all), 37, 500, edit rng) {
    sketch.add(vector)
    exact.add(vector)
  }

  expect_promises(sketch, exact)
}

test "the bound is as small as promised when the best directions aren't axes" (seed: u32) {
  var rng = random.new(seed)
  (dimension, budget, decay) = (rng.between(2, 20), rng.between(1, 16), rng.float())
  energies = List.filled_by(dimension, k => decay.powi(k))
  var vectors = stream_with_energies(energies, dimension, 60)
  rng.shuffle(edit vectors)
  exact = Exact.of(vectors, dimension)
  expect exact.total_energy().is_near(energies.sum(), exact.rounding())

  single = fed(Sketch.new(dimension, budget), vectors)
  for sketch in [single, merged(vectors, dimension, budget, edit rng)] {
    expect_within_bound(sketch, exact)
    expect_small_bound_for(energies, sketch, exact, budget)
  }
}

test "the promises hold right up to the most energy that a sketch takes" (seed: u32) {
  var rng = random.new(seed)
  dimension = rng.between(1, 8)
  unscaled = stream(each(Shape.noise, :exactly_flat, :with_clock, :wild), dimension, 30, edit rng)
  factor = 0.999 * max_energy.sqrt() / Exact.of(unscaled, dimension).total_energy().sqrt()
  vectors = unscaled.map(vector => vector.map(x => x * factor))

  var sketch = Sketch.new(dimension, rng.between(1, 10))
  for vector in vectors { sketch.add(vector) }
  expect_promises(sketch, Exact.of(vectors, dimension))
}

// Keeping the strongest rows without shrinking them would throw this direction away every time.
test "a direction that arrives in weak steps overtakes stronger early ones" {
  var sketch = Sketch.new(4, 4)
  sketch.add([10.0, 0.0, 0.0, 0.0])
  sketch.add([0.0, 10.0, 0.0, 0.0])
  for _ in 0..1000 { sketch.add([0.0, 0.0, 1.0, 0.0]) }
  expect sketch.energy_along([0.0, 0.0, 1.0, 0.0]).is_near(900.0, 1e-9)
  expect sketch.error_bound.is_near(100.0, 1e-9)
}

test "one absurd reading doesn't blind the sketch to the other sensors" {
  var sketch = Sketch.new(3, 4)
  sketch.add([3.4e38, 1.0, 1.0])
  for _ in 0..100 { sketch.add([1.0, 3.0, 4.0]) }
  expect sketch.energy_along([0.0, 3.0, 4.0]).is_near(2501.96, 1e-6)
  expect sketch.error_bound < 1e-6
}

test "the bound covers rows that arrive almost orthogonal" {
  var sketch = Sketch.new(2, 2), exact = Exact.new(2)
  for vector in [[1.0, 0.0], [5e-12, 0.9], [0.0, 0.0]] {
    sketch.add(vector)
    exact.add(vector)
  }

  expect_promises(sketch, exact)
}
