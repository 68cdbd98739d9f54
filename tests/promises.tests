// The bound and the advice on budgets, for both kinds of sketch, against an exact model.
//
// Each kind has its own test of a shared check, since one test for both would get half the runs.
import directions { Sketch, max_energy }
import random
import ./helpers/exact { Exact, expect_promises, expect_small_bound_for, expect_within_bound }
import ./helpers/sketches { empty, fed, merged, read_back }
import ./helpers/streams { Shape, stream, stream_with_energies }

fn expect_promises_at_every_reading(seed: u32, shape: Shape, is_centred: Bool) {
  var rng = random.new(seed)
  (dimension, budget) = (rng.between(1, 8), rng.between(1, 10))
  var sketch = empty(dimension, budget, is_centred)
  readings = stream(shape, dimension, 30, edit rng)
  for at, reading in readings {
    sketch.add(reading)
    expect_promises(sketch, readings[..=at], budget)
  }

  expect read_back(sketch).is_centred == is_centred
}

test "a plain sketch keeps its promises after every reading" (seed: u32) {
  expect_promises_at_every_reading(seed, each(Shape.all), is_centred: false)
}

test "a centred sketch keeps its promises after every reading" (seed: u32) {
  expect_promises_at_every_reading(seed, each(Shape.all), is_centred: true)
}

test "the promises hold for longer vectors and streams" {
  var rng = random.new(1)
  (budget, vectors) = (each(7, 22), stream(each(Shape.all), 37, 500, edit rng))
  expect_promises(fed(Sketch.new(37, budget), vectors), vectors, budget)
}

fn expect_small_bound_off_axes(seed: u32, is_centred: Bool, is_shuffled: Bool) {
  var rng = random.new(seed)
  (dimension, budget, decay) = (rng.between(2, 20), rng.between(1, 16), rng.float())

  // The first wave is level, so a centred sketch doesn't count it.
  counted = List.filled_by(dimension - Int(is_centred), k => decay.powi(k))
  energies = if is_centred { [100.0] + counted } else { counted }
  var vectors = stream_with_energies(energies, dimension, 60)
  if is_shuffled { rng.shuffle(edit vectors) }
  exact = Exact.of(vectors, dimension, is_centred)
  expect exact.total_energy().is_near(counted.sum(), exact.rounding())

  single = fed(empty(dimension, budget, is_centred), vectors)
  for sketch in [single, merged(vectors, dimension, budget, edit rng, is_centred)] {
    expect_within_bound(sketch, exact)
    expect_small_bound_for(counted, sketch, exact, budget)
  }
}

test "a plain sketch's bound is small when the best directions aren't axes" (seed: u32) {
  expect_small_bound_off_axes(seed, is_centred: false, is_shuffled: true)
}

test "a centred sketch's bound is small when the best directions aren't axes" (seed: u32) {
  expect_small_bound_off_axes(seed, is_centred: true, is_shuffled: each(false, true))
}

test "the promises hold right up to the most energy that a plain sketch takes" (seed: u32) {
  var rng = random.new(seed)
  dimension = rng.between(1, 8)
  unscaled = stream(each(Shape.noise, :exactly_flat, :with_clock, :wild), dimension, 30, edit rng)
  factor = 0.999 * max_energy.sqrt() / Exact.of(unscaled, dimension).total_energy().sqrt()
  vectors = unscaled.map(vector => vector.map(x => x * factor))

  budget = rng.between(1, 10)
  expect_promises(fed(Sketch.new(dimension, budget), vectors), vectors, budget)
}

// A centred sketch also limits each reading's own energy, so it needs streams that sit near zero.
test "the promises hold right up to the most energy that a centred sketch takes" (seed: u32) {
  var rng = random.new(seed)
  (dimension, budget) = (rng.between(1, 8), rng.between(1, 10))
  unscaled = stream(each(Shape.noise, :exactly_flat, :axes), dimension, 100, edit rng)
  energy = max(Exact.of(unscaled, dimension, is_centred: true).total_energy(), 10.0)
  readings = unscaled.map(reading => reading.map(x => x * 0.999 * (max_energy / energy).sqrt()))
  expect_promises(merged(readings, dimension, budget, edit rng, is_centred: true), readings, budget)
}

// Keeping the strongest rows without shrinking them would throw this direction away every time.
test "a direction that arrives in weak steps overtakes stronger early ones" {
  var sketch = Sketch.new(4, 4)
  sketch.add([10.0, 0.0, 0.0, 0.0])
  sketch.add([0.0, 10.0, 0.0, 0.0])
  for _ in 0..1000 { sketch.add([0.0, 0.0, 1.0, 0.0]) }
  expect sketch.energy_along([0.0, 0.0, 1.0, 0.0]).is_near(900.0, 1e-9)
  expect sketch.error_bound.is_near(100.0, 1e-9)
}

test "one absurd reading doesn't blind the sketch to the other sensors" {
  var sketch = Sketch.new(3, 4)
  sketch.add([3.4e38, 1.0, 1.0])
  for _ in 0..100 { sketch.add([1.0, 3.0, 4.0]) }
  expect sketch.energy_along([0.0, 3.0, 4.0]).is_near(2501.96, 1e-6)
  expect sketch.error_bound < 1e-6
}

test "the bound covers rows that arrive almost orthogonal" {
  vectors: List<List<F64>> = [[1.0, 0.0], [5e-12, 0.9], [0.0, 0.0]]
  expect_promises(fed(Sketch.new(2, 2), vectors), vectors, 2)
}
