// Centred sketches, against a model that keeps every reading and takes off the mean at the end.
import bytes
import directions { Sketch, max_energy }
import json
import random
import ./helpers/exact {
  Exact, expect_small_bound, expect_small_bound_for, expect_within_bound, mean_of,
}
import ./helpers/sketches { merged }
import ./helpers/streams { Shape, any_shape, stream, stream_with_energies }

fn expect_centred(sketch: Sketch, readings: [List<F64>], least_budget: Size) {
  exact = Exact.of(readings, sketch.dimension, is_centred: true)
  expect_within_bound(sketch, exact)
  expect_small_bound(sketch, exact, least_budget)
  expect bytes.try_decode<Sketch>(bytes.encode(sketch)) == sketch

  // Each level is right to its last digits, or to a tiny part of how far its sensor moves.
  levels = sketch.levels()
  for i, mean in mean_of(readings, sketch.dimension) {
    farthest = readings.map(reading => (reading[i] - mean).abs()).max() else 0.0
    expect levels[i].is_near(mean, 2.0 * F64.epsilon() * mean.abs() + 1e-15 * farthest)
  }
}

test "the promises hold about the present levels, after every reading" (seed: u32) {
  var rng = random.new(seed)
  dimension = rng.between(1, 8)
  var sketch = Sketch.centred(dimension, rng.between(1, 10))
  readings = stream(each(Shape.all), dimension, 30, edit rng)
  for at, reading in readings {
    sketch.add(reading)
    expect_centred(sketch, readings[..=at], sketch.row_budget)
  }

  expect json.decode<Sketch>(json.encode(sketch)) == sketch
}

test "the promises hold through any mix of adds and merges, at any levels" (seed: u32) {
  var rng = random.new(seed)
  (dimension, budget) = (rng.between(1, 8), rng.between(1, 10))
  var sketches = List.filled_by(3, _ => Sketch.centred(dimension, rng.between(budget, budget + 6)))
  var seen = List.filled(3, List<List<F64>>())
  offsets = List.filled_by(3, _ => [0.0, 1.0, 1e9][rng.below(3)] * rng.normal())
  for vector in stream(each(Shape.all), dimension, 24, edit rng) {
    (to, from) = (rng.below(3), rng.below(3))
    if rng.below(4) == 0 and seen[to].size + seen[from].size <= 100 {
      sketches[to].merge(sketches[from])
      seen[to] += seen[from]
    } else {
      reading = vector.map(x => x + offsets[to])
      sketches[to].add(reading)
      seen[to].push(reading)
    }

    expect_centred(sketches[to], seen[to], budget)
  }
}

test "the promises hold when centred sketches of hundreds of sensors are merged" (seed: u32) {
  var rng = random.new(seed)
  (dimension, budget) = (rng.between(100, 300), rng.between(1, 24))
  readings = stream(any_shape(edit rng), dimension, rng.between(50, 200), edit rng)
  expect_centred(merged(readings, dimension, budget, edit rng, is_centred: true), readings, budget)
}

test "the advice on budgets holds for the best directions about the mean" (seed: u32) {
  var rng = random.new(seed)
  (dimension, budget, decay) = (rng.between(2, 20), rng.between(1, 16), rng.float())

  // The first wave is level, and the others have a mean of zero.
  energies = List.filled_by(dimension - 1, k => decay.powi(k))
  var readings = stream_with_energies([100.0] + energies, dimension, 60)
  if each(false, true) { rng.shuffle(edit readings) }
  exact = Exact.of(readings, dimension, is_centred: true)
  expect exact.total_energy().is_near(energies.sum(), exact.rounding())

  sketch = merged(readings, dimension, budget, edit rng, is_centred: true)
  expect_within_bound(sketch, exact)
  expect_small_bound_for(energies, sketch, exact, budget)
}

test "the promises hold right up to the most energy that a centred sketch takes" (seed: u32) {
  var rng = random.new(seed)
  (dimension, budget) = (rng.between(1, 8), rng.between(1, 10))
  unscaled = stream(each(Shape.noise, :exactly_flat, :axes), dimension, 100, edit rng)
  energy = max(Exact.of(unscaled, dimension, is_centred: true).total_energy(), 10.0)
  readings = unscaled.map(reading => reading.map(x => x * 0.999 * (max_energy / energy).sqrt()))
  expect_centred(merged(readings, dimension, budget, edit rng, is_centred: true), readings, budget)
}

test "a sensor that never moves adds exactly no energy" (seed: u32) {
  var rng = random.new(seed)
  (dimension, level) = (rng.between(2, 8), each(0.1, -293.15, 1e9 / 3.0, 7e149, 5e-324))
  still = rng.below(dimension)
  var readings = stream(any_shape(edit rng), dimension, 60, edit rng)
  for edit reading in readings { reading[still] = level }

  sketch = merged(readings, dimension, rng.between(1, 10), edit rng, is_centred: true)
  expect sketch.levels()[still] == level
  expect sketch.energy_along(List.filled_by(dimension, i => F64(Int(i == still)))) == 0.0
}
