// A reading's oddness, and when it's refused.
import directions { Basis, Mismatch, Sketch }
import random
import ./helpers/sketches { merged }
import ./helpers/streams { Shape, stream }
import ./helpers/vectors { dot }

// The leading direction of a sketch of [strong, 0] and [0, weak].
fn leading_of(strong: F64, weak: F64) -> Basis {
  var sketch = Sketch.new(2, 4)
  sketch.add([strong, 0.0])
  sketch.add([0.0, weak])
  sketch.leading(1)
}

test "oddness is a reading's unexplained energy over the usual" {
  basis = leading_of(3.0, 1.0)
  expect basis.usual() == 0.5
  expect basis.oddness([5.0, 2.0]).is_near(8.0, 1e-14)
  expect basis.oddness([5.0, 0.0]) == 0.0
}

test "with no readings or no energy, there's nothing to compare with" {
  var sketch = Sketch.new(2, 2)
  for _ in 0..each(0, 3) { sketch.add([0.0, 0.0]) }
  expect sketch.leading(1).oddness([each(0.0, 1.0), 0.0]) fails :nothing_to_compare
}

test "there's nothing to compare with until over 1e-12 of the energy is unexplained" {
  scale = each(1e-100, 1.0, 1e100)
  expect leading_of(scale, scale * each(0.0, 0.99e-6)).oddness([0.0, 0.0]) fails :nothing_to_compare
  expect leading_of(scale, scale * 1.01e-6).oddness([0.0, scale * 1.01e-6]).is_near(2.0, 1e-3)
}

test "two directions for two sensors have nothing to compare with, though energy was lost" {
  var sketch = Sketch.centred(3, 4)
  for reading in [[10.0, 0.0, 0.0], [0.0, 10.0, 0.0], [0.0, 0.0, 1.0]] {
    sketch.add(reading)
    sketch.add(reading.map(x => -x))
  }

  sketch.remove_sensor(2)
  basis = sketch.leading(2)
  expect basis.usual().is_near(0.4, 1e-13) and basis.coverages().all(each => each < 1e-20)
  expect basis.oddness([1e6, -1e6]) fails :nothing_to_compare
  expect basis.oddness([1.0, 2.0, 3.0]) fails :wrong_size(Mismatch { expected: 2, found: 3 })
  expect basis.oddness([1.0, F64.nan()]) fails :not_finite(1)
}

test "a bad reading is reported first, even with nothing to compare with" {
  basis = each(leading_of(3.0, 1.0), leading_of(3.0, 0.0), Sketch.new(2, 2).leading(1))
  expect basis.oddness([F64.nan()]) fails :wrong_size(Mismatch { expected: 2, found: 1 })
  expect basis.oddness([0.0, each(F64.nan(), F64.infinity())]) fails :not_finite(1)
}

test "oddness is refused as too large only if the answer would overflow" {
  expect leading_of(3.0, 1.0).oddness([0.0, each(1e154, 1.7e308)]) fails :too_large
  expect leading_of(3e-100, 1e-100).oddness([0.0, 1e60]) fails :too_large
  expect (leading_of(3e100, 1e100).oddness([0.0, 1e200]) / 2e200).is_near(1.0, 1e-14)
}

test "the oddness of the readings that were fed in averages at most 1" (seed: u32) {
  var rng = random.new(seed)
  dimension = rng.between(1, 12)
  vectors = stream(each(Shape.all), dimension, rng.between(1, 40), edit rng)
  sketch = merged(vectors, dimension, rng.between(1, 12), edit rng, is_centred: each(false, true))
  basis = sketch.leading(rng.between(0, dimension))
  expect_average_oddness(each(basis, basis.without_uncertain()), sketch, vectors)
}

fn expect_average_oddness(basis: Basis, sketch: Sketch, vectors: [List<F64>]) {
  count = F64(vectors.size)
  unexplained = basis.usual() * count
  rounding = 1e-13 * sketch.total_energy + F64.smallest_normal()
  is_blind = basis.directions.size == basis.dimension
  if is_blind or basis.usual() <= 1e-12 * (sketch.total_energy / count) {
    expect basis.oddness(vectors[0]) fails :nothing_to_compare
    return
  }

  // The levels are rounded, by up to half of their last digit, and that shifts every residual.
  levels = basis.levels().map(level => level * F64.epsilon() / 2.0)
  shift = count * dot(levels, levels)

  // It falls short of 1 only by what the directions' energies may be missing.
  average = vectors.sum(vector => basis.oddness(vector)) / count
  most_missing = F64(basis.directions.size) * basis.error_bound
  expect -rounding - shift <= (1.0 - average) * unexplained <= most_missing + rounding
}

// This is what README.md's advice on alarms rests on.
test "new healthy readings score about 1, and a fault adds what's estimated" {
  var rng = random.new(1), sketch = Sketch.centred(100, 40)
  readings = stream(:few_patterns, 100, 1200, edit rng).map(vector => vector.map(x => x + 293.15))
  for reading in readings[..1000] { sketch.add(reading) }
  basis = sketch.leading(3)
  healthy = readings[1000..].sum(reading => basis.oddness(reading)) / 200.0
  expect 0.8 <= healthy <= 1.0

  var broken = copy readings[1000..]
  for edit reading in broken { reading[7] += 2.0 }
  added = broken.sum(reading => basis.oddness(reading)) / 200.0 - healthy
  expect 0.9 <= added / (4.0 / basis.usual()) <= 1.0
  expect (added / (basis.coverages()[7] * 4.0 / basis.usual())).is_near(1.0, 0.01)
}
