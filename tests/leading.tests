// The directions that `leading` finds, and which of them are uncertain.
import directions { Basis, Direction, Sketch }
import random
import ./helpers/exact { Exact, covariance_of, expect_covariance_within }
import ./helpers/sketches { fed, merged }
import ./helpers/streams { Shape, any_shape, stream }
import ./helpers/vectors { dot }

test "a sketch with no energy has no directions" {
  var sketch = Sketch.new(2, 4)
  expect sketch.leading(3).directions == []
  sketch.add([0.0, 0.0])
  expect sketch.leading(3).directions == []
}

test "the strongest directions come first, with their largest entries positive" {
  var sketch = Sketch.new(3, 4)
  sketch.add([0.0, 0.0, 2.0])
  sketch.add([3.0, -4.0, 0.0])
  strong = Direction { vector: [-0.6, 0.8, 0.0], energy: 25.0, is_uncertain: false }
  weak = Direction { vector: [0.0, 0.0, 1.0], energy: 4.0, is_uncertain: false }
  expect sketch.leading(0).directions == []
  expect sketch.leading(1).directions == [strong]
  expect sketch.leading(each(2, 99)).directions == [strong, weak]
}

test "a direction is uncertain below the bound, and not at it or above it" {
  (length, is_uncertain) = each((1.9, true), (2.0, false), (2.1, false))
  sketch = fed(Sketch.new(2, 2), [[2.0, 0.0], [0.0, 2.0], [9.0, 0.0], [0.0, length]])
  basis = sketch.leading(2)
  expect basis.error_bound == 4.0
  expect basis.directions.map(direction => direction.is_uncertain) == [false, is_uncertain]
  expect basis.without_uncertain().directions == basis.directions[..2 - Int(is_uncertain)]
}

test "a quiet sensor keeps its direction beside a clock in milliseconds" {
  sketch = fed(Sketch.new(3, 6), [[1.8e12, 1.0, 0.0], [1.8e12, -1.0, 0.0], [0.0, 0.0, 0.1]])
  found = sketch.leading(3).directions
  expect found.map(direction => direction.is_uncertain) == [false, false, false]
  expect found[1].energy.is_near(2.0, 1e-6)
}

// The first two sensors are such clocks, and the gap between them could be just rounding.
test "a direction is uncertain if a stronger one was left out as doubtful" {
  sketch = fed(Sketch.new(3, 6), [[1.8e12, 1.8e12, 0.0], [1.0, -1.0, 0.0], [0.0, 0.0, 0.1]])
  basis = sketch.leading(3)
  expect basis.directions.map(direction => direction.is_uncertain) == [false, true]
  expect basis.error_bound.is_near(2.0, 1e-6)
}

test "a direction is uncertain if a stronger one came in vectors too faint to keep" {
  var sketch = Sketch.new(2, 4)
  sketch.add([1.1e-145, 0.0])
  for _ in 0..3 { sketch.add([0.0, 9e-146]) }
  basis = sketch.leading(2)
  expect basis.directions.map(direction => direction.is_uncertain) == [true]
  expect basis.error_bound.is_near(2.43e-290, 1e-304)
}

test "rounding makes up no direction, whatever each sensor's level and scale" (seed: u32) {
  var rng = random.new(seed)
  (dimension, is_centred) = (rng.between(4, 20), each(false, true))
  spread = each(1.0, 1e-4, 1e-8)

  // The first three sensors are loud, so that every pattern is.
  scales = List.filled_by(dimension, i => if i < 3 { 1.0 } else { spread.pow(rng.float()) })
  levels = List.filled_by(dimension, i => if i == 3 { 20.0 } else { 293.15 * F64(rng.below(2)) })
  readings = stream(:exactly_flat, dimension, 100, edit rng)
    .map(signal => List.filled_by(dimension, i => levels[i] + scales[i] * signal[i]))

  // A plain sketch has one more direction, for the levels.
  sketch = merged(readings, dimension, rng.between(8, 20), edit rng, is_centred)
  expect sketch.leading(dimension).directions.size == if is_centred { 3 } else { 4 }
}

// Judges a basis of all the directions by its own bound, as a user who kept only that would.
fn expect_bound_covers_losses(basis: Basis, exact: Exact) {
  kept = covariance_of_basis(basis)
  expect_covariance_within(kept, exact, basis.error_bound)

  // A loud sensor's rounding could hide all of a quiet one, so each is judged at its own scale too.
  for i in 0..basis.dimension {
    energy = exact.covariance[i][i]
    rounding = 1e-10 * energy + F64.smallest_normal()
    expect -rounding <= energy - kept[i][i] <= basis.error_bound + rounding
  }
}

fn covariance_of_basis(basis: Basis) -> List<List<F64>> {
  rows = basis.directions.map(direction => direction.vector.map(x => x * direction.energy.sqrt()))
  Exact.of(rows, basis.dimension).covariance
}

fn expect_directions(sketch: Sketch, exact: Exact, edit rng: random.Rng) {
  basis = sketch.leading(sketch.row_budget)
  expect_bound_covers_losses(basis, exact)

  found = basis.directions
  expect found.size <= sketch.dimension and found.is_sorted_by(direction => -direction.energy)
  limit = rng.between(0, found.size)
  expect sketch.leading(limit).directions == found[..limit]

  // Each row that's too faint to rotate is left out.
  rounding = exact.rounding() + F64(sketch.row_count()) * 1e-290
  expect sketch.error_bound <= basis.error_bound <= sketch.error_bound + rounding
  for i, direction in found {
    expect dot(direction.vector, direction.vector).is_near(1.0, 1e-14)
    expect direction.vector.max() == direction.vector.map(x => x.abs()).max()
    expect found[..i].all(other => dot(direction.vector, other.vector).is_near(0.0, 2e-11))
    missing = exact.energy_along(direction.vector) - direction.energy
    expect -rounding <= missing <= sketch.error_bound + rounding
  }

  // Together they hold all that the sketch does, so no stronger direction was left out.
  probe = List.filled_by(sketch.dimension, _ => rng.normal())
  along_probe = found.sum(direction => direction.energy * dot(direction.vector, probe).powi(2))
  expect sketch.energy_along(probe).is_near(along_probe / dot(probe, probe), rounding)

  rebuilt = covariance_of_basis(basis)
  for i, row in covariance_of(sketch) {
    for j, entry in row { expect rebuilt[i][j].is_near(entry, rounding) }
  }
}

test "the directions are orthonormal, and hold all that the sketch does" (seed: u32) {
  var rng = random.new(seed)
  dimension = rng.between(1, 8)
  var sketch = Sketch.new(dimension, rng.between(1, 10))
  vectors = stream(each(Shape.all), dimension, rng.between(1, 30), edit rng)
  for vector in vectors { sketch.add(vector) }
  expect_directions(sketch, Exact.of(vectors, dimension), edit rng)
}

test "the directions of hundreds of sensors hold up too, after merges" (seed: u32) {
  var rng = random.new(seed)
  dimension = rng.between(100, 300)
  vectors = stream(any_shape(edit rng), dimension, rng.between(50, 200), edit rng)
  sketch = merged(vectors, dimension, rng.between(2, 24), edit rng)
  expect_directions(sketch, Exact.of(vectors, dimension), edit rng)
}

test "a centred sketch's directions are those of the readings about their mean" (seed: u32) {
  var rng = random.new(seed)
  dimension = rng.between(1, 8)
  vectors = stream(each(Shape.all), dimension, rng.between(1, 30), edit rng)
  sketch = merged(vectors, dimension, rng.between(1, 10), edit rng, is_centred: true)
  expect_directions(sketch, Exact.of(vectors, dimension, is_centred: true), edit rng)
}

test "two patterns are found among noisy sensors, and the rest is marked uncertain" {
  var rng = random.new(7), sketch = Sketch.new(100, 12)
  together = List.filled(100, 0.1)
  alternating = List.filled_by(100, i => if i % 2 == 0 { 0.1 } else { -0.1 })
  for _ in 0..500 {
    (a, b) = (20.0 * rng.normal(), 8.0 * rng.normal())
    sketch.add(List.filled_by(100, i => a * together[i] + b * alternating[i] + 0.2 * rng.normal()))
  }

  found = sketch.leading(4).directions
  expect found.map(direction => direction.is_uncertain) == [false, false, true, true]
  expect dot(found[0].vector, together).abs() > 0.995
  expect dot(found[1].vector, alternating).abs() > 0.995
}
