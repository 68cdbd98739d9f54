// A vector's coordinates, residual and unexplained share.
import directions { Basis, Mismatch, Sketch }
import random
import ./helpers/sketches { merged }
import ./helpers/streams { Shape, any_shape, stream }
import ./helpers/vectors { dot, is_close }

// Its directions are [0.6, 0.8, 0] and [0, 0, 1].
fn plane() -> Basis {
  var sketch = Sketch.new(3, 4)
  sketch.add([3.0, 4.0, 0.0])
  sketch.add([0.0, 0.0, 1.0])
  sketch.leading(2)
}

test "a vector splits into its coordinates and a residual" {
  vector = [5.0, 0.0, -5.0]
  expect is_close(plane().coordinates(vector), [3.0, -5.0], 1e-14)
  expect is_close(plane().residual(vector), [3.2, -2.4, 0.0], 1e-14)
}

test "the score runs from 0 to 1, whatever the vector's length" {
  length = each(5e-324, 1.0, -7.0, 1e307)
  (vector, share) = each(([3.0, 4.0, 9.0], 0.0), ([5.0, 0.0, -5.0], 0.32), ([4.0, -3.0, 0.0], 1.0))
  expect plane().unexplained_share(vector.map(x => x * length)).is_near(share, 1e-15)
}

// Taking the explained energy from the total would lose this to rounding.
test "a tiny departure from a huge vector is still measured" {
  expect plane().unexplained_share([4.0, -3.0, 1e12]).is_near(25e-24, 1e-36)
}

test "a vector of zeros has nothing to explain" {
  expect plane().unexplained_share([0.0, -0.0, 0.0]) == 0.0
}

test "with no directions, nothing is explained" {
  basis = Sketch.new(2, 2).leading(2)
  expect basis.coordinates([1.0, 2.0]) == [] and basis.residual([1.0, 2.0]) == [1.0, 2.0]
  expect basis.unexplained_share([1.0, 2.0]) == 1.0
}

test "a vector of the wrong size is refused" {
  expect plane().coordinates([0.0]) fails :wrong_size(Mismatch { expected: 3, found: 1 })
  expect plane().residual([0.0]) fails :wrong_size(Mismatch { expected: 3, found: 1 })
  expect plane().unexplained_share([0.0]) fails :wrong_size(Mismatch { expected: 3, found: 1 })
}

test "a vector that isn't finite is refused" {
  vector = [0.0, 0.0, each(F64.nan(), F64.infinity())]
  expect plane().coordinates(vector) fails :not_finite(2)
  expect plane().residual(vector) fails :not_finite(2)
  expect plane().unexplained_share(vector) fails :not_finite(2)
}

test "an answer that would overflow is refused" {
  expect plane().coordinates([1.7e308, 1.7e308, 0.0]) fails :too_large
  expect plane().residual([1.7e308, -1.7e308, 0.0]) fails :too_large
}

test "the coordinates and the score account for all of a vector's energy" (seed: u32) {
  var rng = random.new(seed)
  dimension = rng.between(1, 8)
  var sketch = Sketch.new(dimension, rng.between(1, 10))
  for vector in stream(each(Shape.all), dimension, 20, edit rng) { sketch.add(vector) }
  basis = sketch.leading(rng.between(0, 8))

  expect_measured(basis, List.filled_by(dimension, _ => rng.normal()))
}

test "vectors from hundreds of sensors are measured as the plain formulas say" (seed: u32) {
  var rng = random.new(seed)
  dimension = rng.between(100, 600)
  vectors = stream(any_shape(edit rng), dimension, 40, edit rng)
  basis = merged(vectors, dimension, rng.between(2, 10), edit rng).leading(rng.between(1, 12))

  // One has little to do with the directions, and the other mostly lies among them.
  expect_measured(basis, List.filled_by(dimension, _ => rng.normal()))
  largest = vectors[39].map(x => x.abs()).max() else panic("it should have entries")
  expect_measured(basis, vectors[39].map(x => x / largest))
}

fn expect_measured(basis: Basis, probe: [F64]) {
  coordinates = basis.coordinates(probe)
  share = basis.unexplained_share(probe)
  expect 0.0 <= share <= 1.0
  expect share.is_near(1.0 - dot(coordinates, coordinates) / dot(probe, probe), 1e-10)

  rounding = 1e-14 * dot(probe, probe).sqrt()
  expect coordinates.size == basis.directions.size
  var rebuilt = basis.residual(probe)
  expect share.is_near(dot(rebuilt, rebuilt) / dot(probe, probe), 1e-14)
  for i, direction in basis.directions {
    expect coordinates[i].is_near(dot(direction.vector, probe), rounding)
    for at, x in direction.vector { rebuilt[at] += coordinates[i] * x }
  }

  for at, x in probe { expect rebuilt[at].is_near(x, rounding) }
}

// This is what a user relies on: scores that are low for the data that the sketch has seen.
test "the directions explain as much of the stream as their energies promise" {
  var rng = random.new(3)
  vectors = stream(each(Shape.all), 400, 300, edit rng)
  sketch = merged(vectors, 400, 12, edit rng)
  basis = sketch.leading(each(1, 3, 12))

  unexplained = vectors.sum(vector => basis.unexplained_share(vector) * dot(vector, vector))
  most =
    vectors.sum(vector => dot(vector, vector)) - basis.directions.sum(direction => direction.energy)
  least = most - F64(basis.directions.size) * basis.error_bound
  rounding = 1e-13 * sketch.total_energy
  expect least - rounding <= unexplained <= most + rounding
}
