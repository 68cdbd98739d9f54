import directions { Basis, Mismatch, Sketch }
import random
import ./exact { dot }
import ./streams { Shape, stream }

// Its directions are [0.6, 0.8, 0] and [0, 0, 1].
fn plane() -> Basis {
  var sketch = Sketch.new(3, 4)
  sketch.add([3.0, 4.0, 0.0])
  sketch.add([0.0, 0.0, 1.0])
  sketch.leading(2)
}

fn is_close(found: [F64], expected: [F64]) -> Bool {
  found.size == expected.size
    and List.filled_by(found.size, i => found[i] - expected[i]).all(gap => gap.abs() <= 1e-14)
}

test "a vector splits into its coordinates and a residual" {
  vector = [5.0, 0.0, -5.0]
  expect is_close(plane().coordinates(vector), [3.0, -5.0])
  expect is_close(plane().residual(vector), [3.2, -2.4, 0.0])
}

test "the score runs from 0 to 1, whatever the vector's length" {
  length = each(5e-324, 1.0, -7.0, 1e307)
  (vector, share) = each(([3.0, 4.0, 9.0], 0.0), ([5.0, 0.0, -5.0], 0.32), ([4.0, -3.0, 0.0], 1.0))
  expect plane().unexplained_share(vector.map(x => x * length)).is_near(share, 1e-15)
}

// Taking the explained energy from the total would lose this to rounding.
test "a tiny departure from a huge vector is still measured" {
  expect plane().unexplained_share([4.0, -3.0, 1e12]).is_near(25e-24, 1e-36)
}

test "a vector of zeros has nothing to explain" {
  expect plane().unexplained_share([0.0, -0.0, 0.0]) == 0.0
}

test "with no directions, nothing is explained" {
  basis = Sketch.new(2, 2).leading(2)
  expect basis.coordinates([1.0, 2.0]) == [] and basis.residual([1.0, 2.0]) == [1.0, 2.0]
  expect basis.unexplained_share([1.0, 2.0]) == 1.0
}

test "a vector of the wrong size is refused" {
  expect plane().coordinates([0.0]) fails :wrong_size(Mismatch { expected: 3, found: 1 })
  expect plane().residual([0.0]) fails :wrong_size(Mismatch { expected: 3, found: 1 })
  expect plane().unexplained_share([0.0]) fails :wrong_size(Mismatch { expected: 3, found: 1 })
}

test "a vector that isn't finite is refused" {
  vector = [0.0, 0.0, each(F64.nan(), F64.infinity())]
  expect plane().coordinates(vector) fails :not_finite(2)
  expect plane().residual(vector) fails :not_finite(2)
  expect plane().unexplained_share(vector) fails :not_finite(2)
}

test "an answer that would overflow is refused" {
  expect plane().coordinates([1.7e308, 1.7e308, 0.0]) fails :too_large
  expect plane().residual([1.7e308, -1.7e308, 0.0]) fails :too_large
}

test "the coordinates and the score account for all of a vector's energy" (seed: u32) {
  var rng = random.new(seed)
  dimension = rng.between(1, 8)
  var sketch = Sketch.new(dimension, rng.between(1, 10))
  for vector in stream(each(Shape.all), dimension, 20, edit rng) { sketch.add(vector) }
  basis = sketch.leading(rng.between(0, 8))

  probe = List.filled_by(dimension, _ => rng.normal())
  coordinates = basis.coordinates(probe)
  share = basis.unexplained_share(probe)
  expect 0.0 <= share <= 1.0
  expect share.is_near(1.0 - dot(coordinates, coordinates) / dot(probe, probe), 1e-10)
}
