// How well a basis watches each sensor, and which one it blames for a reading.
import directions { Basis, Mismatch, Sketch }
import random
import ./helpers/sketches { fed, merged }
import ./helpers/streams { Shape, stream }
import ./helpers/vectors { dot, is_close, minus }

// All three sensors move together, and the first swings furthest.
fn together() -> Sketch {
  var sketch = Sketch.centred(3, 6)
  sketch.add([293.0, 291.0, 291.0])
  sketch.add([287.0, 289.0, 289.0])
  sketch.add([290.0, 290.1, 289.9])
  sketch.add([290.0, 289.9, 290.1])
  sketch
}

// The first sensor moves on its own.
fn apart() -> Sketch {
  var sketch = Sketch.centred(3, 6)
  for reading in [[10.0, 0.0, 0.0], [0.0, 2.0, 2.0], [0.0, 1.0, -1.0]] {
    sketch.add(reading)
    sketch.add(reading.map(x => -x))
  }

  sketch
}

fn any_basis(shape: Shape, edit rng: random.Rng) -> Basis {
  dimension = rng.between(1, 12)
  readings = stream(shape, dimension, 30, edit rng)
  sketch = merged(readings, dimension, rng.between(1, 16), edit rng, is_centred: rng.below(2) == 0)
  sketch.leading(rng.between(0, dimension))
}

// Returns what the directions leave unexplained of a change of 1 in one sensor.
fn trace_of(sensor: Int, basis: Basis) -> List<F64> {
  List.filled_by(basis.dimension, i => {
    F64(Int(i == sensor)) - basis.directions.sum(each => each.vector[sensor] * each.vector[i])
  })
}

test "a fault adds its coverage times its square, over the usual" {
  basis = together().leading(1)
  expect is_close(basis.coverages(), [2.0 / 11.0, 10.0 / 11.0, 10.0 / 11.0], 1e-12)
  expect basis.usual().is_near(0.01, 1e-13)
  expect basis.oddness([291.0, 290.0, 290.0]).is_near(200.0 / 11.0, 1e-9)
  expect together().leading(0).coverages() == [1.0, 1.0, 1.0]
}

test "a sensor that moves on its own has no coverage" {
  basis = apart().leading(2)
  expect basis.oddness([100.0, 0.0, 0.0]) < 1e-20
  expect is_close(basis.coverages(), [0.0, 0.5, 0.5], 1e-12)
}

test "a coverage is the unexplained share of a change in that sensor, however small" (seed: u32) {
  var rng = random.new(seed)
  basis = any_basis(each(Shape.all), edit rng)
  expect basis.coverages().sum().is_near(F64(basis.dimension - basis.directions.size), 1e-9)
  for sensor, coverage in basis.coverages() {
    unexplained = trace_of(sensor, basis)
    expect coverage.is_near(dot(unexplained, unexplained), 1e-6 * coverage + 1e-22)
  }
}

test "a broken sensor has the most blame, though not the largest residual" {
  basis = together().leading(1)
  expect is_close(
    basis.residual([0.0, 290.0, 290.0]),
    [-580.0, 870.0, 870.0].map(x => x / 11.0),
    1e-12,
  )
  expect is_close(basis.blames([0.0, 290.0, 290.0]), [1.0, 0.45, 0.45], 1e-12)
  expect is_close(basis.blames([290.0, 291.0, 290.0]), [0.45, 1.0, 0.01], 1e-12)
  expect is_close(together().leading(0).blames([293.0, 294.0, 290.0]), [0.36, 0.64, 0.0], 1e-12)
}

test "a sensor with no coverage has no blame, and twins share all of it" {
  basis = apart().leading(2)
  expect basis.oddness([100.0, 4.0, 0.0]).is_near(12.0, 1e-11)
  expect is_close(basis.blames([100.0, 4.0, 0.0]), [0.0, 1.0, 1.0], 1e-12)
}

fn line_along(vector: [F64]) -> Basis {
  var sketch = Sketch.new(vector.size, 2)
  sketch.add(vector)
  sketch.leading(1)
}

test "no sensor is blamed if nothing is unexplained" {
  basis = together().leading(1)
  expect basis.blames(basis.levels()) == [0.0, 0.0, 0.0]
  expect basis.blames([293.0, 291.0, 291.0]) == [0.0, 0.0, 0.0]
  expect line_along([0.1, 0.2, 0.3]).blames([0.7, 1.4, 2.1]) == [0.0, 0.0, 0.0]
  expect apart().leading(3).blames([5.0, 0.0, 7.0]) == [0.0, 0.0, 0.0]
}

test "a sensor is blamed only once its coverage reaches 1e-9" {
  (coverage, blame) = each((0.999e-9, 0.0), (1.001e-9, 1.0))
  basis = line_along([1.0, coverage.sqrt()])
  expect is_close(basis.blames([1e6 + 1.0, 1e6 * coverage.sqrt()]), [blame, 1.0], 1e-12)
}

test "blame doesn't depend on the size of the fault" {
  size = each(5e-324, 1e-200, -1.0, 1e307)
  blames = line_along([1.0, 0.0, 0.0]).blames([each(0.0, 1e300), 3.0 * size, 4.0 * size])
  expect is_close(blames, [0.0, 0.36, 0.64], 1e-12)
}

test "blames are refused as the residual is, and need nothing to compare with" {
  basis = together().leading(1)
  expect basis.blames([290.0, 290.0]) fails :wrong_size(Mismatch { expected: 3, found: 2 })
  expect basis.blames([290.0, F64.nan(), 290.0]) fails :not_finite(1)
  expect basis.blames([1.7e308, 1.7e308, 1.7e308]) fails :too_large
  expect Sketch.centred(2, 2).leading(1).blames([0.0, 3.0]) == [0.0, 1.0]
}

test "a blame is what the best change to that sensor removes" (seed: u32) {
  var rng = random.new(seed)
  basis = any_basis(each(Shape.all), edit rng)
  scale = 1.0 + basis.levels().sum(level => level.abs())
  reading = basis.levels().map(level => level + scale * rng.normal())
  before = basis.residual(reading)
  for sensor, blame in basis.blames(reading) {
    step = trace_of(sensor, basis)
    if dot(step, step) < 1e-9 {
      expect blame == 0.0
    } else {
      best = dot(before, step) / dot(step, step)
      after = minus(before, step.map(x => best * x))
      expect blame.is_near(1.0 - dot(after, after) / dot(before, before), 1e-6)
    }
  }
}

test "a sensor that's the only one off has all the blame, if it's covered" (seed: u32) {
  var rng = random.new(seed)
  basis = any_basis(each(Shape.all), edit rng)
  for sensor, coverage in basis.coverages() {
    var reading = basis.levels()
    reading[sensor] += 1.0 + reading[sensor].abs()
    expect basis.blames(reading)[sensor].is_near(if coverage < 1e-9 { 0.0 } else { 1.0 }, 1e-6)
  }
}

test "a sensor is covered and blamed once its uncertain direction is left out" {
  sketch = fed(Sketch.new(2, 2), [[2.0, 0.0], [0.0, 2.0], [9.0, 0.0], [0.0, 1.0]])
  basis = sketch.leading(2)
  expect basis.coverages() == [0.0, 0.0] and basis.blames([7.0, 3.0]) == [0.0, 0.0]
  expect basis.oddness([7.0, 3.0]) fails :nothing_to_compare

  certain = basis.without_uncertain()
  expect certain.coverages() == [0.0, 1.0] and certain.blames([7.0, 3.0]) == [0.0, 1.0]
  expect certain.oddness([7.0, 3.0]) == 4.0
}

test "two broken sensors put the blame on a healthy one" {
  basis = line_along([1.0, 1.0, 1.0])
  expect is_close(basis.residual([8.0, 8.0, 5.0]), [1.0, 1.0, -2.0], 1e-12)
  expect is_close(basis.blames([8.0, 8.0, 5.0]), [0.25, 0.25, 1.0], 1e-12)
}
