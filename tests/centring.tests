// How a centred sketch learns its levels, and takes them off a reading.
import directions { Basis, Mismatch, Sketch }
import random
import ./helpers/samples { two_readings }
import ./helpers/sketches { fed, merged }
import ./helpers/streams { any_shape, stream }
import ./helpers/vectors { is_close }

fn expect_two_readings(sketch: Sketch) {
  expect sketch.is_centred and sketch.count == 2 and sketch.levels() == [10.0, 20.0]
  expect sketch.total_energy.is_near(50.0, 1e-13) and sketch.error_bound == 0.0
  expect sketch.energy_along([1.0, 0.0]).is_near(18.0, 1e-13)

  basis = sketch.leading(2)
  expect is_close(basis.directions.flat_map(direction => direction.vector), [0.6, 0.8], 1e-13)
  expect is_close(basis.directions.map(direction => direction.energy), [50.0], 1e-13)
  expect_line_through_two_readings(basis)
}

fn expect_line_through_two_readings(basis: Basis) {
  expect basis.levels() == [10.0, 20.0]
  expect is_close(basis.coordinates([13.0, 24.0]), [5.0], 1e-13)
  expect basis.unexplained_share([13.0, 24.0]).is_near(0.0, 1e-15)
  expect is_close(basis.coordinates([14.0, 17.0]), [0.0], 1e-13)
  expect is_close(basis.residual([14.0, 17.0]), [4.0, -3.0], 1e-13)
  expect basis.unexplained_share([14.0, 17.0]).is_near(1.0, 1e-15)
  expect basis.unexplained_share([10.0, 20.0]) == 0.0
  expect basis.oddness([14.0, 17.0]) fails :nothing_to_compare
}

test "a plain or an empty sketch has levels of zero" {
  plain = fed(Sketch.new(2, 4), [[3.0, 0.0], [0.0, 1.0]])
  expect not plain.is_centred and plain.levels() == [0.0, 0.0]
  expect Sketch.centred(2, 4).is_centred and Sketch.centred(2, 4).levels() == [0.0, 0.0]
  expect each(plain, Sketch.centred(2, 4)).leading(1).levels() == [0.0, 0.0]
}

test "the first reading sets the levels, and takes no row" {
  sketch = fed(Sketch.centred(2, 4), [[1e149, 293.15]])
  expect sketch.levels() == [1e149, 293.15] and sketch.count == 1
  expect sketch.row_count() == 0 and sketch.total_energy == 0.0
}

test "a centred sketch measures the readings about their mean" {
  expect_two_readings(fed(Sketch.centred(2, each(1, 4)), two_readings))
}

test "a basis keeps the levels of its moment" {
  var sketch = fed(Sketch.centred(2, 4), two_readings)
  basis = sketch.leading(1)
  sketch.add([100.0, 100.0])
  expect_line_through_two_readings(each(basis, basis.without_uncertain()))
  expect sketch.leading(1).levels() == sketch.levels() and sketch.levels()[0] == 40.0
}

test "a reading at the levels scores 0, even if they were rounded" {
  basis = fed(Sketch.centred(2, 4), [[1e9, 0.1], [1e9, 0.3], [1e9 + 1.0, 0.4]]).leading(1)
  expect basis.coordinates(basis.levels()) == [0.0] and basis.residual(basis.levels()) == [0.0, 0.0]
  expect basis.unexplained_share(basis.levels()) == 0.0 and basis.oddness(basis.levels()) == 0.0
}

test "a high level hides no movement, and a still sensor adds no energy" {
  sketch = fed(Sketch.centred(2, 4), List.filled_by(1000, n => [1e9 + (-1.0).powi(n), 293.15]))
  expect sketch.levels() == [1e9, 293.15] and sketch.total_energy.is_near(1000.0, 1e-9)
  expect sketch.leading(4).directions.map(direction => direction.vector) == [[1.0, 0.0]]
  expect sketch.energy_along([0.0, 1.0]) == 0.0
}

test "a sensor that never moves adds exactly no energy" (seed: u32) {
  var rng = random.new(seed)
  (dimension, level) = (rng.between(2, 8), each(0.1, -293.15, 1e9 / 3.0, 7e149, 5e-324))
  still = rng.below(dimension)
  var readings = stream(any_shape(edit rng), dimension, 60, edit rng)
  for edit reading in readings { reading[still] = level }

  sketch = merged(readings, dimension, rng.between(1, 10), edit rng, is_centred: true)
  expect sketch.levels()[still] == level
  expect sketch.energy_along(List.filled_by(dimension, i => F64(Int(i == still)))) == 0.0
}

test "an empty sketch still works after it refuses bad readings and a plain sketch" {
  var sketch = Sketch.centred(2, 4)
  expect sketch.add([1e200, 0.0]) fails :too_large
  expect sketch.add([F64.nan(), 0.0]) fails :not_finite(0)
  expect sketch.merge(Sketch.new(2, 4)) fails :mixed_kinds
  for reading in two_readings { sketch.add(reading) }
  expect_two_readings(sketch)
}

test "the limit is on the centred total and on each reading, and a refusal changes nothing" {
  var sketch = fed(Sketch.centred(2, 4), List.filled(10, [9e149, 0.0]))
  sketch.merge(sketch)
  expect sketch.total_energy == 0.0

  before = sketch
  expect sketch.add([1.01e150, 0.0]) fails :too_large
  expect sketch.add([-9e149, 0.0]) fails :too_large
  expect sketch.merge(fed(Sketch.centred(2, 4), [[-9e149, 0.0]])) fails :too_large
  expect sketch.add([1.0]) fails :wrong_size(Mismatch { expected: 2, found: 1 })
  expect sketch == before
}
