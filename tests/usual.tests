// A basis's usual, which has to be right even when it's a tiny part of a long stream's energy.
import directions { Direction, Sketch }
import json
import random
import ./helpers/sketches { fed, merged }
import ./helpers/streams { Shape, stream, stream_with_energies }

test "with no readings or no energy, the usual is 0" {
  expect fed(Sketch.new(2, 2), [[0.0, 0.0]], times: each(0, 3)).leading(1).usual() == 0.0
}

test "the usual includes what was shrunk away, and the directions that are left out" {
  sketch = fed(Sketch.new(2, 2), [[2.0, 0.0], [0.0, 2.0], [9.0, 0.0], [0.0, 1.0]])
  expect sketch.leading(2).usual() == 2.0
  expect sketch.leading(2).without_uncertain().usual() == 2.25
  expect sketch.leading(2).without_uncertain().oddness([7.0, 3.0]) == 4.0
  expect sketch.leading(0).usual() == 22.5
}

test "a budget of 1 holds only the latest row, and all the rest is unexplained" {
  sketch = fed(Sketch.new(2, 1), [[3.0, 0.0], [0.0, 4.0], [1.0, 0.0]])
  expect sketch.row_count() == 1 and sketch.total_energy == 26.0 and sketch.error_bound == 25.0

  basis = sketch.leading(2)
  expect basis.directions == [Direction { vector: [1.0, 0.0], energy: 1.0, is_uncertain: true }]
  expect basis.usual() == 25.0 / 3.0 and basis.oddness([5.0, 5.0]).is_near(3.0, 1e-14)

  certain = basis.without_uncertain()
  expect certain.usual() == 26.0 / 3.0 and certain.oddness([5.0, 1.0]).is_near(3.0, 1e-14)
}

test "the usual is the total less the directions' energies, for each reading" (seed: u32) {
  var rng = random.new(seed)
  dimension = rng.between(1, 12)
  vectors = stream(each(Shape.all), dimension, rng.between(1, 40), edit rng)
  sketch = merged(vectors, dimension, rng.between(1, 12), edit rng, is_centred: each(false, true))
  leading = sketch.leading(rng.between(0, dimension))
  basis = each(leading, leading.without_uncertain())

  unexplained = basis.usual() * F64(vectors.size)
  explained = basis.directions.sum(direction => direction.energy)
  rounding = 1e-13 * sketch.total_energy + F64.smallest_normal()
  expect unexplained >= 0.0 and unexplained.is_near(sketch.total_energy - explained, rounding)
}

test "very precise sensors keep their oddness on a long stream" {
  readings: List<List<F64>> = [
    [1.000002, 0.999998],
    [0.999998, 1.000002],
    [-1.000002, -0.999998],
    [-0.999998, -1.000002],
  ]

  basis = fed(Sketch.new(2, 4), readings, times: each(4, 100_000, 1_000_000) / 4).leading(1)
  expect basis.usual().is_near(8e-12, 8e-15)
  expect basis.oddness(readings[0]).is_near(1.0, 1e-3)
}

test "directions that explain everything have nothing to compare with, however long the stream" {
  readings: List<List<F64>> = [
    [290.0, 293.0, 290.0],
    [290.1, 293.0, 290.1],
    [290.0, 293.1, 290.0],
    [290.1, 293.1, 290.1],
  ]

  basis = fed(Sketch.new(3, 6), readings, times: each(10_000, 100_000, 1_000_000) / 4).leading(2)
  expect basis.oddness([0.0, 293.0, 0.0]) fails :nothing_to_compare
}

test "the usual is right to a thousandth, however little is unexplained" (seed: u32) {
  var rng = random.new(seed)
  (dimension, decay, is_centred) = (rng.between(2, 6), 1e-16.pow(rng.float()), each(false, true))

  // The first wave is level, so a centred sketch doesn't count it.
  energies = [1.0] + List.filled_by(dimension - 1, k => decay.powi(k))
  counted = energies[Int(is_centred)..]
  var readings = stream_with_energies(energies, dimension, 1000)
  rng.shuffle(edit readings)
  saved = json.encode(merged(readings, dimension, 2 * dimension, edit rng, is_centred))
  sketch = json.decode<Sketch>(saved)

  for limit in 0..=counted.size {
    unexplained = counted[limit..].sum()
    allowed = 1e-3 * max(unexplained, 1e-12 * counted.sum())
    basis = sketch.leading(limit)
    expect (1000.0 * basis.usual()).is_near(unexplained, allowed)
    expect (1000.0 * basis.without_uncertain().usual()).is_near(unexplained, allowed)
  }
}
