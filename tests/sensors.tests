// How well a basis watches each sensor, and which one it blames for a reading.
import directions { Basis, Sketch }
import random
import ./exact { dot, minus }
import ./streams { Shape, merged, stream }

fn is_close(found: [F64], expected: [F64]) -> Bool {
  found.size == expected.size and minus(found, expected).all(gap => gap.abs() <= 1e-12)
}

// All three sensors move together, and the first swings furthest.
fn together() -> Sketch {
  var sketch = Sketch.centred(3, 6)
  sketch.add([293.0, 291.0, 291.0])
  sketch.add([287.0, 289.0, 289.0])
  sketch.add([290.0, 290.1, 289.9])
  sketch.add([290.0, 289.9, 290.1])
  sketch
}

// The first sensor moves on its own.
fn apart() -> Sketch {
  var sketch = Sketch.centred(3, 6)
  for reading in [[10.0, 0.0, 0.0], [0.0, 2.0, 2.0], [0.0, 1.0, -1.0]] {
    sketch.add(reading)
    sketch.add(reading.map(x => -x))
  }

  sketch
}

fn any_basis(shape: Shape, edit rng: random.Rng) -> Basis {
  dimension = rng.between(1, 12)
  readings = stream(shape, dimension, 30, edit rng)
  sketch = merged(readings, dimension, rng.between(1, 16), edit rng, is_centred: rng.below(2) == 0)
  sketch.leading(rng.between(0, dimension))
}

// Returns what the directions leave unexplained of a change of 1 in one sensor.
fn trace_of(sensor: Int, basis: Basis) -> List<F64> {
  List.filled_by(basis.dimension, i => {
    F64(Int(i == sensor)) - basis.directions.sum(each => each.vector[sensor] * each.vector[i])
  })
}

test "a fault adds its coverage times its square, over the usual" {
  basis = together().leading(1)
  expect is_close(basis.coverages(), [2.0 / 11.0, 10.0 / 11.0, 10.0 / 11.0])
  expect basis.usual().is_near(0.01, 1e-13)
  expect basis.oddness([291.0, 290.0, 290.0]).is_near(200.0 / 11.0, 1e-9)
  expect together().leading(0).coverages() == [1.0, 1.0, 1.0]
}

test "a sensor that moves on its own has no coverage" {
  basis = apart().leading(2)
  expect basis.oddness([100.0, 0.0, 0.0]) < 1e-20
  expect is_close(basis.coverages(), [0.0, 0.5, 0.5])
}

test "a coverage is the unexplained share of a change in that sensor, however small" (seed: u32) {
  var rng = random.new(seed)
  basis = any_basis(each(Shape.all), edit rng)
  expect basis.coverages().sum().is_near(F64(basis.dimension - basis.directions.size), 1e-9)
  for sensor, coverage in basis.coverages() {
    unexplained = trace_of(sensor, basis)
    expect coverage.is_near(dot(unexplained, unexplained), 1e-6 * coverage + 1e-22)
  }
}
