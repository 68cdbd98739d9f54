// Checks the usual of very precise sensors, on streams of up to ten million readings.
import bytes
import directions { Sketch }

data WrongUsual { count: Int, found: F64, expected: F64 }
data NotReadBack { count: Int }

// These are orthonormal.
const strong = [2.0 / 7.0, 3.0 / 7.0, 6.0 / 7.0]
const weak = [3.0 / 7.0, -6.0 / 7.0, 2.0 / 7.0]

// Every fourth reading ends a cycle, in which the two movements cancel and are uncorrelated.
fn reading(n: Int, level: F64, weak_length: F64) -> List<F64> {
  (a, b) = ((-1.0).powi(n % 2), (-1.0).powi(n / 2 % 2) * weak_length)
  List.filled_by(3, i => level + a * strong[i] + b * weak[i])
}

fn check_usual(sketch: Sketch, expected: F64) {
  found = sketch.leading(1).usual()
  if not found.is_near(expected, 1e-3 * max(expected, 1e-12)) {
    fail WrongUsual { count: sketch.count, found, expected }
  }
}

// Each batch goes to a logger of its own, which sends its sketch on to be merged.
fn check(empty: Sketch, weak_length: F64, batch_size: Int) {
  level = if empty.is_centred { 293.15 } else { 0.0 }
  var sketch = copy empty
  while sketch.count < 10_000_000 {
    var logger = copy empty
    for n in 0..batch_size { logger.add(reading(n, level, weak_length)) }
    logger.merge(sketch)
    sketch = bytes.try_decode<Sketch>(bytes.encode(logger))
      else fail NotReadBack { count: logger.count }

    check_usual(sketch, weak_length * weak_length)
  }
}

// A fourth sensor overloads in every third reading, and is removed at the end.
fn check_overload(take sketch: Sketch, weak_length: F64) {
  for n in 0..1_000_000 {
    sketch.add(reading(n, 0.0, weak_length) + [if n % 3 == 0 { 9.9e37 } else { 293.15 }])
  }

  sketch.remove_sensor(3)
  check_usual(sketch, weak_length * weak_length)
}

fn main() {
  for empty in [Sketch.new(4, 8), Sketch.centred(4, 8)] { check_overload(empty, weak_length: 2e-6) }
  for empty in [Sketch.new(3, 6), Sketch.centred(3, 6)] {
    check(empty, weak_length: 2e-6, batch_size: 10_000_000)
    check(empty, weak_length: 2e-6, batch_size: 100)
    check(empty, weak_length: 0.0, batch_size: 5_000_000)
  }
}
