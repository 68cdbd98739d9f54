// Checks centred sketches of 100,000 readings, whose levels are a billion times their movement.
import bytes
import directions { Dimension, RowBudget, Sketch }
import math
import random

const count = 100_000

// Sorted readings are the worst, since every one moves the levels the same way.
type Order = shuffled | sorted | drifting | stepped | outlier_first

data TooMuchRounding { order: Order, batch_size: Int, error: F64, allowed: F64 }
data NotReadBack { count: Int }

fn readings_in(order: Order, dimension: Size, edit rng: random.Rng) -> List<List<F64>> {
  levels = List.filled_by(dimension, _ => 1e9 * (1.0 + 0.1 * rng.float()))
  var signal = List.filled_by(count, n => match order {
    :shuffled | :sorted => rng.normal()
    :drifting => 3.0 * F64(n) / F64(count)
    :stepped => if n < count / 2 { -1.0 } else { 1.0 }
    :outlier_first => if n == 0 { 300.0 } else { 0.004 }
  })

  if order is :sorted { signal.sort() }
  signal.map(x => levels.map(level => level + x + 0.001 * rng.normal()))
}

// Each batch goes to a logger of its own, which sends its sketch on to be merged.
fn sketch_of(
  readings: [List<F64>],
  dimension: Dimension,
  budget: RowBudget,
  batch_size: Int,
) -> Sketch {
  var sketch = Sketch.centred(dimension, budget)
  for batch in readings.chunks(batch_size) {
    var logger = Sketch.centred(dimension, budget)
    for reading in batch { logger.add(reading) }
    logger.merge(sketch)
    sketch = bytes.try_decode<Sketch>(bytes.encode(logger))
      else fail NotReadBack { count: logger.count }
  }

  sketch
}

// The readings are so close together that taking off the first is exact.
fn less_mean(readings: [List<F64>]) -> List<List<F64>> {
  moved = readings.map(reading => minus(reading, readings[0]))
  mean = List.filled_by(moved[0].size, i => math.exact_sum(moved.map(each => each[i])) / F64(count))
  moved.map(reading => minus(reading, mean))
}

fn minus(a: [F64], b: [F64]) -> List<F64> { List.filled_by(a.size, i => a[i] - b[i]) }

fn check(order: Order, dimension: Dimension, budget: RowBudget, batch_size: Int) {
  var rng = random.new(1)
  readings = readings_in(order, dimension, edit rng)
  compare(sketch_of(readings, dimension, budget, batch_size), readings, order, batch_size)
}

// Sensor 0 reads 0 for the last tenth of the stream, which gives it 1e17 times the others' energy.
fn check_dead_sensor(order: Order, dimension: Dimension, budget: RowBudget, batch_size: Int) {
  var rng = random.new(1)
  var readings = readings_in(order, dimension, edit rng)
  for edit reading in readings[count - count / 10..] { reading[0] = 0.0 }

  var sketch = sketch_of(readings, dimension, budget, batch_size)
  sketch.remove_sensor(0)
  if bytes.try_decode<Sketch>(bytes.encode(sketch)) is none { fail NotReadBack { count } }
  for edit reading in readings { _ = reading.remove(0) }
  compare(sketch, readings, order, batch_size, may_stay: sketch.error_bound)
}

// The total may include as much as `may_stay` of a removed sensor's energy.
fn compare(
  sketch: Sketch,
  readings: [List<F64>],
  order: Order,
  batch_size: Int,
  may_stay: F64 = 0.0,
) {
  movements = less_mean(readings)
  total = math.exact_sum(movements.map(movement => math.dot(movement, movement)))

  // This is README.md's allowance, which is far under the millionth that's promised.
  allowed = (1e-13 + 1e-15 * F64(count)) * total
  var errors: List<F64> = [total - sketch.total_energy, sketch.total_energy - total - may_stay]
  for direction in sketch.leading(3).directions {
    energy = math.exact_sum(movements.map(each => math.dot(each, direction.vector).powi(2)))
    missing = energy - sketch.energy_along(direction.vector)
    errors += [-missing, missing - sketch.error_bound]
  }

  for error in errors {
    if not (error <= allowed) { fail TooMuchRounding { order, batch_size, error, allowed } }
  }
}

fn main() {
  for order in Order.all {
    for batch_size in [1, 999, count] {
      check(order, dimension: 3, budget: 6, batch_size: batch_size)
      check_dead_sensor(order, dimension: 3, budget: 6, batch_size: batch_size)
    }
  }

  check(:sorted, dimension: 300, budget: 16, batch_size: 30_000)
  check_dead_sensor(:shuffled, dimension: 200, budget: 16, batch_size: 30_000)
}
