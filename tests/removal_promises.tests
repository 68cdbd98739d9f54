// Removals, against a model that keeps every reading whole and leaves out sensors at the end.
import bytes
import directions { Sketch }
import json
import random
import ./helpers/exact {
  Exact, covariance_of, expect_covariance_within, expect_small_bound_for, expect_within_bound,
}
import ./helpers/sketches { empty, merged }
import ./helpers/streams { Shape, any_shape, stream, stream_with_energies }

fn only(sensors: [Int], reading: [F64]) -> List<F64> { sensors.map(sensor => reading[sensor]) }

// Removes a sensor, and compares the sketch with what it was.
fn remove_and_compare(edit sketch: Sketch, position: Int) {
  before = copy sketch
  sketch.remove_sensor(position)

  others = List.filled_by(before.dimension, i => Int(i)).filter(i => i != position)
  expect sketch.dimension == others.size and sketch.levels() == only(others, before.levels())
  expect sketch.is_centred == before.is_centred and sketch.row_budget == before.row_budget

  whole = covariance_of(before)
  kept = Exact { count: before.count, covariance: others.map(i => only(others, whole[i])) }
  rounding = 1e-13 * before.total_energy + F64.smallest_normal()
  expect sketch.total_energy.is_near(before.total_energy - whole[position][position], rounding)

  // If the rows had to be made to fit, any faint ones went into the bound.
  rise = sketch.error_bound - before.error_bound
  too_faint = if before.row_count() > 2 * others.size {
    F64(before.row_count()) * 1e-290
  } else {
    0.0
  }

  expect 0.0 <= rise <= too_faint + kept.rounding()
  expect_covariance_within(covariance_of(sketch), kept, too_faint)
}

// The sketch has seen these whole readings, and has just the `live` sensors left.
fn expect_after_removals(live: [Int], sketch: Sketch, readings: [List<F64>], removed: Int) {
  exact = Exact.of(readings.map(reading => only(live, reading)), live.size, sketch.is_centred)
  expect_within_bound(sketch, exact, removed, lost_rounding_share: 1e-13)
  expect bytes.try_decode<Sketch>(bytes.encode(sketch)) == sketch
}

test "the promises hold through any mix of adds, merges and removals" (seed: u32) {
  var rng = random.new(seed)
  (dimension, budget, is_centred) = (rng.between(2, 7), rng.between(1, 12), rng.below(2) == 0)
  var sketches = List.filled_by(3, _ => empty(dimension, budget + rng.below(7), is_centred))
  var seen = List.filled(3, List<List<F64>>())
  sensors = List.filled_by(dimension, i => Int(i))
  var live = copy sensors
  for reading in stream(each(Shape.all), dimension, 40, edit rng) {
    (to, from) = (rng.below(3), rng.below(3))
    if rng.below(8) == 0 and live.size > 1 {
      position = rng.below(live.size)
      for edit sketch in sketches { remove_and_compare(edit sketch, position) }
      _ = live.remove(position)
    } else if rng.below(4) == 0 and seen[to].size + seen[from].size <= 100 {
      sketches[to].merge(sketches[from])
      seen[to] += seen[from]
    } else {
      sketches[to].add(only(live, reading))
      seen[to].push(reading)
    }

    expect_after_removals(live, sketches[to], seen[to], dimension - live.size)
  }

  for i, sketch in sketches {
    whole = Exact.of(seen[i], dimension, is_centred)
    expect_small_bound_for(sensors.map(k => whole.covariance[k][k]), sketch, whole, budget)
    expect json.decode<Sketch>(json.encode(sketch)) == sketch
  }
}

test "the promises hold when one of hundreds of sensors is removed" (seed: u32) {
  var rng = random.new(seed)
  (dimension, budget) = (rng.between(100, 200), rng.between(1, 24))
  readings = stream(any_shape(edit rng), dimension, rng.between(30, 80), edit rng)
  var sketch = merged(readings, dimension, budget, edit rng, is_centred: rng.below(2) == 0)
  position = rng.below(dimension)
  remove_and_compare(edit sketch, position)
  live = List.filled_by(dimension, i => Int(i)).filter(i => i != position)
  expect_after_removals(live, sketch, readings, 1)
}

test "the advice on budgets holds for the best directions of the whole readings" (seed: u32) {
  var rng = random.new(seed)
  (dimension, budget, decay) = (rng.between(2, 20), rng.between(1, 16), rng.float())
  energies = List.filled_by(dimension, k => decay.powi(k))
  var vectors = stream_with_energies(energies, dimension, 60)
  rng.shuffle(edit vectors)

  var sketch = Sketch.new(dimension, budget), live = List.filled_by(dimension, i => Int(i))
  for vector in vectors {
    sketch.add(only(live, vector))
    if rng.below(20) == 0 and live.size > 1 {
      position = rng.below(live.size)
      sketch.remove_sensor(position)
      _ = live.remove(position)
    }
  }

  expect_small_bound_for(energies, sketch, Exact.of(vectors, dimension), budget)
}

test "oddness averages at most 1 after removing a sensor that fell to 0" (seed: u32) {
  var rng = random.new(seed)
  (dimension, level) = (rng.between(3, 12), each(293.15, 1e9))
  dead = rng.below(dimension)
  var readings = stream(:noise, dimension, 60, edit rng).map(vector => vector.map(x => x + level))
  for edit reading in readings[rng.between(1, 59)..] { reading[dead] = 0.0 }

  whole = merged(readings, dimension, rng.between(2, 12), edit rng, is_centred: true)
  var sketch = json.decode<Sketch>(json.encode(whole))
  sketch.remove_sensor(dead)
  live = List.filled_by(dimension, i => Int(i)).filter(i => i != dead)
  expect_after_removals(live, sketch, readings, 1)

  // It falls short of 1 by at most the bound for each direction, and for the sensor that's gone.
  basis = sketch.leading(rng.below(live.size))
  average = readings.sum(reading => basis.oddness(only(live, reading))) / 60.0
  shortfall = F64(basis.directions.size + 1) * basis.error_bound / (60.0 * basis.usual())
  expect 1.0 - shortfall - 1e-11 <= average <= 1.0 + 1e-11
}
