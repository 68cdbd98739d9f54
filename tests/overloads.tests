// Sensors that report a huge error value for a while, and are then removed.
import directions { RowBudget, Sketch }
import random
import ./helpers/exact { Exact, expect_small_bound, expect_small_bound_for, expect_within_bound }
import ./helpers/sketches { fed, merged, read_back }
import ./helpers/streams { Shape, any_shape, stream, stream_with_energies }

// What many instruments report for an open thermocouple.
const overload = 9.9e37

test "an overloaded sensor leaves no trace in a centred sketch" {
  huge = each(overload, 1e12, 1e15, -1e100)
  var sketch = Sketch.centred(2, 4)
  for n in 0..6 {
    sketch.add([290.0 + 2.0 * F64(n % 2), if n < 2 { 293.0 } else { huge }])
  }

  if each(false, true) { sketch = read_back(sketch) }

  sketch.remove_sensor(1)
  expect sketch.count == 6 and sketch.levels() == [291.0]
  expect sketch.total_energy.is_near(6.0, 1e-12) and sketch.error_bound < 1e-12
  expect sketch.leading(4).directions is [only]
    and only.energy.is_near(6.0, 1e-12)
    and not only.is_uncertain

  expect sketch.leading(0).oddness([301.0]).is_near(100.0, 1e-11)
}

test "two sensors that overload together leave no trace in a plain sketch" {
  var sketch = Sketch.new(4, 6)
  healthy = [3.0, 1.0, 4.0, 2.0]
  for reading in [healthy, [3.0, overload, 4.0, overload], healthy] {
    for _ in 0..4 { sketch.add(reading) }
  }

  sketch.remove_sensor(3)
  sketch.remove_sensor(1)
  expect sketch.count == 12
  expect sketch.total_energy.is_near(300.0, 1e-11) and sketch.error_bound < 1e-11
  [only] = sketch.leading(6).directions else panic("it should have one direction")
  expect only.vector[0].is_near(0.6, 1e-14) and only.vector[1].is_near(0.8, 1e-14)
  expect only.energy.is_near(300.0, 1e-11) and not only.is_uncertain
}

test "a sketch carries on after an overload" {
  var sketch = Sketch.centred(2, 4)
  for n in 0..6 {
    sketch.add([290.0 + 2.0 * F64(n % 2), if n < 2 { 293.0 } else { overload }])
  }

  sketch.remove_sensor(1)
  sketch.add([298.0])
  expect sketch.count == 7 and sketch.levels() == [292.0]
  expect sketch.total_energy.is_near(48.0, 1e-12) and sketch.error_bound == 0.0
  expect sketch.leading(0).oddness([304.0]).is_near(21.0, 1e-12)
}

test "with no budget to spare, an overload stays in the bound" {
  var sketch = fed(Sketch.new(2, 1), [[3.0, overload], [4.0, 0.0]])
  sketch.remove_sensor(1)
  if each(false, true) { sketch = read_back(sketch) }

  expect sketch.total_energy.is_near(9.801e75, 1e61) and sketch.error_bound.is_near(9.801e75, 1e61)
  expect sketch.leading(2).directions is [only] and only.energy == 16.0 and only.is_uncertain
}

type Fault = once | stuck | flickering | wandering

// Gives the readings one more sensor, which overloads.
fn insert_overloaded(edit readings: [List<F64>], position: Int, edit rng: random.Rng) {
  // Sensors often share a value and a start, and then their huge parts cancel each other.
  huge = [overload, -3.0 * overload, 1e148.pow(rng.float())][rng.below(3)]
  start = [readings.size / 2, rng.below(readings.size)][rng.below(2)]
  fault = Fault.all[rng.below(Fault.all.size)]
  for n, edit reading in readings {
    reading.insert(position, match fault {
      :once if n == start => huge
      :stuck if n >= start => huge
      :flickering if n % 3 == 0 => huge
      :wandering if n >= start => huge * rng.normal()
      else => 293.0 + rng.normal()
    })
  }
}

// Sketches the healthy readings beside some sensors that overload, and then removes those. The
// budget has two more rows for each.
fn after_overloads(
  healthy: [List<F64>],
  overloads: Int,
  budget: RowBudget,
  edit rng: random.Rng,
) -> Sketch {
  var readings = copy healthy, positions = List<Int>()
  for _ in 0..overloads {
    position = rng.between(0, readings[0].size)
    insert_overloaded(edit readings, position, edit rng)
    positions.push(position)
  }

  is_centred = rng.below(2) == 0
  var sketch = merged(readings, readings[0].size, budget + 2 * overloads, edit rng, is_centred)
  for position in reverse positions {
    sketch = read_back(sketch)
    sketch.remove_sensor(position)
  }

  read_back(sketch)
}

// An overload takes a rotation more passes, and each one rounds. The promise is a millionth.
fn exact_despite_overloads(sketch: Sketch, healthy: [List<F64>]) -> Exact {
  Exact { ..Exact.of(healthy, sketch.dimension, sketch.is_centred), rounding_share: 1e-11 }
}

test "with budget to spare, overloads cost the other sensors only their own rounding" (seed: u32) {
  var rng = random.new(seed)
  (dimension, overloads) = (rng.between(1, 6), rng.between(1, 4))
  healthy = stream(each(Shape.all), dimension, rng.between(2, 40), edit rng)
  sketch = after_overloads(healthy, overloads, 2 * dimension, edit rng)
  exact = exact_despite_overloads(sketch, healthy)
  expect_within_bound(sketch, exact, removed: overloads)
  expect_small_bound(sketch, exact, 2 * dimension)
}

test "each overloaded sensor costs at most two rows of the budget" (seed: u32) {
  var rng = random.new(seed)
  (dimension, budget, overloads) = (rng.between(2, 12), rng.between(2, 12), rng.between(1, 4))
  decay = rng.float()
  energies = List.filled_by(dimension, k => decay.powi(k))
  var healthy = stream_with_energies(energies, dimension, 100)
  rng.shuffle(edit healthy)

  sketch = after_overloads(healthy, overloads, budget, edit rng)
  exact = exact_despite_overloads(sketch, healthy)
  expect_within_bound(sketch, exact, removed: overloads)

  // The first wave is level, so a centred sketch doesn't count it.
  expect_small_bound_for(energies[Int(sketch.is_centred)..], sketch, exact, budget)
}

test "overloads cost no more than that among hundreds of sensors" (seed: u32) {
  var rng = random.new(seed)
  (dimension, budget, overloads) = (rng.between(100, 200), rng.between(2, 12), rng.between(1, 3))
  healthy = stream(any_shape(edit rng), dimension, 80, edit rng)
  sketch = after_overloads(healthy, overloads, budget, edit rng)
  exact = exact_despite_overloads(sketch, healthy)
  expect_within_bound(sketch, exact, removed: overloads)
  expect_small_bound(sketch, exact, budget)
}

test "overloads leave the other sensors just the directions that they move in" (seed: u32) {
  var rng = random.new(seed)
  healthy = stream(:exactly_flat, rng.between(4, 10), 60, edit rng)
  sketch = after_overloads(healthy, rng.between(1, 4), rng.between(6, 20), edit rng)
  found = sketch.leading(sketch.dimension).directions
  expect found.map(direction => direction.is_uncertain) == [false, false, false]
}
