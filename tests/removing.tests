// Removals whose answers were worked out by hand. Drawn ones are in removal_promises.tests.
import bytes
import directions { Mismatch, Sketch }
import json
import ./helpers/samples { expect_four_readings }
import ./helpers/sketches { fed, read_back }
import ./helpers/vectors { is_close }

// Removes a sensor, and checks that the sketch can still be saved and read back.
fn without(take sketch: Sketch, position: Int) -> Sketch {
  sketch.remove_sensor(position)
  read_back(sketch)
}

// These are the readings of helpers/samples.tests, with one more sensor in front.
fn three_wide_readings() -> Sketch {
  fed(Sketch.centred(3, 4), [[5.0, 0.0, 1.0], [9.0, 0.0, -1.0], [4.0, 0.0, 0.0]])
}

fn four_wide_readings() -> Sketch { fed(three_wide_readings(), [[2.0, 8.0, 0.0]]) }

// It has lost 1 along each of its first two sensors.
fn shrunk() -> Sketch {
  fed(Sketch.new(4, 2), [[3.0, 0.0, 0.0, 0.0], [0.0, 1.0, 0.0, 0.0], [0.0, 0.0, 2.0, 0.0]])
}

test "a plain sketch keeps the other sensors, in order" {
  whole = fed(Sketch.new(3, 4), [[3.0, 7.0, 4.0], [6.0, -1.0, 8.0]])
  expect whole.total_energy == 175.0

  sketch = without(whole, 1)
  expect sketch.dimension == 2 and sketch.row_budget == 4 and not sketch.is_centred
  expect sketch.count == 2 and sketch.total_energy == 125.0 and sketch.error_bound == 0.0
  leading = sketch.leading(1).directions[0]
  expect is_close(leading.vector, [0.6, 0.8], 1e-13) and leading.energy.is_near(125.0, 1e-13)
}

test "a centred sketch keeps the other sensors' levels and directions" {
  expect four_wide_readings().total_energy.is_near(76.0, 1e-13)
  expect_four_readings(without(four_wide_readings(), 0))
}

test "a basis that was made before a removal answers as it did" {
  var sketch = four_wide_readings()
  basis = sketch.leading(1)
  sketch.remove_sensor(0)
  expect is_close(basis.levels(), [5.0, 2.0, 0.0], 1e-13)
  expect basis.unexplained_share([5.0, 2.0, 0.0]) == 0.0
  expect basis.unexplained_share([2.0, 0.0]) fails :wrong_size(Mismatch { expected: 3, found: 2 })
}

test "after a removal, the old size is refused" {
  var sketch = without(three_wide_readings(), 0)
  reading = [2.0, 8.0, 0.0]
  expect sketch.add(reading) fails :wrong_size(Mismatch { expected: 2, found: 3 })
  expect sketch.energy_along(reading) fails :wrong_size(Mismatch { expected: 2, found: 3 })
  expect sketch.merge(three_wide_readings()) fails :wrong_size(Mismatch { expected: 2, found: 3 })
}

test "after a removal, readings and merges of the new size are taken" {
  removed = without(three_wide_readings(), 0)
  expect_four_readings(fed(removed, [[8.0, 0.0]]))

  alone = fed(Sketch.centred(2, 4), [[8.0, 0.0]])
  (first, second) = each((removed, alone), (alone, removed))
  var sketch = copy first
  sketch.merge(second)
  expect_four_readings(sketch)
}

test "a merge can't tell that two loggers removed different sensors" {
  var sketch = without(fed(Sketch.new(3, 4), [[3.0, 4.0, 9.0]]), 2)
  sketch.merge(without(fed(Sketch.new(3, 4), [[9.0, 6.0, 8.0]]), 0))
  expect sketch.count == 2
  [only] = sketch.leading(4).directions else panic("it should have one direction")
  expect is_close(only.vector, [0.6, 0.8], 1e-13) and only.energy.is_near(125.0, 1e-13)
}

test "the bound stays, and so does the energy that was lost along the removed sensor" {
  expect shrunk().total_energy == 14.0 and shrunk().error_bound == 1.0
  (position, total, direction, energy) =
    each((2, 10.0, [1.0, 0.0, 0.0], 8.0), (0, 6.0, [0.0, 1.0, 0.0], 4.0))

  sketch = without(shrunk(), position)
  expect sketch.count == 3 and sketch.error_bound == 1.0
  expect sketch.total_energy.is_near(total, 1e-13)
  expect sketch.energy_along(direction).is_near(energy, 1e-13)
}

test "an empty sketch can lose all its sensors but one" {
  var sketch = Sketch.centred(3, 4)
  expect sketch.remove_sensor(3) fails :no_such_sensor(3)
  sketch = without(without(sketch, 2), 0)
  expect sketch == Sketch.centred(1, 4) and sketch.levels() == [0.0]
  expect sketch.remove_sensor(1) fails :no_such_sensor(1)
  expect sketch.remove_sensor(0) fails :only_sensor
}

test "a removal from an empty sketch takes no work, however large its dimension" {
  expect without(Sketch.centred(1 << 50, 4), 7) == Sketch.centred((1 << 50) - 1, 4)
}

test "a removal that's refused changes nothing" {
  var sketch = four_wide_readings()
  position = each(3, -1, Int.max_value(), Int.min_value())
  expect sketch.remove_sensor(position) fails :no_such_sensor(_)
  expect sketch == four_wide_readings()

  sketch = without(without(sketch, 2), 1)
  before = sketch
  expect sketch.remove_sensor(0) fails :only_sensor
  expect sketch == before
}

test "rows that come to over twice the new dimension are made to fit, and lose nothing" {
  whole = fed(Sketch.new(2, 4), [[1.0, 5.0], [2.0, 6.0], [3.0, 7.0], [4.0, 8.0]])
  sketch = without(whole, 1)
  expect whole.row_count() == 4 and sketch.row_count() <= 2 and sketch.error_bound < 1e-20
  expect sketch.total_energy == 30.0 and sketch.energy_along([1.0]).is_near(30.0, 1e-13)
}

test "a sketch reads back when it has lost more than its bound times its new dimension" {
  sketch = without(without(without(shrunk(), 3), 1), 0)
  expect sketch.dimension == 1 and sketch.error_bound == 1.0
  expect sketch.total_energy == 6.0 and sketch.energy_along([1.0]) == 4.0

  var other = fed(Sketch.new(1, 2), [[1.0]])
  other.merge(sketch)
  expect bytes.try_decode<Sketch>(bytes.encode(other)) == other
}

test "the total is right after removing a sensor that dwarfed the rest" {
  huge = each(1e8, 1e10, 1e149)
  whole = fed(Sketch.new(2, each(2, 4)), [[huge, 0.0], [0.0, 1.0], [0.0, 3.0]])

  // The smaller budget had lost 1 of the huge sensor's energy.
  expect without(whole, 0).total_energy == if whole.row_budget == 2 { 11.0 } else { 10.0 }
}

test "removing the only sensor that moved leaves exactly no energy" {
  sketch = without(fed(Sketch.centred(2, 4), [[0.1, 7.0], [0.7, 7.0], [0.3, 7.0]]), 0)
  expect sketch.total_energy == 0.0
  expect sketch.leading(1).oddness([8.0]) fails :nothing_to_compare
}

test "a sensor can be removed from a sketch that an older build saved" {
  sketch = json.decode<Sketch>(
    `{"dimension":2,"row_budget":2,"count":3,"total_energy":27,"error_bound":1,"rows":[[3,4]]}`
  )

  expect without(sketch, 0).total_energy == 18.0

  // This total is too large to show what was lost, so the bound is all that's known of that.
  dwarfed = json.decode<Sketch>(
    `{"dimension":2,"row_budget":2,"count":3,"total_energy":1e20,"error_bound":1,`
      + `"rows":[[1e10,0],[0,3]]}`
  )

  expect without(dwarfed, 0).total_energy == 10.0
}
