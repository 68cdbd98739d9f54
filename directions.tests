// Adding vectors and making room. These tests can see private fields, unlike those in tests/.

test "a new sketch is empty" {
  sketch = Sketch.new(3, 2)
  expect sketch.count == 0 and sketch.row_count() == 0 and sketch.error_bound == 0.0
  expect sketch.energy_along([1.0, 0.0, 0.0]) == 0.0
}

test "a full sketch shrinks every row by the strongest one that it gives up" {
  var sketch = Sketch.new(4, 4)
  sketch.add([2.0, 0.0, 0.0, 0.0])
  sketch.add([0.0, 5.0, 0.0, 0.0])
  sketch.add([0.0, 0.0, 3.0, 0.0])
  sketch.add([0.0, 0.0, 0.0, 4.0])
  expect sketch.row_count() == 4 and sketch.error_bound == 0.0

  sketch.add([1.0, 0.0, 0.0, 0.0])
  expect sketch.row_count() == 3 and sketch.error_bound == 9.0
  expect sketch.count == 5 and sketch.total_energy == 55.0 and sketch.lost_energy == 31.0
  expect sketch.energy_along([1.0, 0.0, 0.0, 0.0]) == 1.0
  expect sketch.energy_along([0.0, 1.0, 0.0, 0.0]).is_near(16.0, 1e-14)
  expect sketch.energy_along([0.0, 0.0, 1.0, 0.0]) == 0.0
  expect sketch.energy_along([0.0, 0.0, 0.0, 1.0]).is_near(7.0, 1e-14)
}

test "rows that tie are all given up" {
  var sketch = Sketch.new(2, 2)
  for vector in [[1.0, 0.0], [0.0, 1.0], [0.0, 1.0]] { sketch.add(vector) }
  expect sketch.row_count() == 1 and sketch.error_bound == 1.0
}

test "a weak direction goes into the bound, whether it's shrunk away or too faint to keep" {
  (strong, weak, rows_that_lose) = each((1.0, 1e-13, 2.0), (0.0, 1e-150, 1.0))
  var sketch = Sketch.new(2, 2)
  for vector in [[strong, weak], [strong, -weak], [0.0, 0.0]] { sketch.add(vector) }
  expect sketch.energy_along([0.0, 1.0]) == 0.0
  expect (sketch.error_bound / (2.0 * weak * weak)).is_near(1.0, 1e-4)
  expect sketch.lost_energy == rows_that_lose * sketch.error_bound
}

test "a budget far above the dimension isn't used, and only rounding is lost" {
  var sketch = Sketch.new(2, 1_000_000)
  for n in 1..=100 { sketch.add([F64(n), 1.0]) }
  expect sketch.row_count() <= 4 and sketch.error_bound < 1e-20
  expect sketch.energy_along([0.0, 1.0]).is_near(100.0, 1e-11)
}

test "vectors of zeros are counted" {
  var sketch = Sketch.new(2, 2)
  for _ in 0..5 { sketch.add([0.0, 0.0]) }
  expect sketch.count == 5 and sketch.error_bound == 0.0
}

test "a direction's length doesn't matter" {
  var sketch = Sketch.new(2, 2)
  sketch.add([3.0, 4.0])
  length = each(5e-324, 1.0, -7.0, 1e307)
  expect sketch.energy_along([3.0 * length, 4.0 * length]).is_near(25.0, 1e-13)
}

test "a bad direction is refused" {
  sketch = Sketch.new(2, 2)
  expect sketch.energy_along([0.0, -0.0]) fails :zero_direction
  expect sketch.energy_along([F64.nan(), 1.0]) fails :not_finite(0)
  expect sketch.energy_along([1.0]) fails :wrong_size(Mismatch { expected: 2, found: 1 })
}

test "a bad vector is refused, and changes nothing" {
  var sketch = Sketch.new(2, 2)
  sketch.add([9e149, 0.0])
  sketch.add([0.0, 1.0])
  before = sketch
  expect sketch.add([1.0, 2.0, 3.0]) fails :wrong_size(Mismatch { expected: 2, found: 3 })
  expect sketch.add([1.0, each(F64.nan(), F64.infinity(), -F64.infinity())]) fails :not_finite(1)
  expect sketch.add([each(9e149, 1e200), 0.0]) fails :too_large
  expect sketch == before
}
