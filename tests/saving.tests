import bytes
import directions { Sketch }
import json
import random
import ./streams { Shape, stream }

const sample =
  `{"dimension":2,"row_budget":2,"count":3,"total_energy":27,"error_bound":1,"rows":[[3,4]]}`

test "a sketch is written as its totals and its rows" {
  var sketch = Sketch.new(2, 2)
  for vector in [[1.0, 0.0], [0.0, 1.0], [3.0, 4.0]] { sketch.add(vector) }
  expect json.encode(sketch) == sample
}

test "every sketch reads back exactly" (seed: u32) {
  var rng = random.new(seed)
  dimension = rng.between(1, 8)
  var sketch = Sketch.new(dimension, rng.between(1, 10))
  for vector in stream(each(Shape.all), dimension, rng.below(30), edit rng) { sketch.add(vector) }
  expect bytes.try_decode<Sketch>(bytes.encode(sketch)) == sketch
  expect json.decode<Sketch>(json.encode(sketch)) == sketch
}

test "a sketch that contradicts itself isn't read" {
  (sound, damaged) = each(
    (`"dimension":2`, `"dimension":3`),
    (`"row_budget":2`, `"row_budget":0`),
    (`"count":3`, `"count":0`),
    (`"count":3`, `"count":-1`),
    (`"total_energy":27`, `"total_energy":1`),
    (`"total_energy":27`, `"total_energy":1e301`),
    (`"total_energy":27`, `"total_energy":"NaN"`),
    (`"error_bound":1`, `"error_bound":-1`),
    (`"error_bound":1`, `"error_bound":1e308`),
    ("[3,4]", "[1,0],[1,0],[1,0]"),
    ("[3,4]", "[3,1e200]"),
    ("[3,4]", `[3,"NaN"]`),
  )

  expect json.try_decode<Sketch>(sample.replace(sound, damaged)) is none
}

test "damaged bytes are refused, or give a sketch that still works" {
  var sketch = Sketch.new(2, 2)
  for vector in [[1.0, 2.0], [3.0, 4.0]] { sketch.add(vector) }
  var encoded = bytes.encode(sketch)
  encoded[each(0..encoded.size)] ^= u8(1) << each(0..8)
  if bytes.try_decode<Sketch>(encoded) is some(damaged) {
    expect 0.0 <= damaged.leading(1).unexplained_share([1.0, 1.0]) <= 1.0
  }
}

// A few bytes from outside can describe such a sketch.
test "an empty sketch takes no work, however large its dimension" {
  expect Sketch.new(1 << 50, 1 << 50).leading(1).directions == []
}
