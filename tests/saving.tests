// What a saved sketch holds, and which saved sketches are read.
import bytes
import codec
import directions { Direction, Sketch }
import json
import random
import ./helpers/samples { expect_four_readings, fourth_reading, three_readings }
import ./helpers/sketches { fed }
import ./helpers/streams { Shape, stream }

const sample =
  `{"dimension":2,"row_budget":2,"count":3,"total_energy":27,"error_bound":1,"rows":[[3,4]]}`

test "a sketch is written as its totals and its rows" {
  sketch = fed(Sketch.new(2, 2), [[1.0, 0.0], [0.0, 1.0], [3.0, 4.0]])
  expect json.encode(sketch) == sample
}

// The first version of the package wrote these bytes, when its reader was less strict.
test "a sketch that was saved earlier is read as plain, and is written with two more fields" {
  lines = [
    "86e80d593faf9923b466b745e403e22a99d349a10a504063f103627dceab37fcf83fb0a9e5d5efb9",
    "1d4080a9734092a3e53ff1033b08b6a20a1dea3f1390e8a95130c7bf89d1dddd4042bb3ff1032549",
    "92244992f43f666666666666e63f1cc7711cc771bc3fe296ab3b65e7f0f03f0409",
  ]

  hex = lines.join("")
  saved = codec.from_hex(hex) else panic("it should be hex")
  sketch = bytes.try_decode<Sketch>(saved) else panic("it should be read")
  expect sketch.count == 9 and sketch.row_count() == 3 and not sketch.is_centred

  // The new names are ad17 for `levels` and 0fde for `lost_energy`, and each value is e0 for none.
  expect codec.hex(bytes.encode(sketch))
    == hex
      .replace("86e80d593faf9923b466b745e403", "88e80dad17593faf9923b466b70fde45e403e0")
      .replace("f03f0409", "f03f04e009")
}

test "text from before there were centred sketches is read as plain" {
  sketch = json.decode<Sketch>(
    `{"dimension":2,"row_budget":2,"count":1,"total_energy":25,"error_bound":0,"rows":[[3,4]]}`
  )

  expect not sketch.is_centred and sketch.levels() == [0.0, 0.0]
  expect sketch.leading(2).directions
    == [Direction { vector: [0.6, 0.8], energy: 25.0, is_uncertain: false }]
}

const centred_sample = `{"dimension":2,"row_budget":2,"count":2,"total_energy":0,"error_bound":0,`
  + `"rows":[[0,0]],"levels":{"values":[10,20],"remainders":[0,0]}}`

test "a centred sketch is written with its levels" {
  var sketch = Sketch.centred(2, 2)
  for _ in 0..2 { sketch.add([10.0, 20.0]) }
  expect json.encode(sketch) == centred_sample and json.decode<Sketch>(centred_sample) == sketch
}

test "a centred sketch that's read back carries on from its levels" {
  saved = fed(Sketch.centred(2, 4), three_readings)
  var sketch = each(
    bytes.try_decode<Sketch>(bytes.encode(saved)),
    json.try_decode<Sketch>(json.encode(saved)),
  ) else panic("it should be read")

  sketch.add(fourth_reading)
  expect_four_readings(sketch)
}

test "a centred sketch whose levels or totals can't be true isn't read" {
  (sound, damaged) = each(
    (`[10,20],"remainders":[0,0]`, `[10],"remainders":[0]`),
    (`[10,20],"remainders":[0,0]`, `[10,20,30],"remainders":[0,0,0]`),
    (`[10,20],"remainders":[0,0]`, `[],"remainders":[]`),
    ("[10,20]", "[10]"),
    ("[10,20]", `[10,"NaN"]`),
    ("[10,20]", `[10,"Infinity"]`),
    ("[10,20]", `["-Infinity",20]`),
    (`"remainders":[0,0]`, `"remainders":[0]`),
    (`"remainders":[0,0]`, `"remainders":[0,"NaN"]`),
    (`"remainders":[0,0]`, `"remainders":[0,1e-14]`),
    (`"count":2`, `"count":1`),
    (
      `2,"total_energy":0,"error_bound":0,"rows":[[0,0]]`,
      `0,"total_energy":0,"error_bound":0,"rows":[]`,
    ),
    (`"total_energy":0,"error_bound":0`, `"total_energy":2,"error_bound":1`),
  )

  expect json.try_decode<Sketch>(centred_sample.replace(sound, damaged)) is none
}

test "levels that no readings could have are harmless" {
  far = json.decode<Sketch>(centred_sample.replace("[10,20]", "[1.7e308,20]"))
  var sketch = json.decode<Sketch>(centred_sample.replace("[10,20]", "[-1.7e308,20]"))
  before = sketch
  expect sketch.add([0.0, 0.0]) fails :too_large
  expect sketch.merge(far) fails :too_large
  expect sketch == before

  basis = sketch.leading(1)
  expect basis.coordinates([1.7e308, 0.0]) fails :too_large
  expect basis.residual([1.7e308, 0.0]) fails :too_large
  expect basis.unexplained_share([1.7e308, 0.0]) fails :too_large
}

test "every sketch reads back exactly" (seed: u32) {
  var rng = random.new(seed)
  dimension = rng.between(1, 8)
  var sketch = Sketch.new(dimension, rng.between(1, 10))
  for vector in stream(each(Shape.all), dimension, rng.below(30), edit rng) { sketch.add(vector) }
  expect bytes.try_decode<Sketch>(bytes.encode(sketch)) == sketch
  expect json.decode<Sketch>(json.encode(sketch)) == sketch
}

test "a sketch that contradicts itself isn't read" {
  (sound, damaged) = each(
    (`"dimension":2`, `"dimension":3`),
    (`"row_budget":2`, `"row_budget":0`),
    (`"count":3`, `"count":0`),
    (`"count":3`, `"count":-1`),
    (`"total_energy":27`, `"total_energy":1`),
    (`"total_energy":27`, `"total_energy":1e301`),
    (`"total_energy":27`, `"total_energy":"NaN"`),
    (`"error_bound":1`, `"error_bound":-1`),
    (`"error_bound":1`, `"error_bound":1e308`),
    ("[3,4]", "[1,0],[1,0],[1,0]"),
    ("[3,4]", "[3,1e200]"),
    ("[3,4]", `[3,"NaN"]`),
  )

  expect json.try_decode<Sketch>(sample.replace(sound, damaged)) is none
}

// Whether a sketch of two dimensions is read, if its row budget is ample.
fn is_read(count: Int, total: F64, bound: F64, rows: Str) -> Bool {
  totals = "\"count\":{count},\"total_energy\":{total},\"error_bound\":{bound}"
  text = "\{\"dimension\":2,\"row_budget\":9,{totals},\"rows\":{rows}}"
  json.try_decode<Sketch>(text) is not none
}

test "the rows and the bound can't come to more than the total" {
  expect not is_read(count: 3, total: 27.0, bound: 0.0, rows: "[[3,4],[3,4]]")
  expect is_read(count: 3, total: 50.0, bound: 0.0, rows: "[[3,4],[3,4]]")
  expect not is_read(count: 3, total: 27.0, bound: 2.000001, rows: "[[3,4]]")
  expect is_read(count: 3, total: 27.0, bound: 2.0, rows: "[[3,4]]")
}

test "the bound has to cover the energy that the rows are missing" {
  expect not is_read(count: 3, total: 27000.0, bound: 0.0, rows: "[]")
  expect not is_read(count: 3, total: 27.0, bound: 0.999999, rows: "[[3,4]]")
  expect is_read(count: 3, total: 27.0, bound: 1.0, rows: "[[3,4]]")
}

test "energy can't be missing along more directions than there were vectors" {
  expect not is_read(count: 0, total: each(27.0, 5e-324), bound: each(0.0, 13.5), rows: "[]")
  expect is_read(count: 0, total: 0.0, bound: 0.0, rows: "[]")
  expect not is_read(count: 1, total: 27.0, bound: 1.0, rows: "[[3,4]]")
}

test "the lost energy is written if the total is too large to show it" {
  sketch = fed(Sketch.new(2, 2), [[1e10, 0.0], [0.0, 1.0], [0.0, 3.0]])
  expect json.encode(sketch).ends_with(`"lost_energy":2}`)
  expect json.decode<Sketch>(json.encode(sketch)) == sketch
}

// Whether the sample is read with these totals. Its three vectors left rows that hold 25.
fn is_read_with_loss(total: F64, bound: F64, lost: F64) -> Bool {
  totals = "\"total_energy\":{total},\"error_bound\":{bound},\"lost_energy\":{json.encode(lost)}"
  json.try_decode<Sketch>(sample.replace(`"total_energy":27,"error_bound":1`, totals)) is not none
}

test "a saved lost energy has to be what the rows are missing" {
  expect is_read_with_loss(total: 27.0, bound: 1.0, lost: 2.0)
  wrong = each(1.999999, 2.000001, -2.0, F64.nan(), F64.infinity())
  expect not is_read_with_loss(total: 27.0, bound: 1.0, lost: wrong)
}

test "a saved lost energy is from the bound to the bound times the count" {
  expect is_read_with_loss(total: 28.0, bound: each(1.0, 3.0), lost: 3.0)
  expect not is_read_with_loss(total: 28.0, bound: each(0.0, 0.999999, 3.000001), lost: 3.0)
}

test "a sketch can't have more rows than twice its dimension" {
  expect not is_read(count: 5, total: 5.0, bound: 0.0, rows: "[[1,0],[1,0],[1,0],[1,0],[1,0]]")
  expect is_read(count: 5, total: 4.0, bound: 0.0, rows: "[[1,0],[1,0],[1,0],[1,0]]")
}

test "a long stream is allowed more rounding, but no count excuses a contradiction" {
  drifted = 25.0 + each(-1e-4, 1e-4)
  expect not is_read(count: 3, total: drifted, bound: 0.0, rows: "[[3,4]]")
  expect is_read(count: 10_000_000_000, total: drifted, bound: 0.0, rows: "[[3,4]]")
  expect not is_read(count: Int.max_value(), total: each(22.0, 28.0), bound: 0.0, rows: "[[3,4]]")
}

test "a sketch reads back after any mix of adds and merges" (seed: u32) {
  var rng = random.new(seed)
  dimension = rng.between(1, 12)
  var sketches = List.filled_by(3, _ => Sketch.new(dimension, rng.between(1, 26)))
  for vector in stream(each(Shape.all), dimension, 40, edit rng) {
    other = sketches[rng.below(3)]
    edit sketch = sketches[rng.below(3)]
    if rng.below(4) == 0 { sketch.merge(other) } else { sketch.add(vector) }
    expect bytes.try_decode<Sketch>(bytes.encode(sketch)) == sketch
  }
}

test "damaged bytes are refused, or give a sketch that still works" {
  sketch = fed(Sketch.new(2, 2), [[1.0, 2.0], [3.0, 4.0]])
  var encoded = bytes.encode(sketch)
  encoded[each(0..encoded.size)] ^= u8(1) << each(0..8)
  if bytes.try_decode<Sketch>(encoded) is some(damaged) {
    expect 0.0 <= damaged.leading(1).unexplained_share([1.0, 1.0]) <= 1.0
  }
}

// A few bytes from outside can describe such a sketch.
test "an empty sketch takes no work, however large its dimension" {
  sketch = each(Sketch.new(1 << 50, 1 << 50), Sketch.centred(1 << 50, 1 << 50))
  expect sketch.leading(1).directions == []
  expect bytes.try_decode<Sketch>(bytes.encode(sketch)) == sketch
}
