// Merges of both kinds of sketch: first cases worked out by hand, and then drawn ones.
import directions { Mismatch, Sketch }
import random
import ./helpers/exact { expect_promises }
import ./helpers/samples { expect_four_readings, fourth_reading, three_readings, two_readings }
import ./helpers/sketches { empty, fed, merge_all, merge_of, merged }
import ./helpers/streams { Shape, any_shape, stream }
import ./helpers/vectors { is_close }

test "a merge adds up the counts, the energies and the bounds" {
  sketch = merge_of(
    fed(Sketch.new(2, 2), [[1.0, 0.0], [0.0, 1.0], [3.0, 0.0]]),
    fed(Sketch.new(2, 2), [[2.0, 0.0], [0.0, 2.0], [0.0, 4.0]]),
  )

  expect sketch.count == 6 and sketch.total_energy == 35.0 and sketch.error_bound == 5.0
  expect sketch.energy_along([1.0, 0.0]) == 9.0 and sketch.energy_along([0.0, 1.0]) == 16.0

  // Both directions leave unexplained just what the two sketches had lost, which is 2 and 8.
  expect sketch.leading(2).usual() == 10.0 / 6.0
}

test "a merge with an empty sketch loses nothing, either way around" {
  blank = empty(2, each(2, 4), is_centred: each(false, true))
  sketch =
    each(blank, fed(blank, [[1.0, 2.0], [3.0, 4.0]]), fed(blank, three_readings + [fourth_reading]))

  expect merge_of(sketch, blank) == sketch and merge_of(blank, sketch) == sketch
}

test "the gap between two sketches' levels counts as energy" {
  three = fed(Sketch.centred(2, 4), three_readings)
  one = fed(Sketch.centred(2, 4), [fourth_reading])
  all = fed(Sketch.centred(2, 4), three_readings + [fourth_reading])
  expect_four_readings(each(merge_of(three, one), merge_of(one, three), all))
}

test "a merge with a copy of itself counts every reading twice" {
  once = fed(Sketch.centred(2, 4), two_readings)
  sketch = merge_of(once, once)
  expect sketch.count == 4 and sketch.levels() == [10.0, 20.0]
  expect sketch.total_energy.is_near(100.0, 1e-13) and sketch.error_bound == 0.0
  [only] = sketch.leading(4).directions else panic("it should have one direction")
  expect is_close(only.vector, [0.6, 0.8], 1e-13) and only.energy.is_near(100.0, 1e-13)
}

test "with a budget of 1, a merge keeps the levels and the total, and stays within its bound" {
  three = fed(Sketch.centred(2, 1), three_readings)
  one = fed(Sketch.centred(2, 1), [fourth_reading])
  sketch = each(merge_of(three, one), merge_of(one, three))
  expect sketch.row_count() <= 1 and sketch.count == 4 and sketch.levels() == [2.0, 0.0]
  expect sketch.total_energy.is_near(50.0, 1e-13)

  (direction, energy) = each(([1.0, 0.0], 48.0), ([0.0, 1.0], 2.0))
  expect -1e-13 <= energy - sketch.energy_along(direction) <= sketch.error_bound + 1e-13
}

test "a bad merge is refused, and changes nothing" {
  var sketch = Sketch.new(2, 2)
  sketch.add([9e149, 0.0])
  before = sketch
  expect sketch.merge(Sketch.new(3, 2)) fails :wrong_size(Mismatch { expected: 2, found: 3 })
  expect sketch.merge(before) fails :too_large
  expect sketch == before
}

test "a plain sketch and a centred one don't merge, and a wrong size is reported first" {
  var plain = Sketch.new(2, 4), centred = fed(Sketch.centred(2, 4), two_readings[..each(0, 2)])
  for vector in two_readings[..each(0, 2)] { plain.add(vector) }
  before = (plain, centred)
  expect plain.merge(centred) fails :mixed_kinds
  expect centred.merge(plain) fails :mixed_kinds
  expect plain.merge(Sketch.centred(3, 4)) fails :wrong_size(Mismatch { expected: 2, found: 3 })
  expect centred.merge(Sketch.new(3, 4)) fails :wrong_size(Mismatch { expected: 2, found: 3 })
  expect (plain, centred) == before
}

test "the count and the levels are exact up to the largest Int, and then more is refused" {
  (is_centred, reading, levels) =
    each((false, [1.0, 0.0], [0.0, 0.0]), (true, [5.0, 7.0], [5.0, 7.0]))

  var sketch = empty(2, each(2, 4), is_centred)
  for _ in 0..63 {
    sketch.merge(sketch)
    sketch.add(reading)
  }

  expect sketch.count == Int.max_value() and sketch.levels() == levels
  before = sketch
  expect sketch.add([1.0, 0.0]) fails :too_many_vectors
  expect sketch.merge(before) fails :too_many_vectors
  expect sketch == before
}

fn expect_promises_once_merged(seed: u32, shape: Shape, budget_spread: Size, is_centred: Bool) {
  var rng = random.new(seed)
  (dimension, budget) = (rng.between(1, 8), rng.between(1, 10))
  var sources = List.filled_by(rng.between(2, 6), _ => {
    empty(dimension, rng.between(budget, budget + budget_spread), is_centred)
  })

  vectors = stream(shape, dimension, 40, edit rng)
  for vector in vectors { sources[rng.below(sources.size)].add(vector) }
  expect_promises(merge_all(sources, edit rng), vectors, budget)
}

test "the promises hold however a stream is split among plain sketches" (seed: u32) {
  expect_promises_once_merged(seed, each(Shape.all), budget_spread: each(0, 6), is_centred: false)
}

test "the promises hold however a stream is split among centred sketches" (seed: u32) {
  expect_promises_once_merged(seed, each(Shape.all), budget_spread: each(0, 6), is_centred: true)
}

test "the promises hold through any mix of adds and merges, at any levels" (seed: u32) {
  var rng = random.new(seed)
  (dimension, budget) = (rng.between(1, 8), rng.between(1, 10))
  var sketches = List.filled_by(3, _ => Sketch.centred(dimension, rng.between(budget, budget + 6)))
  var seen = List.filled(3, List<List<F64>>())
  offsets = List.filled_by(3, _ => [0.0, 1.0, 1e9][rng.below(3)] * rng.normal())
  for vector in stream(each(Shape.all), dimension, 24, edit rng) {
    (to, from) = (rng.below(3), rng.below(3))
    if rng.below(4) == 0 and seen[to].size + seen[from].size <= 100 {
      sketches[to].merge(sketches[from])
      seen[to] += seen[from]
    } else {
      reading = vector.map(x => x + offsets[to])
      sketches[to].add(reading)
      seen[to].push(reading)
    }

    expect_promises(sketches[to], seen[to], budget)
  }
}

test "the promises hold when sketches of hundreds of sensors are merged" (seed: u32) {
  var rng = random.new(seed)
  (dimension, budget) = (rng.between(100, 300), rng.between(1, 24))
  for (is_centred, count) in [(false, rng.between(100, 400)), (true, rng.between(50, 200))] {
    vectors = stream(any_shape(edit rng), dimension, count, edit rng)
    expect_promises(merged(vectors, dimension, budget, edit rng, is_centred), vectors, budget)
  }
}

// Each merge brings a little, so the result is the sum of many small errors.
test "the promises hold along a chain of hundreds of merges" {
  var rng = random.new(1), sketch = Sketch.new(50, 10)
  vectors = stream(each(Shape.all), 50, 1400, edit rng)
  for batch in vectors.chunks(7) { sketch.merge(fed(Sketch.new(50, 6), batch)) }
  expect_promises(sketch, vectors, 6)
}
