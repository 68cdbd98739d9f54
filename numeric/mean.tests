import math
import random

test "what a sum loses is found exactly, whichever term is larger" {
  expect rounding_of_sum(1.0, 2.0) == 0.0
  expect rounding_of_sum(1e16, 1.0) == 1.0
  expect rounding_of_sum(1e-20, -1.0) == 1e-20
}

test "a pooled mean weighs each group by its count, either way around" {
  (near, far) = (Mean.of([0.0, 5.0]), Mean.of([8.0, 5.0]))
  expect near.pooled(3, far, 1) == Mean.of([2.0, 5.0])
  expect far.pooled(1, near, 3) == Mean.of([2.0, 5.0])
}

test "a group of no vectors leaves the mean as it was" {
  mean = Mean.of([1e16]).pooled(1, Mean.of([1e16 + 2.0]), 1)
  expect mean == Mean { values: [1e16], remainders: [1.0] }
  expect mean.pooled(2, Mean.empty(), 0) == mean and Mean.empty().pooled(0, mean, 2) == mean
}

test "the weighted gap holds the energy that pooling adds" {
  expect Mean.of([1.0, 5.0]).weighted_gap(20, Mean.of([4.0, 5.0]), 5) == [6.0, 0.0]
}

test "the gap includes the remainders" {
  mean = Mean { values: [1e16], remainders: [0.75] }
  expect mean.weighted_gap(2, Mean { values: [1e16], remainders: [0.25] }, 2) == [-0.5]
}

test "one stray vector doesn't cost a large group its digits" {
  mean = Mean.of([1e9]).pooled(1, Mean.of([0.0]), 999_999_999_999)
  expect mean.values[0].is_near(1e-3, 1e-18)
}

test "a mean far from zero stays accurate to well below its last digit" (seed: u32) {
  var rng = random.new(seed)
  offsets = List.filled_by(2000, _ => F64(rng.between(-1000, 1000)) / 1024.0).sorted()
  var mean = Mean.empty()
  for count, offset in offsets { mean = mean.pooled(count, Mean.of([1e12 + offset]), 1) }
  expect (mean.values[0] - 1e12 + mean.remainders[0]).is_near(
    math.exact_sum(offsets) / 2000.0,
    1e-14,
  )
}
