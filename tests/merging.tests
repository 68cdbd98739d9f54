import directions { Sketch }
import random
import ./exact { Exact, expect_small_bound, expect_within_bound }
import ./streams { Shape, stream }

test "the promises hold however a stream is split up and merged" (seed: u32) {
  var rng = random.new(seed)
  dimension = rng.between(1, 8)
  least_budget = rng.between(1, 10)
  most_budget = least_budget + each(0, 6)
  var exact = Exact.new(dimension)
  var sources = List.filled_by(rng.between(2, 6), _ => {
    Sketch.new(dimension, rng.between(least_budget, most_budget))
  })

  for vector in stream(each(Shape.all), dimension, 40, edit rng) {
    sources[rng.below(sources.size)].add(vector)
    exact.add(vector)
  }

  while sources.size > 1 {
    source = sources.swap_remove(rng.below(sources.size))
    sources[rng.below(sources.size)].merge(source)
  }

  expect_within_bound(sources[0], exact)
  expect_small_bound(sources[0], exact, least_budget)
}
