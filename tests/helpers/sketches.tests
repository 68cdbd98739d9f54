// Short ways to make a sketch, and to take it through a call.
import bytes
import directions { Dimension, RowBudget, Sketch }
import json
import random

pub fn empty(dimension: Dimension, budget: RowBudget, is_centred: Bool) -> Sketch {
  if is_centred { Sketch.centred(dimension, budget) } else { Sketch.new(dimension, budget) }
}

pub fn fed(take sketch: Sketch, vectors: List<List<F64>>, times: Int = 1) -> Sketch {
  for _ in 0..times {
    for vector in vectors { sketch.add(vector) }
  }

  sketch
}

// Saves a sketch in both formats, and checks that each gives the same sketch back.
pub fn read_back(sketch: Sketch) -> Sketch {
  from_json = json.decode<Sketch>(json.encode(sketch))
  expect from_json == sketch and bytes.try_decode<Sketch>(bytes.encode(sketch)) == sketch
  from_json
}

pub fn merge_of(take first: Sketch, second: Sketch) -> Sketch {
  first.merge(second)
  first
}

// Deals the vectors out among several sketches, whose budgets are from `budget` to twice that, and
// merges those in any order.
pub fn merged(
  vectors: [List<F64>],
  dimension: Dimension,
  budget: RowBudget,
  edit rng: random.Rng,
  is_centred: Bool = false,
) -> Sketch {
  var sources = List.filled_by(rng.between(2, 6), _ => {
    empty(dimension, rng.between(budget, 2 * budget), is_centred)
  })

  for vector in vectors { sources[rng.below(sources.size)].add(vector) }
  merge_all(sources, edit rng)
}

pub fn merge_all(take sources: List<Sketch>, edit rng: random.Rng) -> Sketch {
  while sources.size > 1 {
    source = sources.swap_remove(rng.below(sources.size))
    sources[rng.below(sources.size)].merge(source)
  }

  sources[0]
}
