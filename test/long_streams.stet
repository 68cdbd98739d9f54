// Checks the bound at sizes that are too slow for an ordinary test, against exact sums.
import bytes
import directions { Dimension, RowBudget, Sketch }
import math { ExactSum }
import random

data OutsideBound { dimension: Int, missing: F64, error_bound: F64 }
data NotReadBack { dimension: Int, count: Int }

// Feeds the same 500 vectors `repeats` times, so that the true energies are cheap to work out.
fn check(dimension: Dimension, row_budget: RowBudget, repeats: Int) {
  var rng = random.new(1), sketch = Sketch.new(dimension, row_budget)
  vectors = List.filled_by(500, _ => {
    (a, b) = (rng.normal(), rng.normal())
    List.filled_by(dimension, i => a + b * F64(i).sin() + 0.3 * rng.normal())
  })

  for _ in 0..repeats {
    for vector in vectors { sketch.add(vector) }
  }

  check_read_back(sketch)

  // Ordinary streams are held to a tenth of the drift that README.md allows.
  rounding = (1e-13 + 1e-16 * F64(sketch.count)) * sketch.total_energy
  kept = sketch.leading(row_budget).directions.map(direction => direction.vector)
  for probe in kept + vectors[..10] {
    missing = true_energy(vectors, probe) * F64(repeats) - sketch.energy_along(probe)
    check_missing(sketch, missing, rounding)
  }
}

// Rounding is worst when one strong vector is followed by the same faint one over and over, since
// every step then rounds the same way.
fn check_faint_repeats(dimension: Dimension, row_budget: RowBudget, faintness: F64, repeats: Int) {
  var rng = random.new(1), sketch = Sketch.new(dimension, row_budget)
  strong = List.filled_by(dimension, _ => rng.normal())
  faint = strong.map(x => x * faintness)
  sketch.add(strong)
  for _ in 0..repeats { sketch.add(faint) }
  check_read_back(sketch)

  // This is README.md's allowance, without its part for long vectors.
  rounding = (1e-13 + 1e-15 * F64(sketch.count)) * sketch.total_energy
  energy = true_energy([strong], strong) + true_energy([faint], strong) * F64(repeats)
  check_missing(sketch, energy - sketch.energy_along(strong), rounding)
}

// The terms of a dot product all round the same way too, when every sensor has the same reading.
fn check_level_vectors(dimension: Dimension, level: F64) {
  var sketch = Sketch.new(dimension, 2)
  vector = List.filled(dimension, level)
  for _ in 0..3 { sketch.add(vector) }
  check_read_back(sketch)

  // This is README.md's allowance.
  rounding = (1e-13 + 1e-15 * F64(sketch.count) + 1e-17 * F64(dimension)) * sketch.total_energy
  energy = F64(sketch.count * dimension) * level * level
  check_missing(sketch, energy - sketch.energy_along(vector), rounding)
}

// Every sensor has the same readings, so each one that's removed takes an equal part of the energy.
fn check_removals(dimension: Dimension, row_budget: RowBudget, removals: Int) {
  var sketch = Sketch.new(dimension, row_budget)
  for _ in 0..row_budget { sketch.add(List.filled(dimension, 0.5)) }
  for _ in 0..removals {
    sketch.remove_sensor(sketch.dimension / 2)
    check_read_back(sketch)

    energy = 0.25 * F64(sketch.count * sketch.dimension)
    rounding = (1e-13 + 1e-15 * F64(sketch.count) + 1e-17 * F64(dimension)) * energy
    check_missing(sketch, energy - sketch.total_energy, rounding)
    check_missing(
      sketch,
      energy - sketch.energy_along(List.filled(sketch.dimension, 1.0)),
      rounding,
    )
  }
}

fn check_missing(sketch: Sketch, missing: F64, rounding: F64) {
  if not (-rounding <= missing <= sketch.error_bound + rounding) {
    fail OutsideBound { dimension: sketch.dimension, missing, error_bound: sketch.error_bound }
  }
}

// The reader mustn't take a long stream's rounding for a contradiction.
fn check_read_back(sketch: Sketch) {
  if bytes.try_decode<Sketch>(bytes.encode(sketch)) is none {
    fail NotReadBack { dimension: sketch.dimension, count: sketch.count }
  }
}

fn true_energy(vectors: [List<F64>], direction: [F64]) -> F64 {
  var sum = ExactSum.new()
  for vector in vectors { sum.add(math.exact_dot(vector, direction).powi(2)) }
  sum.value() / math.exact_dot(direction, direction)
}

fn main() {
  check(500, 32, repeats: 200)
  check(10_000, 16, repeats: 2)
  check(6, 12, repeats: 4000)  // Nothing is shrunk away here, so any error is rounding.
  for step in 0..30 {
    check_faint_repeats(6, 2, 3e-9 * 1.2.powi(step), repeats: 10_000)
  }

  check_faint_repeats(2, 2, 1e-8, repeats: 5_000_000)
  for step in 0..60 { check_level_vectors(1_000_000, 0.1 + 0.013 * F64(step)) }
  check_removals(1_000_000, 8, removals: 3)
  check_removals(200, 400, removals: 199)
}
