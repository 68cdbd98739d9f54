// The exact covariance of a stream, to judge a sketch by. It uses none of the package's arithmetic.
import bytes
import directions { Sketch }
import math
import ./vectors { dot, minus }

pub data Exact {
  count: Int,
  covariance: List<List<F64>>,

  // What "up to rounding" allows in these tests, as a share of the total energy.
  rounding_share: F64 = 1e-13,
}

fn Exact.new(dimension: Size) -> Exact {
  Exact { count: 0, covariance: List.filled(dimension, List.filled(dimension, 0.0)) }
}

// What a sketch of that kind should measure.
pub fn Exact.of(vectors: [List<F64>], dimension: Size, is_centred: Bool = false) -> Exact {
  var exact = Exact.new(dimension)
  measured = if is_centred { less_mean(vectors) } else { vectors.list() }
  for vector in measured { exact.add(vector) }
  exact
}

// Taking off the first vector leaves only movement, so the mean of the rest rounds harmlessly.
fn less_mean(vectors: [List<F64>]) -> List<List<F64>> {
  first = vectors.first() else return []
  moved = vectors.map(vector => minus(vector, first))
  mean = mean_of(moved, first.size)
  moved.map(vector => minus(vector, mean))
}

fn mean_of(vectors: [List<F64>], dimension: Size) -> List<F64> {
  if vectors.is_empty() { return List.filled(dimension, 0.0) }
  List.filled_by(
    dimension,
    i => math.exact_sum(vectors.map(vector => vector[i])) / F64(vectors.size),
  )
}

fn Exact.add(edit self, vector: [F64]) {
  @count += 1
  for i, a in vector {
    for j, b in vector { @covariance[i][j] += a * b }
  }
}

pub fn Exact.total_energy(self) -> F64 {
  List.filled_by(@covariance.size, i => @covariance[i][i]).sum()
}

pub fn Exact.energy_along(self, unit: [F64]) -> F64 {
  dot(unit, @covariance.map(row => dot(row, unit)))
}

pub fn Exact.rounding(self) -> F64 { @rounding_share * @total_energy() + F64.smallest_normal() }

// Checks a sketch of either kind against all the readings that it has seen. `least_budget` is the
// smallest of the sketches that were merged into it, or its own.
pub fn expect_promises(sketch: Sketch, readings: [List<F64>], least_budget: Size) {
  exact = Exact.of(readings, sketch.dimension, sketch.is_centred)
  expect_within_bound(sketch, exact)
  expect_small_bound(sketch, exact, least_budget)
  expect bytes.try_decode<Sketch>(bytes.encode(sketch)) == sketch
  if sketch.is_centred { expect_levels(sketch, readings) }
}

// Each level is right to its last digits, or to a tiny part of how far its sensor moves.
fn expect_levels(sketch: Sketch, readings: [List<F64>]) {
  levels = sketch.levels()
  for i, mean in mean_of(readings, sketch.dimension) {
    farthest = readings.map(reading => (reading[i] - mean).abs()).max() else 0.0
    expect levels[i].is_near(mean, 2.0 * F64.epsilon() * mean.abs() + 1e-15 * farthest)
  }
}

// The model has just the sensors that are left, once the sketch has had `removed` others taken out.
// At most the bound was lost along each of those, and that stays in the total. Where that can dwarf
// the rest, `lost_rounding_share` allows for its rounding too.
pub fn expect_within_bound(
  sketch: Sketch,
  exact: Exact,
  removed: Int = 0,
  lost_rounding_share: F64 = 0.0,
) {
  expect sketch.count == exact.count
  expect sketch.row_count() <= sketch.row_budget

  may_stay = (1.0 + lost_rounding_share) * F64(removed) * sketch.error_bound
  excess = sketch.total_energy - exact.total_energy()
  expect -exact.rounding() <= excess <= may_stay + exact.rounding()

  // Rows are shrunk once they're orthogonal to 1e-11. That only shows beside a far stronger sensor,
  // where it's well within the rounding of the total, and it stays when that sensor goes.
  skew = if removed > 0 { 1e-10 * sketch.error_bound } else { 0.0 }
  expect_covariance_within(covariance_of(sketch), exact, sketch.error_bound + skew)
}

// This covers every direction at once, because a matrix is positive definite exactly when its
// energy is positive along all of them.
pub fn expect_covariance_within(kept: [List<F64>], exact: Exact, error_bound: F64) {
  expect exceeds(exact.covariance, kept, exact.rounding())
  expect exceeds(kept, exact.covariance, error_bound + exact.rounding())
}

// A huge bound would pass the check above, so hold it to what Frequent Directions guarantees.
// That's the energy outside the best k directions over (budget / 2 + 1 - k), and k axes leave at
// least as much outside as the best directions do.
pub fn expect_small_bound(sketch: Sketch, exact: Exact, row_budget: Size) {
  energies = List.filled_by(sketch.dimension, i => exact.covariance[i][i])
  expect_small_bound_for(energies, sketch, exact, row_budget)
}

// The energies are along orthogonal directions that span the stream. Each vector that's too faint
// to rotate may add its own energy as well.
pub fn expect_small_bound_for(energies: [F64], sketch: Sketch, exact: Exact, row_budget: Size) {
  var outside = energies.sorted()
  too_faint = F64(exact.count) * 1e-290
  for k in 0..=row_budget / 2 {
    guaranteed = outside.sum() / F64(row_budget / 2 + 1 - k)
    expect sketch.error_bound <= guaranteed + too_faint + exact.rounding()
    _ = outside.pop()
  }
}

// Recovers the sketch's whole covariance from its energy along the axes and between each two. With
// many sensors that takes too long, so it's worked out from the rows that the sketch would save.
pub fn covariance_of(sketch: Sketch) -> List<List<F64>> {
  if sketch.dimension > 40 {
    return Exact.of(sketch.stand_in().rows, sketch.dimension).covariance
  }

  List.filled_by(sketch.dimension, i => List.filled_by(sketch.dimension, j => {
    if i == j { return energy_along_pair(sketch, i, j, 0.0) }
    (energy_along_pair(sketch, i, j, 1.0) - energy_along_pair(sketch, i, j, -1.0)) / 2.0
  }))
}

fn energy_along_pair(sketch: Sketch, i: Int, j: Int, weight: F64) -> F64 {
  var direction = List.filled(sketch.dimension, 0.0)
  direction[i] = 1.0
  direction[j] += weight
  sketch.energy_along(direction)
}

// Whether a + margin has more energy than b along every direction, by Gaussian elimination.
fn exceeds(a: [List<F64>], b: [List<F64>], margin: F64) -> Bool {
  size = a.size
  var gap = List.filled_by(size, i => List.filled_by(size, j => a[i][j] - b[i][j]))
  for i in 0..size { gap[i][i] += margin }
  for pivot in 0..size {
    if not (gap[pivot][pivot] > 0.0) { return false }
    for i in pivot + 1..size {
      factor = gap[i][pivot] / gap[pivot][pivot]
      for j in pivot..size { gap[i][j] -= factor * gap[pivot][j] }
    }
  }

  true
}

test "the check sees a shortfall that lies along neither axis" {
  identity: List<List<F64>> = [[1.0, 0.0], [0.0, 1.0]]
  slanted: List<List<F64>> = [[0.75, 0.75], [0.75, 0.75]]
  expect not exceeds(identity, slanted, 0.49) and exceeds(identity, slanted, 0.51)
}
