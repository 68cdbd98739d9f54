// The leading directions of a sketch, and how a vector measures against them.
import math
import ./numeric/rotation { Row, is_strongest_first }
import ./numeric/vectors { Energy, energy_of, subtract_multiple, unit }
import ./problem { Problem, check_vector }

// Unexplained energy that's no more than this share of the total could be just rounding.
const least_unexplained_share = 1e-12

// Taking the explained share from 1 is quick, but below this it leaves too few digits.
const least_rough_coverage = 1e-4

// A sensor with less coverage than this is never blamed.
const least_blamed_coverage = 1e-9

// Rounding can leave about this much of what's taken off a reading.
const residual_rounding = 1e-14

pub data Direction {
  // It has length 1, and its largest entry is positive.
  vector: List<F64>,

  // The sketch's energy along it. The true energy is higher by at most the error bound.
  energy: F64,

  // Whether it's weaker than the error bound, so that the sketch may have lost a stronger one.
  is_uncertain: Bool,
}

// How many readings a sketch had seen, and how much energy they had.
pub data Totals {
  count: Int,
  energy: F64,

  // The part of that energy that a basis's directions don't hold. It's added up apart from both,
  // since on a long stream their rounding can be larger than their difference.
  unexplained: F64,
}

// Orthogonal directions, strongest first. It's a snapshot, which later vectors don't change. It
// takes its levels off a vector before it measures it.
pub type Basis {
  pub readonly dimension: Size,
  pub readonly directions: List<Direction>,

  // The sketch's bound, plus the energy of the faint and doubtful rows that were left out.
  pub readonly error_bound: F64,

  internal readonly totals: Totals,

  // The sketch's levels. It's empty if the sketch was plain, or had no readings.
  learned_levels: List<F64>,
}
  claim @totals.unexplained >= 0.0
  claim @learned_levels.is_empty() or @learned_levels.size == @dimension
  claim every direction in @directions { direction.vector.size == @dimension }
  claim every direction in @directions {
    direction.is_uncertain == (direction.energy < @error_bound)
  }
  claim every direction in @directions { direction.energy > 0.0 }
  claim every i in 0..@directions.size {
    every j in i..@directions.size { @directions[i].energy >= @directions[j].energy }
  }

// The rows have been rotated to their principal directions.
pub fn of_rows(
  rows: [Row],
  dimension: Size,
  error_bound: F64,
  totals: Totals,
  take learned_levels: List<F64>,
) -> Basis {
  require rows.all(row => row.values.size == dimension)
  require learned_levels.is_empty() or learned_levels.size == dimension
  proved require is_strongest_first(rows), rows.all(row => row.energy > 0.0)
  proved require totals.unexplained >= 0.0

  directions = rows.map(row => {
    Direction { vector: axis_of(row), energy: row.energy, is_uncertain: row.energy < error_bound }
  })

  Basis { dimension, directions, error_bound, totals, learned_levels }
}

// Returns the levels that the sketch had when the basis was made.
pub fn Basis.levels(self) -> List<F64> {
  if @learned_levels.is_empty() { List.filled(@dimension, 0.0) } else { @learned_levels }
}

pub fn Basis.without_uncertain(self) -> Basis {
  claim identical(result.directions, @directions.filter(each => not (each.energy < @error_bound)))
  claim result.totals.unexplained
    == @totals.unexplained + energy_in(@directions.filter(each => each.is_uncertain))

  claim identical(result, Basis {
    ..self,
    directions: result.directions,
    totals: Totals { ..@totals, unexplained: result.totals.unexplained },
  })

  uncertain = @directions.filter(direction => direction.is_uncertain)
  Basis {
    ..self,
    directions: @directions.filter(direction => not direction.is_uncertain),
    totals: Totals { ..@totals, unexplained: @totals.unexplained + energy_in(uncertain) },
  }
}

fn energy_in(directions: [Direction]) -> F64 {
  claim if directions.all(direction => direction.energy > 0.0) { result >= 0.0 }

  directions.sum(direction => direction.energy)
}

// Returns how far the vector reaches along each direction.
pub fn Basis.coordinates(self, vector: [F64]) -> List<F64> fails Problem {
  claim if not @fits(vector) {
    fails
  } else {
    movement = @movement_of(vector)
    products = @directions.map(direction => math.dot(direction.vector, movement))
    succeeds == (is_finite(movement) and is_finite(products))
      and if succeeds { identical(result, products) }
  }

  check_vector(vector, @dimension)

  // With no levels to take off, there's no need for a copy.
  if @learned_levels.is_empty() { @project(vector) } else { @project(@less_levels(vector)) }
}

// Returns the part of the vector that the directions don't explain. Its largest entry can be a
// healthy sensor's, so use `blames` to find a broken one.
pub fn Basis.residual(self, vector: [F64]) -> List<F64> fails Problem {
  claim if succeeds { @fits(vector) and @fits(result) }
  claim if @fits(vector) and @directions.is_empty() and is_finite(@movement_of(vector)) {
    succeeds and identical(result, @movement_of(vector))
  }

  claim if @fits(vector) { succeeds or fails :too_large }
  claim if succeeds {
    movement = @movement_of(vector)
    is_finite(movement)
      and is_finite(@directions.map(direction => math.dot(direction.vector, movement)))
  }

  check_vector(vector, @dimension)
  @less_directions(@less_levels(vector))
}

// Returns the share of the vector's energy that the directions don't explain, from 0 if it lies
// among them to 1 if it's orthogonal to them all. A vector at the levels scores 0.
pub fn Basis.unexplained_share(self, vector: [F64]) -> F64 fails Problem {
  claim if succeeds { 0.0 <= result <= 1.0 }
  claim if not @fits(vector) { fails }
  claim if @fits(vector) and vector == @levels() { succeeds and result == 0.0 }
  claim if succeeds and @directions.is_empty() and vector != @levels() { result == 1.0 }

  check_vector(vector, @dimension)
  scaled = unit(@less_levels(vector)) else return 0.0
  whole = energy_of(scaled)
  share_of(energy_of(@less_directions(scaled)), whole)
}

// Returns the energy that these directions leave unexplained, for each of the sketch's readings.
pub fn Basis.usual(self) -> F64 {
  claim result >= 0.0
  claim if @totals.count == 0 { result == 0.0 }
  claim if @totals.count > 0 { result == @totals.unexplained / F64(@totals.count) }

  if @totals.count > 0 { @totals.unexplained / F64(@totals.count) } else { 0.0 }
}

// Returns the reading's unexplained energy as a multiple of the usual. A healthy reading scores
// about 1, or somewhat less if the error bound is large.
pub fn Basis.oddness(self, vector: [F64]) -> F64 fails Problem {
  claim if succeeds { result >= 0.0 and result.is_finite() }
  claim if vector.size != @dimension { fails :wrong_size(_) }
  claim if vector.size == @dimension and not is_finite(vector) { fails :not_finite(_) }

  // Directions that span every sensor explain any reading, however broken.
  spec is_blind = @directions.size >= @dimension
  claim if is_blind { fails }
  claim if @fits(vector) {
    if is_blind or @totals.count == 0 or @usual() <= 1e-12 * (@totals.energy / F64(@totals.count)) {
      fails :nothing_to_compare
    } else {
      succeeds or fails :too_large
    }
  }

  check_vector(vector, @dimension)
  if @has_nothing_to_compare() { fail :nothing_to_compare }

  // Dividing before squaring keeps a large residual from overflowing when the answer wouldn't.
  usual_length = @usual().sqrt()
  oddness = energy_of(@residual(vector).map(x => x / usual_length))
  if not oddness.is_finite() { fail :too_large }
  oddness
}

fn Basis.has_nothing_to_compare(self) -> Bool {
  @directions.size >= @dimension
    or @totals.count == 0
    or @usual() <= least_unexplained_share * (@totals.energy / F64(@totals.count))
}

// Returns how well each sensor is watched, from 0 to 1: the share of the energy of a change in that
// sensor alone that the directions leave unexplained.
pub fn Basis.coverages(self) -> List<F64> {
  claim result.size == @dimension
  claim every coverage in result { 0.0 <= coverage <= 1.0 }
  claim if @directions.is_empty() { result.all(coverage => coverage == 1.0) }

  List.filled_by(@dimension, sensor => @coverage_of(sensor))
}

fn Basis.coverage_of(self, sensor: Int) -> F64 {
  claim 0.0 <= result <= 1.0
  claim if @directions.is_empty() { result == 1.0 }

  rough = 1.0 - @directions.sum(direction => direction.vector[sensor].powi(2))
  if least_rough_coverage <= rough <= 1.0 { return rough }

  var change = List.filled(@dimension, 0.0)
  change[sensor] = 1.0

  // Its coordinates are the directions' own entries, so they need no dot products.
  @subtract_directions(edit change, i => @directions[i].vector[sensor])
  share_of(energy_of(change), 1.0)
}

// Returns each sensor's blame for a reading, from 0 to 1: the share of the unexplained energy that
// changing that sensor alone could remove. If just one is broken, check those with the most.
pub fn Basis.blames(self, vector: [F64]) -> List<F64> fails Problem {
  claim succeeds == (Basis.residual(_, vector) returned _)
  claim if succeeds {
    result.size == @dimension and result.all(blame => 0.0 <= blame <= 1.0)
  }

  claim if succeeds {
    every sensor, blame in result {
      if @coverage_of(sensor) < 1e-9 { blame == 0.0 }
    }
  }

  residual = @residual(vector)
  if @is_rounding(residual, @coordinates(vector)) { return List.filled(@dimension, 0.0) }

  // Rounding leaves a little of a large reading along the directions, which would count against a
  // sensor with little coverage. So they're taken off once more. `subtract_directions` would round
  // differently, since here each coordinate is measured after the earlier directions have come off.
  var unexplained = unit(residual) else panic("zeros should count as rounding")
  for direction in @directions {
    subtract_multiple(edit unexplained, math.dot(unexplained, direction.vector), direction.vector)
  }

  whole = energy_of(unexplained)
  List.filled_by(@dimension, sensor => blame_for(unexplained[sensor], @coverage_of(sensor), whole))
}

// The best change to a sensor removes the square of its residual, over its coverage.
fn blame_for(residual: F64, coverage: F64, whole: Energy) -> F64 {
  if coverage < least_blamed_coverage or whole == 0.0 { return 0.0 }
  share_of(residual * residual / coverage, whole)
}

// Whether a residual is zeros, or no more than the rounding of what came off each sensor.
fn Basis.is_rounding(self, residual: [F64], coordinates: [F64]) -> Bool {
  for sensor, x in residual {
    rounding = math.sum_of_pairs(coordinates, @directions, (coordinate, direction) => {
      residual_rounding * (coordinate * direction.vector[sensor]).abs()
    })

    if x.abs() > rounding { return false }
  }

  true
}

fn Basis.less_levels(self, vector: [F64]) -> List<F64> fails Problem {
  proved require @fits(vector)
  claim succeeds == is_finite(@movement_of(vector))
  claim if succeeds { identical(result, @movement_of(vector)) } else { fails :too_large }
  claim if succeeds {
    every i, level in @levels() { (result[i] == 0.0) == (vector[i] == level) }
  }

  if @learned_levels.is_empty() { return vector.list() }
  movement = List.filled_by(vector.size, i => vector[i] - @learned_levels[i])
  check_no_overflow(movement)
  movement
}

fn Basis.project(self, movement: [F64]) -> List<F64> fails Problem {
  coordinates = @directions.map(direction => math.dot(direction.vector, movement))
  check_no_overflow(coordinates)
  coordinates
}

fn Basis.less_directions(self, take movement: List<F64>) -> List<F64> fails Problem {
  claim if @directions.is_empty() and succeeds { identical(result, old movement) }

  coordinates = @project(movement)
  @subtract_directions(edit movement, i => coordinates[i])
  check_no_overflow(movement)
  movement
}

// Takes each direction off a vector, given the vector's coordinate along the one at each index.
fn Basis.subtract_directions(self, edit vector: [F64], coordinate: fn(Int) -> F64) {
  for i, direction in @directions {
    subtract_multiple(edit vector, coordinate(i), direction.vector)
  }
}

// When next to nothing is explained, rounding can make the part larger than the whole.
fn share_of(part: Energy, whole: Energy) -> F64 {
  claim 0.0 <= result <= 1.0

  if part < whole { part / whole } else { 1.0 }
}

spec fn Basis.movement_of(self, vector: [F64]) -> [F64] {
  if @learned_levels.is_empty() {
    vector
  } else {
    List.filled_by(vector.size, i => vector[i] - @learned_levels[i])
  }
}

spec fn Basis.fits(self, vector: [F64]) -> Bool { vector.size == @dimension and is_finite(vector) }

spec fn is_finite(values: [F64]) -> Bool {
  every x in values { x.is_finite() }
}

fn check_no_overflow(values: [F64]) fails Problem {
  if not values.all(x => x.is_finite()) { fail :too_large }
}

// A rotation gives a row either sign. Choosing one keeps snapshots of the same data comparable.
fn axis_of(row: Row) -> List<F64> {
  peak = row.values.max_by(x => x.abs()) else panic("a row should have an entry")
  signed_length = row.energy.sqrt().copysign(peak)
  row.values.map(x => x / signed_length)
}
