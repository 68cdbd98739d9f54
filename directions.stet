// A Frequent Directions sketch, which compresses a stream of long vectors into a few rows and keeps
// their main directions, within an error that it reports.
//
// The energy of some vectors along a direction is the sum of the squares of their coordinates along
// it. Up to rounding, along every direction:
//
//     true energy - error_bound <= the sketch's energy <= true energy
//
// A plain sketch measures the vectors as they came. A centred one measures them less their mean.
//
// Once the rows are rotated to their principal directions, one can be left out in four ways:
// - Shrunk away (numeric/shrinking). Making room takes the same energy from every row, which uses
//   up the weak ones. That energy goes into the sketch's bound, once.
// - Faint (numeric/rotation). Its energy goes into the sketch's bound if it's dropped to make room,
//   and into the basis's bound if `leading` leaves it out.
// - Rounding (numeric/rotation). It's dropped in both cases, and goes into no bound.
// - Doubtful (numeric/doubtful). Only `leading` leaves it out, and it goes into the basis's bound.

pub module

part saving

import bytes { Bytes }
import json { Json }
import math
import ./basis
import ./numeric/doubtful { SplitRows, split_off_doubtful }
import ./numeric/mean { Mean }
import ./numeric/rotation { Row, held_energy, rotate_to_principal }
import ./numeric/shrinking { are_shrunk, shrink, shrink_loss }
import ./numeric/vectors { energy_of, unit, without_entry }
import ./problem { check_size, check_vector }

pub type Basis = basis.Basis
pub type Direction = basis.Direction
pub type Problem = problem.Problem
pub type Mismatch = problem.Mismatch
pub type SavedLevels = Mean

pub type Dimension = Size where it >= 1
pub type RowBudget = Size where it >= 1

// The most energy that a sketch can hold. It leaves the rotation room below the largest F64.
pub const max_energy = 1e300

pub type Sketch {
  pub readonly dimension: Dimension,
  pub readonly row_budget: RowBudget,
  pub readonly is_centred: Bool,

  // How many vectors were added, and the sum of their squared distances from the levels. Of a
  // removed sensor's energy, the part that the sketch had already lost stays in that sum.
  pub readonly count: Int,
  pub readonly total_energy: F64,

  // The most energy that the sketch can be missing along any one direction.
  pub readonly error_bound: F64,
  rows: List<Row>,

  // What the rows are missing from the total. It's added up apart from both, since their difference
  // is all rounding if one sensor dwarfs the rest.
  lost_energy: F64,

  // It has no entries while the levels are zeros by rule, so those take no time or memory.
  mean: Mean,
}
  claim @rows.size <= @row_budget
  claim every row in @rows { row.values.size == @dimension }
  claim every row in @rows { row.is_measured() }
  claim @rows.size <= 2 * @dimension and @rows.size <= @count
  claim if @is_centred and @count > 0 {
    @mean.values.size == @dimension and @rows.size < @count
  } else {
    @mean.values.is_empty()
  }
  claim @count >= 0
  claim 0.0 <= @total_energy <= max_energy
  claim @error_bound >= 0.0  // So it's never NaN.
  claim @lost_energy >= 0.0
  claim every method {
    @row_budget == old @row_budget and @is_centred == old @is_centred
  }
  claim every method { @error_bound >= old @error_bound }
  claim every method except [remove_sensor] {
    @dimension == old @dimension and @total_energy >= old @total_energy
  }

// Makes an empty plain sketch for vectors of `dimension` numbers. Half of the budget holds the main
// directions and the rest takes new vectors, so allow well over twice the directions that you want.
pub fn Sketch.new(dimension: Dimension, row_budget: RowBudget) -> Sketch {
  claim result.dimension == dimension and result.row_budget == row_budget
  claim result.count == 0 and result.total_energy == 0.0 and result.error_bound == 0.0
  claim not result.is_centred

  Sketch {
    dimension,
    row_budget,
    is_centred: false,
    count: 0,
    total_energy: 0.0,
    error_bound: 0.0,
    rows: [],
    lost_energy: 0.0,
    mean: Mean.empty(),
  }
}

// Makes an empty sketch that learns the sensors' levels, and measures how they move about those.
pub fn Sketch.centred(dimension: Dimension, row_budget: RowBudget) -> Sketch {
  claim result.dimension == dimension and result.row_budget == row_budget
  claim result.count == 0 and result.total_energy == 0.0 and result.error_bound == 0.0
  claim result.is_centred

  Sketch { ..Sketch.new(dimension, row_budget), is_centred: true }
}

// Returns the mean of the vectors, or zeros if the sketch is plain or empty.
pub fn Sketch.levels(self) -> List<F64> {
  claim result.size == @dimension and result.all(x => x.is_finite())
  claim if @is_centred and @count > 0 {
    identical(result, @mean.values)
  } else {
    result.all(x => x == 0.0)
  }

  if @mean.values.is_empty() { List.filled(@dimension, 0.0) } else { @mean.values }
}

pub fn Sketch.row_count(self) -> Size {
  claim result == @rows.size and result <= @row_budget

  @rows.size
}

// Adds one vector. If it's refused, the sketch is left as it was.
pub fn Sketch.add(edit self, vector: [F64]) fails Problem {
  claim if succeeds { @count == old @count + 1 } else { identical(self, old self) }

  spec fits = vector.size == old @dimension and vector.all(x => x.is_finite())
  claim if not fits { fails }

  // A plain sketch holds the vector as it came.
  claim if fits and not @is_centred {
    succeeds == (old self).has_room_for(1, energy_of(vector))
      and if succeeds { @has_taken(Row.of(vector.list()), after: old self) }
  }

  // A centred sketch's first reading only sets its levels.
  claim if fits and @is_centred and old @count == 0 {
    succeeds == (energy_of(vector) <= max_energy)
      and @total_energy == old @total_energy
      and @error_bound == old @error_bound
      and if succeeds { identical(@mean, Mean.of(vector)) }
  }

  // A later one moves them, and what's held is its gap from where they were.
  claim if fits and @is_centred and old @count > 0 {
    gap = Row.of((old @mean).weighted_gap(old @count, Mean.of(vector), 1))
    succeeds == (energy_of(vector) <= max_energy and (old self).has_room_for(1, gap.energy))
      and if succeeds {
        @has_taken(gap, after: old self)
          and identical(@mean, (old @mean).pooled(old @count, Mean.of(vector), 1))
      }
  }

  check_vector(vector, @dimension)
  if @is_centred {
    if energy_of(vector) > max_energy { fail :too_large }
    alone = Mean.of(vector)
    gap = @gap_to(alone, 1)
    @add_to_totals(1, gap?.energy else 0.0, alone)
    if take gap is some(row) { @insert(row) }
  } else {
    row = Row.of(vector.list())
    @add_to_totals(1, row.energy, Mean.empty())
    @insert(row)
  }
}

// Whether the row went in as it came, and nothing was lost if there was room for it.
spec fn Sketch.has_taken(self, row: Row, after: Sketch) -> Bool {
  @total_energy == after.total_energy + row.energy
    and @rows.last() is some(last)
    and identical(last.values, row.values)
    and if after.rows.size < min(@row_budget, 2 * @dimension) {
      identical(@rows[..@rows.size - 1], after.rows) and @error_bound == after.error_bound
    } else {
      @has_made_room_in(after)
    }
}

// Adds all that another sketch of the same kind has seen, and its error too. The other may have any
// row budget, and this one keeps its own. If the merge is refused, the sketch is left as it was.
pub fn Sketch.merge(edit self, other: Sketch) fails Problem {
  claim if succeeds { @count == old @count + other.count } else { identical(self, old self) }
  claim if succeeds { @error_bound >= old @error_bound + other.error_bound }

  // What comes in is all that the other holds, and then any gap between the levels.
  spec is_alike = other.dimension == old @dimension and other.is_centred == old @is_centred
  spec gap_row = if is_alike { (old self).gap_to(other.mean, other.count) } else { none }
  spec new_rows = other.rows + if gap_row is some(row) { [row] } else { [] }
  spec new_energy = if gap_row is some(row) {
    other.total_energy + row.energy
  } else {
    other.total_energy
  }

  claim if succeeds { @total_energy == old @total_energy + new_energy }
  claim if succeeds and @is_centred {
    identical(@mean, (old @mean).pooled(old @count, other.mean, other.count))
  }

  // Each of those rows goes in once and in order, however full this sketch is.
  claim if succeeds { Sketch.insert.calls.size == new_rows.size }
  claim before Sketch.insert(_, row) { identical(new_rows.get(Sketch.insert.calls.size), row) }

  // If there's room for them all, the merge loses nothing.
  claim if succeeds and old @rows.size + new_rows.size <= min(@row_budget, 2 * @dimension) {
    identical(@rows, old @rows + new_rows) and @error_bound == old @error_bound + other.error_bound
  }

  claim succeeds == (is_alike and (old self).has_room_for(other.count, new_energy))
  claim if other.dimension != @dimension {
    fails :wrong_size(_)
  } else {
    (fails :mixed_kinds) == (other.is_centred != @is_centred)
  }

  check_size(other.dimension, @dimension)
  if other.is_centred != @is_centred { fail :mixed_kinds }
  gap = @gap_to(other.mean, other.count)
  @add_to_totals(other.count, other.total_energy + (gap?.energy else 0.0), other.mean)
  @error_bound += other.error_bound
  @lost_energy += other.lost_energy
  for row in other.rows { @insert(row) }
  if take gap is some(row) { @insert(row) }
}

// Returns the row that holds the energy between these levels and the mean of `count` more vectors,
// if there are both.
fn Sketch.gap_to(self, mean: Mean, count: Int) -> Row? {
  proved require mean.values.size == if @is_centred and count > 0 { @dimension } else { 0 }
  claim (result is not none) == (@is_centred and @count > 0 and count > 0)

  if @mean.values.is_empty() or mean.values.is_empty() { return none }
  Row.of(@mean.weighted_gap(@count, mean, count))
}

// Removes the sensor at a position, counted from 0, and moves the later ones down one place. The
// total falls by the sketch's energy along it. If it's refused, the sketch is left as it was.
pub fn Sketch.remove_sensor(edit self, position: Int) fails Problem {
  spec exists = 0 <= position < old @dimension
  claim succeeds == (exists and old @dimension > 1)
  claim (fails :no_such_sensor(_)) == not exists
  claim (fails :only_sensor) == (exists and old @dimension == 1)
  claim if succeeds { @dimension == old @dimension - 1 } else { identical(self, old self) }
  claim @count == old @count and @total_energy <= old @total_energy
  claim if succeeds { is_all_but(position, @levels(), of: (old self).levels()) }
  claim if succeeds and @is_centred and @count > 0 {
    is_all_but(position, @mean.remainders, of: old @mean.remainders)
  }

  // Each row goes back in once and in order, with every other sensor's entry as it was.
  spec whole_rows = old @rows
  claim if succeeds { Sketch.insert.calls.size == whole_rows.size }
  claim before Sketch.insert(_, row) {
    whole_rows.get(Sketch.insert.calls.size) is some(whole)
      and is_all_but(position, row.values, of: whole.values)
  }

  // If they all still fit, nothing else happens to them or to the bound.
  claim if succeeds and whole_rows.size <= 2 * @dimension {
    @error_bound == old @error_bound
      and @rows.size == whole_rows.size
      and every i, row in @rows { is_all_but(position, row.values, of: whole_rows[i].values) }
  }

  if not (0 <= position < @dimension) { fail :no_such_sensor(position) }
  if @dimension == 1 { fail :only_sensor }

  shortened = @rows.map(row => Row.of(without_entry(row.values, position)))

  // Subtracting the sensor's energy could leave only rounding, so what remains is added up afresh.
  // If the sensor had none, that can round to just over the old total.
  @total_energy = min(held_energy(shortened) + @lost_energy, @total_energy)
  if not @mean.values.is_empty() { @mean = @mean.without(position) }
  @dimension -= 1

  // Twice the dimension may now be too few rows. Making room for that reason shrinks nothing.
  @rows.clear()
  for row in take shortened { @insert(row) }
}

spec fn is_all_but(position: Int, values: [F64], of: [F64]) -> Bool {
  values.size == of.size - 1 and every i, x in values {
    identical(x, if i < position { of[i] } else { of[i + 1] })
  }
}

// Returns the `limit` strongest directions, or all that the sketch has if that's fewer. It rotates
// a copy of the rows, so keep the result if you have many vectors to measure against it.
pub fn Sketch.leading(self, limit: Size) -> Basis {
  claim result.dimension == @dimension and result.directions.size <= min(limit, @row_budget)
  claim identical(result.levels(), @levels())
  claim result.totals.count == @count and result.totals.energy == @total_energy

  // The basis's bound also covers the faint and doubtful rows.
  spec found = @real_rows()
  spec faint_and_doubtful = found.faint_energy + found.doubtful_energy
  claim result.error_bound == @error_bound + faint_and_doubtful
  claim every direction in result.directions {
    if direction.energy < @error_bound { direction.is_uncertain }
  }

  // The directions are the first of the real rows, which are strongest first, and none is skipped.
  claim result.directions.size == min(limit, found.rows.size)
  claim every i, direction in result.directions { direction.energy == found.rows[i].energy }
  claim if limit > 0 and @rows.any(row => row.energy >= 1e-270) { not result.directions.is_empty() }

  // All else is unexplained: what the sketch had lost, the rows that aren't real, and weaker ones.
  claim result.totals.unexplained
    == @lost_energy + faint_and_doubtful + held_energy(found.rows[result.directions.size..])

  real = @real_rows()
  strongest = real.rows.first_items(limit)
  left_out = real.faint_energy + real.doubtful_energy
  unexplained = @lost_energy + left_out + held_energy(real.rows[strongest.size..])
  totals = basis.Totals { count: @count, energy: @total_energy, unexplained }
  basis.of_rows(strongest, @dimension, @error_bound + left_out, totals, @mean.values)
}

// Returns the sketch's energy along a direction, which may have any length but zero. It isn't a
// reading, so no levels come off it.
pub fn Sketch.energy_along(self, direction: [F64]) -> F64 fails Problem {
  check_vector(direction, @dimension)
  axis = unit(direction) else fail :zero_direction
  @rows.sum(row => math.dot(row.values, axis).powi(2))
}

spec fn Sketch.has_room_for(self, count: Int, energy: F64) -> Bool {
  @count + count <= Int.max_value() and @total_energy + energy <= max_energy
}

fn Sketch.add_to_totals(edit self, count: Int, energy: F64, mean: Mean) fails Problem {
  proved require count >= 0, energy >= 0.0
  proved require mean.values.size == if @is_centred and count > 0 { @dimension } else { 0 }

  new_count = @count.checked_add(count) else fail :too_many_vectors
  if @total_energy + energy > max_energy { fail :too_large }
  if @is_centred { @mean = @mean.pooled(@count, mean, count) }
  @count = new_count
  @total_energy += energy
}

fn Sketch.insert(edit self, take row: Row) {
  proved require row.values.size == @dimension, row.is_measured()
  proved require @rows.size < if @is_centred { @count - 1 } else { @count }

  claim identical(@rows.last(), old row)

  claim if old @rows.size < @capacity() {
    identical(@rows, old @rows + [old row]) and @error_bound == old @error_bound
  }

  claim if old @rows.size >= @capacity() { @has_made_room_in(old self) }

  if @rows.size >= @capacity() {
    faint_energy = rotate_to_principal(edit @rows, @dimension)
    taken = shrink(edit @rows, @capacity() / 2)
    @error_bound = @error_bound + faint_energy + taken.per_row
    @lost_energy = @lost_energy + faint_energy + taken.in_all
  }

  @rows.push(row)
}

// Whether the rows before the newest are what's left of a full sketch's, and all that was given up,
// apart from rounding, went into the bound.
spec fn Sketch.has_made_room_in(self, full: Sketch) -> Bool {
  principal = full.principal_rows()
  keep = full.capacity() / 2
  not @rows.is_empty()
    and @error_bound
      == full.error_bound + principal.faint_energy + shrink_loss(principal.rows, keep)
    and are_shrunk(@rows[..@rows.size - 1], from: principal.rows, keep: keep)
}

fn Sketch.capacity(self) -> Size { capacity_for(@dimension, @row_budget) }

// With twice as many rows as dimensions, rotating frees half of them and loses nothing. More rows
// would only be slower.
fn capacity_for(dimension: Dimension, row_budget: RowBudget) -> Size {
  min(row_budget, 2 * dimension)
}

// A copy of a sketch's rows that's rotated to their principal directions.
data PrincipalRows { rows: List<Row>, faint_energy: F64 }

fn Sketch.principal_rows(self) -> PrincipalRows {
  var rows = copy @rows
  faint_energy = rotate_to_principal(edit rows, @dimension)
  PrincipalRows { rows, faint_energy }
}

// The principal rows that aren't doubtful, and the energies that a basis's bound has to cover.
data RealRows { rows: List<Row>, faint_energy: F64, doubtful_energy: F64 }

fn Sketch.real_rows(self) -> RealRows {
  claim every row in result.rows { row.energy > 0.0 }
  claim result.faint_energy >= 0.0 and result.doubtful_energy >= 0.0

  // None is left out unless it's 1e12 times shorter than the strongest.
  spec principal = @principal_rows().rows
  claim every row in principal {
    row.energy < 1e-24 * principal[0].energy or result.rows.any(kept => identical(kept, row))
  }

  PrincipalRows { rows, faint_energy } = @principal_rows()
  SplitRows { real, doubtful } = split_off_doubtful(rows, @mean.values, @count)
  RealRows { rows: real, faint_energy, doubtful_energy: held_energy(doubtful) }
}
