// Rotates the rows of a matrix to its principal directions, which is a singular value
// decomposition that's done in place.
//
// The rotation comes from the small matrix of the rows' dot products, so the long rows are only
// read a few times. Dot products square the rounding error, so one pass can't resolve a direction
// that's 1e8 times shorter than the rows that it's mixed into. Passes are repeated until the rows
// really are orthogonal, which for ordinary data takes one.
import math
import ./eigen
import ./vectors { Energy, energy_of }

// Each pass resolves about 16 powers of ten in energy, and an F64 spans about 600.
const max_passes = 64

// When larger numbers cancel, rounding leaves less than this share of their energy.
pub const rounding_share = 1e-24

// A row with less energy than this is faint: its dot products lose their digits to underflow.
const faint_limit = 1e-290

// Rows that hold less than this together may lose much of it when the faint ones are dropped.
const least_conserved_energy = 1e-270

// This many sums fit in vector registers.
const strip_width = 32

pub data Row { values: List<F64>, energy: Energy }

pub fn Row.of(take values: List<F64>) -> Row {
  energy = energy_of(values)
  Row { values, energy }
}

// Whether the stored energy is up to date.
pub spec fn Row.is_measured(self) -> Bool { @energy == energy_of(@values) }

pub spec fn is_strongest_first(rows: [Row]) -> Bool {
  every i in 0..rows.size {
    every j in i..rows.size { rows[i].energy >= rows[j].energy }
  }
}

// Makes the rows orthogonal and puts the strongest first, without changing their total energy along
// any direction. Faint rows are dropped, and the result is their energy.
//
// Rows that hold only rounding are dropped too, but aren't counted. A huge sensor's rounding can
// dwarf all the other sensors, and would stay in a bound once that sensor was removed.
pub fn rotate_to_principal(edit rows: List<Row>, dimension: Size) -> F64 {
  proved require rows.all(row => row.values.size == dimension and row.is_measured())
  claim rows.size <= old rows.size
  claim every row in rows { row.values.size == dimension and row.is_measured() }
  claim is_strongest_first(rows)
  claim every row in rows { row.energy >= faint_limit }
  claim is_conserved(held_energy(old rows), held_energy(rows))
  claim if (old rows).any(row => row.energy >= least_conserved_energy) { not rows.is_empty() }
  claim result >= 0.0

  before = held_energy(rows)
  faint_energy = make_orthogonal(edit rows, dimension)
  rows.sort_by(row => -row.energy)
  if not is_conserved(before, held_energy(rows)) { panic("a rotation should keep the energy") }

  faint_energy
}

pub fn held_energy(rows: [Row]) -> F64 {
  claim result >= 0.0
  claim every row in rows { row.energy <= result }
  claim if rows.is_empty() { result == 0.0 }

  rows.sum(row => F64(row.energy))
}

// Whether the energy stayed the same to one part in a million. Rounding changes it far less.
fn is_conserved(before: F64, after: F64) -> Bool {
  after <= 1.000001 * before and (before <= 1.000001 * after or before < least_conserved_energy)
}

// Returns the energy of the faint rows that it dropped.
fn make_orthogonal(edit rows: List<Row>, dimension: Size) -> F64 {
  // For each row, the energy that it would have if nothing had canceled.
  var source_energies = rows.map(row => F64(row.energy))
  var faint_energy = 0.0
  for pass in 0..max_passes {
    faint_energy += drop_faint_and_rounding(edit rows, edit source_energies)
    if rows.size <= 1 { return faint_energy }
    products = dot_products(rows)

    // The first pass always runs. Rows can arrive just within the tolerance, and shrinking them as
    // they are would lose slightly more energy than is reported.
    if pass > 0 and are_orthogonal(rows, products, dimension) { return faint_energy }

    rotation = eigen.eigenvectors(products, rows.size)
    mix(edit rows, rotation, dimension)
    source_energies = mixed_energies(source_energies, rotation)
  }

  panic("the rows should have become orthogonal")
}

// Removes the rows that are faint or are only rounding, and returns the faint ones' energy.
fn drop_faint_and_rounding(edit rows: List<Row>, edit source_energies: List<F64>) -> F64 {
  require source_energies.size == rows.size
  claim every row in rows { row.energy >= faint_limit }

  var faint_energy = 0.0, sensor_energies = List<F64>()
  for i in reverse 0..rows.size {
    if rows[i].energy < faint_limit {
      faint_energy += rows[i].energy
    } else {
      if rows[i].energy >= rounding_share * source_energies[i] { continue }

      // What's next to nothing beside a huge sensor may be all that another sensor read.
      if sensor_energies.is_empty() { sensor_energies = energy_by_sensor(rows) }
      if not is_rounding_for_every_sensor(rows[i], sensor_energies) { continue }
    }

    _ = rows.swap_remove(i)
    _ = source_energies.swap_remove(i)
  }

  faint_energy
}

fn is_rounding_for_every_sensor(row: Row, sensor_energies: [F64]) -> Bool {
  for k, x in row.values {
    if x * x > rounding_share * sensor_energies[k] { return false }
  }

  true
}

pub simd fn energy_by_sensor(rows: [Row]) -> List<F64> {
  var energies = List.filled(rows[0].values.size, 0.0)
  for row in rows {
    values = row.values[..energies.size]
    for k in 0..energies.size { energies[k] += values[k] * values[k] }
  }

  energies
}

fn dot_products(rows: [Row]) -> List<F64> {
  size = rows.size
  var products = List.filled(size * size, 0.0)
  for i in 0..size {
    for j in 0..=i {
      product = math.dot(rows[i].values, rows[j].values)
      products[i * size + j] = product
      products[j * size + i] = product
    }
  }

  products
}

fn are_orthogonal(rows: [Row], products: [F64], dimension: Size) -> Bool {
  // The second term is the most that rounding can add to a dot product of unit vectors.
  max_cosine = 1e-11 + F64(dimension) * F64.epsilon()
  lengths = rows.map(row => row.energy.sqrt())
  for i in 0..rows.size {
    for j in 0..i {
      if products[i * rows.size + j].abs() > max_cosine * lengths[i] * lengths[j] { return false }
    }
  }

  true
}

// Replaces the rows by rotation × rows. It goes a strip of columns at a time, so that there's no
// second copy of the rows.
simd fn mix(edit rows: [Row], rotation: [F64], dimension: Size) {
  var strip = List.filled(rows.size, [0.0; strip_width])
  for start in 0..dimension by strip_width {
    end = min(start + strip_width, dimension)
    for i, row in rows { strip[i][..end - start].copy_from(row.values[start..end]) }
    for i in 0..rows.size {
      sums = weighted_sums(strip, rotation.chunk(i, rows.size))
      rows[i].values[start..end].copy_from(sums[..end - start])
    }
  }

  for edit row in rows { row.energy = energy_of(row.values) }
}

inline fn weighted_sums(strip: [[F64; strip_width]], weights: [F64]) -> [F64; strip_width] {
  require weights.size == strip.size

  var sums = [0.0; strip_width]
  for i, weight in weights {
    for k in 0..strip_width { sums[k] += weight * strip[i][k] }
  }

  sums
}

fn mixed_energies(energies: [F64], rotation: [F64]) -> List<F64> {
  List.filled_by(energies.size, i => {
    weights = rotation.chunk(i, energies.size)
    math.sum_of_pairs(weights, energies, (weight, energy) => weight * energy * weight)
  })
}
