// Arithmetic on single vectors.
import math

// It may be infinite, but is never NaN.
pub type Energy = F64 where it >= 0.0

// A vector's energy is its squared length. Proofs can't see into `math.dot`, so the result is
// checked against its type on every call, and a vector that holds a NaN causes a panic.
pub fn energy_of(vector: [F64]) -> Energy { math.dot(vector, vector) }

// Returns the vector of length 1 that points the same way, or none if the vector is all zeros.
pub fn unit(vector: [F64]) -> List<F64>? {
  claim (result is none) == vector.all(x => x == 0.0)

  var largest = 0.0
  for at, x in vector {
    invariant not (largest < 0.0) and (largest == 0.0) == vector[..at].all(each => each == 0.0)

    largest = max(largest, x.abs())
  }

  if largest == 0.0 { return none }

  // Dividing by the largest entry first keeps the squares from overflowing or vanishing.
  scaled = vector.map(x => x / largest)
  length = energy_of(scaled).sqrt()
  scaled.map(x => x / length)
}

// Returns a copy in which the entries after `position` have moved down one place.
pub fn without_entry(vector: [F64], position: Int) -> List<F64> {
  require 0 <= position < vector.size

  vector[..position] + vector[position + 1..]
}

pub simd fn subtract_multiple(edit vector: [F64], factor: F64, other: [F64]) {
  require other.size == vector.size

  for i in 0..vector.size { vector[i] -= factor * other[i] }
}
