// Arithmetic on single vectors.
import math

// A vector's energy is its squared length.
pub fn energy_of(vector: [F64]) -> F64 { math.dot(vector, vector) }
