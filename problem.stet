// Why a call was refused, and the check that every vector from a caller goes through.

pub type Problem =
  | wrong_size(Mismatch)
  | not_finite(Int)  // The index of the first entry that's NaN or infinite.
  | zero_direction
  | too_large
  | too_many_vectors
  | nothing_to_compare
  | mixed_kinds
  | no_such_sensor(Int)  // The position that was asked for.
  | only_sensor

pub data Mismatch { expected: Int, found: Int }

pub Problem is Shown {
  fn text(self) -> Text {
    match self {
      :wrong_size(sizes) => "expected vectors of size {sizes.expected}, but found {sizes.found}"
      :not_finite(index) => "entry {index} of the vector isn't finite"
      :zero_direction => "a vector of zeros has no direction"
      :too_large => "the numbers are too large to work with, so scale them down"
      :too_many_vectors => "the count of vectors wouldn't fit in an Int"
      :nothing_to_compare => "the directions leave nothing unexplained to compare a reading with"
      :mixed_kinds => "a plain sketch and a centred one can't be merged"
      :no_such_sensor(position) => "there's no sensor {position}, counting from 0"
      :only_sensor => "a sketch's only sensor can't be removed"
    }
  }
}

pub fn check_size(found: Int, expected: Int) fails Problem {
  if found != expected { fail :wrong_size(Mismatch { expected, found }) }
}

pub fn check_vector(vector: [F64], dimension: Int) fails Problem {
  check_size(vector.size, dimension)
  if vector.find_where(x => not x.is_finite()) is some(index) { fail :not_finite(index) }
}
