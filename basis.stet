// The leading directions of a sketch.
import ./numeric/rotation { Row }

pub data Direction {
  // It has length 1, and its largest entry is positive.
  vector: List<F64>,

  // The sketch's energy along it. The true energy is higher by at most the error bound.
  energy: F64,

  // Whether it's weaker than the error bound, so that the sketch may have lost a stronger one.
  is_uncertain: Bool,
}

// Orthogonal directions, strongest first. It's a snapshot, which later vectors don't change.
pub type Basis {
  pub readonly dimension: Size,
  pub readonly directions: List<Direction>,
  pub readonly error_bound: F64,
}
  claim every direction in @directions { direction.vector.size == @dimension }
  claim every direction in @directions {
    direction.is_uncertain == (direction.energy < @error_bound)
  }

// The rows have been rotated to their principal directions.
pub fn of_rows(rows: [Row], dimension: Size, error_bound: F64) -> Basis {
  require rows.all(row => row.values.size == dimension)

  directions = rows.map(row => {
    Direction { vector: axis_of(row), energy: row.energy, is_uncertain: row.energy < error_bound }
  })

  Basis { dimension, directions, error_bound }
}

pub fn Basis.without_uncertain(self) -> Basis {
  claim identical(result.directions, @directions.filter(each => not (each.energy < @error_bound)))
  claim identical(result.error_bound, @error_bound)

  Basis { ..self, directions: @directions.filter(direction => not direction.is_uncertain) }
}

// A rotation gives a row either sign. Choosing one keeps snapshots of the same data comparable.
fn axis_of(row: Row) -> List<F64> {
  peak = row.values.max_by(x => x.abs()) else panic("a row should have an entry")
  signed_length = row.energy.sqrt().copysign(peak)
  row.values.map(x => x / signed_length)
}
