// The step of Frequent Directions that makes room, by taking the same energy from every row.
import ./rotation { Row, is_strongest_first }

// The energy that a shrink took. A row that had less than `per_row` gave up all that it had.
pub data Taken { per_row: F64, in_all: F64 }

// Takes the same energy from every row, just enough that at most `keep` have any left. The rows are
// orthogonal and strongest first, so no direction loses more than one row does.
pub fn shrink(edit rows: List<Row>, keep: Size) -> Taken {
  proved require is_strongest_first(rows)
  claim rows.size <= min(keep, old rows.size)
  claim result.per_row == shrink_loss(old rows, keep)
  claim result.in_all >= 0.0
  claim are_shrunk(rows, from: old rows, keep: keep)

  if rows.size <= keep { return Taken { per_row: 0.0, in_all: 0.0 } }

  loss = rows[keep].energy
  in_all = rows.sum(row => min(F64(row.energy), loss))
  rows.truncate(rows[..keep].find_where(row => row.energy <= loss) else keep)
  spec kept = rows
  for at, edit row in rows {
    invariant every i in 0..at { is_shrunk(rows[i], from: kept[i], loss: loss) }

    factor = shrink_factor(row.energy, loss)
    row = Row.of(row.values.map(x => x * factor))
  }

  Taken { per_row: loss, in_all }
}

pub spec fn shrink_loss(rows: [Row], keep: Size) -> F64 {
  if rows.size <= keep { 0.0 } else { rows[keep].energy }
}

// No row is given up that's stronger than the reported loss, and the others lose just that much.
pub spec fn are_shrunk(rows: [Row], from: [Row], keep: Size) -> Bool {
  if from.size <= keep { return identical(rows, from) }

  loss = shrink_loss(from, keep)
  rows.size <= keep
    and every i, row in rows { is_shrunk(row, from: from[i], loss: loss) }
    and every row in from[rows.size..] { row.energy <= loss }
}

spec fn is_shrunk(row: Row, from: Row, loss: F64) -> Bool {
  from.energy > loss
    and row.is_measured()
    and row.values.size == from.values.size
    and every k, x in row.values {
      identical(x, from.values[k] * shrink_factor(from.energy, loss))
    }
}

// What to multiply a row by, to take `loss` from its energy.
fn shrink_factor(energy: F64, loss: F64) -> F64 {
  proved require 0.0 <= loss < energy
  claim if energy.is_finite() { 0.0 <= result <= 1.0 }
  claim if 1e-50 <= energy <= 1e50 {
    (result * result * energy).is_near(energy - loss, 1e-14 * energy)
  }

  ((energy - loss) / energy).sqrt()
}
