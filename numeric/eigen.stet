// Eigenvectors of a small symmetric matrix, by Jacobi's method.
//
// It's chosen over the quicker QR method because it judges each entry against its own row and
// column. So a weak direction keeps its accuracy beside one that has grown for a billion vectors.

// Convergence is quadratic, and takes about eight sweeps.
const max_sweeps = 40

// Returns an orthogonal matrix whose rows are the eigenvectors, in no particular order. Both
// matrices are size by size, and are stored row after row.
//
// The result is a product of rotations, so it's orthogonal even if the sweeps run out. The caller
// checks whether it's accurate enough.
pub fn eigenvectors(take matrix: List<F64>, size: Size) -> List<F64> {
  require matrix.size == size * size
  claim result.size == size * size

  var vectors = List.filled(matrix.size, 0.0)
  for i in 0..size { vectors[i * size + i] = 1.0 }

  for _ in 0..max_sweeps {
    if not sweep(edit matrix, edit vectors, size) { break }
  }

  vectors
}

// Zeroes each entry off the diagonal in turn. Returns false if all were already negligible.
//
// Turning two rows also turns the matching columns. Columns are slow to write, so only the rows
// that the sweep will read again are kept up to date, and symmetry is restored at the end.
simd fn sweep(edit matrix: [F64], edit vectors: [F64], size: Size) -> Bool {
  var has_rotated = false
  for p in 0..size {
    for q in p + 1..size {
      pp = matrix[p * size + p]
      qq = matrix[q * size + q]
      pq = matrix[p * size + q]
      if pq.abs() <= F64.epsilon() * pp.abs().sqrt() * qq.abs().sqrt() { continue }

      tangent = zeroing_tangent(pp, qq, pq)
      cosine = 1.0 / (1.0 + tangent * tangent).sqrt()
      turn_rows(edit vectors, size, p, q, cosine, tangent * cosine)
      turn_rows(edit matrix, size, p, q, cosine, tangent * cosine)
      matrix[p * size + p] = pp - tangent * pq
      matrix[q * size + q] = qq + tangent * pq
      matrix[p * size + q] = 0.0
      matrix[q * size + p] = 0.0

      copy_row_to_column(edit matrix, size, q, below: p)
      has_rotated = true
    }

    copy_row_to_column(edit matrix, size, p, below: p)
  }

  for i in 0..size {
    for j in 0..i { matrix[j * size + i] = matrix[i * size + j] }
  }

  has_rotated
}

inline fn copy_row_to_column(edit matrix: [F64], size: Size, index: Size, below: Size) {
  for k in below + 1..size { matrix[k * size + index] = matrix[index * size + k] }
}

// The tangent of the smallest angle that makes the matrix [pp pq; pq qq] diagonal.
fn zeroing_tangent(pp: F64, qq: F64, pq: F64) -> F64 {
  gap = qq - pp

  // Here the general formula gives the same answer, unless its square overflows.
  if pq.abs() < 1e-9 * gap.abs() { return pq / gap }

  ratio = gap / (2.0 * pq)
  1.0 / (ratio + (1.0 + ratio * ratio).sqrt().copysign(ratio))
}

inline fn turn_rows(edit matrix: [F64], size: Size, p: Size, q: Size, cosine: F64, sine: F64) {
  matrix.edit_split(q * size, (edit before, edit after) => {
    edit first = before.chunk(p, size)
    edit second = after[..size]
    for k in 0..size {
      (first[k], second[k]) =
        (cosine * first[k] - sine * second[k], sine * first[k] + cosine * second[k])
    }
  })
}
