// Plain arithmetic on vectors, which shares no code with the package's.

pub fn dot(a: [F64], b: [F64]) -> F64 { List.filled_by(a.size, i => a[i] * b[i]).sum() }

pub fn minus(a: [F64], b: [F64]) -> List<F64> { List.filled_by(a.size, i => a[i] - b[i]) }

pub fn is_close(found: [F64], expected: [F64], tolerance: F64) -> Bool {
  found.size == expected.size and minus(found, expected).all(gap => gap.abs() <= tolerance)
}
