import math
import random

// Returns u·Mv.
fn between(u: [F64], matrix: [F64], v: [F64]) -> F64 {
  math.dot(u, List.filled_by(v.size, i => math.dot(matrix.chunk(i, v.size), v)))
}

test "a diagonal matrix needs no rotation" {
  expect eigenvectors([], 0) == []
  expect eigenvectors([3.0, 0.0, 0.0, 0.0], 2) == [1.0, 0.0, 0.0, 1.0]
}

test "equal diagonal entries are turned by 45 degrees" {
  expect eigenvectors([2.0, 1.0, 1.0, 2.0], 2).all(x => x.abs().is_near(0.5.sqrt(), 1e-15))
}

test "a tiny coupling between very unequal entries is still removed" {
  vectors = eigenvectors([1e280, 0.5, 0.5, 1e-280], 2)
  expect (vectors[2] / -0.5e-280).is_near(1.0, 1e-15)
}

test "the eigenvectors are orthonormal, and make the matrix diagonal" (seed: u32) {
  var rng = random.new(seed)
  size = rng.between(1, 12)
  var matrix = List.filled(size * size, 0.0)
  for i in 0..size {
    for j in 0..=i {
      entry = rng.normal()
      matrix[i * size + j] = entry
      matrix[j * size + i] = entry
    }
  }

  vectors = eigenvectors(matrix, size)
  for i in 0..size {
    u = vectors.chunk(i, size)
    expect math.dot(u, u).is_near(1.0, 1e-13)
    for j in 0..i {
      v = vectors.chunk(j, size)
      expect math.dot(u, v).is_near(0.0, 1e-13)
      expect between(u, matrix, v).is_near(0.0, 1e-13)
    }
  }
}

test "a sweep leaves the whole matrix turned by the rotations that it made" {
  var rng = random.new(1)
  size = each(2, 3, 9)
  points = List.filled_by(size, _ => rng.normal())
  original = points.flat_map(a => points.map(b => (a - b).abs()))
  var matrix = copy original
  var vectors = List.filled_by(size * size, at => if at % (size + 1) == 0 { 1.0 } else { 0.0 })
  expect sweep(edit matrix, edit vectors, size)
  for at, entry in matrix {
    plain = between(vectors.chunk(at / size, size), original, vectors.chunk(at % size, size))
    expect entry.is_near(plain, 1e-13)
  }
}
