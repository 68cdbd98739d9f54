import random

pub fn rotated(matrix: [List<F64>]) -> List<Row> {
  var rows = matrix.map(values => Row.of(values))
  _ = rotate_to_principal(edit rows, matrix[0].size)
  rows
}

test "orthogonal rows are only sorted, and empty ones are dropped" {
  rows = rotated([[0.0, 3.0], [0.0, 0.0], [4.0, 0.0]])
  expect rows == [Row { values: [4.0, 0.0], energy: 16.0 }, Row { values: [0.0, 3.0], energy: 9.0 }]
}

test "parallel rows become one" {
  rows = rotated([[0.1, 0.2, 0.3], [0.3, 0.6, 0.9], [-0.7, -1.4, -2.1]])
  expect rows.size == 1 and rows[0].energy.is_near(0.14 * 59.0, 1e-14)
}

test "a difference that's lost in the dot products is still found" {
  rows = rotated([[1e10, 1.0, 0.0], [1e10, -1.0, 0.0], [1e10, 0.0, 0.0]])
  expect rows.size == 2 and rows[1].energy.is_near(2.0, 1e-9)
}

test "a weak row isn't mistaken for the rounding of a strong one" {
  rows = rotated([[1e100, 0.0], [3e-100, 4e-100]])
  expect rows.size == 2 and (rows[1].energy / 16e-200).is_near(1.0, 1e-14)
}

test "the energy of a faint row is reported, and that of rounding isn't" {
  var rows = [[1.0, 1.0 + 1e-13], [1.0, 1.0], [0.0, 1e-150]].map(values => Row.of(values.list()))
  expect rotate_to_principal(edit rows, 2).is_near(1e-300, 1e-310) and rows.size == 1
}

test "a direction is rounding once it's 1e12 times shorter than the rows that it's mixed into" {
  (length, count) = each((1.1e-12, 2), (0.9e-12, 1))
  weak = length / 2.0.sqrt()  // Each row holds half of its energy.
  expect rotated([[1.0 + weak, 1.0 - weak], [1.0 - weak, 1.0 + weak]]).size == count
}

test is_conserved {
  1.0, 1.0000001 => true
  1.0, 0.9999999 => true
  1.0, 1.00001   => false
  1.0, 0.99999   => false
  1e-270, 0.0    => false
  9e-271, 0.0    => true
}

test "rows that are too faint to keep don't fail the check on the energy" {
  strongest = each(1e-145, 2e-145, 1e-140, 1e-135, 2e-135)
  faint = List.filled(500, [0.0, 9e-146].list())
  expect rotated(faint + [[strongest, 0.0].list()]).size == Int(strongest * strongest >= 1e-290)
}

test "rows of any scale become orthogonal, and keep their covariance" (seed: u32) {
  var rng = random.new(seed)
  dimension = rng.between(1, 20)
  row_spread = [0.0, 10.0, 160.0][rng.below(3)]
  column_spread = [0.0, 10.0, 160.0][rng.below(3)]
  column_scales = List.filled_by(dimension, _ => (-column_spread * rng.float()).exp())
  matrix = List.filled_by(rng.between(1, 12), _ => {
    row_scale = (row_spread * rng.normal().clamp(-2.0, 2.0)).exp()
    column_scales.map(scale => scale * row_scale * rng.normal())
  })

  rows = rotated(matrix)
  expect rows.size <= min(matrix.size, dimension)
  expect rows.is_sorted_by(row => -row.energy)
  for i, row in rows {
    for other in rows[..i] {
      cosine = math.dot(row.values, other.values) / row.energy.sqrt() / other.energy.sqrt()
      expect cosine.is_near(0.0, 2e-11)
    }
  }

  // Each pair of sensors is judged at its own scale, however loud the others are.
  lengths = List.filled_by(dimension, a => matrix.sum(values => values[a] * values[a]).sqrt())
  for a in 0..dimension {
    for b in 0..=a {
      rounding = 1e-13 * lengths[a] * lengths[b] + 12.0 * faint_limit
      before = matrix.sum(values => values[a] * values[b])
      expect rows.sum(row => row.values[a] * row.values[b]).is_near(before, rounding)
    }
  }
}

test "mixing by strips gives the plain matrix product" {
  var rng = random.new(1)
  size = each(0, 1, 5)
  dimension = each(1, strip_width - 1, strip_width, strip_width + 1, 3 * strip_width + 7)
  rotation = List.filled_by(size * size, _ => rng.normal())
  var rows = List.filled_by(size, _ => Row.of(List.filled_by(dimension, _ => rng.normal())))

  var product = List.filled(size, List.filled(dimension, 0.0))
  for i in 0..size {
    for j, row in rows {
      for at, x in row.values { product[i][at] += rotation[i * size + j] * x }
    }
  }

  mix(edit rows, rotation, dimension)
  expect rows == product.map(values => Row.of(values))
}
