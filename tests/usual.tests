// The usual has to be right even when it's a tiny part of a long stream's energy.
import directions { Sketch }

fn repeated(readings: [List<F64>], count: Int) -> Sketch {
  var sketch = Sketch.new(readings[0].size, 2 * readings[0].size)
  for n in 0..count { sketch.add(readings[n % readings.size]) }
  sketch
}

test "very precise sensors keep their oddness on a long stream" {
  readings: List<List<F64>> = [
    [1.000002, 0.999998],
    [0.999998, 1.000002],
    [-1.000002, -0.999998],
    [-0.999998, -1.000002],
  ]

  basis = repeated(readings, each(4, 100_000, 1_000_000)).leading(1)
  expect basis.usual().is_near(8e-12, 8e-15)
  expect basis.oddness(readings[0]).is_near(1.0, 1e-3)
}

test "directions that explain everything have nothing to compare with, however long the stream" {
  readings: List<List<F64>> = [
    [290.0, 293.0, 290.0],
    [290.1, 293.0, 290.1],
    [290.0, 293.1, 290.0],
    [290.1, 293.1, 290.1],
  ]

  basis = repeated(readings, each(10_000, 100_000, 1_000_000)).leading(2)
  expect basis.oddness([0.0, 293.0, 0.0]) fails :nothing_to_compare
}
