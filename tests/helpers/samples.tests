// Small streams whose answers were worked out by hand.
import directions { Sketch }
import ./vectors { is_close }

pub const two_readings: List<List<F64>> = [[13.0, 24.0], [7.0, 16.0]]
pub const three_readings: List<List<F64>> = [[0.0, 1.0], [0.0, -1.0], [0.0, 0.0]]
pub const fourth_reading: List<F64> = [8.0, 0.0]

// Checks a centred sketch of the three readings and the fourth, however it came to hold them.
pub fn expect_four_readings(sketch: Sketch) {
  expect sketch.is_centred and sketch.count == 4 and sketch.levels() == [2.0, 0.0]
  expect sketch.total_energy.is_near(50.0, 1e-13) and sketch.error_bound == 0.0

  found = sketch.leading(4).directions
  expect is_close(found.flat_map(direction => direction.vector), [1.0, 0.0, 0.0, 1.0], 1e-13)
  expect is_close(found.map(direction => direction.energy), [48.0, 2.0], 1e-13)

  (line, point) = (sketch.leading(1), sketch.leading(0))
  expect line.usual().is_near(0.5, 1e-13) and line.oddness([100.0, 3.0]).is_near(18.0, 1e-12)
  expect line.oddness([2.0, 0.0]) == 0.0
  expect point.usual().is_near(12.5, 1e-13) and point.oddness([5.0, 4.0]).is_near(2.0, 1e-13)
}
