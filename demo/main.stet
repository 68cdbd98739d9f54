// A program that uses the package. A building's 200 sensors follow the heating and the sun. Two
// loggers each sketch a week of readings, and the merged sketch picks out a sensor that has broken.
import bytes
import directions { Sketch }
import random

const sensor_count = 200
const row_budget = 16

// How far each sensor is from its usual temperature. The sun warms one side of the building.
fn reading(edit rng: random.Rng) -> List<F64> {
  heating = 2.0 * rng.normal()
  sun = rng.normal()
  List.filled_by(sensor_count, sensor => {
    exposure = if sensor < sensor_count / 2 { 1.0 } else { 0.0 }
    heating + exposure * sun + 0.1 * rng.normal()
  })
}

// Returns what a logger would send.
fn log_a_week(edit rng: random.Rng) -> List<u8> {
  var sketch = Sketch.new(sensor_count, row_budget)
  for _ in 0..7 * 24 { sketch.add(reading(edit rng)) }
  bytes.encode(sketch)
}

data UnreadableSketch {}

fn main() {
  var rng = random.new(1), sketch = Sketch.new(sensor_count, row_budget)
  for _ in 0..2 {
    received = bytes.try_decode<Sketch>(log_a_week(edit rng)) else fail UnreadableSketch {}
    sketch.merge(received)
  }

  Console.print("{sketch.count} readings in {sketch.row_count()} rows")
  Console.print("error bound: {sketch.error_bound.to_fixed(0)}")
  leading = sketch.leading(4)
  for i, direction in leading.directions {
    mark = if direction.is_uncertain { " (uncertain)" } else { "" }
    Console.print("direction {i + 1}: energy {direction.energy.to_fixed(0)}{mark}")
  }

  basis = leading.without_uncertain()
  var latest = reading(edit rng)
  Console.print("a normal reading scores {basis.unexplained_share(latest).to_fixed(3)}")
  latest[42] += 25.0
  Console.print("with a broken sensor it scores {basis.unexplained_share(latest).to_fixed(3)}")
  if basis.residual(latest).find_max_by(x => x.abs()) is some(sensor) {
    Console.print("sensor {sensor} is furthest out of line")
  }
}
