// A program that uses the package. A building's 200 sensors read in kelvin, and follow the heating
// and the sun. Two loggers each sketch a week of raw readings, one cool and one warm, and the
// merged sketch picks out a sensor that has broken.
import bytes
import directions { Basis, Sketch }
import random

const sensor_count = 200
const row_budget = 16

// Each sensor rests at a level of its own. The sun warms one side of the building.
fn reading(season: F64, edit rng: random.Rng) -> List<F64> {
  heating = season + 2.0 * rng.normal()
  sun = rng.normal()
  List.filled_by(sensor_count, sensor => {
    level = 290.0 + F64(sensor % 7)
    exposure = if sensor < sensor_count / 2 { 1.0 } else { 0.0 }
    level + heating + exposure * sun + 0.1 * rng.normal()
  })
}

// Returns what a logger would send.
fn log_a_week(season: F64, edit rng: random.Rng) -> List<u8> {
  var sketch = Sketch.centred(sensor_count, row_budget)
  for _ in 0..7 * 24 { sketch.add(reading(season, edit rng)) }
  bytes.encode(sketch)
}

// Leaves a margin above the oddest of some healthy readings that the sketch hasn't seen.
fn alarm_level(basis: Basis, healthy: [List<F64>]) -> F64 {
  var oddest = 1.0
  for vector in healthy { oddest = max(oddest, basis.oddness(vector)) }
  1.5 * oddest
}

fn report(name: Str, vector: [F64], basis: Basis, alarm: F64) {
  oddness = basis.oddness(vector)
  Console.print("{name} has oddness {oddness.to_fixed(2)}")

  // This assumes that just one sensor is broken.
  if oddness > alarm and basis.blames(vector).find_max_by(blame => blame) is some(sensor) {
    Console.print("alarm: sensor {sensor} has the most blame")
  }
}

data UnreadableSketch {}

fn main() {
  var rng = random.new(1), sketch = Sketch.centred(sensor_count, row_budget)
  for season in [-3.0, 3.0] {
    received = bytes.try_decode<Sketch>(log_a_week(season, edit rng)) else fail UnreadableSketch {}
    sketch.merge(received)
  }

  Console.print("{sketch.count} readings in {sketch.row_count()} rows")
  Console.print("sensor 42 rests at {sketch.levels()[42].to_fixed(1)} K")
  Console.print("error bound: {sketch.error_bound.to_fixed(0)}")
  leading = sketch.leading(4)
  for i, direction in leading.directions {
    mark = if direction.is_uncertain { " (uncertain)" } else { "" }
    Console.print("direction {i + 1}: energy {direction.energy.to_fixed(0)}{mark}")
  }

  basis = leading.without_uncertain()
  alarm = alarm_level(basis, List.filled_by(2 * 24, _ => reading(0.0, edit rng)))
  Console.print("alarm level: {alarm.to_fixed(2)}")

  var latest = reading(0.0, edit rng)
  report("a healthy reading", latest, basis, alarm)
  latest[42] += 3.0
  report("a reading with one sensor 3 K off", latest, basis, alarm)
}
