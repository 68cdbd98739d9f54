// Learns how four thermometers move, names one that breaks, and carries on after one dies.
import directions { Sketch }
import random

// They read in kelvin, and warm and cool together.
fn healthy_reading(edit rng: random.Rng) -> List<F64> {
  warmth = 2.0 * rng.normal()
  [291.0, 293.0, 295.0, 297.0].map(level => level + warmth + 0.1 * rng.normal())
}

fn only(live: [Int], reading: [F64]) -> List<F64> { live.map(sensor => reading[sensor]) }

// `live` says which thermometer is at each of the sketch's positions.
fn watch(sketch: Sketch, live: [Int], healthy: [List<F64>], latest: [[F64; 4]]) {
  basis = sketch.leading(1).without_uncertain()

  // The alarm level is above the oddest of some healthy readings that the sketch hasn't seen.
  var oddest = 1.0
  for reading in healthy { oddest = max(oddest, basis.oddness(only(live, reading))) }
  alarm_level = 1.5 * oddest
  Console.print("watching sensors {live}, with an alarm at {alarm_level.to_fixed(1)}")

  for raw in latest {
    reading = only(live, raw)
    oddness = basis.oddness(reading)
    Console.print("  {raw} has oddness {oddness.to_fixed(1)}")
    if oddness > alarm_level and basis.blames(reading).find_max_by(blame => blame) is some(at) {
      Console.print("    alarm: check sensor {live[at]}")
    }
  }
}

fn main() {
  var rng = random.new(1), sketch = Sketch.centred(dimension: 4, row_budget: 8)
  for _ in 0..1000 { sketch.add(healthy_reading(edit rng)) }
  healthy = List.filled_by(1000, _ => healthy_reading(edit rng))

  all_well = [294.1, 295.9, 298.0, 300.1]
  sensor_2_low = [294.1, 295.9, 296.0, 300.1]
  sensor_1_dead = [294.1, 0.0, 298.0, 300.1]
  sensor_3_low_too = [294.1, 0.0, 298.0, 298.1]
  var live: List<Int> = [0, 1, 2, 3]
  watch(sketch, live, healthy, [all_well, sensor_2_low, sensor_1_dead, sensor_3_low_too])

  // The dead sensor hides the other fault. Once you've checked that it's dead, remove it.
  sketch.remove_sensor(1)
  live.remove(1)
  watch(sketch, live, healthy, [sensor_1_dead, sensor_3_low_too])
}
