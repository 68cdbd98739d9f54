// Sensors that report a huge error value for a while, and are then removed.
import bytes
import directions { Sketch }
import json

// What many instruments report for an open thermocouple.
const overload = 9.9e37

fn read_back(sketch: Sketch) -> Sketch {
  expect bytes.try_decode<Sketch>(bytes.encode(sketch)) == sketch
  json.decode<Sketch>(json.encode(sketch))
}

test "an overloaded sensor leaves no trace in a centred sketch" {
  huge = each(overload, 1e12, 1e15, -1e100)
  var sketch = Sketch.centred(2, 4)
  for n in 0..6 {
    sketch.add([290.0 + 2.0 * F64(n % 2), if n < 2 { 293.0 } else { huge }])
  }

  if each(false, true) { sketch = read_back(sketch) }

  sketch.remove_sensor(1)
  expect sketch.count == 6 and sketch.levels() == [291.0]
  expect sketch.total_energy.is_near(6.0, 1e-12) and sketch.error_bound < 1e-12
  expect sketch.leading(4).directions is [only]
    and only.energy.is_near(6.0, 1e-12)
    and not only.is_uncertain

  expect sketch.leading(0).oddness([301.0]).is_near(100.0, 1e-11)
}

test "two sensors that overload together leave no trace in a plain sketch" {
  var sketch = Sketch.new(4, 6)
  healthy = [3.0, 1.0, 4.0, 2.0]
  for reading in [healthy, [3.0, overload, 4.0, overload], healthy] {
    for _ in 0..4 { sketch.add(reading) }
  }

  sketch.remove_sensor(3)
  sketch.remove_sensor(1)
  expect sketch.count == 12
  expect sketch.total_energy.is_near(300.0, 1e-11) and sketch.error_bound < 1e-11
  [only] = sketch.leading(6).directions else panic("it should have one direction")
  expect only.vector[0].is_near(0.6, 1e-14) and only.vector[1].is_near(0.8, 1e-14)
  expect only.energy.is_near(300.0, 1e-11) and not only.is_uncertain
}
