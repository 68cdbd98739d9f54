import system { FakeLog, FakeStdout }

test "the demo finds both patterns, and the broken sensor" {
  var stdout = FakeStdout.new()
  code = with Console = edit stdout, Log = FakeLog.new() { main() }
  expect code == 0
  expect stdout.out.utf8_lossy().lines() == [
    "336 readings in 15 rows",
    "sensor 42 rests at 290.4 K",
    "error bound: 63",
    "direction 1: energy 806731",
    "direction 2: energy 17072",
    "direction 3: energy 3 (uncertain)",
    "direction 4: energy 2 (uncertain)",
    "alarm level: 1.50",
    "a healthy reading has oddness 0.82",
    "a reading with one sensor 3 K off has oddness 4.48",
    "alarm: sensor 42 has the most blame",
  ]
}

fn reported(vector: [F64], basis: Basis) -> Text {
  var stdout = FakeStdout.new()
  with Console = edit stdout { report("it", vector, basis, 1.5) }
  stdout.out.utf8_lossy()
}

test "a dead sensor is named, though its residual is the smallest" {
  var sketch = Sketch.centred(3, 6)
  sketch.add([293.0, 291.0, 291.0])
  sketch.add([287.0, 289.0, 289.0])
  sketch.add([290.0, 290.1, 289.9])
  sketch.add([290.0, 289.9, 290.1])
  expect reported([0.0, 290.0, 290.0], sketch.leading(1)).contains("alarm: sensor 0 ")
}

test "the sensor that's named is the broken one, whatever its part in the directions" (seed: u32) {
  // Three sensors follow the weather, each by its own amount, and the rest follow the heating.
  var rng = random.new(seed), sketch = Sketch.centred(12, 8)
  swings = List.filled_by(12, _ => 1.0 + 4.0 * rng.float())
  readings = List.filled_by(100, _ => {
    (weather, heating) = (rng.normal(), rng.normal())
    List.filled_by(12, i => {
      290.0 + swings[i] * (if i < 3 { weather } else { heating }) + 0.1 * rng.normal()
    })
  })

  for vector in readings[1..] { sketch.add(vector) }
  basis = sketch.leading(2)
  for broken in 0..12 {
    var latest = copy readings[0]
    latest[broken] = [0.0, 390.0, 9.9e37][rng.below(3)]
    expect reported(latest, basis).contains("alarm: sensor {broken} ")
  }
}
