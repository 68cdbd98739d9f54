import ./rotation { rotated }

test "a row is doubtful once it's 1e12 times shorter than the sensors that cancel in it" {
  (weak, count) = each((1.1e-12, 0), (0.9e-12, 1))
  rows = rotated([[1.0, 1.0], [weak / 2.0.sqrt(), -weak / 2.0.sqrt()]])
  expect rows.size == 2 and split_off_doubtful(rows, [], 2).doubtful.size == count
}

test "a row is neither rounding nor doubtful, however short, if it's all that a sensor read" {
  weak = each(1e-13, 1e-140)
  rows = rotated([[1.0, weak], [1.0, -weak]])
  expect rows.size == 2
  expect split_off_doubtful(rows, [], 2) == SplitRows { real: rows, doubtful: [] }
}

test "a sensor's level counts toward its rounding, but only beside a far stronger row" {
  (strong, level, count) = each((1.0, 293.0, 1), (1.0, 0.0, 0), (0.01, 293.0, 0))
  rows = rotated([[strong, 0.0], [0.0, 1e-13]])
  expect split_off_doubtful(rows, [0.0, level], 3).doubtful.size == count
}

test "a trace of a huge sensor doesn't make a row doubtful" {
  rows = [[1e38, 0.0], [1e-12, 1.0]].map(values => Row.of(values.list()))
  expect split_off_doubtful(rows, [], 2) == SplitRows { real: rows, doubtful: [] }
}
