test "a problem says what was wrong" {
  expect "{Problem.wrong_size(Mismatch { expected: 2, found: 3 })}"
    == "expected vectors of size 2, but found 3"

  expect "{Problem.not_finite(7)}" == "entry 7 of the vector isn't finite"
}

test "a refused removal says what was wrong" {
  expect "{Problem.no_such_sensor(3)}" == "there's no sensor 3, counting from 0"
  expect "{Problem.only_sensor}" == "a sketch's only sensor can't be removed"
}

test "a problem that holds no numbers has a fixed text" {
  expect "{Problem.zero_direction}" == "a vector of zeros has no direction"
  expect "{Problem.too_large}" == "the numbers are too large to work with, so scale them down"
  expect "{Problem.too_many_vectors}" == "the count of vectors wouldn't fit in an Int"
  expect "{Problem.mixed_kinds}" == "a plain sketch and a centred one can't be merged"
  expect "{Problem.nothing_to_compare}"
    == "the directions leave nothing unexplained to compare a reading with"
}
