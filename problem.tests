test "a problem that holds no numbers has a fixed text" {
  expect "{Problem.zero_direction}" == "a vector of zeros has no direction"
  expect "{Problem.too_large}" == "the numbers are too large to work with, so scale them down"
  expect "{Problem.too_many_vectors}" == "the count of vectors wouldn't fit in an Int"
  expect "{Problem.mixed_kinds}" == "a plain sketch and a centred one can't be merged"
  expect "{Problem.nothing_to_compare}"
    == "the directions leave nothing unexplained to compare a reading with"
}
