test "an energy may overflow or vanish, but is never NaN" {
  expect energy_of([3.0, -4.0]) == 25.0
  expect energy_of([1e200, -1e200]) == F64.infinity()
  expect energy_of([1e-200]) == 0.0
}
