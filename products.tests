test "a binary fraction is within 0.56 of its last bit" (n: Magnitude) {
  error = i128(in_binary(n)) * unit - (i128(n) << 64)
  expect error.abs() < unit / 100 * 56
}
