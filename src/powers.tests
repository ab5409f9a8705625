test "the table of powers agrees with multiplying, on both sides of its end" {
  exponent = each(0, 1, 26, 27, 28, 1074, 5183, 5184, 5185)
  expect power_of_5(exponent) == Integer.from_int(5).pow(exponent)
}

// Loose bounds would be true too, but would leave most comparisons to long multiplication.
test "the bounds are within a few ticks" (n: u64, shift: u8, fives: i16) {
  bounds = log_bounds(Nat.from_u64(max(n, 1)).shl(shift))
  expect bounds.high - bounds.low <= 3
  expect twos_to_cover(fives) + twos_to_cover(-Int(fives)) <= 2
}
