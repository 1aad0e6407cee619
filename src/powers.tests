import /tests/helpers { fraction }

test "a tie counts, up to the largest power that can be one" {
  expect is_power_at_most(fraction(9, 10), 2, 81, 100)
  expect is_power_at_most(fraction(3, 6), 63, 1, 1 << 63)
  expect not is_power_at_most(fraction(3, 6), 63, 1, (1 << 63) + 1)
  expect is_power_at_most(fraction(3, 6), 64, 1, u64.max_value())
}

test "limits just either side of a power are told apart" (step: u8, extra: u8) {
  base = fraction(1000 - Int(step), 1001)
  exponent = 64 + Int(extra)
  out_of: u64 = 9_999_999_999_999_999_999
  scaled = base.numerator.pow(exponent).mul(Nat.from_u64(out_of))
  just_under = divide(scaled, base.denominator.pow(exponent)).to_u64() else panic("it's below one")
  expect not is_power_at_most(base, exponent, just_under, out_of)
  expect is_power_at_most(base, exponent, just_under + 1, out_of)
}
