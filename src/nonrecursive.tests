test "a fraction has the same text without recursion" (above: Nat, below: Nat, common: Nat) {
  if below.is_zero() or common.is_zero() { return }
  chance = Fraction { numerator: above.mul(common), denominator: below.mul(common) }
  expect fraction_text(chance) == chance.text()
}
