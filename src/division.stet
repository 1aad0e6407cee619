// Divides by a number that isn't zero. Compiling a crop can't use these, as nonrecursive.stet
// explains.

import big { Nat }

// Rounds down.
pub fn divide(number: Nat, divisor: Nat) -> Nat {
  division = number.div_rem(divisor) else panic("the divisor is not zero")
  division.quotient
}

pub fn divide_up(number: Nat, divisor: Nat) -> Nat {
  division = number.div_rem(divisor) else panic("the divisor is not zero")
  if division.remainder.is_zero() { return division.quotient }
  division.quotient.add(Nat.from_u64(1))
}
