// The arithmetic for compiling a crop, which has to be proved never to panic.
//
// Nat's own `mul`, `div_rem`, `gcd` and `decimal` are recursive, so code that calls them can't be
// proved never to run out of stack. These use only loops, and are slower. So call them from code
// that `Crop.compile` reaches, and elsewhere call Nat's methods and division.stet.

import big { Nat, NatDivision }
import ./chance { Fraction }

pub fn multiply(number: Nat, factor: Nat) -> Nat {
  claim result.value() == number.value() * factor.value()

  var product = Nat.zero(), doubled = copy number, halved = copy factor
  while not halved.is_zero() {
    invariant product.value() + doubled.value() * halved.value() == number.value() * factor.value()
    decreases halved.value()

    if halved.is_odd() { product = product.add(doubled) }
    doubled = doubled.add(doubled)
    halved = halved.shr(1)
  }

  product
}

// Writes what `Fraction.text` does.
pub fn fraction_text(fraction: Fraction) -> Text {
  var common = copy fraction.denominator, rest = copy fraction.numerator
  while common.long_div_rem(rest) is some(division) {
    decreases rest.value()

    common = replace(edit rest, division.remainder)
  }

  above = long_divide(fraction.numerator, common).quotient
  below = long_divide(fraction.denominator, common).quotient
  "{digits_of(above)}/{digits_of(below)}"
}

fn digits_of(number: Nat) -> Text {
  var digits = "", rest = copy number
  loop {
    decreases rest.value()

    division = long_divide(rest, Nat.from_u64(10))
    digits = "{division.remainder.to_u64() else panic("it's below ten")}{digits}"
    rest = division.quotient
    if rest.is_zero() { return digits }
  }
}

fn long_divide(number: Nat, divisor: Nat) -> NatDivision {
  number.long_div_rem(divisor) else panic("the divisor is not zero")
}
