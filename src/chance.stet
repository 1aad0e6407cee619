// Exact chances: the small ones that people write, and the large ones that a cross gives.

import big { Nat }
import ./division { divide }

// A chance that someone chose, such as 95 out of 100. It's checked where it's used, so that a bad
// one fails the call and doesn't stop the program.
pub data Ratio { numerator: Int, denominator: Int }

// Reads "0.125", "12.5%" or "1/8" exactly, and returns it in lowest terms. Returns none for
// anything else, or if the numerator or the denominator as written doesn't fit in 63 bits.
export fn Ratio.parse(text: [u8]) -> Ratio? {
  claim never panics
  claim terminates
  claim if result is some(ratio) { ratio.numerator >= 0 and ratio.denominator > 0 }

  written = try read_as_written(text)
  if written.denominator == 0 { return none }

  common = written.numerator.gcd(written.denominator)
  Ratio { numerator: written.numerator / common, denominator: written.denominator / common }
}

fn read_as_written(text: [u8]) -> Ratio? {
  if text.cut('/') is (above, some(below)) {
    return Ratio { numerator: try above.parse_digits(10), denominator: try below.parse_digits(10) }
  }

  (number, scale) = if text.strip_suffix("%") is some(percent) { (percent, 100) } else { (text, 1) }
  (whole, after_point) = number.cut('.')
  places = after_point else ""
  Ratio {
    numerator: try concat([whole, places]).parse_digits(10),
    denominator: try (try 10.checked_pow(places.size)).checked_mul(scale),
  }
}

// An exact probability. The fractions of one cross share a denominator, so they may not be in
// lowest terms. A Nat's limbs are its digits in base 2^64, with the lowest first.
pub data Fraction { numerator: Nat, denominator: Nat } where not denominator.is_zero()

// Writes the fraction in lowest terms, as in "9/16" or "1/1".
export fn Fraction.text(self) -> Text {
  common = @numerator.gcd(@denominator)
  "{divide(@numerator, common)}/{divide(@denominator, common)}"
}

// Returns the nearest double, for display.
export fn Fraction.to_float(self) -> F64 {
  quotient = @numerator.to_integer().divide_to_float(@denominator.to_integer())

  // No chance overflows a double, but a fraction that C has filled in itself can.
  quotient else F64.infinity()
}
