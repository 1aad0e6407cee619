// Compares a fraction's power with a limit, exactly, even if the power is too long to write out.
//
// This is shortfall.stet's quick route for one plant. Unlike the sum for several plants, a power
// can tie only while it's short, so its bounds never have to settle a tie.

part proofs/powers

import big { Nat, power }
import ./chance { Fraction }
import ./division { divide, divide_up }

// Returns true if base ^ exponent <= limit / out_of.
pub fn is_power_at_most(base: Fraction, exponent: Int, limit: u64, out_of: u64) -> Bool {
  require exponent >= 0, out_of > 0

  spec above = power(base.numerator.value(), exponent)
  spec below = power(base.denominator.value(), exponent)

  claim result == (above * out_of <= limit * below)

  // Bounds could never settle a tie. But the powers of a fraction between 0 and 1 at least double
  // their denominator each time, so none after these equals a limit whose denominator is a u64.
  if exponent < 64 {
    return is_at_most(base.numerator.pow(exponent), base.denominator.pow(exponent), limit, out_of)
  }

  // The first pass has 64 bits, like the limit. A sum for several plants has to start with more,
  // since its first term can be far smaller than its total.
  var scale = Nat.from_u64(1 << 32)
  loop {
    scale = scale.mul(scale)
    bounds = power_bounds(base, exponent, scale)

    if is_at_most(bounds.high, scale, limit, out_of) { return true }
    if not is_at_most(bounds.low, scale, limit, out_of) { return false }
  }
}

pub fn is_at_most(above: Nat, below: Nat, limit: u64, out_of: u64) -> Bool {
  claim result == (above.value() * out_of <= limit * below.value())

  above.mul(Nat.from_u64(out_of)).compare(Nat.from_u64(limit).mul(below)) <= 0
}

// A fraction lies from low / scale to high / scale.
pub data Bounds { low: Nat, high: Nat }

pub spec fn Bounds.hold(self, above: Int, below: Int, scale: Int) -> Bool {
  0 <= above and 0 < below and @low.value() * below <= above * scale <= @high.value() * below
}

// Each call halves the exponent, so this goes 64 calls deep at most.
pub fn power_bounds(base: Fraction, exponent: Int, scale: Nat) -> Bounds {
  proved require exponent >= 0, scale.value() > 0

  spec above = base.numerator.value()
  spec below = base.denominator.value()

  claim result.hold(power(above, exponent), power(below, exponent), scale.value())

  if exponent == 0 { return Bounds { low: copy scale, high: copy scale } }

  half = power_bounds(base, exponent / 2, scale)
  squared = half.times(half, scale)

  spec half_above = power(above, exponent / 2)
  spec half_below = power(below, exponent / 2)
  proof big.exponents_add(above, exponent / 2, exponent / 2)
  proof big.exponents_add(below, exponent / 2, exponent / 2)
  proof product_holds(
    half,
    half_above,
    half_below,
    scale.value(),
    half,
    half_above,
    half_below,
    scale.value(),
    squared,
  )
  if exponent % 2 == 0 { return squared }

  exact = Bounds { low: copy base.numerator, high: copy base.numerator }
  bounds = squared.times(exact, base.denominator)
  proof product_holds(
    squared,
    half_above * half_above,
    half_below * half_below,
    scale.value(),
    exact,
    above,
    below,
    below,
    bounds,
  )
  bounds
}

// Multiplies by bounds that are on `other_scale`, and rounds outward. An exact product stays exact.
pub fn Bounds.times(self, other: Bounds, other_scale: Nat) -> Bounds {
  proved require other_scale.value() > 0

  claim result.surround_product(self, other, other_scale.value())

  Bounds {
    low: divide(@low.mul(other.low), other_scale),
    high: divide_up(@high.mul(other.high), other_scale),
  }
}

pub spec fn Bounds.surround_product(self, one: Bounds, other: Bounds, other_scale: Int) -> Bool {
  @low.value() * other_scale <= one.low.value() * other.low.value()
    and one.high.value() * other.high.value() <= @high.value() * other_scale
}
