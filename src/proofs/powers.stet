part of powers

// If two bounds hold a / b and c / d, their rounded product holds the product of those.
pub proof fn product_holds(
  one: Bounds,
  a: Int,
  b: Int,
  scale: Int,
  other: Bounds,
  c: Int,
  d: Int,
  other_scale: Int,
  product: Bounds,
) {
  require scale > 0, other_scale > 0
  require one.hold(a, b, scale), other.hold(c, d, other_scale)
  require product.surround_product(one, other, other_scale)

  claim product.hold(a * c, b * d, scale)

  mul_monotonic(product.low.value() * other_scale, one.low.value() * other.low.value(), b * d)

  product_grows(a * scale, c * other_scale, one.high.value() * b, other.high.value() * d)
}
