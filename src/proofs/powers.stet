part of powers

// If a / b <= c / d <= e / f, then a / b <= e / f.
proof fn order_is_transitive(a: Int, b: Int, c: Int, d: Int, e: Int, f: Int) {
  require b > 0, d > 0, f > 0

  claim if a * d <= c * b and c * f <= e * d { a * f <= e * b }

  if a * d <= c * b and c * f <= e * d {
    mul_monotonic(a * d, c * b, f)
    mul_monotonic(c * f, e * d, b)
    scaling_keeps_order(a * f, e * b, d)
  }
}

// If two bounds hold a / b and c / d, their rounded product holds the product of those.
proof fn product_holds(
  one: Bounds,
  a: Int,
  b: Int,
  scale: Int,
  other: Bounds,
  c: Int,
  d: Int,
  other_scale: Int,
  product: Bounds,
) {
  require scale > 0, other_scale > 0
  require one.hold(a, b, scale), other.hold(c, d, other_scale)
  require product.surround_product(one, other, other_scale)

  claim product.hold(a * c, b * d, scale)

  product_grows(one.low.value() * b, other.low.value() * d, a * scale, c * other_scale)
  mul_monotonic(product.low.value() * other_scale, one.low.value() * other.low.value(), b * d)
  scaling_keeps_order(product.low.value() * (b * d), a * c * scale, other_scale)

  product_grows(a * scale, c * other_scale, one.high.value() * b, other.high.value() * d)
  mul_monotonic(one.high.value() * other.high.value(), product.high.value() * other_scale, b * d)
  scaling_keeps_order(a * c * scale, product.high.value() * (b * d), other_scale)
}
