// The arithmetic behind the claims on ranges.
part of range

proof fn corners_cover(a: Range, b: Range, x: Fraction, y: Fraction, products: Range) {
  require are_in(x, y, a, b)
  require products.has(whole(a.low.value() * b.low.value())),
    products.has(whole(a.low.value() * b.high.value()))
  require products.has(whole(a.high.value() * b.low.value())),
    products.has(whole(a.high.value() * b.high.value()))
  claim products.has(product(x, y))

  d = x.bottom
  product_is_between_corners(
    x.top,
    y.top,
    a.low.value() * d,
    a.high.value() * d,
    b.low.value() * d,
    b.high.value() * d,
    products.low.value() * (d * d),
    products.high.value() * (d * d),
  )
}

pub proof fn truncates(q: Int, dividend: Int, divisor: Int) {
  require divisor > 0, big.is_rounded_quotient(q, dividend, divisor, :down)
  claim q == dividend / divisor
}

proof fn product_is_between_corners(
  x: Int,
  y: Int,
  a: Int,
  b: Int,
  c: Int,
  d: Int,
  low: Int,
  high: Int,
) {
  require a <= x <= b, c <= y <= d
  require low <= a * c <= high, low <= a * d <= high, low <= b * c <= high, low <= b * d <= high
  claim low <= x * y <= high
}

proof fn squares_keep_order(a: Int, b: Int) {
  require 0 <= a <= b
  claim a * a <= b * b
}

proof fn quotient_is_at_most(
  q: Int,
  x: Int,
  y: Int,
  top: Int,
  least: Int,
  most: Int,
  limit: Int,
  parts: Int,
) {
  require parts > 0,
    least > 0,
    least * parts <= y <= most * parts,
    x <= top * parts,
    q * y == x * parts
  require top <= limit * least, top <= limit * most
  claim q <= limit * parts

  prove x <= limit * y
}

proof fn truncation_is_between(x: Int, y: Int, a: Int, b: Int, c: Int, d: Int) {
  require a <= x <= b, 0 < c <= y <= d
  claim min(a / c, a / d) <= x / y <= max(b / c, b / d)
}
