// Interval arithmetic on whole numbers. It serves both for real values, which are counted in
// grains, and for the integers that the controller holds.
import big { Integer }
import ./real { greater, is_at_most, lesser, zero }

part proofs/range

// The numbers from `low` to `high`, including both.
pub data Range { low: Integer, high: Integer }

// The number top / bottom. Proofs only combine fractions that have the same bottom.
pub spec data Fraction { top: Int, bottom: Int }

pub spec fn whole(n: Int) -> Fraction { Fraction { top: n, bottom: 1 } }

pub spec fn Fraction.with_top(self, top: Int) -> Fraction { Fraction { top, bottom: @bottom } }

pub spec fn size(n: Int) -> Int { max(n, -n) }

pub spec fn Range.has(self, x: Fraction) -> Bool {
  x.bottom > 0 and @low.value() * x.bottom <= x.top <= @high.value() * x.bottom
}

pub spec fn are_in(x: Fraction, y: Fraction, a: Range, b: Range) -> Bool {
  a.has(x) and b.has(y) and x.bottom == y.bottom
}

pub spec fn product(x: Fraction, y: Fraction) -> Fraction {
  Fraction { top: x.top * y.top, bottom: x.bottom * y.bottom }
}

pub fn Range.point(number: Integer) -> Range { Range { low: number, high: number } }

pub fn Range.includes_zero(self) -> Bool {
  claim result == (@low.value() <= 0 <= @high.value())

  is_at_most(@low, zero) and is_at_most(zero, @high)
}

pub fn Range.is_inside(self, outer: Range) -> Bool {
  claim result == (outer.low.value() <= @low.value() and @high.value() <= outer.high.value())

  is_at_most(outer.low, @low) and is_at_most(@high, outer.high)
}

// The furthest that a member is from zero.
pub fn Range.magnitude(self) -> Integer {
  claim every x: Fraction {
    if @has(x) { size(x.top) <= result.value() * x.bottom }
  }

  greater(@low.abs(), @high.abs())
}

// The nearest that a member is to zero.
pub fn Range.least_magnitude(self) -> Integer {
  claim every x: Fraction {
    if @has(x) { 0 <= result.value() * x.bottom <= size(x.top) }
  }

  if @includes_zero() { zero } else { lesser(@low.abs(), @high.abs()) }
}

pub fn Range.negate(self) -> Range {
  claim every x: Fraction {
    if @has(x) { result.has(x.with_top(-x.top)) }
  }

  Range { low: @high.neg(), high: @low.neg() }
}

pub fn Range.abs(self) -> Range {
  claim every x: Fraction {
    if @has(x) { result.has(x.with_top(size(x.top))) }
  }

  Range { low: @least_magnitude(), high: @magnitude() }
}

pub fn Range.add(self, other: Range) -> Range {
  claim every x: Fraction, y: Fraction {
    if are_in(x, y, self, other) { result.has(x.with_top(x.top + y.top)) }
  }

  Range { low: @low.add(other.low), high: @high.add(other.high) }
}

pub fn Range.subtract(self, other: Range) -> Range {
  claim every x: Fraction, y: Fraction {
    if are_in(x, y, self, other) { result.has(x.with_top(x.top - y.top)) }
  }

  Range { low: @low.sub(other.high), high: @high.sub(other.low) }
}

pub fn Range.min(self, other: Range) -> Range {
  claim every x: Fraction, y: Fraction {
    if are_in(x, y, self, other) { result.has(x.with_top(min(x.top, y.top))) }
  }

  Range { low: lesser(@low, other.low), high: lesser(@high, other.high) }
}

pub fn Range.max(self, other: Range) -> Range {
  claim every x: Fraction, y: Fraction {
    if are_in(x, y, self, other) { result.has(x.with_top(max(x.top, y.top))) }
  }

  Range { low: greater(@low, other.low), high: greater(@high, other.high) }
}

// The least range that has all of both.
pub fn Range.hull(self, other: Range) -> Range {
  claim result.low.value() == min(@low.value(), other.low.value())
  claim result.high.value() == max(@high.value(), other.high.value())

  Range { low: lesser(@low, other.low), high: greater(@high, other.high) }
}

pub fn Range.nearest_to(self, number: Integer) -> Integer {
  claim result.value() == min(max(number.value(), @low.value()), @high.value())

  lesser(greater(number, @low), @high)
}

pub fn Range.clamp(self, limits: Range) -> Range {
  @max(Range.point(limits.low)).min(Range.point(limits.high))
}

pub fn Range.multiply(self, other: Range) -> Range {
  claim every x: Fraction, y: Fraction {
    if are_in(x, y, self, other) { result.has(product(x, y)) }
  } by {
    corners_cover(self, other, x, y, result)
  }

  (a, b) = (@low.mul(other.low), @low.mul(other.high))
  (c, d) = (@high.mul(other.low), @high.mul(other.high))
  Range { low: lesser(lesser(a, b), lesser(c, d)), high: greater(greater(a, b), greater(c, d)) }
}

// This is narrower than multiplying a range by itself, since a square is never negative.
pub fn Range.square(self) -> Range {
  claim every x: Fraction {
    if @has(x) { result.has(product(x, x)) }
  }

  (least, most) = (@least_magnitude(), @magnitude())
  squares = Range { low: least.mul(least), high: most.mul(most) }
  prove every x: Fraction {
    if @has(x) { squares.has(product(x, x)) }
  } by {
    squares_keep_order(least.value() * x.bottom, size(x.top))

    // The upper end follows in the same way.
    squares_keep_order(size(x.top), most.value() * x.bottom)
  }

  squares
}

// Multiplies by a positive number.
pub fn Range.times(self, factor: Integer) -> Range {
  claim every x: Fraction {
    if @has(x) and factor.value() > 0 { result.has(x.with_top(x.top * factor.value())) }
  }

  Range { low: @low.mul(factor), high: @high.mul(factor) }
}

// Divides by a positive number, and rounds each end as it's told to.
pub fn Range.over(self, divisor: Integer, low: Round, high: Round) -> Range {
  claim if divisor.value() > 0 {
    big.is_rounded_quotient(result.low.value(), @low.value(), divisor.value(), low)
      and big.is_rounded_quotient(result.high.value(), @high.value(), divisor.value(), high)
  }

  Range { low: real.divide(@low, divisor, low), high: real.divide(@high, divisor, high) }
}

// Divides by a range that doesn't include zero, and rounds each end as it's told to.
pub fn Range.divide(self, divisor: Range, low: Round, high: Round) -> Range {
  proved require not divisor.includes_zero()
  claim every x: Fraction, y: Fraction, q: Fraction {
    if are_in(x, y, self, divisor) and is_quotient(q, x, y, low, high) { result.has(q) }
  }

  is_negative = is_at_most(divisor.high, zero)
  dividend = if is_negative { @negate() } else { self }
  (least, most) = (divisor.least_magnitude(), divisor.magnitude())
  (by_least, by_most) = (dividend.over(least, low, high), dividend.over(most, low, high))
  quotients = Range {
    low: lesser(by_least.low, by_most.low),
    high: greater(by_least.high, by_most.high),
  }

  prove every x: Fraction, y: Fraction, q: Fraction {
    if are_in(x, y, self, divisor) and is_quotient(q, x, y, low, high) { quotients.has(q) }
  } by {
    top = if is_negative { -x.top } else { x.top }
    prove least.value() > 0 and most.value() > 0
    prove is_negative == (y.top < 0)
    prove dividend.has(x.with_top(top))
    if low == :floor {
      quotient_is_at_most(
        q.top,
        top,
        size(y.top),
        dividend.high.value(),
        least.value(),
        most.value(),
        quotients.high.value(),
        x.bottom,
      )
      quotient_is_at_most(
        -q.top,
        -top,
        size(y.top),
        -dividend.low.value(),
        least.value(),
        most.value(),
        -quotients.low.value(),
        x.bottom,
      )
    } else {
      truncates(by_least.low.value(), dividend.low.value(), least.value())
      truncates(by_least.high.value(), dividend.high.value(), least.value())
      truncates(by_most.low.value(), dividend.low.value(), most.value())
      truncates(by_most.high.value(), dividend.high.value(), most.value())
      truncation_is_between(
        top,
        size(y.top),
        dividend.low.value(),
        dividend.high.value(),
        least.value(),
        most.value(),
      )
    }
  }

  quotients
}

// Rounding outward covers exact quotients, and rounding toward zero covers truncated ones.
pub spec fn is_quotient(q: Fraction, x: Fraction, y: Fraction, low: Round, high: Round) -> Bool {
  q.bottom == x.bottom and match (low, high) {
    (:floor, :ceiling) => q.top * y.top == x.top * x.bottom
    (:down, :down) => x.bottom == 1 and y.top != 0 and q.top == x.top / y.top
    else => false
  }
}

// Writes a range of grains to six digits, rounded outward.
pub fn Range.text(self) -> Text { @rounded_outward(6).exact_text() }

// Writes a range that the reader has to stay inside, so it's rounded inward.
pub fn Range.limits_text(self) -> Text { @rounded_inward(12).exact_text() }

fn Range.exact_text(self) -> Text { "[{real.text(@low)}, {real.text(@high)}]" }

fn Range.rounded_outward(self, digits: Size) -> Range {
  claim result.low.value() <= @low.value() and @high.value() <= result.high.value()

  Range { low: real.round_down(@low, digits), high: real.round_up(@high, digits) }
}

// A range that has no member this short is left as it is.
fn Range.rounded_inward(self, digits: Size) -> Range {
  claim @low.value() <= result.low.value() and result.high.value() <= @high.value()
  claim if @low.value() <= @high.value() { result.low.value() <= result.high.value() }

  inner = Range { low: real.round_up(@low, digits), high: real.round_down(@high, digits) }
  if is_at_most(inner.low, inner.high) { inner } else { self }
}
