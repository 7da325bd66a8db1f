// Interval arithmetic on whole numbers. It serves both for real values, which are counted in
// grains, and for the integers that the controller holds.
import big { Integer }
import ./real { greater, lesser }

// The numbers from `low` to `high`, including both.
pub data Range { low: Integer, high: Integer }

pub fn Range.point(number: Integer) -> Range { Range { low: number, high: number } }

pub fn Range.includes_zero(self) -> Bool { @low.sign() <= 0 <= @high.sign() }

// The furthest that a member is from zero.
pub fn Range.magnitude(self) -> Integer { greater(@low.abs(), @high.abs()) }

// The nearest that a member is to zero.
pub fn Range.least_magnitude(self) -> Integer {
  if @includes_zero() { Integer.from_int(0) } else { lesser(@low.abs(), @high.abs()) }
}

pub fn Range.negate(self) -> Range { Range { low: @high.neg(), high: @low.neg() } }

pub fn Range.abs(self) -> Range { Range { low: @least_magnitude(), high: @magnitude() } }

pub fn Range.add(self, other: Range) -> Range {
  Range { low: @low.add(other.low), high: @high.add(other.high) }
}

pub fn Range.subtract(self, other: Range) -> Range {
  Range { low: @low.sub(other.high), high: @high.sub(other.low) }
}

pub fn Range.min(self, other: Range) -> Range {
  Range { low: lesser(@low, other.low), high: lesser(@high, other.high) }
}

pub fn Range.max(self, other: Range) -> Range {
  Range { low: greater(@low, other.low), high: greater(@high, other.high) }
}

pub fn Range.multiply(self, other: Range) -> Range {
  (a, b) = (@low.mul(other.low), @low.mul(other.high))
  (c, d) = (@high.mul(other.low), @high.mul(other.high))
  Range { low: lesser(lesser(a, b), lesser(c, d)), high: greater(greater(a, b), greater(c, d)) }
}

// This is narrower than multiplying a range by itself, since a square is never negative.
pub fn Range.square(self) -> Range {
  Range { low: @least_magnitude().mul(@least_magnitude()), high: @magnitude().mul(@magnitude()) }
}

// Multiplies by a positive number.
pub fn Range.times(self, factor: Integer) -> Range {
  Range { low: @low.mul(factor), high: @high.mul(factor) }
}

// Divides by a positive number, and rounds each end as it's told to.
pub fn Range.over(self, divisor: Integer, low: Round, high: Round) -> Range {
  Range { low: real.divide(@low, divisor, low), high: real.divide(@high, divisor, high) }
}

// Divides by a range that doesn't include zero, and rounds each end as it's told to.
pub fn Range.divide(self, divisor: Range, low: Round, high: Round) -> Range {
  dividend = if divisor.low.negative { @negate() } else { self }
  by_least = dividend.over(divisor.least_magnitude(), low, high)
  by_most = dividend.over(divisor.magnitude(), low, high)
  Range { low: lesser(by_least.low, by_most.low), high: greater(by_least.high, by_most.high) }
}

// Writes a range of grains to six digits, rounded outward.
pub fn Range.text(self) -> Text {
  "[{real.text(real.round_down(@low, 6))}, {real.text(real.round_up(@high, 6))}]"
}
