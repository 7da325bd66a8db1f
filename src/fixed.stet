// Fixed-point numbers: at scale s, the integer n stands for n / 2^s.
import big { Integer }
import ./range { Fraction, Range, size, whole }
import ./real
import ./source { Bits }

// The finest scale at which half a step is still a whole number of grains.
pub const max_scale = real.places - 1

pub type Scale = Int where it <= max_scale

const fives: Integer = Integer.from_int(5).pow(real.places)

pub fn power_of_two(exponent: Size) -> Integer {
  claim result.value() == big.power(2, exponent)

  Integer.from_int(1).shl(exponent)
}

// What the integer 1 stands for, in grains.
pub fn step(scale: Scale) -> Integer {
  claim result.value() == step_size(scale)

  fives.shl(real.places - scale)
}

pub fn half_step(scale: Scale) -> Integer {
  claim 2 * result.value() == step_size(scale)

  fives.shl(max_scale - scale)
}

pub spec fn step_size(scale: Int) -> Int {
  opaque

  claim result > 0

  fives.value() * big.power(2, real.places - scale)
}

// These two say that a step really is 2^-scale.
pub proof fn scale_zero_is_whole() { claim step_size(0) == real.one.value() }

pub proof fn shifting_divides_the_step(scale: Int, count: Int) {
  require count >= 0, scale + count <= max_scale
  claim step_size(scale) == step_size(scale + count) * big.power(2, count)

  big.exponents_add(2, real.places - scale - count, count)
}

pub proof fn steps_multiply(a: Int, b: Int) {
  require a <= max_scale, b <= max_scale, a + b <= max_scale
  claim step_size(a) * step_size(b) == step_size(a + b) * real.one.value()

  big.exponents_add(2, real.places - a, real.places - b)
  big.exponents_add(2, real.places - a - b, real.places)
}

// A word's most negative number is left out, so that any value can be negated.
pub fn fits(range: Range, bits: Bits) -> Bool {
  claim result == (max(size(range.low.value()), size(range.high.value())) < big.power(2, bits - 1))

  range.magnitude().compare(power_of_two(bits - 1)) < 0
}

// The integer that stands for the nearest multiple of a step. A tie goes up.
pub fn nearest(grains: Integer, scale: Scale) -> Integer {
  claim rounds_to(grains.value(), scale, result.value())

  real.divide(grains.add(half_step(scale)), step(scale), :floor)
}

pub spec fn rounds_to(grains: Int, scale: Int, n: Int) -> Bool {
  -step_size(scale) < 2 * (n * step_size(scale) - grains) <= step_size(scale)
}

// True if the integer n is within half a step of x grains.
pub spec fn is_nearest(n: Int, scale: Int, x: Fraction) -> Bool {
  2 * size(n * step_size(scale) * x.bottom - x.top) <= step_size(scale) * x.bottom
}

// The member of a real range that's closest to what the integer n stands for.
pub spec fn closest(n: Int, scale: Int, reals: Range) -> Fraction {
  whole(min(max(n * step_size(scale), reals.low.value()), reals.high.value()))
}

pub spec fn are_all_rounded_from(integers: Range, scale: Int, reals: Range) -> Bool {
  every n: Fraction {
    if reals.low.value() <= reals.high.value() and n.bottom == 1 and integers.has(n) {
      is_nearest(n.top, scale, closest(n.top, scale, reals))
    }
  }
}

// The integers that the members of a real range round to, whichever way a tie goes.
pub fn nearest_integers(reals: Range, scale: Scale) -> Range {
  claim every x: Fraction, n: Fraction {
    if reals.has(x) and n.bottom == 1 and is_nearest(n.top, scale, x) { result.has(n) }
  } by {
    nearest_is_at_most(
      n.top,
      x.top,
      x.bottom,
      reals.high.value(),
      result.high.value(),
      step_size(scale),
    )
    nearest_is_at_most(
      -n.top,
      -x.top,
      x.bottom,
      -reals.low.value(),
      -result.low.value(),
      step_size(scale),
    )
  }

  // It has no others, so a caller may pass any integer in it.
  claim are_all_rounded_from(result, scale, reals)

  half = half_step(scale)
  Range { low: reals.low.sub(half), high: reals.high.add(half) }.over(step(scale), :ceiling, :floor)
}

proof fn nearest_is_at_most(n: Int, top: Int, bottom: Int, high: Int, limit: Int, step: Int) {
  require bottom > 0, step > 0, top <= high * bottom, 2 * (n * step * bottom - top) <= step * bottom
  require 2 * high + step < 2 * (limit + 1) * step
  claim n <= limit
}

pub fn shifted_left(range: Range, count: Size) -> Range {
  claim every n: Fraction {
    if range.has(n) { result.has(n.with_top(n.top * big.power(2, count))) }
  }

  range.times(power_of_two(count))
}

// This is (n >> count) + ((n >> (count - 1)) & 1), as the controller computes it.
pub spec fn rounding_shift(n: Int, count: Int) -> Int {
  opaque
  half = big.power(2, count - 1)
  n.floor_div(2 * half) + n.floor_div(half).floor_mod(2)
}

pub proof fn shift_rounds_to_nearest(n: Int, count: Int) {
  require count >= 1
  claim -big.power(2, count)
    < 2 * (rounding_shift(n, count) * big.power(2, count) - n)
    <= big.power(2, count)

  half = big.power(2, count - 1)
  prove n.floor_div(2 * half) == n.floor_div(half).floor_div(2)
}

// A right shift rounds to the nearest integer, and a tie goes up.
pub fn shifted_right(range: Range, count: Size) -> Range {
  require count >= 1
  claim every n: Fraction {
    if range.has(n) and n.bottom == 1 { result.has(whole(rounding_shift(n.top, count))) }
  } by {
    (half, unit) = (big.power(2, count - 1), big.power(2, count))
    shift_rounds_to_nearest(n.top, count)
    prove unit == 2 * half
    floors_keep_order(
      result.low.value(),
      range.low.value() + half,
      rounding_shift(n.top, count),
      n.top + half,
      unit,
    )
    floors_keep_order(
      rounding_shift(n.top, count),
      n.top + half,
      result.high.value(),
      range.high.value() + half,
      unit,
    )
  }

  range.add(Range.point(power_of_two(count - 1))).over(power_of_two(count), :floor, :floor)
}

proof fn floors_keep_order(p: Int, a: Int, q: Int, b: Int, divisor: Int) {
  require divisor > 0, a <= b, p * divisor <= a, b < (q + 1) * divisor
  claim p <= q
}
