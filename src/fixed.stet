// Fixed-point numbers: at scale s, the integer n stands for n / 2^s.
import big { Integer }
import ./range { Range }
import ./real
import ./source { Bits }

// The finest scale at which half a step is still a whole number of grains.
pub const max_scale = real.places - 1

pub type Scale = Int where it <= max_scale

const fives: Integer = Integer.from_int(5).pow(real.places)

pub fn power_of_two(exponent: Size) -> Integer { Integer.from_int(1).shl(exponent) }

// What the integer 1 stands for, in grains.
pub fn step(scale: Scale) -> Integer { fives.shl(real.places - scale) }

pub fn half_step(scale: Scale) -> Integer { fives.shl(max_scale - scale) }

// A word's most negative number is left out, so that any value can be negated.
pub fn fits(range: Range, bits: Bits) -> Bool {
  range.magnitude().compare(power_of_two(bits - 1)) < 0
}

// The integers that the members of a real range round to, whichever way a tie goes.
pub fn nearest_integers(reals: Range, scale: Scale) -> Range {
  half = half_step(scale)
  Range { low: reals.low.sub(half), high: reals.high.add(half) }.over(step(scale), :ceiling, :floor)
}

pub fn shifted_left(range: Range, count: Size) -> Range { range.times(power_of_two(count)) }

// A right shift rounds to the nearest integer, and a tie goes up.
pub fn shifted_right(range: Range, count: Size) -> Range {
  require count >= 1

  range.add(Range.point(power_of_two(count - 1))).over(power_of_two(count), :floor, :floor)
}
