// Exact fractions, in which the model works out what each formula should give.
import big { Integer }
import ../real

// The denominator is positive.
pub data Fraction { top: Integer, bottom: Integer }

pub fn whole(n: Int) -> Integer { Integer.from_int(n) }

pub fn power(base: Int, exponent: Int) -> Fraction {
  size = Fraction { top: whole(base).pow(exponent.abs()), bottom: whole(1) }
  if exponent < 0 { size.invert() } else { size }
}

// What an integer stands for at this scale.
pub fn held(integer: Integer, scale: Int) -> Fraction {
  Fraction { top: integer, bottom: whole(1) }.multiply(power(2, -scale))
}

pub fn in_reals(grains: Integer) -> Fraction { Fraction { top: grains, bottom: real.one } }

pub fn Fraction.add(self, other: Fraction) -> Fraction {
  Fraction {
    top: @top.mul(other.bottom).add(other.top.mul(@bottom)),
    bottom: @bottom.mul(other.bottom),
  }
}

pub fn Fraction.negate(self) -> Fraction { Fraction { ..self, top: @top.neg() } }

pub fn Fraction.subtract(self, other: Fraction) -> Fraction { @add(other.negate()) }

pub fn Fraction.abs(self) -> Fraction { Fraction { ..self, top: @top.abs() } }

pub fn Fraction.multiply(self, other: Fraction) -> Fraction {
  Fraction { top: @top.mul(other.top), bottom: @bottom.mul(other.bottom) }
}

pub fn Fraction.invert(self) -> Fraction {
  expect not @top.is_zero()
  Fraction { top: @bottom.mul_int(@top.sign()), bottom: @top.abs() }
}

pub fn Fraction.is_at_most(self, other: Fraction) -> Bool { @add(other.negate()).top.sign() <= 0 }

pub fn Fraction.text(self) -> Text {
  common = @top.magnitude.gcd(@bottom.magnitude).to_integer()
  "({real.divide(@top, common, :down)} / {real.divide(@bottom, common, :down)})"
}
