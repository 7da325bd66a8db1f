// An error bound, in the parts that a report shares out.
import big { Integer }
import ./real { zero }

// How far a value may be from the real one, in grains, and where that comes from. An instruction
// with one operand has only a left one, and only a lookup has points.
pub data Bound {
  own: Integer = zero,
  from_left: Integer = zero,
  from_right: Integer = zero,
  from_points: Integer = zero,
}

pub spec fn Bound.value(self) -> Int {
  @own.value() + @from_left.value() + @from_right.value() + @from_points.value()
}

pub fn Bound.total(self) -> Integer {
  claim result.value() == @value()

  @own.add(@from_left).add(@from_right).add(@from_points)
}
