// Finds the instructions whose rounding adds most to a value's bound.
//
// A bound is the instruction's own rounding plus a part from each operand. So passing the whole
// bound back through the operands, in those proportions, divides it among the roundings. Where the
// ranges cut a bound down, all its parts shrink alike. The shares only rank the roundings, and no
// bound depends on these floats.
//
// An instruction that only passes a zero on loses nothing, so it hands back its whole share.
import big { Integer }
import ./formula { CurveId }
import ./program { Program, Value, ValueId }
import ./range { Range }
import ./real

// `share` is this instruction's fraction of the bound, from 0 to 1. With `points_of`, it's the
// share of that curve's points in all its lookups, and `value` is one of those.
pub data Culprit { value: ValueId, share: F64, points_of: CurveId? = none }

// The fractions of one value's bound.
data Split { own: F64, operands: List<(ValueId, F64)>, points: (CurveId, F64)? = none }

pub type Blame { splits: List<Split> }

pub fn Blame.new(program: Program) -> Blame {
  Blame { splits: program.values.map(value => split_of(program, value)) }
}

fn split_of(program: Program, value: Value) -> Split {
  if value.bound.is_zero() { return Split { own: 0.0, operands: [] } }
  if zero_passed_on(program, value) is some(zero) {
    return Split { own: 0.0, operands: [(zero, 1.0)] }
  }

  total = value.carried.total()
  parts = [value.carried.from_left, value.carried.from_right]
  var operands = List<(ValueId, F64)>()
  for side, operand in value.instruction.operands() {
    operands.push((operand, fraction(parts[side], total)))
  }

  var split = Split { own: fraction(value.carried.own, total), operands }
  if not value.carried.from_points.is_zero() {
    curve = program.formula.curve_id_of(value.node)
    split.points = (curve, fraction(value.carried.from_points, total))
  }

  split
}

// The value that rounding has made always zero, if all of this one's error comes from that.
fn zero_passed_on(program: Program, value: Value) -> ValueId? {
  sources: List<ValueId> = match value.instruction {
    :constant(_, _, kind) => [try kind.replaced()]
    :binary(:multiply, left, right) => [left, right]
    :binary(:divide, dividend, _) => [dividend]
    :lookup(_, argument) if value.is_always_zero() => {
      exact = program.formula.curve_of(value.node)
      if exact.range_over(Range.point(real.zero)).includes_zero() { [argument] } else { [] }
    }
    else => []
  }

  sources.first_where(
    id => program.values[id].is_always_zero() and not program.values[id].bound.is_zero()
  )
}

fn fraction(part: Integer, total: Integer) -> F64 {
  if part.is_zero() { return 0.0 }
  part.divide_to_float(total) else panic("a part is no larger than its total")
}

// Returns every rounding that reaches `target`, with the largest share first.
pub fn Blame.culprits(self, target: ValueId) -> List<Culprit> {
  var shares = List.filled(target + 1, 0.0), culprits = List<Culprit>()
  var curves = Map<CurveId, Culprit>()
  shares[target] = 1.0
  for value in reverse 0..=target {
    share = shares[value]
    if share == 0.0 { continue }
    split = @splits[value]
    if split.own > 0.0 { culprits.push(Culprit { value, share: share * split.own }) }
    for (operand, part) in split.operands { shares[operand] += share * part }
    if split.points is some((curve, part)) {
      curves.get_or_insert(curve, Culprit { value, share: 0.0, points_of: curve }).share += share
        * part
    }
  }

  culprits.append(curves.values())
  culprits.sort_by(culprit => (-culprit.share, culprit.value))
  culprits
}
