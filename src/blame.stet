// Finds the instructions whose rounding adds most to a value's bound.
//
// A bound is the instruction's own rounding plus a part from each operand. So passing the whole
// bound back through the operands, in those proportions, divides it among the roundings. Where the
// ranges cut a bound down, all its parts shrink alike. The shares only rank the roundings, and no
// bound depends on these floats.
//
// An instruction that only passes a zero on loses nothing, so it gets no share of its own.
import big { Integer }
import ./formula { CurveId, NodeId }
import ./program { Bound, Program, Value, ValueId }
import ./range { Range }
import ./real

// `share` is this instruction's fraction of the bound, from 0 to 1. With `points_of`, it's the
// share of that curve's points in all its lookups, and `value` is one of those.
pub data Culprit { value: ValueId, share: F64, points_of: CurveId? = none }

// The fractions of one value's bound.
data Split { own: F64, operands: List<(ValueId, F64)>, points: (CurveId, F64)? = none }

pub type Blame { splits: List<Split> }

pub fn Blame.new(program: Program) -> Blame {
  // The nodes that were computed as always zero, though they aren't in real numbers. Such a node is
  // a constant at any other scale, which has no operand to lead back to the cause.
  var lost = Map<NodeId, ValueId>(), splits = List<Split>()
  for id, value in program.values {
    if value.bound.is_zero() {
      splits.push(Split { own: 0.0, operands: [] })
    } else if value.instruction is :constant(_, _) {
      splits.push(match lost.get(value.node) {
        some(computed) => Split { own: 0.0, operands: [(computed, 1.0)] }
        none => Split { own: 1.0, operands: [] }
      })
    } else {
      if value.is_always_zero() { lost[value.node] = id }
      splits.push(split_of(program, value))
    }
  }

  Blame { splits }
}

fn split_of(program: Program, value: Value) -> Split {
  carried = if passes_zero_on(program, value) {
    Bound { from_left: value.carried.from_left, from_right: value.carried.from_right }
  } else {
    value.carried
  }

  total = carried.total()
  parts = [carried.from_left, carried.from_right]
  var operands = List<(ValueId, F64)>()
  for side, operand in value.instruction.operands() {
    operands.push((operand, fraction(parts[side], total)))
  }

  var split = Split { own: fraction(carried.own, total), operands }
  if not carried.from_points.is_zero() {
    (curve, _) = program.formula.span_of(value.node)
    split.points = (curve, fraction(carried.from_points, total))
  }

  split
}

// True for an instruction that usually rounds, but here is given a value that was rounded to zero,
// and rightly gives zero for it.
fn passes_zero_on(program: Program, value: Value) -> Bool {
  if not value.is_always_zero() or value.carried.from_left.is_zero() { return false }
  match value.instruction {
    :binary(:divide, dividend, _) => program.values[dividend].is_always_zero()
    :lookup(_, argument) => {
      exact = program.formula.curves[program.formula.span_of(value.node).0]
      program.values[argument].is_always_zero()
        and exact.range_over(Range.point(real.zero)).includes_zero()
    }
    else => false
  }
}

fn fraction(part: Integer, total: Integer) -> F64 {
  if part.is_zero() { return 0.0 }
  part.divide_to_float(total) else panic("a part is no larger than its total")
}

// Returns every rounding that reaches `target`, with the largest share first.
pub fn Blame.culprits(self, target: ValueId) -> List<Culprit> {
  var shares = List.filled(target + 1, 0.0), culprits = List<Culprit>()
  var curves = Map<CurveId, Culprit>()
  shares[target] = 1.0
  for value in reverse 0..=target {
    share = shares[value]
    if share == 0.0 { continue }
    split = @splits[value]
    if split.own > 0.0 { culprits.push(Culprit { value, share: share * split.own }) }
    for (operand, part) in split.operands { shares[operand] += share * part }
    if split.points is some((curve, part)) {
      curves.get_or_insert(curve, Culprit { value, share: 0.0, points_of: curve }).share += share
        * part
    }
  }

  culprits.append(curves.values())
  culprits.sort_by(culprit => (-culprit.share, culprit.value))
  culprits
}
