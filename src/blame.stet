// Finds the instructions whose rounding adds most to a value's bound.
//
// A bound is the instruction's own rounding plus a part from each operand. So passing the whole
// bound back through the operands, in those proportions, divides it among the roundings. Where the
// ranges cut a bound down, all its parts shrink alike. The shares only rank the roundings, and no
// bound depends on these floats.
import big { Integer }
import ./program { Program, ValueId }

// `share` is this instruction's fraction of the bound, from 0 to 1.
pub data Culprit { value: ValueId, share: F64 }

// The fractions of one value's bound.
data Split { own: F64, operands: List<(ValueId, F64)> }

pub type Blame { splits: List<Split> }

pub fn Blame.new(program: Program) -> Blame {
  splits = program.values.map(value => {
    if value.bound.is_zero() { return Split { own: 0.0, operands: [] } }
    total = value.carried.total()
    parts = [value.carried.from_left, value.carried.from_right]
    var operands = List<(ValueId, F64)>()
    for side, operand in value.instruction.operands() {
      operands.push((operand, fraction(parts[side], total)))
    }

    Split { own: fraction(value.carried.own, total), operands }
  })

  Blame { splits }
}

fn fraction(part: Integer, total: Integer) -> F64 {
  if part.is_zero() { return 0.0 }
  part.divide_to_float(total) else panic("a part is no larger than its total")
}

// Returns every rounding that reaches `target`, with the largest share first.
pub fn Blame.culprits(self, target: ValueId) -> List<Culprit> {
  var shares = List.filled(target + 1, 0.0), culprits = List<Culprit>()
  shares[target] = 1.0
  for value in reverse 0..=target {
    share = shares[value]
    if share == 0.0 { continue }
    split = @splits[value]
    if split.own > 0.0 { culprits.push(Culprit { value, share: share * split.own }) }
    for (operand, part) in split.operands { shares[operand] += share * part }
  }

  culprits.sort_by(culprit => (-culprit.share, culprit.value))
  culprits
}
