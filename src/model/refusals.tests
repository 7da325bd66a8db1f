// Checks that what the chooser refuses deserves it, by compiling the file up to the refused node.
import ../formula { Formula, NodeId }
import ../program { Value }
import ../real
import ../scaling
import ../source { Origin, Source }
import ./fractions { held, in_reals, power }

// The real divisor is never zero, but in a word it may be, and its rounding error accounts for
// that.
pub fn check_rounds_to_zero(declared: Source, division: NodeId, refused: Value) {
  divisor = refused.node
  expect declared.formula.nodes[division].operation is :binary(:divide, _, right)
    and right == divisor

  reals = declared.formula.nodes[divisor].range
  stored = stored_operand(declared, division, divisor)
  expect not reals.includes_zero() and stored.range.includes_zero()
  expect (stored.scale, stored.range, stored.bound) == (refused.scale, refused.range, refused.bound)
  expect real.is_at_most(reals.least_magnitude(), stored.bound)
}

// The operands, as the controller holds them, really may give more than 1e100.
pub fn check_runs_away(declared: Source, node: NodeId) {
  operation = declared.formula.nodes[node].operation
  (left, right) = match operation {
    :binary(_, left, right) => (left, right)
    :unary(_, operand) => (operand, operand)
    :lookup(_, _, _) => panic("a lookup stays between its Ys")
    :input(_) | :number(_) => panic("this has no operand to take an error from")
  }

  (a, b) = (stored_operand(declared, node, left), stored_operand(declared, node, right))
  (most_a, most_b) = (held(a.range.magnitude(), a.scale), held(b.range.magnitude(), b.scale))
  most = match operation {
    :binary(:multiply, _, _) => most_a.multiply(most_b)
    :binary(:divide, _, _) => most_a.multiply(held(b.range.least_magnitude(), b.scale).invert())
    else => most_a.add(most_b)
  }

  expect not most.is_at_most(power(10, 100))
}

// The value comes within half a step of overflowing at any scale past `finest`, but not at that
// one.
pub fn check_too_fine(declared: Source, node: NodeId, given: Int, finest: Int) {
  scaled = scaling.choose(declared_before(declared, node))
  var most = in_reals(declared.formula.nodes[node].range.magnitude())
  if declared.formula.nodes[node].operation is :unary(:keep, operand)
      and scaled.values.get(operand) is some(id) {
    most = held(scaled.program.values[id].range.magnitude(), scaled.program.values[id].scale)
  }

  bits = declared.origins[node].bits else panic("an input or an output has a word")
  edge = power(2, bits - 1).subtract(power(2, -1))
  expect declared.origins[node].scale == given and given > finest
  expect most.multiply(power(2, finest)).is_at_most(edge)
  expect edge.is_at_most(most.multiply(power(2, finest + 1)))
}

pub fn check_state_differs(declared: Source, output: NodeId, input: NodeId) {
  scaled = scaling.choose(declared_before(declared, output))
  expect declared.outputs.any(state => state.node == output and state.feeds == input)
  expect declared.origins[output].scale is some(given)
    and given != scaled.program.values[scaled.values[input]].scale
}

fn declared_before(declared: Source, refused: NodeId) -> Source {
  var formula = Formula()
  for curve in declared.formula.curves { _ = formula.add_curve(curve) }
  for node in declared.formula.nodes[..refused] { _ = formula.add(node.operation) }
  Source { ..declared, formula, origins: copy declared.origins[..refused] }
}

// Compiles what comes before a refused node, and then stores one of its operands in a word.
fn stored_operand(declared: Source, refused: NodeId, operand: NodeId) -> Value {
  var start = declared_before(declared, refused)
  stored = start.formula.add(:unary(:keep, operand))
  start.origins.push(Origin {
    text: "stored",
    offset: 0,
    is_constant: false,
    bits: declared.machine.word,
  })

  scaled = scaling.choose(start)
  scaled.program.values[scaled.values[stored]]
}
