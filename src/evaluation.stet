// The guarantees, for values that are simply worked out from the inputs. None of this is built.
//
// The claims on Formula, Program and Compiled are about every Run that follows the program, so
// they'd say nothing if there were none. These don't mention a Run. They're proved by making one
// for any inputs, which fails if `Exact.obeys` or `Run.executes` turns down what's computed here.
// So this mustn't use those two, or the functions by which they describe an operator.
import big
import ./compiled { Compiled, Outcome }
import ./curve { Polyline, Spot }
import ./fixed
import ./formula { Binary, Exact, Formula, Unary }
import ./program { Program, Reading, Run }
import ./range { Fraction, Range, size, whole }
import ./real

part proofs/evaluation

// The true value of each input, at the position of its node, and the integer that the caller passes
// for it, at the position of its instruction. The other positions aren't read. `curves` has the
// true points of each curve.
pub spec data Inputs { reals: List<Fraction>, integers: List<Int>, curves: List<Polyline> }

pub spec fn are_declared(curves: [Polyline], formula: Formula) -> Bool {
  curves.size == formula.curves.size
    and every id, declared in formula.curves { curves[id].is_in(declared.points) }
}

// Each input is inside its declared range, and is passed as a nearest integer at its scale.
pub spec fn Inputs.suit(self, program: Program) -> Bool {
  (every id, node in program.formula.nodes {
    if node.operation is :input(range) { range.has(in_grains(@real_value(program.formula, id))) }
  })
    and are_declared(@curves, program.formula)
    and (every id, value in program.values {
      if value.instruction is :input(scale) {
        fixed.is_nearest(
          @integer(program, id),
          scale,
          in_grains(@real_value(program.formula, value.node)),
        )
      }
    })
}

pub spec fn in_grains(x: Fraction) -> Fraction { x.with_top(x.top * real.one.value()) }

// A node's value in ordinary fractions.
pub spec fn Inputs.real_value(self, formula: Formula, id: Int) -> Fraction {
  decreases id

  node = formula.nodes.get(id) else return whole(0)
  match node.operation {
    :input(_) => @reals.get(id) else whole(0)
    :number(grains) => Fraction { top: grains.value(), bottom: real.one.value() }
    :unary(operator, operand) => {
      a = @real_value(formula, operand)
      a.with_top(unary_result(operator, a.top))
    }
    :binary(operator, left, right) =>
      real_result(operator, @real_value(formula, left), @real_value(formula, right))
    :lookup(curve_id, argument, _) => {
      line = @curves.get(curve_id) else return whole(0)
      grains = curve_result(line.spots, line.bottom, in_grains(@real_value(formula, argument)))
      Fraction { ..grains, bottom: grains.bottom * real.one.value() }
    }
  }
}

// A curve's value at x. Both are in grains.
pub spec fn curve_result(spots: [Spot], bottom: Int, x: Fraction) -> Fraction {
  decreases spots.size

  q = spots.last() else return whole(0)
  if spots.size == 1 or x.top * bottom >= q.x * x.bottom { return Fraction { top: q.y, bottom } }
  p = spots[spots.size - 2]
  (along, width) = (x.top * bottom - p.x * x.bottom, (q.x - p.x) * x.bottom)
  if along <= 0 { return curve_result(spots[..spots.size - 1], bottom, x) }
  Fraction { top: p.y * width + (q.y - p.y) * along, bottom: bottom * width }
}

// What the controller computes for a value, if its words had no limit.
pub spec fn Inputs.integer(self, program: Program, id: Int) -> Int {
  decreases id

  value = program.values.get(id) else return 0
  match value.instruction {
    :input(_) => @integers.get(id) else 0
    :constant(number, _, _) => number.value()
    :shift_left(operand, count) => @integer(program, operand) * big.power(2, count)
    :shift_right(operand, count) => fixed.rounding_shift(@integer(program, operand), count)
    :limit(operand, limits) =>
      min(max(@integer(program, operand), limits.low.value()), limits.high.value())
    :unary(operator, operand) => unary_result(operator, @integer(program, operand))
    :binary(operator, left, right) =>
      integer_result(operator, @integer(program, left), @integer(program, right))
    :lookup(rounded, argument) => rounded.result_for(@integer(program, argument))
    :winner(operand) => @integer(program, operand)
  }
}

pub spec fn unary_result(operator: Unary, a: Int) -> Int {
  match operator {
    :keep => a
    :negate => -a
    :abs => if a < 0 { -a } else { a }
  }
}

// A division by zero gives 0 here and below, and is then proved not to happen.
pub spec fn integer_result(operator: Binary, a: Int, b: Int) -> Int {
  match operator {
    :add => a + b
    :subtract => a - b
    :multiply => a * b
    :divide => if b == 0 { 0 } else { a / b }
    :min => if a < b { a } else { b }
    :max => if a > b { a } else { b }
  }
}

pub spec fn real_result(operator: Binary, a: Fraction, b: Fraction) -> Fraction {
  (p, q, bottom) = (a.top * b.bottom, b.top * a.bottom, a.bottom * b.bottom)
  match operator {
    :add => Fraction { top: p + q, bottom }
    :subtract => Fraction { top: p - q, bottom }
    :multiply => Fraction { top: a.top * b.top, bottom }
    :divide => if q == 0 {
      whole(0)
    } else {
      Fraction { top: if q < 0 { -p } else { p }, bottom: size(q) }
    }
    :min => if p < q { a } else { b }
    :max => if p > q { a } else { b }
  }
}

// What a caller passes for a true value of x grains.
pub spec fn rounded(x: Fraction, scale: Int, ties_go_up: Bool) -> Int {
  step = fixed.step_size(scale) * x.bottom
  if step == 0 { return 0 }
  (2 * x.top + step - if ties_go_up { 0 } else { 1 }).floor_div(2 * step)
}

pub spec fn rounded_inputs(
  program: Program,
  reals: [Fraction],
  curves: [Polyline],
  ties_go_up: Bool,
) -> Inputs {
  integers = program.values.map(value => match value.instruction {
    :input(scale) => rounded(in_grains(reals.get(value.node) else whole(0)), scale, ties_go_up)
    else => 0
  })

  Inputs { reals, integers, curves }
}

// The guarantees below require inputs that suit the program, and that leaves none out.
pub proof fn all_inputs_in_range_suit(
  program: Program,
  reals: [Fraction],
  curves: [Polyline],
  ties_go_up: Bool,
) {
  require are_declared(curves, program.formula)
  require every id, node in program.formula.nodes {
    if node.operation is :input(range) {
      reals.get(id) is some(x)
        and x.bottom > 0
        and range.low.value() * x.bottom
          <= x.top * real.one.value()
          <= range.high.value() * x.bottom
    }
  }

  claim rounded_inputs(program, reals, curves, ties_go_up).suit(program)

  inputs = rounded_inputs(program, reals, curves, ties_go_up)
  prove every id, value in program.values {
    if value.instruction is :input(scale) {
      fixed.is_nearest(
        inputs.integer(program, id),
        scale,
        in_grains(inputs.real_value(program.formula, value.node)),
      )
    }
  } by {
    if value.instruction is :input(scale) {
      rounded_is_nearest(in_grains(reals[value.node]), scale, ties_go_up)
    }
  }
}

pub proof fn no_integer_overflows(program: Program, inputs: Inputs) {
  require inputs.suit(program)
  claim every id, value in program.values {
    n = inputs.integer(program, id)
    size(n) < big.power(2, value.bits - 1) and value.range.has(whole(n))
  }

  run_follows(program, inputs)
}

pub proof fn no_divisor_is_zero(program: Program, inputs: Inputs) {
  require inputs.suit(program)
  claim every value in program.values {
    if value.instruction is :binary(:divide, _, divisor) { inputs.integer(program, divisor) != 0 }
  }

  claim every node in program.formula.nodes {
    if node.operation is :binary(:divide, _, divisor) {
      inputs.real_value(program.formula, divisor).top != 0
    }
  }

  run_follows(program, inputs)
}

// An output's integer, and its formula's value.
pub spec fn Inputs.reading(self, program: Program, outcome: Outcome) -> Reading {
  Reading {
    n: @integer(program, outcome.value),
    exact: in_grains(@real_value(program.formula, outcome.output.node)),
  }
}

pub proof fn no_bound_understates(finished: Compiled, inputs: Inputs) {
  spec program = finished.program

  require inputs.suit(program)

  claim every outcome in finished.outcomes {
    inputs.reading(program, outcome)
      .is_within(program.values[outcome.value].scale, outcome.bound.value())
  } by {
    outcome_is_within(program, inputs, outcome)
  }
}

// State comes back as an integer that the caller might have passed for a true value in the input's
// range. So the next cycle's inputs suit the program too, and the guarantees above hold again.
pub proof fn state_suits_its_input(finished: Compiled, inputs: Inputs, outcome: Outcome) {
  spec program = finished.program
  spec n = inputs.integer(program, outcome.value)

  require inputs.suit(program), finished.outcomes.has(outcome)

  claim if outcome.output.feeds is some(node) {
    outcome.feeds is some(input)
      and program.values[input].node == node
      and program.values[input].instruction is :input(scale)
      and program.formula.nodes[node].operation is :input(range)
      and range.has(fixed.closest(n, scale, range))
      and fixed.is_nearest(n, scale, fixed.closest(n, scale, range))
  }

  no_integer_overflows(program, inputs)
  prove compiled.is_safe_to_feed(program, outcome)
  if outcome.feeds is some(input) {
    // The input's range isn't empty, since it had a member in this cycle.
    node = program.values[input].node
    prove program.formula.nodes[node].range.has(in_grains(inputs.real_value(program.formula, node)))
  }
}
