// Makes a Run from any inputs, and shows that it follows the program.
part of evaluation

spec fn is_same(x: Fraction, y: Fraction) -> Bool {
  x.bottom > 0 and y.bottom > 0 and x.top * y.bottom == y.top * x.bottom
}

// Puts fractions over the product of their bottoms.
spec fn over_one_bottom(xs: [Fraction]) -> Exact {
  claim result.tops.size == xs.size

  last = xs.last() else return Exact { tops: [], bottom: 1, curves: [] }
  before = over_one_bottom(xs[..xs.size - 1])
  Exact {
    tops: before.tops.map(top => top * last.bottom) + [last.top * before.bottom],
    bottom: before.bottom * last.bottom,
    curves: [],
  }
}

proof fn one_bottom_keeps_values(xs: [Fraction]) {
  require every x in xs { x.bottom > 0 }
  claim over_one_bottom(xs).bottom > 0
  claim every id, x in xs { is_same(over_one_bottom(xs).at(id), x) }

  if xs.size > 0 { one_bottom_keeps_values(xs[..xs.size - 1]) }
}

spec fn Inputs.grains(self, formula: Formula) -> [Fraction] {
  range_list(0, formula.nodes.size).map(id => in_grains(@real_value(formula, id)))
}

spec fn Inputs.run(self, program: Program) -> Run {
  Run {
    exact: Exact { ..over_one_bottom(@grains(program.formula)), curves: @curves },
    integers: range_list(0, program.values.size).map(id => @integer(program, id)),
  }
}

// The run has the values that are worked out from the inputs.
spec fn Inputs.lead_to(self, program: Program, run: Run) -> Bool {
  run.exact.bottom > 0
    and run.exact.curves == @curves
    and (every id in 0..program.formula.nodes.size {
      is_same(run.exact.at(id), in_grains(@real_value(program.formula, id)))
    })
    and (every id in 0..program.values.size { run.at(id) == @integer(program, id) })
}

proof fn run_follows(program: Program, inputs: Inputs) {
  spec run = inputs.run(program)

  require inputs.suit(program)

  claim inputs.lead_to(program, run) and run.follows(program.formula, program.values)

  prove every id in 0..program.formula.nodes.size {
    inputs.real_value(program.formula, id).bottom > 0
  } by {
    bottom_is_positive(program, inputs, id)
  }

  one_bottom_keeps_values(inputs.grains(program.formula))
  prove every id, node in program.formula.nodes { run.exact.obeys(node.operation, id) } by {
    node_is_obeyed(program, inputs, run, id)
  }

  prove every id, value in program.values { run.executes(value.node, value.instruction, id) } by {
    instruction_is_executed(program, inputs, run, id)
  }
}

proof fn outcome_is_within(program: Program, inputs: Inputs, outcome: Outcome) {
  require inputs.suit(program), compiled.never_understates(program, outcome)
  require outcome.output.node < program.formula.nodes.size
  claim inputs.reading(program, outcome)
    .is_within(program.values[outcome.value].scale, outcome.bound.value())

  run_follows(program, inputs)
  same_is_within(
    inputs.run(program).reading(outcome.output.node, outcome.value),
    inputs.reading(program, outcome),
    program.values[outcome.value].scale,
    outcome.bound.value(),
  )
}

proof fn bottom_is_positive(program: Program, inputs: Inputs, id: Int) {
  require inputs.suit(program), 0 <= id < program.formula.nodes.size
  decreases id
  claim inputs.real_value(program.formula, id).bottom > 0

  match program.formula.nodes[id].operation {
    :input(_) | :number(_) => {}
    :unary(_, operand) => bottom_is_positive(program, inputs, operand)
    :lookup(curve_id, argument, _) => {
      line = inputs.curves[curve_id]
      bottom_is_positive(program, inputs, argument)
      curve_result_has_a_bottom(
        line.spots,
        line.bottom,
        in_grains(inputs.real_value(program.formula, argument)),
      )
    }
    :binary(_, left, right) => {
      bottom_is_positive(program, inputs, left)
      bottom_is_positive(program, inputs, right)
    }
  }
}

proof fn node_is_obeyed(program: Program, inputs: Inputs, run: Run, id: Int) {
  require inputs.suit(program), inputs.lead_to(program, run), 0 <= id < program.formula.nodes.size
  claim run.exact.obeys(program.formula.nodes[id].operation, id)

  (formula, exact) = (program.formula, run.exact)
  match formula.nodes[id].operation {
    :input(range) =>
      same_is_in_range(in_grains(inputs.real_value(formula, id)), exact.at(id), range)
    :number(_) => {}
    :lookup(curve_id, argument, _) => {
      (line, a) = (inputs.curves[curve_id], in_grains(inputs.real_value(formula, argument)))
      grains_come_back(curve_result(line.spots, line.bottom, a), exact.at(id))
      curve.spots_go_right(line, formula.curves[curve_id].points)
      lookup_agrees(line, a, exact.at(argument), exact.at(id))
    }
    :unary(operator, operand) =>
      unary_agrees(operator, inputs.real_value(formula, operand), exact.at(operand), exact.at(id))
    :binary(operator, left, right) => binary_agrees(
      operator,
      inputs.real_value(formula, left),
      inputs.real_value(formula, right),
      exact.at(left),
      exact.at(right),
      exact.at(id),
    )
  }
}

proof fn instruction_is_executed(program: Program, inputs: Inputs, run: Run, id: Int) {
  require inputs.suit(program), inputs.lead_to(program, run), 0 <= id < program.values.size
  claim run.executes(program.values[id].node, program.values[id].instruction, id)

  value = program.values[id]
  if value.instruction is :input(scale) {
    same_is_nearest(
      in_grains(inputs.real_value(program.formula, value.node)),
      run.exact.at(value.node),
      run.at(id),
      scale,
    )
  }
}

proof fn unary_agrees(operator: Unary, a: Fraction, x: Fraction, z: Fraction) {
  require x.bottom == z.bottom, is_same(x, in_grains(a))
  require is_same(z, in_grains(a.with_top(unary_result(operator, a.top))))
  claim z.top == operator.apply(x.top)
}

proof fn binary_agrees(
  operator: Binary,
  a: Fraction,
  b: Fraction,
  x: Fraction,
  y: Fraction,
  z: Fraction,
) {
  require x.bottom == z.bottom, y.bottom == z.bottom
  require is_same(x, in_grains(a)), is_same(y, in_grains(b))
  require is_same(z, in_grains(real_result(operator, a, b)))
  claim operator.gives(z.top, x.top, y.top, real.one.value() * z.bottom)

  counts_agree(operator, a, b, x.top, y.top, z.top, real.one.value() * z.bottom)
}

proof fn curve_result_has_a_bottom(spots: [Spot], bottom: Int, x: Fraction) {
  require bottom > 0, x.bottom > 0
  decreases spots.size
  claim curve_result(spots, bottom, x).bottom > 0

  if spots.size > 1 {
    curve_result_has_a_bottom(spots[..spots.size - 1], bottom, x)
  }
}

proof fn grains_come_back(grains: Fraction, y: Fraction) {
  require is_same(y, in_grains(Fraction { ..grains, bottom: grains.bottom * real.one.value() }))
  claim is_same(y, grains)
}

proof fn lookup_agrees(line: Polyline, a: Fraction, x: Fraction, y: Fraction) {
  require line.bottom > 0, line.spots.size > 0, curve.go_right(line.spots), x.bottom == y.bottom
  require is_same(x, a), is_same(y, curve_result(line.spots, line.bottom, a))
  decreases line.spots.size
  claim line.passes(x, y)

  (last, bottom) = (line.spots.size - 1, line.bottom)
  (spots, z) = (line.magnified(x.bottom).spots, Spot { x: x.top, y: y.top }.times(bottom))
  q = line.spots[last]
  if last == 0 or a.top * bottom >= q.x * a.bottom { return }

  p = line.spots[last - 1]
  if a.top * bottom <= p.x * a.bottom {
    shorter = Polyline { spots: line.spots[..last], bottom }
    lookup_agrees(shorter, a, x, y)
    curve.stays_on_longer(spots, z)
  } else {
    segment_agrees(p, q, bottom, a, x, y)
  }
}

proof fn segment_agrees(p: Spot, q: Spot, bottom: Int, a: Fraction, x: Fraction, y: Fraction) {
  spec along = a.top * bottom - p.x * a.bottom
  spec width = (q.x - p.x) * a.bottom

  require is_same(x, a), x.bottom == y.bottom
  require is_same(y, Fraction { top: p.y * width + (q.y - p.y) * along, bottom: bottom * width })

  claim (y.top * bottom - p.y * x.bottom) * (q.x * x.bottom - p.x * x.bottom)
    == (q.y * x.bottom - p.y * x.bottom) * (x.top * bottom - p.x * x.bottom)
}

// True if x / one is the fraction a.
spec fn counts(x: Int, one: Int, a: Fraction) -> Bool {
  is_same(Fraction { top: x, bottom: one }, a)
}

proof fn counts_agree(
  operator: Binary,
  a: Fraction,
  b: Fraction,
  x: Int,
  y: Int,
  z: Int,
  one: Int,
) {
  require counts(x, one, a), counts(y, one, b), counts(z, one, real_result(operator, a, b))
  claim operator.gives(z, x, y, one)

  (p, q, bottom) = (a.top * b.bottom, b.top * a.bottom, a.bottom * b.bottom)
  prove bottom > 0 and x * bottom == p * one and y * bottom == q * one
  match operator {
    :add => factor_cancels(z, x + y, bottom)
    :subtract => factor_cancels(z, x - y, bottom)
    :multiply => factor_cancels(z * one, x * y, bottom)
    :divide => if q == 0 {
      factor_cancels(y, 0, bottom)
    } else {
      prove z * q == p * one
      factor_cancels(z * y, x * one, bottom)
    }
    :min | :max => {}
  }
}

proof fn factor_cancels(x: Int, y: Int, factor: Int) {
  require factor > 0, x * factor == y * factor
  claim x == y
}

// How far a fraction is from a whole number doesn't depend on its bottom.
proof fn same_is_as_near(x: Fraction, y: Fraction, center: Int, limit: Int) {
  require is_same(y, x), size(center * x.bottom - x.top) <= limit * x.bottom
  claim size(center * y.bottom - y.top) <= limit * y.bottom
}

proof fn same_is_in_range(x: Fraction, y: Fraction, range: Range) {
  require is_same(y, x), range.has(x)
  claim range.has(y)
}

proof fn same_is_nearest(x: Fraction, y: Fraction, n: Int, scale: Int) {
  require is_same(y, x), fixed.is_nearest(n, scale, x)
  claim fixed.is_nearest(n, scale, y)

  step = fixed.step_size(scale)
  same_is_as_near(x.with_top(2 * x.top), y.with_top(2 * y.top), 2 * n * step, step)
}

proof fn same_is_within(x: Reading, y: Reading, scale: Int, bound: Int) {
  require x.n == y.n, is_same(x.exact, y.exact), x.is_within(scale, bound)
  claim y.is_within(scale, bound)

  same_is_as_near(x.exact, y.exact, x.n * fixed.step_size(scale), bound)
}

proof fn rounded_is_nearest(x: Fraction, scale: Int, ties_go_up: Bool) {
  require x.bottom > 0
  claim fixed.is_nearest(rounded(x, scale, ties_go_up), scale, x)
}
