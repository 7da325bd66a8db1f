// The integer program. It grows by one instruction at a time, and turns down any that could
// overflow or divide by zero, so the code that chooses the scales doesn't have to be trusted.
import big { Integer }
import ./bound { Bound }
import ./curve { Curve, Polyline, Span, Spot }
import ./fixed { Scale, step_size }
import ./formula { Binary, Exact, Formula, NodeId, Unary, always_wins }
import ./lookup { Table }
import ./range { Fraction, Range, are_in, size, whole }
import ./real { zero }
import ./source { Bits }

part proofs/program

// A value's position in its Program.
pub type ValueId = Size

pub type Shift = Int where 1 <= it <= 63

// Why the program has a constant. The controller treats them all alike, but a report doesn't.
// `replaced` is the node's computed value, which the controller needn't read.
pub type ConstantKind =
  | rounded_constant                  // A constant expression, rounded for this use.
  | rescaled_zero(replaced: ValueId)  // A value that's always zero at this scale.
  | limited_state(replaced: ValueId)  // State whose limits leave it one integer.

pub fn ConstantKind.replaced(self) -> ValueId? {
  match self {
    :rounded_constant => none
    :rescaled_zero(value) | :limited_state(value) => value
  }
}

pub type Instruction =
  | input(Scale)
  | constant(Integer, Scale, ConstantKind)
  | shift_left(ValueId, Shift)
  | shift_right(ValueId, Shift)
  | limit(ValueId, Range)  // Keeps an integer in this range. The real value stays as it is.
  | unary(Unary, ValueId)
  | binary(Binary, ValueId, ValueId)
  | lookup(Table, ValueId)
  | winner(ValueId)  // A min or a max whose result is always this operand, so nothing is compared.

pub fn Instruction.operands(self) -> List<ValueId> {
  match self {
    :input(_) | :constant(_, _, _) => []
    :shift_left(operand, _)
      | :shift_right(operand, _)
      | :limit(operand, _)
      | :unary(_, operand)
      | :lookup(_, operand)
      | :winner(operand) => [operand]
    :binary(_, left, right) => [left, right]
  }
}

pub spec fn Instruction.reads_before(self, id: Int) -> Bool {
  match self {
    :input(_) | :constant(_, _, _) => true
    :shift_left(operand, _)
      | :shift_right(operand, _)
      | :limit(operand, _)
      | :unary(_, operand)
      | :lookup(_, operand)
      | :winner(operand) => operand < id
    :binary(_, left, right) => left < id and right < id
  }
}

// An integer that the controller computes. It's within `bound` grains of the real value of `node`.
// That's the total of `carried`, unless the two values' ranges keep them closer.
pub data Value {
  node: NodeId,
  instruction: Instruction,
  scale: Scale,
  bits: Bits,
  range: Range,
  carried: Bound,
  bound: Integer,
}

pub fn Value.is_always_zero(self) -> Bool { @range.magnitude().is_zero() }

// The furthest apart that an end of the value's integers and the other end of `reals` are, in
// grains.
pub spec fn Value.furthest_from(self, reals: Range) -> Int {
  (low, high) = (@range.low.value() * step_size(@scale), @range.high.value() * step_size(@scale))
  max(size(reals.high.value() - low), size(high - reals.low.value()))
}

pub type Program { pub readonly formula: Formula, pub readonly values: List<Value> }
  // For any inputs in their ranges, no integer overflows its word, and no divisor is zero.
  claim every run: Run {
    if run.follows(@formula, @values) {
      every id, value in @values { run.is_safe(value, id) }
    }
  }
  // Nor is any value further from the real one than its bound says.
  claim every run: Run {
    if run.follows(@formula, @values) {
      every id, value in @values {
        run.reading(value.node, id).is_within(value.scale, value.bound.value())
      }
    }
  }
  claim every value in @values { value.node < @formula.nodes.size }
  // No bound is more than its value could be off by, given just the two ranges. So the limits on
  // real values and on scales also limit the memory that a bound takes.
  claim every value in @values {
    value.bound.value() <= value.furthest_from(@formula.nodes[value.node].range)
  }
  claim every id, value in @values { value.instruction.reads_before(id) }
  claim every value in @values {
    if value.instruction is :input(_) { @formula.nodes[value.node].operation is :input(_) }
  }
  // An input has no integer that a caller couldn't pass.
  claim every value in @values {
    if value.instruction is :input(scale) {
      value.scale == scale
        and fixed.are_all_rounded_from(value.range, scale, @formula.nodes[value.node].range)
    }
  }

// The real values of the formulas, and the controller's integers, for the same inputs. The integers
// have no size limit here, so that the claim has to show that they fit.
pub spec data Run { exact: Exact, integers: List<Int> }

pub spec fn Run.at(self, id: Int) -> Int { @integers.get(id) else 0 }

pub spec fn Run.follows(self, formula: Formula, values: [Value]) -> Bool {
  @exact.solves(formula.nodes, formula.curves)
    and every id, value in values { @executes(value.node, value.instruction, id) }
}

// What each instruction does on the controller.
pub spec fn Run.executes(self, node: NodeId, instruction: Instruction, id: Int) -> Bool {
  n = @at(id)
  match instruction {
    :input(scale) => fixed.is_nearest(n, scale, @exact.at(node))
    :constant(number, _, _) => n == number.value()
    :shift_left(operand, count) => n == @at(operand) * big.power(2, count)
    :shift_right(operand, count) => n == fixed.rounding_shift(@at(operand), count)
    :limit(operand, limits) => n == limited(@at(operand), limits)
    :unary(operator, operand) => n == operator.apply(@at(operand))
    :binary(operator, left, right) => gives_integer(operator, n, @at(left), @at(right))
    :lookup(rounded, argument) => n == rounded.result_for(@at(argument))
    :winner(operand) => n == @at(operand)
  }
}

pub spec fn limited(n: Int, limits: Range) -> Int {
  min(max(n, limits.low.value()), limits.high.value())
}

pub spec fn gives_integer(operator: Binary, n: Int, a: Int, b: Int) -> Bool {
  if operator == :divide { b == 0 or n == a / b } else { operator.gives(n, a, b, 1) }
}

pub spec fn Run.is_safe(self, value: Value, id: Int) -> Bool {
  size(@at(id)) < big.power(2, value.bits - 1) and @is_in(value.range, value.instruction, id)
}

pub spec fn Run.is_in(self, range: Range, instruction: Instruction, id: Int) -> Bool {
  range.has(whole(@at(id))) and if instruction is :binary(:divide, _, divisor) { @at(divisor) != 0 }
}

// An integer, and the real value that it stands in for.
pub spec data Reading { n: Int, exact: Fraction }

pub spec fn Run.reading(self, node: NodeId, id: Int) -> Reading {
  Reading { n: @at(id), exact: @exact.at(node) }
}

// True if n / 2^scale is within `bound` grains of the real value.
pub spec fn Reading.is_within(self, scale: Int, bound: Int) -> Bool {
  size(@n * step_size(scale) * @exact.bottom - @exact.top) <= bound * @exact.bottom
}

// Real values stay under 1e100, so only rounding errors that feed on each other need a scale this
// coarse. Without a limit, they could use up the memory.
pub const min_scale = -500

pub type Rejection =
  | overflow
  | divisor_rounds_to_zero
  | out_of_scale
  | mismatch  // The instruction doesn't compute its node, or its operands' scales differ.

pub fn Program.new(take formula: Formula) -> Program { Program { formula, values: [] } }

pub fn Program.add(edit self, node: NodeId, take instruction: Instruction, bits: Bits) -> ValueId {
  if not @computes(node, instruction) { fail Rejection.mismatch }
  scale = Scale.of(@scale_of(instruction)) else fail Rejection.out_of_scale
  if scale < min_scale { fail Rejection.out_of_scale }

  range = @range_of(node, instruction)
  if not fixed.fits(range, bits) or not @shift_fits(instruction, bits) { fail Rejection.overflow }

  carried = @bound_of(node, instruction, scale)
  bound = real.lesser(carried.total(), range_bound(range, scale, @formula.nodes[node].range))
  spec before = @values
  @values.push(Value { node, instruction, scale, bits, range, carried, bound })
  prove every run: Run {
    if run.follows(@formula, @values) {
      run.follows(@formula, before) and run.executes(node, old instruction, before.size)
    }
  }

  @values.size - 1
}

// Any node may be replaced by a constant, since the bound then counts the whole difference.
fn Program.computes(self, node: NodeId, instruction: Instruction) -> Bool {
  operation = @formula.nodes[node].operation
  match instruction {
    :input(_) => operation is :input(_)
    :constant(_, _, kind) => kind.replaced().map(id => @values[id].node == node) else true
    :shift_left(operand, _) | :shift_right(operand, _) | :limit(operand, _) =>
      @values[operand].node == node
    :unary(operator, operand) => operation == :unary(operator, @values[operand].node)
    :binary(operator, left, right) => operation
        == :binary(operator, @values[left].node, @values[right].node)
      and (operator is :multiply | :divide or @values[left].scale == @values[right].scale)
    :lookup(rounded, argument) => operation is :lookup(_, node_argument, _)
      and node_argument == @values[argument].node
      and rounded.scales.x == @values[argument].scale
      and rounded.entries.size == @formula.held_points(node).size
    :winner(operand) => @formula.is_won_by(node, @values[operand].node)
  }
}

fn Program.scale_of(self, instruction: Instruction) -> Int {
  match instruction {
    :input(scale) | :constant(_, scale, _) => scale
    :shift_left(operand, count) => @values[operand].scale + count
    :shift_right(operand, count) => @values[operand].scale - count
    :binary(:multiply, left, right) => @values[left].scale + @values[right].scale
    :binary(:divide, left, right) => @values[left].scale - @values[right].scale
    :limit(operand, _) | :unary(_, operand) | :binary(_, operand, _) | :winner(operand) =>
      @values[operand].scale
    :lookup(rounded, _) => rounded.scales.y
  }
}

// A shift by a whole word is undefined. A left shift is a product, whose factor has to fit too.
fn Program.shift_fits(self, instruction: Instruction, bits: Bits) -> Bool {
  match instruction {
    :shift_left(_, count) => count < bits - 1
    :shift_right(operand, count) => count < @values[operand].bits
    else => true
  }
}

// The integers that the instruction may give.
pub fn Program.range_of(self, node: NodeId, instruction: Instruction) -> Range {
  claim if succeeds and instruction is :input(scale) {
    fixed.are_all_rounded_from(result, scale, @formula.nodes[node].range)
  }

  claim if succeeds and instruction is :binary(:divide, _, divisor) {
    not @values[divisor].range.includes_zero()
  }

  claim if succeeds {
    every run: Run {
      if run.follows(@formula, @values) and run.executes(node, instruction, @values.size) {
        run.is_in(result, instruction, @values.size)
      }
    }
  }

  match instruction {
    :input(scale) => fixed.nearest_integers(@formula.nodes[node].range, scale)
    :constant(number, _, _) => Range.point(number)
    :shift_left(operand, count) => fixed.shifted_left(@values[operand].range, count)
    :shift_right(operand, count) => fixed.shifted_right(@values[operand].range, count)
    :limit(operand, limits) => @values[operand].range.clamp(limits)
    :unary(operator, operand) => formula.unary_range(operator, @values[operand].range)
    :binary(:multiply, left, right) if left == right => @values[left].range.square()
    :binary(operator, left, right) =>
      binary_range(operator, @values[left].range, @values[right].range)
    :lookup(rounded, argument) => rounded.range_over(@values[argument].range)
    :winner(operand) => @values[operand].range
  }
}

pub fn binary_range(operator: Binary, left: Range, right: Range) -> Range {
  claim fails == (operator == :divide and right.low.value() <= 0 <= right.high.value())
  claim if succeeds {
    every a: Fraction, b: Fraction, n: Fraction {
      if are_in(a, b, left, right)
          and a.bottom == 1
          and n.bottom == 1
          and gives_integer(operator, n.top, a.top, b.top) {
        result.has(n) and (operator != :divide or b.top != 0)
      }
    }
  }

  match operator {
    :add => left.add(right)
    :subtract => left.subtract(right)
    :multiply => left.multiply(right)
    :divide => {
      if right.includes_zero() { fail Rejection.divisor_rounds_to_zero }
      left.divide(right, :down, :down)
    }
    :min => left.min(right)
    :max => left.max(right)
  }
}

fn Program.bound_of(self, node: NodeId, instruction: Instruction, scale: Scale) -> Bound {
  proved require @is_well_formed(node, instruction, scale)
  claim every run: Run {
    if run.follows(@formula, @values) and run.executes(node, instruction, @values.size) {
      run.reading(node, @values.size).is_within(scale, result.value())
    }
  } by {
    id = @values.size
    prove run.exact.obeys(@formula.nodes[node].operation, node)
      and run.exact.is_covered(@formula.nodes[node], node)
    match instruction {
      :input(_) => prove run.reading(node, id).is_within(scale, result.value())
      :constant(_, _, _) => prove run.reading(node, id).is_within(scale, result.value())
      :shift_left(operand, count) => left_shift_is_exact(
        run.reading(node, operand),
        run.reading(node, id),
        @values[operand].scale,
        count,
        result.value(),
      )
      :shift_right(operand, count) => right_shift_adds_half_a_step(
        run.reading(node, operand),
        run.reading(node, id),
        scale,
        count,
        @values[operand].bound.value(),
        result.value(),
      )
      :limit(operand, _) => prove run.reading(node, operand).is_within(scale, @values[operand].bound.value())
      :unary(operator, operand) => unary_keeps_bound(
        operator,
        run.reading(@values[operand].node, operand),
        run.reading(node, id),
        scale,
        result.value(),
      )
      :binary(operator, left, right) => {
        (x, y) = (run.reading(@values[left].node, left), run.reading(@values[right].node, right))
        prove is_binary_step(operator, @values[left], @values[right], x, y, run.reading(node, id))
        prove @formula.nodes[@values[right].node].range.has(y.exact)
      }
      :lookup(rounded, argument) => if @formula.nodes[node].operation is :lookup(curve_id, _, _) {
        (a, line) = (@values[argument], run.exact.curve(curve_id))
        prove is_lookup_step(rounded, line, a, run.reading(a.node, argument), run.reading(node, id))
        prove line.is_in(@formula.curves[curve_id].points)
        prove @formula.nodes[a.node].range.has(run.exact.at(a.node))
      }
      :winner(operand) => prove run.exact.at(node) == run.exact.at(@values[operand].node)
    }
  }

  reals = @formula.nodes[node].range
  match instruction {
    :input(_) => Bound { own: fixed.half_step(scale) }
    :constant(number, _, _) => Bound { own: range_bound(Range.point(number), scale, reals) }
    :shift_left(operand, _) | :unary(_, operand) | :winner(operand) => Bound {
      from_left: @values[operand].bound,
    }
    :shift_right(operand, _) => Bound {
      own: fixed.half_step(scale),
      from_left: @values[operand].bound,
    }
    :limit(operand, limits) => limit_bound(@values[operand], limits, reals)
    :binary(operator, left, right) => {
      (a, b) = (@values[left], @values[right])
      match operator {
        :add | :subtract => sum_bound(a, b)
        :multiply => product_bound(a, b, @formula.nodes[b.node].range)
        :divide => quotient_bound(a, b, reals, scale)
        :min | :max =>
          choice_bound(operator, a, b, @formula.nodes[a.node].range, @formula.nodes[b.node].range)
      }
    }
    :lookup(rounded, argument) => {
      (exact, held, a) = (@formula.curve_of(node), @formula.held_span(node), @values[argument])
      lookup_bound(rounded, exact, held, a, @formula.nodes[a.node].range)
    }
  }
}

// How far any of the integers is from any of the reals, whatever came before.
fn range_bound(integers: Range, scale: Scale, reals: Range) -> Integer {
  claim every z: Reading {
    if integers.has(whole(z.n)) and reals.has(z.exact) { z.is_within(scale, result.value()) }
  } by {
    ranges_keep_within(z, integers, reals, scale, result.value())
  }

  reals.subtract(integers.times(fixed.step(scale))).magnitude()
}

// A limit only moves an integer toward a real value that's inside it. A real value that's beyond it
// is missed by as much as it's beyond, if that's more than the operand's bound.
fn limit_bound(a: Value, limits: Range, reals: Range) -> Bound {
  claim every x: Reading, z: Reading {
    if x.is_within(a.scale, a.bound.value())
        and reals.has(x.exact)
        and z.exact == x.exact
        and z.n == limited(x.n, limits) {
      z.is_within(a.scale, result.value())
    }
  } by {
    limit_is_within(x, z, limits, reals, a.scale, a.bound.value(), result.value())
  }

  held = limits.times(fixed.step(a.scale))
  beyond = real.greater(reals.high.sub(held.high), held.low.sub(reals.low))
  Bound { own: real.greater(beyond.sub(a.bound), zero), from_left: a.bound }
}

fn sum_bound(a: Value, b: Value) -> Bound {
  claim every x: Reading, y: Reading, z: Reading {
    if (is_binary_step(:add, a, b, x, y, z) or is_binary_step(:subtract, a, b, x, y, z))
        and a.scale == b.scale {
      z.is_within(a.scale, result.value())
    }
  }

  Bound { from_left: a.bound, from_right: b.bound }
}

// If A and B stand in for a and b, then AB - ab = (A - a)b + A(B - b).
fn product_bound(a: Value, b: Value, real_b: Range) -> Bound {
  proved require a.scale + b.scale <= fixed.max_scale
  claim every x: Reading, y: Reading, z: Reading {
    if is_binary_step(:multiply, a, b, x, y, z) and real_b.has(y.exact) {
      z.is_within(a.scale + b.scale, result.value())
    }
  } by {
    product_is_within(
      a,
      b,
      x,
      y,
      z,
      a.range.magnitude().value(),
      real_b.magnitude().value(),
      result,
    )
  }

  largest_a = a.range.magnitude().mul(fixed.step(a.scale))
  Bound {
    from_left: amplified(a.bound, real_b.magnitude(), real.one),
    from_right: amplified(b.bound, largest_a, real.one),
  }
}

// Likewise A/B - a/b = (A - a)/B - (a/b)(B - b)/B. Truncating then loses less than a step.
fn quotient_bound(a: Value, b: Value, real_quotient: Range, scale: Scale) -> Bound {
  proved require scale == a.scale - b.scale and not b.range.includes_zero()
  claim every x: Reading, y: Reading, z: Reading {
    if is_binary_step(:divide, a, b, x, y, z) and y.exact.top != 0 and real_quotient.has(z.exact) {
      z.is_within(scale, result.value())
    }
  } by {
    quotient_is_within(
      a,
      b,
      x,
      y,
      z,
      b.range.least_magnitude().value(),
      real_quotient.magnitude().value(),
      result,
    )
  }

  least_b = b.range.least_magnitude().mul(fixed.step(b.scale))
  is_exact = real.is_at_most(b.range.magnitude(), Integer.from_int(1))
  Bound {
    own: if is_exact { zero } else { fixed.step(scale) },
    from_left: amplified(a.bound, real.one, least_b),
    from_right: amplified(b.bound, real_quotient.magnitude(), least_b),
  }
}

// A min or a max is no further off than its worse operand, even if rounding changes the choice.
// If one operand always wins, both as a real and as an integer, the other's error doesn't matter.
fn choice_bound(operator: Binary, a: Value, b: Value, real_a: Range, real_b: Range) -> Bound {
  proved require operator is :min | :max
  claim every x: Reading, y: Reading, z: Reading {
    if is_binary_step(operator, a, b, x, y, z)
        and are_in(x.exact, y.exact, real_a, real_b)
        and a.scale == b.scale {
      z.is_within(a.scale, result.value())
    }
  } by {
    choice_is_within(a, b, x, y, z, max(a.bound.value(), b.bound.value()))
  }

  a_wins = always_wins(operator, real_a, real_b) and always_wins(operator, a.range, b.range)
  b_wins = always_wins(operator, real_b, real_a) and always_wins(operator, b.range, a.range)
  if a_wins or (not b_wins and real.is_at_most(b.bound, a.bound)) {
    Bound { from_left: a.bound }
  } else {
    Bound { from_right: b.bound }
  }
}

fn lookup_bound(rounded: Table, exact: Curve, held: Span, a: Value, real_a: Range) -> Bound {
  claim every line: Polyline, x: Reading, z: Reading {
    if is_lookup_step(rounded, line, a, x, z) and line.is_in(exact.points) and real_a.has(x.exact) {
      z.is_within(rounded.scales.y, result.value())
    }
  } by {
    more = exact.change_beyond(held, real_a).value()
    lookup_is_within(rounded, exact, held, a, line, x, z, result.value() - more, more)
  }

  inside = rounded.bound(held.part_of(exact.points), a.bound)

  // Rounding to grains may take the argument just past the held points. That's too little for a
  // line of its own in a report, so it goes with the argument's error, if there is one.
  beyond = exact.change_beyond(held, real_a)
  if a.bound.is_zero() {
    Bound { ..inside, from_points: inside.from_points.add(beyond) }
  } else {
    Bound { ..inside, from_left: inside.from_left.add(beyond) }
  }
}

fn amplified(bound: Integer, numerator: Integer, denominator: Integer) -> Integer {
  claim if denominator.value() > 0 {
    result.value() * denominator.value() >= bound.value() * numerator.value()
  }

  real.divide(bound.mul(numerator), denominator, :ceiling)
}
