// Why each instruction's bound covers its error.
part of program

// What `Program.add` has found out by the time that it asks for a bound.
spec fn Program.is_well_formed(self, node: NodeId, instruction: Instruction, scale: Int) -> Bool {
  found = @formula.nodes.get(node) else return false
  match instruction {
    :input(own_scale) | :constant(_, own_scale, _) => scale == own_scale
    :shift_left(operand, count) =>
      @values.get(operand) is some(a) and a.node == node and scale == a.scale + count
    :shift_right(operand, count) =>
      @values.get(operand) is some(a) and a.node == node and scale == a.scale - count
    :limit(operand, _) => @values.get(operand) is some(a) and a.node == node and scale == a.scale
    :unary(operator, operand) => @values.get(operand) is some(a)
      and found.operation == :unary(operator, a.node)
      and scale == a.scale
    :binary(operator, left, right) => {
      (some(a), some(b)) = (@values.get(left), @values.get(right)) else return false
      found.operation == :binary(operator, a.node, b.node) and match operator {
        :multiply => scale == a.scale + b.scale
        :divide =>
          scale == a.scale - b.scale and not (b.range.low.value() <= 0 <= b.range.high.value())
        :add | :subtract | :min | :max => scale == a.scale and scale == b.scale
      }
    }
    :lookup(rounded, argument) => @values.get(argument) is some(a)
      and found.operation is :lookup(_, node_argument, _)
      and node_argument == a.node
      and a.scale == rounded.scales.x
      and scale == rounded.scales.y
    :winner(operand) =>
      @values.get(operand) is some(a) and @formula.is_won_by(node, a.node) and scale == a.scale
  }
}

// The operands x and y are in their ranges and bounds, and z is what the operator makes of them,
// both on the controller and in real numbers.
spec fn is_binary_step(
  operator: Binary,
  a: Value,
  b: Value,
  x: Reading,
  y: Reading,
  z: Reading,
) -> Bool {
  bottom = z.exact.bottom
  bottom > 0
    and x.exact.bottom == bottom
    and y.exact.bottom == bottom
    and a.range.has(whole(x.n))
    and x.is_within(a.scale, a.bound.value())
    and b.range.has(whole(y.n))
    and y.is_within(b.scale, b.bound.value())
    and gives_integer(operator, z.n, x.n, y.n)
    and operator.gives(z.exact.top, x.exact.top, y.exact.top, real.one.value() * bottom)
}

proof fn ranges_keep_within(z: Reading, integers: Range, reals: Range, scale: Int, bound: Int) {
  require integers.has(whole(z.n)), reals.has(z.exact)
  require integers.high.value() * step_size(scale) - bound <= reals.low.value()
  require reals.high.value() <= integers.low.value() * step_size(scale) + bound
  claim z.is_within(scale, bound)
}

proof fn left_shift_is_exact(x: Reading, z: Reading, scale: Int, count: Int, bound: Int) {
  require count >= 0, scale + count <= fixed.max_scale, x.is_within(scale, bound)
  require z.exact == x.exact, z.n == x.n * big.power(2, count)
  claim z.is_within(scale + count, bound)

  fixed.shifting_divides_the_step(scale, count)
}

proof fn right_shift_adds_half_a_step(
  x: Reading,
  z: Reading,
  scale: Int,
  count: Int,
  before: Int,
  after: Int,
) {
  require count >= 1, scale + count <= fixed.max_scale, x.is_within(scale + count, before)
  require z.exact == x.exact, x.exact.bottom > 0, z.n == fixed.rounding_shift(x.n, count)
  require 2 * after == 2 * before + step_size(scale)
  claim z.is_within(scale, after)

  fixed.shifting_divides_the_step(scale, count)
  fixed.shift_rounds_to_nearest(x.n, count)
  unit = step_size(scale + count) * x.exact.bottom
  sizes_multiply(2 * (z.n * big.power(2, count) - x.n), unit, big.power(2, count), unit)
}

proof fn limit_is_within(
  x: Reading,
  z: Reading,
  limits: Range,
  reals: Range,
  scale: Int,
  before: Int,
  after: Int,
) {
  require x.is_within(scale, before), reals.has(x.exact), before <= after
  require z.exact == x.exact, z.n == limited(x.n, limits)
  require limits.low.value() * step_size(scale) - after <= reals.low.value()
  require reals.high.value() <= limits.high.value() * step_size(scale) + after
  claim z.is_within(scale, after)

  (bottom, step) = (x.exact.bottom, step_size(scale))
  mul_monotonic(before, after, bottom)
  mul_monotonic(reals.high.value(), limits.high.value() * step + after, bottom)
}

proof fn unary_keeps_bound(operator: Unary, x: Reading, z: Reading, scale: Int, bound: Int) {
  require x.exact.bottom > 0, x.is_within(scale, bound)
  require z.n == operator.apply(x.n), z.exact == x.exact.with_top(operator.apply(x.exact.top))
  claim z.is_within(scale, bound)
}

proof fn choice_is_within(a: Value, b: Value, x: Reading, y: Reading, z: Reading, bound: Int) {
  require is_binary_step(:min, a, b, x, y, z) or is_binary_step(:max, a, b, x, y, z)
  require a.scale == b.scale, a.bound.value() <= bound, b.bound.value() <= bound
  claim z.is_within(a.scale, bound)

  mul_monotonic(a.bound.value(), bound, z.exact.bottom)
  mul_monotonic(b.bound.value(), bound, z.exact.bottom)
  mul_monotonic(min(x.n, y.n), max(x.n, y.n), step_size(a.scale) * z.exact.bottom)
}

proof fn sizes_multiply(x: Int, y: Int, most_x: Int, most_y: Int) {
  require size(x) <= most_x, size(y) <= most_y
  claim size(x * y) <= most_x * most_y
}

// An error times a factor, where `part` is their bounds' product over `divisor`, rounded up.
proof fn part_covers(
  error: Int,
  factor: Int,
  bound: Int,
  most: Int,
  part: Int,
  divisor: Int,
  bottom: Int,
) {
  require bottom > 0, size(error) <= bound * bottom, size(factor) <= most * bottom
  require part * divisor >= bound * most
  claim size(error * factor) <= (part * bottom) * (divisor * bottom)

  sizes_multiply(error, factor, bound * bottom, most * bottom)
}

proof fn factor_cancels(x: Int, factor: Int, limit: Int) {
  require factor != 0, size(x * factor) <= limit * size(factor)
  claim size(x) <= limit
}

proof fn product_is_within(
  a: Value,
  b: Value,
  x: Reading,
  y: Reading,
  z: Reading,
  most_n: Int,
  most_b: Int,
  bound: Bound,
) {
  require is_binary_step(:multiply, a, b, x, y, z), a.scale + b.scale <= fixed.max_scale
  require size(x.n) <= most_n, size(y.exact.top) <= most_b * y.exact.bottom, bound.own.value() == 0
  require bound.from_left.value() * real.one.value() >= a.bound.value() * most_b
  require bound.from_right.value() * real.one.value()
    >= b.bound.value() * (most_n * step_size(a.scale))
  require bound.from_points.value() == 0
  claim z.is_within(a.scale + b.scale, bound.value())

  (bottom, one) = (z.exact.bottom, real.one.value())
  held_a = x.n * step_size(a.scale) * bottom
  held_b = y.n * step_size(b.scale) * bottom
  held_z = z.n * step_size(a.scale + b.scale) * bottom
  fixed.steps_multiply(a.scale, b.scale)
  prove held_z * (one * bottom) == held_a * held_b

  part_covers(
    held_a - x.exact.top,
    y.exact.top,
    a.bound.value(),
    most_b,
    bound.from_left.value(),
    one,
    bottom,
  )
  part_covers(
    held_b - y.exact.top,
    held_a,
    b.bound.value(),
    most_n * step_size(a.scale),
    bound.from_right.value(),
    one,
    bottom,
  )
  factor_cancels(held_z - z.exact.top, one * bottom, bound.value() * bottom)
}

proof fn quotient_is_within(
  a: Value,
  b: Value,
  x: Reading,
  y: Reading,
  z: Reading,
  least_n: Int,
  most_z: Int,
  bound: Bound,
) {
  spec scale = a.scale - b.scale
  spec least_b = least_n * step_size(b.scale)

  require is_binary_step(:divide, a, b, x, y, z), scale <= fixed.max_scale, y.exact.top != 0
  require 0 < least_n <= size(y.n), size(z.exact.top) <= most_z * z.exact.bottom
  require bound.own.value() == step_size(scale) or (bound.own.value() == 0 and size(y.n) == 1)
  require bound.from_left.value() * least_b >= a.bound.value() * real.one.value()
  require bound.from_right.value() * least_b >= b.bound.value() * most_z
  require bound.from_points.value() == 0

  claim z.is_within(scale, bound.value())

  (bottom, one) = (z.exact.bottom, real.one.value())
  held_a = x.n * step_size(a.scale) * bottom
  held_b = y.n * step_size(b.scale) * bottom
  held_z = z.n * step_size(scale) * bottom
  fixed.steps_multiply(scale, b.scale)
  truncation_is_within(
    x.n,
    y.n,
    step_size(scale) * bottom,
    step_size(b.scale) * bottom,
    bound.own.value() * bottom,
  )
  truncated = (z.n * y.n - x.n) * (step_size(scale) * bottom) * (step_size(b.scale) * bottom)

  // This is how far truncating moves the quotient, times the divisor.
  prove truncated == held_z * held_b - held_a * (one * bottom)

  prove 0 < least_b * bottom <= size(held_b)
  part_covers(
    held_a - x.exact.top,
    one * bottom,
    a.bound.value(),
    one,
    bound.from_left.value(),
    least_b,
    bottom,
  )
  part_covers(
    held_b - y.exact.top,
    z.exact.top,
    b.bound.value(),
    most_z,
    bound.from_right.value(),
    least_b,
    bottom,
  )
  parts_add_up(
    held_z - z.exact.top,
    held_b,
    truncated,
    (held_a - x.exact.top) * (one * bottom),
    (held_b - y.exact.top) * z.exact.top,
    bound.own.value() * bottom,
    bound.from_left.value() * bottom,
    bound.from_right.value() * bottom,
    least_b * bottom,
  )
}

proof fn truncation_is_within(a: Int, b: Int, step: Int, divisor_step: Int, own: Int) {
  require b != 0, step > 0, divisor_step > 0, own == step or (own == 0 and size(b) == 1)
  claim size((a / b * b - a) * step * divisor_step) <= own * size(b * divisor_step)
}

proof fn parts_add_up(
  error: Int,
  divisor: Int,
  p: Int,
  q: Int,
  r: Int,
  own: Int,
  left: Int,
  right: Int,
  least: Int,
) {
  require 0 < least <= size(divisor), error * divisor == p + q - r
  require size(p) <= own * size(divisor), size(q) <= left * least, size(r) <= right * least
  claim size(error) <= own + left + right
}

// The argument x is within its bound, and z is what the table and the true curve make of it.
spec fn is_lookup_step(rounded: Table, line: Polyline, a: Value, x: Reading, z: Reading) -> Bool {
  x.is_within(rounded.scales.x, a.bound.value())
    and z.exact.bottom == x.exact.bottom
    and z.n == rounded.result_for(x.n)
    and line.passes(x.exact, z.exact)
}

// The table is within `bound` of the span's part of the curve, and that's within `beyond` of all of
// it.
proof fn lookup_is_within(
  rounded: Table,
  exact: Curve,
  span: Span,
  a: Value,
  line: Polyline,
  x: Reading,
  z: Reading,
  bound: Int,
  beyond: Int,
) {
  require is_lookup_step(rounded, line, a, x, z), line.is_in(exact.points), x.exact.bottom > 0
  require span.first <= span.last < exact.points.size
  require rounded.follows(exact.points[span.first..span.last + 1], a.bound.value(), bound)
  require line.is_near_height(line.end_passed(span, x.exact), z.exact, beyond)
  claim z.is_within(rounded.scales.y, bound + beyond)

  part = line.magnified(x.exact.bottom).cut_to(span)
  spot = line.spot_on_part(span, x.exact, z.exact)
  curve.spot_is_on_part(exact, span, line, x.exact, z.exact)
  result_is_near(
    rounded,
    exact.points[span.first..span.last + 1],
    a.bound.value(),
    bound,
    part,
    spot,
    whole(x.n),
  )
  magnifying_keeps_within(z, rounded.scales.y, bound + beyond, line.bottom)
}

proof fn result_is_near(
  rounded: Table,
  points: [curve.Point],
  before: Int,
  after: Int,
  line: Polyline,
  z: Spot,
  n: Fraction,
) {
  require rounded.follows(points, before, after), line.is_in(points), curve.is_on(line.spots, z)
  require n.bottom == 1,
    lookup.is_near(n.top * step_size(rounded.scales.x), z.x, line.bottom, before)
  claim lookup.is_near(
    rounded.result_for(n.top) * step_size(rounded.scales.y),
    z.y,
    line.bottom,
    after,
  )
}

proof fn magnifying_keeps_within(x: Reading, scale: Int, bound: Int, factor: Int) {
  require factor > 0
  claim x.is_within(scale, bound)
    == lookup.is_near(x.n * step_size(scale), x.exact.top * factor, x.exact.bottom * factor, bound)
}
