// The formulas as a graph of operations on real numbers, with the range of each one's result.
import big { Integer }
import ./curve { Curve, Point, Polyline, Span }
import ./range { Fraction, Range, are_in, size }
import ./real

// A node's position in its Formula.
pub type NodeId = Size

// A curve's position in its Formula.
pub type CurveId = Size

// `keep` gives its operand unchanged. It stands where a value is given a name and a word.
pub type Unary = keep | negate | abs
pub type Binary = add | subtract | multiply | divide | min | max

// `held` has the points that the controller holds for a lookup, and is none if the compiler works
// the lookup out. It needn't be trusted, since the bound counts whatever the curve does beyond it.
pub type Operation =
  | input(Range)
  | number(Integer)
  | unary(Unary, NodeId)
  | binary(Binary, NodeId, NodeId)
  | lookup(CurveId, NodeId, held: Span?)

pub data Node { operation: Operation, range: Range }

pub spec fn Operation.reads_before(self, id: Int) -> Bool {
  match self {
    :input(_) | :number(_) => true
    :unary(_, operand) | :lookup(_, operand, _) => operand < id
    :binary(_, left, right) => left < id and right < id
  }
}

pub type Formula { pub readonly nodes: List<Node> = [], pub readonly curves: List<Curve> = [] }
  // Operands come before the nodes that use them.
  claim every id, node in @nodes { node.operation.reads_before(id) }
  claim every node in @nodes {
    if node.operation is :input(declared) { node.range == declared }
  }
  claim every node in @nodes {
    if node.operation is :lookup(curve_id, _, _) { curve_id < @curves.size }
  }
  // For any inputs in their ranges, every real value is in its range, and no divisor is zero.
  claim every exact: Exact {
    if exact.solves(@nodes, @curves) {
      every id, node in @nodes { exact.is_covered(node, id) }
    }
  }

// A real value for each node, as a fraction of grains. The bottom can be any size, so this takes in
// all rational inputs, and everything that the formulas make of them. A curve's points may be
// anywhere in their ranges.
pub spec data Exact { tops: List<Int>, bottom: Int, curves: List<Polyline> }

pub spec fn Exact.at(self, id: Int) -> Fraction {
  Fraction { top: @tops.get(id) else 0, bottom: @bottom }
}

pub spec fn Exact.curve(self, id: Int) -> Polyline {
  @curves.get(id) else Polyline { spots: [], bottom: 1 }
}

pub spec fn Exact.solves(self, nodes: [Node], curves: [Curve]) -> Bool {
  @bottom > 0
    and (every id, node in nodes { @obeys(node.operation, id) })
    and (every id, declared in curves { @curve(id).is_in(declared.points) })
}

// What each operation means in real numbers.
pub spec fn Exact.obeys(self, operation: Operation, id: Int) -> Bool {
  (x, one) = (@at(id).top, real.one.value() * @bottom)
  match operation {
    :input(range) => range.has(@at(id))
    :number(grains) => x == grains.value() * @bottom
    :unary(operator, operand) => x == operator.apply(@at(operand).top)
    :binary(operator, left, right) => operator.gives(x, @at(left).top, @at(right).top, one)
    :lookup(curve_id, argument, _) => @curve(curve_id).passes(@at(argument), @at(id))
  }
}

pub spec fn Unary.apply(self, a: Int) -> Int {
  match self {
    :keep => a
    :negate => -a
    :abs => size(a)
  }
}

// All three numbers are counted in a unit of which `one` make 1.
pub spec fn Binary.gives(self, x: Int, a: Int, b: Int, one: Int) -> Bool {
  match self {
    :add => x == a + b
    :subtract => x == a - b
    :multiply => x * one == a * b
    :divide => b == 0 or x * b == a * one
    :min => x == min(a, b)
    :max => x == max(a, b)
  }
}

pub spec fn Exact.is_covered(self, node: Node, id: Int) -> Bool {
  node.range.has(@at(id))
    and if node.operation is :binary(:divide, _, divisor) { @at(divisor).top != 0 }
}

pub type RangeError = divisor_includes_zero(Range) | too_large

pub fn Formula.new() -> Formula { Formula {} }

pub fn Formula.add_curve(edit self, take declared: Curve) -> CurveId {
  @curves.push(declared)
  @curves.size - 1
}

pub fn Formula.add(edit self, take operation: Operation) -> NodeId {
  claim if succeeds { @nodes[result].operation == old operation }
  claim if succeeds and old operation is :binary(:divide, _, divisor) {
    not @nodes[divisor].range.includes_zero()
  }

  range = @range_of(operation)
  if not real.is_at_most(range.magnitude(), real.largest) { fail RangeError.too_large }

  @nodes.push(Node { operation, range })

  @nodes.size - 1
}

fn Formula.range_of(self, operation: Operation) -> Range {
  claim if succeeds and operation is :input(declared) { result == declared }
  claim if succeeds {
    every exact: Exact {
      if exact.solves(@nodes, @curves) and exact.obeys(operation, @nodes.size) {
        exact.is_covered(Node { operation, range: result }, @nodes.size)
      }
    }
  }

  match operation {
    :input(range) => range
    :number(grains) => Range.point(grains)
    :unary(operator, operand) => unary_range(operator, @nodes[operand].range)
    :binary(:multiply, left, right) if left == right => in_grains(@nodes[left].range.square())
    :binary(operator, left, right) =>
      binary_range(operator, @nodes[left].range, @nodes[right].range)
    :lookup(curve_id, argument, _) => @curves[curve_id].range_over(@nodes[argument].range)
  }
}

pub fn Formula.curve_id_of(self, lookup: NodeId) -> CurveId {
  :lookup(id, _, _) = @nodes[lookup].operation else panic("only a lookup has a curve")
  id
}

pub fn Formula.curve_of(self, lookup: NodeId) -> read Curve { @curves[@curve_id_of(lookup)] }

pub fn Formula.held_span(self, lookup: NodeId) -> Span {
  :lookup(_, _, some(held)) = @nodes[lookup].operation else panic("this node holds no points")
  held
}

pub fn Formula.held_points(self, lookup: NodeId) -> [Point] {
  @held_span(lookup).part_of(@curve_of(lookup).points)
}

// True if the node is a min or a max whose real value is always this operand's.
pub fn Formula.is_won_by(self, node: NodeId, operand: NodeId) -> Bool {
  claim every exact: Exact {
    if result and exact.solves(@nodes, @curves) { exact.at(node) == exact.at(operand) }
  }

  :binary(operator, left, right) = @nodes[node].operation else return false
  other = if operand == left { right } else { left }
  operator is :min | :max
    and (operand == left or operand == right)
    and always_wins(operator, @nodes[operand].range, @nodes[other].range)
}

// A tie counts as a win, since it gives the same result.
pub fn always_wins(operator: Binary, operand: Range, other: Range) -> Bool {
  if operator == :min {
    real.is_at_most(operand.high, other.low)
  } else {
    real.is_at_most(other.high, operand.low)
  }
}

pub fn unary_range(operator: Unary, operand: Range) -> Range {
  claim every a: Fraction {
    if operand.has(a) { result.has(a.with_top(operator.apply(a.top))) }
  }

  match operator {
    :keep => operand
    :negate => operand.negate()
    :abs => operand.abs()
  }
}

pub fn binary_range(operator: Binary, left: Range, right: Range) -> Range {
  claim fails == (operator == :divide and right.low.value() <= 0 <= right.high.value())
  claim if succeeds {
    every a: Fraction, b: Fraction, x: Fraction {
      if are_in(a, b, left, right)
          and x.bottom == a.bottom
          and operator.gives(x.top, a.top, b.top, real.one.value() * a.bottom) {
        result.has(x) and (operator != :divide or b.top != 0)
      }
    }
  }

  match operator {
    :add => left.add(right)
    :subtract => left.subtract(right)
    :multiply => in_grains(left.multiply(right))
    :divide => {
      if right.includes_zero() { fail RangeError.divisor_includes_zero(right) }
      left.times(real.one).divide(right, :floor, :ceiling)
    }
    :min => left.min(right)
    :max => left.max(right)
  }
}

// The same, for callers that only divide by some or all of a divisor that a Formula has accepted.
pub fn accepted_binary_range(operator: Binary, left: Range, right: Range) -> Range {
  binary_range(operator, left, right) catch _ { panic("no divisor in a formula includes zero") }
}

// A product of two numbers of grains has a factor of `one` too many.
fn in_grains(products: Range) -> Range {
  claim every product: Fraction, x: Fraction {
    if products.has(product) and is_in_grains(x, product) { result.has(x) }
  } by {
    rounding_up_covers(
      x.top,
      x.bottom,
      products.high.value(),
      result.high.value(),
      real.one.value(),
    )
    rounding_up_covers(
      -x.top,
      x.bottom,
      -products.low.value(),
      -result.low.value(),
      real.one.value(),
    )
  }

  products.over(real.one, :floor, :ceiling)
}

spec fn is_in_grains(x: Fraction, product: Fraction) -> Bool {
  x.bottom > 0
    and product.bottom == x.bottom * x.bottom
    and x.top * (real.one.value() * x.bottom) == product.top
}

proof fn rounding_up_covers(top: Int, bottom: Int, limit: Int, rounded: Int, one: Int) {
  require bottom > 0,
    one > 0,
    top * (one * bottom) <= limit * (bottom * bottom),
    limit <= rounded * one
  claim top <= rounded * bottom
}
