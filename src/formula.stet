// The formulas as a graph of operations on real numbers, with the range of each one's result.
import big { Integer }
import ./range { Range }
import ./real

// A node's position in its Formula.
pub type NodeId = Size

// `keep` gives its operand unchanged. It stands where a value is given a name and a word.
pub type Unary = keep | negate | abs
pub type Binary = add | subtract | multiply | divide | min | max

pub type Operation =
  | input(Range)
  | number(Integer)
  | unary(Unary, NodeId)
  | binary(Binary, NodeId, NodeId)

pub data Node { operation: Operation, range: Range }

// Operands come before the nodes that use them.
pub type Formula { pub readonly nodes: List<Node> = [] }

pub type RangeError = divisor_includes_zero(Range) | too_large

pub fn Formula.new() -> Formula { Formula {} }

pub fn Formula.add(edit self, take operation: Operation) -> NodeId {
  range = @range_of(operation)
  if not real.is_at_most(range.magnitude(), real.largest) { fail RangeError.too_large }

  @nodes.push(Node { operation, range })
  @nodes.size - 1
}

fn Formula.range_of(self, operation: Operation) -> Range {
  match operation {
    :input(range) => range
    :number(grains) => Range.point(grains)
    :unary(operator, operand) => unary_range(operator, @nodes[operand].range)
    :binary(:multiply, left, right) if left == right => in_grains(@nodes[left].range.square())
    :binary(operator, left, right) =>
      binary_range(operator, @nodes[left].range, @nodes[right].range)
  }
}

pub fn unary_range(operator: Unary, operand: Range) -> Range {
  match operator {
    :keep => operand
    :negate => operand.negate()
    :abs => operand.abs()
  }
}

fn binary_range(operator: Binary, left: Range, right: Range) -> Range {
  match operator {
    :add => left.add(right)
    :subtract => left.subtract(right)
    :multiply => in_grains(left.multiply(right))
    :divide => {
      if right.includes_zero() { fail RangeError.divisor_includes_zero(right) }
      left.times(real.one).divide(right, :floor, :ceiling)
    }
    :min => left.min(right)
    :max => left.max(right)
  }
}

// A product of two numbers of grains has a factor of `one` too many.
fn in_grains(product: Range) -> Range { product.over(real.one, :floor, :ceiling) }
