import ./fixtures { reals }

fn Formula.input(edit self, range: Str) -> NodeId { @add(:input(reals(range))) }

fn Formula.range_after(edit self, take operation: Operation) -> Text {
  node = @add(operation)
  @nodes[node].range.text()
}

test "ranges pass through each operation" {
  var formula = Formula()
  x = formula.input("-2..0.5")
  y = formula.input("3..4")

  expect formula.range_after(:unary(:negate, x)) == "[-0.5, 2]"
  expect formula.range_after(:unary(:abs, x)) == "[0, 2]"
  expect formula.range_after(:binary(:add, x, y)) == "[1, 4.5]"
  expect formula.range_after(:binary(:subtract, x, y)) == "[-6, -2.5]"
  expect formula.range_after(:binary(:multiply, x, y)) == "[-8, 2]"
  expect formula.range_after(:binary(:multiply, x, x)) == "[0, 4]"
  expect formula.range_after(:binary(:divide, x, y)) == "[-0.666667, 0.166667]"
  expect formula.range_after(:binary(:min, x, y)) == "[-2, 0.5]"
  expect formula.range_after(:binary(:max, x, y)) == "[3, 4]"
}

test "a divisor whose range includes zero is refused, even at an end" {
  var formula = Formula()
  x = formula.input(each("-1..1", "0..1", "-1..0", "0..0"))
  expect formula.add(:binary(:divide, x, x)) fails :divisor_includes_zero(_)
  expect formula.nodes.size == 1
}

test "a value that may pass 1e100 is refused" {
  var formula = Formula()
  x = formula.input("0..1e50")
  square = formula.add(:binary(:multiply, x, x))
  expect formula.add(:binary(:add, square, x)) fails :too_large
}
