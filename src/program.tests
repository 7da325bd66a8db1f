import ./fixtures { curve_of }
import ./formula { Operation }
import ./lookup { Scales }
import ./real
import ./source { Machine }

const x_node = 0
const y_node = 1
const result_node = 2

// An empty program for one operation on x, from 0.1 to 3, and y, from 1 to 2.
fn program_for(take operation: Operation) -> Program {
  var formula = Formula()
  _ = formula.add_curve(curve_of("0 0, 2 5.1, 3 4, 4 90"))
  _ = formula.add(:input(Range { low: real.parse("0.1"), high: real.parse("3") }))
  _ = formula.add(:input(Range { low: real.parse("1"), high: real.parse("2") }))
  _ = formula.add(operation)
  Program(formula)
}

fn Program.last_range(self) -> Text {
  value = @values[@values.size - 1]
  "{value.range.low}..{value.range.high} at {value.scale}"
}

test "an instruction that may overflow is turned down" {
  var program = program_for(:binary(:multiply, x_node, y_node))
  expect program.add(x_node, :input(6), 8) fails :overflow
  x = program.add(x_node, :input(5), 8)
  y = program.add(y_node, :input(5), 8)

  expect program.add(result_node, :binary(:multiply, x, y), 13) fails :overflow
  wide = program.add(result_node, :binary(:multiply, x, y), 14)
  expect program.last_range() == "96..6144 at 10"

  expect program.add(result_node, :shift_left(wide, 1), 14) fails :overflow
  expect program.add(result_node, :shift_right(wide, 5), 8) fails :overflow
  expect program.add(result_node, :shift_right(wide, 14), 8) fails :overflow
  _ = program.add(result_node, :shift_right(wide, 6), 8)
  expect program.last_range() == "2..96 at 4"
}

test "a divisor that may round to zero is turned down" {
  var program = program_for(:binary(:divide, y_node, x_node))
  y = program.add(y_node, :input(10), 16)
  coarse = program.add(x_node, :input(2), 8)
  expect program.add(result_node, :binary(:divide, y, coarse), 16) fails :divisor_rounds_to_zero

  fine = program.add(x_node, :input(3), 8)
  _ = program.add(result_node, :binary(:divide, y, fine), 16)
  expect program.last_range() == "42..2048 at 7"
}

test "an instruction that doesn't compute its node is turned down" {
  var program = program_for(:binary(:subtract, x_node, y_node))
  x = program.add(x_node, :input(4), 8)
  y = program.add(y_node, :input(4), 8)
  finer_y = program.add(y_node, :shift_left(y, 1), 8)

  expect program.add(result_node, :binary(:add, x, y), 8) fails :mismatch
  expect program.add(result_node, :binary(:subtract, y, x), 8) fails :mismatch
  expect program.add(result_node, :binary(:subtract, x, finer_y), 8) fails :mismatch
  expect program.add(result_node, :shift_left(x, 1), 8) fails :mismatch
  expect program.add(result_node, :input(4), 8) fails :mismatch
  _ = program.add(result_node, :binary(:subtract, x, y), 8)
  expect program.last_range() == "-30..32 at 4"
}

test "an operand stands for a min or a max only if it always wins" {
  (operator, operand) = (each(Binary.min, :max, :add), each(x_node, y_node))
  var program = program_for(:binary(operator, x_node, y_node))
  value = program.add(operand, :input(4), 8)
  expect program.add(result_node, :winner(value), 8) fails :mismatch
}

fn Program.bound_text(self, value: ValueId) -> Text {
  bound = @values[value].carried
  [bound.own, bound.from_left, bound.from_right].map(part => real.text(part)).join(" + ")
}

// At scale 3, x is from 1 to 24 and is off by 1/16 at most. At scale 4, y is from 16 to 32.
test "each operation's bound is what working it out by hand gives" {
  (operator, expected) = each(
    (Binary.multiply, "0 + 0.125 + 0.09375"),  // 2/16 + 3/32
    (Binary.divide, "2 + 0.0625 + 0.09375"),   // a step + (1/16)/1 + 3 (1/32)/1
  )
  var program = program_for(:binary(operator, x_node, y_node))
  x = program.add(x_node, :input(3), 8)
  y = program.add(y_node, :input(4), 8)
  value = program.add(result_node, :binary(operator, x, y), 16)
  expect program.bound_text(value) == expected
}

test "a sum has both operands' errors, and a choice has the larger" {
  (operator, expected) =
    each((Binary.subtract, "0 + 0.0625 + 0.09375"), (Binary.max, "0 + 0 + 0.09375"))
  var program = program_for(:binary(operator, x_node, y_node))
  x = program.add(x_node, :input(3), 8)
  fine_y = program.add(y_node, :input(4), 8)
  y = program.add(y_node, :shift_right(fine_y, 1), 8)
  expect program.bound_text(y) == "0.0625 + 0.03125 + 0"

  value = program.add(result_node, :binary(operator, x, y), 8)
  expect program.bound_text(value) == expected
}

// x is from 1 to 24 at scale 3, and is off by 1/16 at most.
test "a limit adds just the error that its operand's bound doesn't cover" {
  (low, high, expected) = each(
    (1, 24, "0 + 0.0625 + 0"),
    (1, 22, "0.1875 + 0.0625 + 0"),  // 3 comes out as 22/8.
    (4, 24, "0.3375 + 0.0625 + 0"),  // 0.1 comes out as 4/8.
  )
  var program = program_for(:unary(:keep, x_node))
  x = program.add(x_node, :input(3), 8)
  limits = Range { low: Integer.from_int(low), high: Integer.from_int(high) }
  value = program.add(x_node, :limit(x, limits), 8)
  expect program.last_range() == "{low}..{high} at 3" and program.bound_text(value) == expected
}

test "a constant's error is its distance from all that it stands for" {
  var program = program_for(:number(real.parse("0.3")))
  quarter = program.add(result_node, :constant(Integer.from_int(1), 2, :rounded_constant), 8)
  expect program.bound_text(quarter) == "0.05 + 0 + 0"

  x = program.add(x_node, :input(3), 8)
  wiped_out = program.add(x_node, :constant(zero, 2, :rescaled_zero(x)), 8)
  expect program.bound_text(wiped_out) == "3 + 0 + 0"
}

test "a constant that replaces another node's value is turned down" {
  var program = program_for(:unary(:keep, x_node))
  y = program.add(y_node, :input(3), 8)
  kind = each(ConstantKind.rescaled_zero(y), :limited_state(y))
  expect program.add(x_node, :constant(zero, 2, kind), 8) fails :mismatch
}

// A lookup of x, which holds the curve's points up to `last`.
fn lookup_up_to(last: Size) -> Operation { :lookup(0, x_node, Span { first: 0, last }) }

fn Program.table_of(self, last: Size, x_scale: Scale) -> Table {
  scales = Scales { x: x_scale, y: 0 }
  Table(@formula.curves[0], Span { first: 0, last }, scales, Machine { word: 8, accumulator: 16 })
}

// x is off by 1/16 at most, and doesn't reach the steep last segment. 5.1 rounds to 5.
test "a lookup has the errors of its interpolation, its argument and its points" {
  var program = program_for(lookup_up_to(2))
  x = program.add(x_node, :input(3), 8)
  value = program.add(result_node, :lookup(program.table_of(2, 3), x), 8)
  expect program.last_range() == "0..5 at 0" and program.bound_text(value) == "1 + 0.159375 + 0"
  expect real.text(program.values[value].carried.from_points) == "0.1"
}

// Beyond the second point, the table stays at 5.1, where the curve falls by 1.1.
test "a lookup that holds too few points has the rest of the curve in its bound" {
  var program = program_for(lookup_up_to(1))
  x = program.add(x_node, :input(3), 8)
  value = program.add(result_node, :lookup(program.table_of(1, 3), x), 8)
  expect program.bound_text(value) == "1 + 1.259375 + 0"
}

test "a lookup with the wrong argument, scale or number of points is turned down" {
  var program = program_for(lookup_up_to(2))
  x = program.add(x_node, :input(3), 8)
  y = program.add(y_node, :input(3), 8)
  (rounded, argument) =
    each((program.table_of(2, 3), y), (program.table_of(2, 4), x), (program.table_of(1, 3), x))
  expect program.add(result_node, :lookup(rounded, argument), 8) fails :mismatch
}
