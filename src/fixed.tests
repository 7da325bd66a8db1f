fn integers(low: Int, high: Int) -> Range {
  Range { low: Integer.from_int(low), high: Integer.from_int(high) }
}

test "a step is a power of two" {
  expect step(0) == real.one and step(3) == real.parse("0.125") and step(-4) == real.parse("16")
  expect half_step(max_scale).shl(real.places) == real.one
}

test "a word holds the same magnitude on both sides" {
  expect fits(integers(-127, 127), 8)
  expect not fits(integers(0, 128), 8) and not fits(integers(-128, 0), 8)
  expect fits(integers(0, Int.max_value()), 64)
}

test "an input's tie may go either way" {
  expect nearest_integers(Range { low: real.parse("0.75"), high: real.parse("1.25") }, 1)
    == integers(1, 3)
  expect nearest_integers(Range { low: real.parse("0.76"), high: real.parse("1.24") }, 1)
    == integers(2, 2)
}

test "a right shift rounds to the nearest" {
  expect shifted_right(integers(-6, 6), 2) == integers(-1, 2)
  expect shifted_right(integers(-7, 5), 2) == integers(-2, 1)
}
