type Small = Int where -6 <= it <= 6

// The numbers between two ends, which may come in either order.
data SmallRange { one: Small, other: Small }

fn SmallRange.members(self) -> List<Int> {
  List.filled_by((@one - @other).abs() + 1, i => min(@one, @other) + i)
}

fn range_of(numbers: [Int]) -> Range {
  (some(low), some(high)) = (numbers.min(), numbers.max()) else panic("a range has a member")
  Range { low: Integer.from_int(low), high: Integer.from_int(high) }
}

fn results(xs: [Int], ys: [Int], operation: fn(Int, Int) -> Int) -> Range {
  range_of(xs.flat_map(x => ys.map(y => operation(x, y))))
}

test "each operation gives just the range of its members' results" (
  left: SmallRange,
  right: SmallRange,
) {
  (xs, ys) = (left.members(), right.members())
  (a, b) = (range_of(xs), range_of(ys))

  expect a.includes_zero() == xs.has(0)
  expect a.negate() == range_of(xs.map(x => -x))
  expect a.abs() == range_of(xs.map(x => x.abs()))
  expect a.square() == range_of(xs.map(x => x * x))
  expect a.add(b) == results(xs, ys, (x, y) => x + y)
  expect a.subtract(b) == results(xs, ys, (x, y) => x - y)
  expect a.multiply(b) == results(xs, ys, (x, y) => x * y)
  expect a.min(b) == results(xs, ys, (x, y) => min(x, y))
  expect a.max(b) == results(xs, ys, (x, y) => max(x, y))

  if not ys.has(0) {
    expect a.divide(b, :down, :down) == results(xs, ys, (x, y) => x / y)
    expect a.divide(b, :floor, :ceiling).low == results(xs, ys, (x, y) => x.floor_div(y)).low
    expect a.divide(b, :floor, :ceiling).high == results(xs, ys, (x, y) => -(-x).floor_div(y)).high
  }
}

test "a printed range includes the true one" {
  thirds = Range { low: real.one, high: real.one }.over(Integer.from_int(3), :floor, :ceiling)
  expect thirds.text() == "[0.333333, 0.333334]"
  expect thirds.negate().text() == "[-0.333334, -0.333333]"
}
