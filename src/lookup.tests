import ./fixtures { cp, curve_of, points_of }

const machine = Machine { word: 8, accumulator: 16 }

fn table_of(text: Str, scales: Scales = Scales { x: 0, y: 0 }) -> Table {
  exact = curve_of(text)
  Table(exact, Span { first: 0, last: exact.points.size - 1 }, scales, machine)
}

fn Table.results(self, low: Int, high: Int) -> List<Int> {
  List.filled_by(high - low + 1, i => {
    @at(Integer.from_int(low + i)).to_int() else panic("a result is a word")
  })
}

test "points round to the nearest, and a tie goes up" {
  expect table_of(cp, Scales { x: -1, y: 8 }).entries.map(entry => "{entry.x} {entry.y}")
    == ["1 5", "3 90", "4 124", "7 56"]
}

test "a lookup truncates between the points, and is flat beyond them" {
  expect table_of("0 0, 3 10, 6 -10").results(-1, 7) == [0, 0, 3, 6, 10, 4, -3, -10, -10]
}

test "points that round together make a jump" {
  expect table_of("0 0, 2 0, 2.1 30, 2.2 50, 4 60").results(0, 4) == [0, 0, 50, 55, 60]
  expect table_of("0 1, 0.1 2, 0.2 3").results(-1, 1) == [1, 1, 3]
}

test "a lookup's integers run from the least result to the greatest" {
  (low, more) = (each(-1..=10), each(0..=10))
  rounded = table_of("0 0, 3 10, 6 -10, 9 -9")
  range =
    rounded.range_over(Range { low: Integer.from_int(low), high: Integer.from_int(low + more) })
  results = rounded.results(low, low + more)
  expect (range.low.to_int(), range.high.to_int()) == (results.min(), results.max())
}

// The true Y in the middle is 0.5, which is a tie.
test "a flat stretch stays flat, even if one of its Ys is inexact" {
  (points, expected) =
    each(("0 0.5, 1 0.49..0.51, 2 9", [1, 1, 9]), ("0 0.49..0.51, 1 0.5, 2 -9", [1, 1, -9]))
  expect table_of(points).results(0, 2) == expected
}

// The argument is off by 0.5 at most. The parts are the interpolation, the points and the argument.
test "a lookup's errors are what working them out by hand gives" {
  (points, expected) = each(
    ("0 0, 4 10, 8 11", "1 + 0 + 1.25"),
    ("0 0, 4 8, 8 4", "0 + 0 + 1"),
    ("0 0.25, 4 10.25, 8.1 11", "1 + 0.5 + 1.25"),  // A Y is off by 0.25, and an X by 0.1.
    ("0 0, 1 0, 1.125 50, 100 50", "0 + 10 + 40"),  // The jump is shared as 0.125 is to 0.5.
  )
  bound = table_of(points).bound(points_of(points), real.parse("0.5"))
  parts = [bound.own, bound.from_points, bound.from_left]
  expect parts.map(part => real.text(part)).join(" + ") == expected
}
