import ./fixtures { cp, curve_of, points_of, reals }

test "a curve is straight between its points, and flat beyond them" {
  (x, y) = each(("-7", "0.02"), ("2", "0.02"), ("3.5", "0.185"), ("8", "0.485"), ("99", "0.22"))
  expect curve_of(cp).range_over(reals(x)) == reals(y)
}

test "a range has the peaks that the argument reaches, and no others" {
  (argument, expected) = each(
    ("-100..100", "0.02..0.485"),
    ("3.5..10.5", "0.185..0.485"),
    ("3..4", "0.13..0.24"),
    ("0..5", "0.02..0.35"),
    ("10.5..20", "0.22..0.3525"),
    ("13..20", "0.22"),
  )
  expect curve_of(cp).range_over(reals(argument)) == reals(expected)
}

test "the far point of a segment that the argument only touches doesn't decide its real range" {
  (argument, first, last) =
    each(("5..8", 1, 2), ("4.9..8.1", 0, 3), ("5", 1, 1), ("0..2", 0, 0), ("13..14", 3, 3))
  expect curve_of(cp).deciding_span(reals(argument)) == Span { first, last }
}

test "an inexact value is rounded outward" {
  third = curve_of("0 0, 3 1").range_over(reals("1"))
  expect third.text() == "[0.333333, 0.333334]" and third.high == third.low.add_int(1)
}

// At 3, the segment is from a quarter to three quarters done.
test "a range covers wherever inexact points may be" {
  expect curve_of("0..2 0..4, 4..6 8..12").range_over(reals("3")) == reals("2..10")
}

test "a move changes the curve by the steepest slope, or by the jumps that it can cross" {
  (points, distance, expected) = each(
    (cp, "0.1", "0.011"),
    (cp, "0", "0"),
    ("5 1", "9", "0"),
    ("0 0, 1 0.5, 1.001 -20, 9 -20", "0.1", "20.55"),   // A jump, and the slope before it.
    ("0 0, 0.01 3, 0.02 7, 5 7, 5.01 12", "0.1", "7"),  // Two jumps, but not the third.
    ("0 0, 0.5 1, 1 2, 1.5 3, 2 4, 2.5 5", "1", "2"),   // These are less as a slope.
    ("0..1 0..1, 3..4 5..6", "1", "3"),                 // The steepest that it may be.
  )
  expect Range.point(change_over(points_of(points), reals(distance).low)) == reals(expected)
}
