// Why a lookup's integers stay in their words, their range and their bound.
part of lookup

proof fn later_x_is_no_less(rounded: Table, i: Int, j: Int) {
  require 0 <= i < rounded.entries.size, 0 <= j < rounded.entries.size
  decreases j
  claim if i <= j { rounded.x(i) <= rounded.x(j) }

  if i < j { later_x_is_no_less(rounded, i, j - 1) }
}

// The search finds the only segment that n is in.
proof fn segment_is_found(rounded: Table, i: Int, n: Int) {
  require 0 <= i < rounded.last(), rounded.x(i) <= n < rounded.x(i + 1), rounded.x(0) < n
  claim rounded.result_for(n) == rounded.interpolated(i, n)

  later_x_is_no_less(rounded, i + 1, rounded.last())
  found = rounded.search(0, rounded.last(), n)
  later_x_is_no_less(rounded, i + 1, found)
  later_x_is_no_less(rounded, found + 1, i)
}

proof fn interpolation_keeps_order(rise: Int, width: Int, a: Int, b: Int) {
  require 0 <= a <= b <= width, width > 0
  claim if rise >= 0 { 0 <= rise * a / width <= rise * b / width <= rise }
  claim if rise <= 0 { rise <= rise * b / width <= rise * a / width <= 0 }

  mul_monotonic(a, b, size(rise))
  mul_monotonic(b, width, size(rise))
  truncation_keeps_order(rise * a, rise * b, width)
  truncation_keeps_order(rise * b, rise * width, width)
}

proof fn truncation_keeps_order(a: Int, b: Int, divisor: Int) {
  require divisor > 0
  claim if a <= b { a / divisor <= b / divisor }
  claim if a >= b { a / divisor >= b / divisor }
}

proof fn segment_keeps_order(rounded: Table, i: Int, m: Int, n: Int) {
  require 0 <= i < rounded.last(), rounded.x(i) <= m <= n < rounded.x(i + 1)
  claim rounded.y(i) <= rounded.interpolated(i, m) <= rounded.interpolated(i, n) <= rounded.y(i + 1)
    or rounded.y(i + 1) <= rounded.interpolated(i, n) <= rounded.interpolated(i, m) <= rounded.y(i)

  interpolation_keeps_order(rounded.rise(i), rounded.width(i), m - rounded.x(i), n - rounded.x(i))
}

// True if `results` has the Y of each entry before `end` whose X is among the arguments.
spec fn has_corners(results: Range, entries: [Entry], end: Int, arguments: Range) -> Bool {
  every i, entry in entries {
    if i < end and arguments.has(whole(entry.x.value())) { results.has(whole(entry.y.value())) }
  }
}

proof fn result_is_covered(results: Range, rounded: Table, arguments: Range, n: Int) {
  spec (low, high) = (arguments.low.value(), arguments.high.value())

  require low <= n <= high, has_corners(results, rounded.entries, rounded.entries.size, arguments)
  require results.has(whole(rounded.result_for(low))), results.has(whole(rounded.result_for(high)))

  claim results.has(whole(rounded.result_for(n)))

  if not rounded.x(0) < n < rounded.x(rounded.last()) { return }
  i = rounded.search(0, rounded.last(), n)
  segment_is_found(rounded, i, n)
  segment_keeps_order(rounded, i, max(low, rounded.x(i)), n)
  if low > rounded.x(i) {
    later_x_is_no_less(rounded, 0, i)
    segment_is_found(rounded, i, low)
  }

  if high < rounded.x(i + 1) {
    segment_is_found(rounded, i, high)
    segment_keeps_order(rounded, i, n, high)
  }
}
