// Why a lookup's integers stay in their words, their range and their bound.
part of lookup

proof fn later_x_is_no_less(rounded: Table, i: Int, j: Int) {
  require 0 <= i < rounded.entries.size, 0 <= j < rounded.entries.size
  decreases j
  claim if i <= j { rounded.x(i) <= rounded.x(j) }

  if i < j { later_x_is_no_less(rounded, i, j - 1) }
}

// The search finds the only segment that n is in.
proof fn segment_is_found(rounded: Table, i: Int, n: Int) {
  require 0 <= i < rounded.last(), rounded.x(i) <= n < rounded.x(i + 1), rounded.x(0) < n
  claim rounded.result_for(n) == rounded.interpolated(i, n)

  found = rounded.search(0, rounded.last(), n)
  later_x_is_no_less(rounded, i + 1, found)
  later_x_is_no_less(rounded, found + 1, i)
}

proof fn segment_keeps_order(rounded: Table, i: Int, m: Int, n: Int) {
  require 0 <= i < rounded.last(), rounded.x(i) <= m <= n < rounded.x(i + 1)
  claim rounded.y(i) <= rounded.interpolated(i, m) <= rounded.interpolated(i, n) <= rounded.y(i + 1)
    or rounded.y(i + 1) <= rounded.interpolated(i, n) <= rounded.interpolated(i, m) <= rounded.y(i)
}

// True if `results` has the Y of each entry before `end` whose X is among the arguments.
spec fn has_corners(results: Range, entries: [Entry], end: Int, arguments: Range) -> Bool {
  every i, entry in entries {
    if i < end and arguments.has(whole(entry.x.value())) { results.has(whole(entry.y.value())) }
  }
}

proof fn result_is_covered(results: Range, rounded: Table, arguments: Range, n: Int) {
  spec (low, high) = (arguments.low.value(), arguments.high.value())

  require low <= n <= high, has_corners(results, rounded.entries, rounded.entries.size, arguments)
  require results.has(whole(rounded.result_for(low))), results.has(whole(rounded.result_for(high)))

  claim results.has(whole(rounded.result_for(n)))

  if not rounded.x(0) < n < rounded.x(rounded.last()) { return }
  i = rounded.search(0, rounded.last(), n)
  segment_is_found(rounded, i, n)
  segment_keeps_order(rounded, i, max(low, rounded.x(i)), n)
  if low > rounded.x(i) {
    later_x_is_no_less(rounded, 0, i)
    segment_is_found(rounded, i, low)
  }

  if high < rounded.x(i + 1) { segment_keeps_order(rounded, i, n, high) }
}

spec fn is_all_near(grains: Int, exact: Range, bound: Int) -> Bool {
  grains - bound <= exact.low.value() and exact.high.value() <= grains + bound
}

spec fn Table.never_truncates(self) -> Bool {
  every i in 1..@entries.size { @width(i - 1) == 0 or @rise(i - 1) % @width(i - 1) == 0 }
}

// The bounds that `Table.bound` has worked out, in grains.
spec data Margins { argument: Int, x: Int, y: Int, change: Int, interpolation: Int }

spec fn Margins.total(self) -> Int { @y + @change + @interpolation }

spec fn Margins.hold(self, rounded: Table, points: [Point]) -> Bool {
  points.size == rounded.entries.size
    and curve.are_in_order(points)
    and (every i, point in points {
      is_all_near(rounded.x(i) * step_size(rounded.scales.x), point.x, @x)
    })
    and (every i, point in points {
      is_all_near(rounded.y(i) * step_size(rounded.scales.y), point.y, @y)
    })
    and curve.changes_at_most(points, @argument + @x, @change)
    and (@interpolation == step_size(rounded.scales.y)
      or (@interpolation == 0 and rounded.never_truncates()))
}

proof fn errors_add_up(rounded: Table, points: [Point], margins: Margins) {
  require margins.hold(rounded, points)
  claim rounded.follows(points, margins.argument, margins.total())

  prove every line: Polyline, z: Spot, n: Fraction {
    if line.is_in(points)
        and is_on(line.spots, z)
        and n.bottom == 1
        and is_near(n.top * step_size(rounded.scales.x), z.x, line.bottom, margins.argument) {
      is_near(
        rounded.result_for(n.top) * step_size(rounded.scales.y),
        z.y,
        line.bottom,
        margins.total(),
      )
    }
  } by {
    if rounded.x(0) < n.top < rounded.x(rounded.last()) {
      inner_result_is_near(rounded, points, margins, line, z, n.top)
    } else {
      outer_result_is_near(rounded, points, margins, line, z, n.top)
    }
  }
}

proof fn entry_is_near(rounded: Table, points: [Point], margins: Margins, line: Polyline, i: Int) {
  require margins.hold(rounded, points), line.is_in(points), 0 <= i < points.size
  claim is_near(rounded.x(i) * step_size(rounded.scales.x), line.spots[i].x, line.bottom, margins.x)
  claim is_near(rounded.y(i) * step_size(rounded.scales.y), line.spots[i].y, line.bottom, margins.y)
}

// The place that's as far beyond the true end as n is beyond the entries is on the curve.
proof fn outer_result_is_near(
  rounded: Table,
  points: [Point],
  margins: Margins,
  line: Polyline,
  z: Spot,
  n: Int,
) {
  require margins.hold(rounded, points), line.is_in(points), is_on(line.spots, z)
  require is_near(n * step_size(rounded.scales.x), z.x, line.bottom, margins.argument)
  require not rounded.x(0) < n < rounded.x(rounded.last())
  claim is_near(
    rounded.result_for(n) * step_size(rounded.scales.y),
    z.y,
    line.bottom,
    margins.total(),
  )

  i = if n <= rounded.x(0) { 0 } else { rounded.last() }
  unit = step_size(rounded.scales.x) * line.bottom
  w = Spot { x: line.spots[i].x + (n - rounded.x(i)) * unit, y: line.spots[i].y }
  entry_is_near(rounded, points, margins, line, i)
  move_is_limited(points, margins.argument + margins.x, margins.change, line, z, w)
}

proof fn move_is_limited(
  points: [Point],
  distance: Int,
  limit: Int,
  line: Polyline,
  z: Spot,
  w: Spot,
) {
  require curve.changes_at_most(points, distance, limit),
    line.is_in(points),
    line.has_move(z, w, distance)
  claim size(w.y - z.y) <= limit * line.bottom
}

// `width` times what's `along` parts in `width` of the way from a to b.
spec fn mixed(a: Int, b: Int, along: Int, width: Int) -> Int { a * (width - along) + b * along }

proof fn inner_result_is_near(
  rounded: Table,
  points: [Point],
  margins: Margins,
  line: Polyline,
  z: Spot,
  n: Int,
) {
  require margins.hold(rounded, points), line.is_in(points), is_on(line.spots, z)
  require is_near(n * step_size(rounded.scales.x), z.x, line.bottom, margins.argument)
  require rounded.x(0) < n < rounded.x(rounded.last())
  claim is_near(
    rounded.result_for(n) * step_size(rounded.scales.y),
    z.y,
    line.bottom,
    margins.total(),
  )

  i = rounded.search(0, rounded.last(), n)
  (along, width, bottom) = (n - rounded.x(i), rounded.width(i), line.bottom)
  (x_step, y_step) = (step_size(rounded.scales.x), step_size(rounded.scales.y))
  (p, q) = (line.spots[i], line.spots[i + 1])
  w = Spot { x: mixed(p.x, q.x, along, width), y: mixed(p.y, q.y, along, width) }
  entry_is_near(rounded, points, margins, line, i)
  entry_is_near(rounded, points, margins, line, i + 1)
  curve.spots_go_right(line, points)
  curve.magnifying_keeps_points(line, points, width)
  curve.magnifying_keeps_spot_on(line, z, width)
  mixture_is_on(line, i, along, width)

  mixed_x_is_near((rounded.x(i), rounded.x(i + 1)), (p.x, q.x), n, z.x, x_step, bottom, margins)
  move_is_limited(
    points,
    margins.argument + margins.x,
    margins.change,
    line.magnified(width),
    z.times(width),
    w,
  )
  segment_is_found(rounded, i, n)
  prove if rounded.never_truncates() { rounded.rise(i) % width == 0 }
  mixed_y_is_near(
    (rounded.y(i), rounded.y(i + 1)),
    (p.y, q.y),
    (along, width),
    rounded.result_for(n),
    z.y,
    y_step,
    bottom,
    margins,
  )
}

proof fn mixture_is_on(line: Polyline, i: Int, along: Int, width: Int) {
  require curve.go_right(line.spots), 0 <= i < line.spots.size - 1, 0 <= along <= width
  claim is_on(line.magnified(width).spots, Spot {
    x: mixed(line.spots[i].x, line.spots[i + 1].x, along, width),
    y: mixed(line.spots[i].y, line.spots[i + 1].y, along, width),
  })
}

proof fn mixture_is_as_small(a: Int, b: Int, along: Int, width: Int, bound: Int) {
  require size(a) <= bound, size(b) <= bound, 0 <= along <= width
  claim size(mixed(a, b, along, width)) <= bound * width
}

proof fn mixed_x_is_near(
  held: (Int, Int),
  exact: (Int, Int),
  n: Int,
  x: Int,
  step: Int,
  bottom: Int,
  margins: Margins,
) {
  spec (along, width) = (n - held.0, held.1 - held.0)

  require held.0 <= n < held.1, is_near(n * step, x, bottom, margins.argument)
  require is_near(held.0 * step, exact.0, bottom, margins.x)
  require is_near(held.1 * step, exact.1, bottom, margins.x)

  claim size(mixed(exact.0, exact.1, along, width) - x * width)
    <= (margins.argument + margins.x) * (bottom * width)

  unit = step * bottom
  mixture_is_as_small(
    held.0 * unit - exact.0,
    held.1 * unit - exact.1,
    along,
    width,
    margins.x * bottom,
  )
}

proof fn mixed_y_is_near(
  held: (Int, Int),
  exact: (Int, Int),
  place: (Int, Int),
  n: Int,
  y: Int,
  step: Int,
  bottom: Int,
  margins: Margins,
) {
  spec (along, width, rise) = (place.0, place.1, held.1 - held.0)

  require 0 <= along < width, step > 0, bottom > 0, n == held.0 + rise * along / width
  require is_near(held.0 * step, exact.0, bottom, margins.y)
  require is_near(held.1 * step, exact.1, bottom, margins.y)
  require size(mixed(exact.0, exact.1, along, width) - y * width)
    <= margins.change * (bottom * width)
  require margins.interpolation == step or (margins.interpolation == 0 and rise % width == 0)

  claim is_near(n * step, y, bottom, margins.total())

  unit = step * bottom
  mixture_is_as_small(
    held.0 * unit - exact.0,
    held.1 * unit - exact.1,
    along,
    width,
    margins.y * bottom,
  )
  truncation_is_small(n - held.0, rise, along, width, unit, margins.interpolation * bottom)
  scaling_keeps_order(n * unit - y, margins.total() * bottom, width)
}

proof fn truncation_is_small(gain: Int, rise: Int, along: Int, width: Int, unit: Int, bound: Int) {
  require width > 0, unit > 0, gain == rise * along / width
  require bound == unit or (bound == 0 and rise % width == 0)
  claim size((gain * width - rise * along) * unit) <= bound * width

  if bound == 0 { scaling_keeps_order(gain, rise / width * along, width) }
}

spec fn Table.ys_keep_to(self, trend: Trend) -> Bool {
  every j in 0..@entries.size {
    every i in 0..j { trend.allows(@y(i), @y(j)) }
  }
}

proof fn rounding_keeps_trend(
  rounded: Table,
  exact: Curve,
  first: Size,
  line: Polyline,
  trend: Trend,
) {
  require line.is_in(exact.points),
    line.keeps_to(trend),
    first + rounded.last() < exact.heights.size
  require every i, entry in rounded.entries {
    fixed.rounds_to(exact.heights[first + i].value(), rounded.scales.y, entry.y.value())
  }

  claim rounded.keeps_to(trend)

  prove every j in 0..rounded.entries.size {
    every i in 0..j { trend.allows(rounded.y(i), rounded.y(j)) }
  } by {
    curve.heights_keep_trend(exact, line, trend, first + i, first + j)
  }

  prove every m: Int, n: Int {
    if m <= n { trend.allows(rounded.result_for(m), rounded.result_for(n)) }
  } by {
    results_keep_trend(rounded, trend, m, n)
  }
}

// Two results in different segments have an entry's Y between them.
proof fn results_keep_trend(rounded: Table, trend: Trend, m: Int, n: Int) {
  require rounded.ys_keep_to(trend), m <= n
  claim trend.allows(rounded.result_for(m), rounded.result_for(n))

  last = rounded.last()
  if n <= rounded.x(0) or (m > rounded.x(0) and m >= rounded.x(last)) { return }

  after_m = if m <= rounded.x(0) { 0 } else { rounded.search(0, last, m) + 1 }
  before_n = if n >= rounded.x(last) { last } else { rounded.search(0, last, n) }
  if after_m > 0 { segment_keeps_trend(rounded, trend, after_m - 1, m, m) }
  if before_n < last { segment_keeps_trend(rounded, trend, before_n, n, n) }
  if before_n < after_m {
    later_x_is_no_less(rounded, before_n + 1, after_m - 1)
  } else {
    prove trend.allows(rounded.y(after_m), rounded.y(before_n))
  }
}

proof fn segment_keeps_trend(rounded: Table, trend: Trend, i: Int, m: Int, n: Int) {
  require rounded.ys_keep_to(trend), 0 <= i < rounded.last()
  require rounded.x(i) <= m <= n < rounded.x(i + 1), rounded.x(0) < m
  claim trend.allows(rounded.y(i), rounded.result_for(m))
    and trend.allows(rounded.result_for(m), rounded.result_for(n))
    and trend.allows(rounded.result_for(n), rounded.y(i + 1))

  prove trend.allows(rounded.y(i), rounded.y(i + 1))

  segment_is_found(rounded, i, m)
  segment_is_found(rounded, i, n)
}
