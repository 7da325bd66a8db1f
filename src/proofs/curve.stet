// The geometry behind the claims on curves.
part of curve

pub proof fn magnifying_keeps_points(line: Polyline, points: [Point], factor: Int) {
  require line.is_in(points), factor > 0
  claim line.magnified(factor).is_in(points)

  prove every i, point in points {
    line.spots[i].times(factor).is_in(line.bottom * factor, point)
  } by {
    magnifying_keeps_member(point.x, line.spots[i].x, line.bottom, factor)
    magnifying_keeps_member(point.y, line.spots[i].y, line.bottom, factor)
  }
}

proof fn magnifying_keeps_member(range: Range, top: Int, bottom: Int, factor: Int) {
  require factor > 0
  claim range.has(Fraction { top, bottom })
    == range.has(Fraction { top: top * factor, bottom: bottom * factor })

  scaling_keeps_order(range.low.value() * bottom, top, factor)
  scaling_keeps_order(range.high.value() * bottom, top, factor)
}

pub spec fn go_right(spots: [Spot]) -> Bool {
  every i in 1..spots.size { spots[i - 1].x < spots[i].x }
}

pub proof fn spots_go_right(line: Polyline, points: [Point]) {
  require line.is_in(points), are_in_order(points)
  claim go_right(line.spots)

  prove every i in 1..points.size { line.spots[i - 1].x < line.spots[i].x } by {
    prove line.spots[i - 1].is_in(line.bottom, points[i - 1])
    prove line.spots[i].is_in(line.bottom, points[i])
    scaling_keeps_order(points[i - 1].x.high.value(), points[i].x.low.value(), line.bottom)
  }
}

proof fn later_is_further_right(spots: [Spot], i: Int, j: Int) {
  require go_right(spots), 0 <= i, j < spots.size
  decreases j
  claim if i < j { spots[i].x < spots[j].x }

  if i < j { later_is_further_right(spots, i, j - 1) }
}

proof fn segment_meets_its_ends(p: Spot, q: Spot, z: Spot) {
  require p.x < q.x, is_between(p, q, z)
  claim if z.x == p.x { z.y == p.y }
  claim if z.x == q.x { z.y == q.y }
}

// The span starts at or below the argument and ends at or above it, unless the points run out.
pub spec fn Span.surrounds(self, points: [Point], argument: Range) -> Bool {
  @first < points.size
    and @last < points.size
    and (@first == 0 or points[@first].x.high.value() <= argument.low.value())
    and (@last == points.size - 1 or argument.high.value() <= points[@last].x.low.value())
}

pub spec fn Polyline.cut_to(self, span: Span) -> Polyline {
  if not span.first <= span.last < @spots.size { return self }
  Polyline { spots: @spots[span.first..span.last + 1], bottom: @bottom }
}

// Puts a lookup over one bottom, and leaves out the points that it doesn't need.
pub proof fn span_is_enough(
  exact: Curve,
  span: Span,
  argument: Range,
  line: Polyline,
  x: Fraction,
  y: Fraction,
) {
  spec part = line.magnified(x.bottom).cut_to(span)
  spec z = Spot { x: x.top, y: y.top }.times(line.bottom)

  require span.surrounds(exact.points, argument), argument.has(x)
  require line.is_in(exact.points), line.passes(x, y)

  claim span.first <= span.last and part.is_in(exact.points[span.first..span.last + 1])
  claim part.bottom == x.bottom * line.bottom and is_on(part.spots, z)
  claim argument.has(Fraction { top: z.x, bottom: part.bottom })

  all = line.magnified(x.bottom)
  (first, last) = (exact.points[span.first], exact.points[span.last])
  magnifying_keeps_points(line, exact.points, x.bottom)
  magnifying_keeps_member(argument, x.top, x.bottom, line.bottom)
  spots_go_right(all, exact.points)
  prove argument.has(Fraction { top: z.x, bottom: all.bottom })
  prove span.first == 0 or all.spots[span.first].x <= z.x by {
    prove all.spots[span.first].is_in(all.bottom, first)
    scaling_keeps_order(first.x.high.value(), argument.low.value(), all.bottom)
  }

  prove span.last == all.spots.size - 1 or z.x <= all.spots[span.last].x by {
    prove all.spots[span.last].is_in(all.bottom, last)
    scaling_keeps_order(argument.high.value(), last.x.low.value(), all.bottom)
  }

  stays_on_part(all.spots, span.first, span.last, z)
}

proof fn stays_on_part(spots: [Spot], first: Int, last: Int, z: Spot) {
  require go_right(spots), is_on(spots, z), 0 <= first < spots.size, 0 <= last < spots.size
  require first == 0 or spots[first].x <= z.x, last == spots.size - 1 or z.x <= spots[last].x
  claim first <= last and is_on(spots[first..last + 1], z)

  i = piece_of(spots, z)
  later_is_further_right(spots, last, first)
  later_is_further_right(spots, i, first)
  later_is_further_right(spots, last, i - 1)
  if 0 < i < spots.size { segment_meets_its_ends(spots[i - 1], spots[i], z) }
  prove is_on_piece(spots[first..last + 1], i - first, z)
}

pub proof fn stays_on_longer(spots: [Spot], z: Spot) {
  spec last = spots.size - 1

  require last > 0, is_on(spots[..last], z), z.x <= spots[last - 1].x <= spots[last].x

  claim is_on(spots, z)

  prove is_on_piece(spots, piece_of(spots[..last], z), z)
}

spec fn piece_of(spots: [Spot], z: Spot) -> Int {
  opaque

  claim 0 <= result <= spots.size
  claim if is_on(spots, z) { is_on_piece(spots, result, z) }

  for i in 0..spots.size {
    invariant every j in 0..i { not is_on_piece(spots, j, z) }
    if is_on_piece(spots, i, z) { return i }
  }

  spots.size
}

// True if `values` has all that the argument gives on the curve of just these two points.
spec fn covers_segment(values: Range, from: Point, to: Point, argument: Range) -> Bool {
  opaque

  has_blend(
    values,
    from.y,
    to.y,
    argument.low.value() - from.x.high.value(),
    to.x.high.value() - argument.low.value(),
  )
    and has_blend(
      values,
      from.y,
      to.y,
      argument.high.value() - from.x.low.value(),
      to.x.low.value() - argument.high.value(),
    )
}

// True if `values` has what lies `done` parts after `from`, and `left` parts before `to`.
spec fn has_blend(values: Range, from: Range, to: Range, done: Int, left: Int) -> Bool {
  (low, high) = (values.low.value(), values.high.value())
  weighed(from.low.value() - low, to.low.value() - low, done, left) >= 0
    and weighed(high - from.high.value(), high - to.high.value(), done, left) >= 0
}

spec fn weighed(a: Int, b: Int, done: Int, left: Int) -> Int { a * max(left, 0) + b * max(done, 0) }

proof fn weighing_keeps_order(a: Int, b: Int, c: Int, d: Int, done: Int, left: Int, factor: Int) {
  require factor > 0, weighed(a, b, done, left) >= 0, a * factor <= c, b * factor <= d
  claim weighed(c, d, done * factor, left * factor) >= 0

  (u, v) = (max(done, 0), max(left, 0))
  mul_nonnegative(a * v + b * u, factor)
  mul_monotonic(a * factor, c, v)
  mul_monotonic(b * factor, d, u)
  mul_nonnegative(c * v + d * u, factor)
  prove max(done * factor, 0) == u * factor and max(left * factor, 0) == v * factor
}

// A blend that's above a limit both earlier and later in its segment is above it in between.
proof fn blend_is_between(a: Int, b: Int, early: (Int, Int), now: (Int, Int), late: (Int, Int)) {
  require early.0 <= now.0 <= late.0, late.1 <= now.1 <= early.1, early.0 + early.1 > 0
  require weighed(a, b, early.0, early.1) >= 0, weighed(a, b, late.0, late.1) >= 0
  claim weighed(a, b, now.0, now.1) >= 0

  if a < 0 and b >= 0 {
    mul_monotonic(max(now.1, 0), max(early.1, 0), -a)
    mul_monotonic(max(early.0, 0), max(now.0, 0), b)
  } else if a >= 0 and b < 0 {
    mul_monotonic(max(late.1, 0), max(now.1, 0), a)
    mul_monotonic(max(now.0, 0), max(late.0, 0), -b)
  }
}

// The same, where `margins` and `now` are over `bottom`, and the others are in whole grains.
proof fn margin_is_kept(
  least: (Int, Int),
  margins: (Int, Int),
  early: (Int, Int),
  now: (Int, Int),
  late: (Int, Int),
  bottom: Int,
) {
  require bottom > 0, least.0 * bottom <= margins.0, least.1 * bottom <= margins.1
  require early.0 * bottom <= now.0 <= late.0 * bottom, late.1 * bottom <= now.1 <= early.1 * bottom
  require early.0 * bottom + early.1 * bottom > 0
  require weighed(least.0, least.1, early.0, early.1) >= 0
  require weighed(least.0, least.1, late.0, late.1) >= 0
  claim weighed(margins.0, margins.1, now.0, now.1) >= 0

  (a, b) = margins
  weighing_keeps_order(least.0, least.1, a, b, early.0, early.1, bottom)
  weighing_keeps_order(least.0, least.1, a, b, late.0, late.1, bottom)
  blend_is_between(
    a,
    b,
    (early.0 * bottom, early.1 * bottom),
    now,
    (late.0 * bottom, late.1 * bottom),
  )
}

spec fn is_on_pair(p: Spot, q: Spot, z: Spot) -> Bool {
  is_between(p, q, z) or (z.x <= p.x and z.y == p.y) or (z.x >= q.x and z.y == q.y)
}

proof fn height_is_a_blend(p: Spot, q: Spot, z: Spot, low: Int, high: Int) {
  require p.x < q.x, is_on_pair(p, q, z)
  require weighed(p.y - low, q.y - low, z.x - p.x, q.x - z.x) >= 0
  require weighed(high - p.y, high - q.y, z.x - p.x, q.x - z.x) >= 0
  claim low <= z.y <= high

  (u, v) = (max(z.x - p.x, 0), max(q.x - z.x, 0))
  prove z.y * (u + v) == p.y * v + q.y * u
  scaling_keeps_order(low, z.y, u + v)
  scaling_keeps_order(high, z.y, u + v)
}

proof fn segment_is_covered(
  values: Range,
  from: Point,
  to: Point,
  argument: Range,
  p: Spot,
  q: Spot,
  z: Spot,
  bottom: Int,
) {
  require covers_segment(values, from, to, argument), from.x.high.value() < to.x.low.value()
  require p.is_in(bottom, from), q.is_in(bottom, to), is_on_pair(p, q, z)
  require argument.has(Fraction { top: z.x, bottom })
  claim values.has(Fraction { top: z.y, bottom })

  early = (argument.low.value() - from.x.high.value(), to.x.high.value() - argument.low.value())
  late = (argument.high.value() - from.x.low.value(), to.x.low.value() - argument.high.value())
  now = (z.x - p.x, q.x - z.x)
  (low, high) = (values.low.value(), values.high.value())
  scaling_keeps_order(from.x.high.value(), to.x.low.value(), bottom)
  margin_is_kept(
    (from.y.low.value() - low, to.y.low.value() - low),
    (p.y - low * bottom, q.y - low * bottom),
    early,
    now,
    late,
    bottom,
  )
  margin_is_kept(
    (high - from.y.high.value(), high - to.y.high.value()),
    (high * bottom - p.y, high * bottom - q.y),
    early,
    now,
    late,
    bottom,
  )
  height_is_a_blend(p, q, z, low * bottom, high * bottom)
}

// True if `values` has the range of each of the segments before point `end`.
spec fn covers_segments(values: Range, points: [Point], end: Int, argument: Range) -> Bool {
  every i in 1..min(end, points.size) { covers_segment(values, points[i - 1], points[i], argument) }
}

proof fn wider_covers_segment(inner: Range, outer: Range, from: Point, to: Point, argument: Range) {
  require covers_segment(inner, from, to, argument)
  require outer.low.value() <= inner.low.value(), inner.high.value() <= outer.high.value()
  claim covers_segment(outer, from, to, argument)

  (low, high) = (argument.low.value(), argument.high.value())
  wider_has_blend(inner, outer, from.y, to.y, low - from.x.high.value(), to.x.high.value() - low)
  wider_has_blend(inner, outer, from.y, to.y, high - from.x.low.value(), to.x.low.value() - high)
}

proof fn wider_has_blend(inner: Range, outer: Range, from: Range, to: Range, done: Int, left: Int) {
  require has_blend(inner, from, to, done, left)
  require outer.low.value() <= inner.low.value(), inner.high.value() <= outer.high.value()
  claim has_blend(outer, from, to, done, left)

  mul_monotonic(outer.low.value(), inner.low.value(), max(done, 0) + max(left, 0))
  mul_monotonic(inner.high.value(), outer.high.value(), max(done, 0) + max(left, 0))
}

proof fn line_is_covered(values: Range, points: [Point], argument: Range, line: Polyline, z: Spot) {
  require line.is_in(points), are_in_order(points), is_on(line.spots, z)
  require argument.has(Fraction { top: z.x, bottom: line.bottom })
  require covers_segments(values, points, points.size, argument)
  require if points.size == 1 { values == points[0].y }
  claim values.has(Fraction { top: z.y, bottom: line.bottom })

  piece = piece_of(line.spots, z)
  prove line.spots[0].is_in(line.bottom, points[0])
  if points.size > 1 {
    i = min(max(piece, 1), points.size - 1)
    (p, q) = (line.spots[i - 1], line.spots[i])
    segment_is_covered(values, points[i - 1], points[i], argument, p, q, z, line.bottom)
  }
}
