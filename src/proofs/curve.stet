// The geometry behind the claims on curves.
part of curve

pub proof fn magnifying_keeps_points(line: Polyline, points: [Point], factor: Int) {
  require line.is_in(points), factor > 0
  claim line.magnified(factor).is_in(points)

  prove every i, point in points {
    line.spots[i].times(factor).is_in(line.bottom * factor, point)
  }
}

pub proof fn magnifying_keeps_spot_on(line: Polyline, z: Spot, factor: Int) {
  require is_on(line.spots, z), factor > 0
  claim is_on(line.magnified(factor).spots, z.times(factor))

  i = piece_of(line.spots, z)
  if 0 < i < line.spots.size {
    magnifying_keeps_between(line.spots[i - 1], line.spots[i], z, factor)
  }
}

proof fn magnifying_keeps_between(p: Spot, q: Spot, z: Spot, factor: Int) {
  require is_between(p, q, z), factor > 0
  claim is_between(p.times(factor), q.times(factor), z.times(factor))
}

proof fn magnifying_keeps_member(range: Range, top: Int, bottom: Int, factor: Int) {
  require factor > 0
  claim range.has(Fraction { top, bottom })
    == range.has(Fraction { top: top * factor, bottom: bottom * factor })
}

pub spec fn go_right(spots: [Spot]) -> Bool {
  every i in 1..spots.size { spots[i - 1].x < spots[i].x }
}

pub proof fn spots_go_right(line: Polyline, points: [Point]) {
  require line.is_in(points), are_in_order(points)
  claim go_right(line.spots)
}

proof fn later_is_further_right(spots: [Spot], i: Int, j: Int) {
  require go_right(spots), 0 <= i, j < spots.size
  decreases j
  claim if i < j { spots[i].x < spots[j].x }

  if i < j { later_is_further_right(spots, i, j - 1) }
}

// The span starts at or below the argument and ends at or above it, unless the points run out.
spec fn Span.surrounds(self, points: [Point], argument: Range) -> Bool {
  @first < points.size
    and @last < points.size
    and (@first == 0 or points[@first].x.high.value() <= argument.low.value())
    and (@last == points.size - 1 or argument.high.value() <= points[@last].x.low.value())
}

pub spec fn Polyline.cut_to(self, span: Span) -> Polyline {
  if not span.first <= span.last < @spots.size { return self }
  Polyline { spots: @spots[span.first..span.last + 1], bottom: @bottom }
}

// Puts a lookup over one bottom, and leaves out the points that it doesn't need.
proof fn span_is_enough(
  exact: Curve,
  span: Span,
  argument: Range,
  line: Polyline,
  x: Fraction,
  y: Fraction,
) {
  spec part = line.magnified(x.bottom).cut_to(span)
  spec z = Spot { x: x.top, y: y.top }.times(line.bottom)

  require span.surrounds(exact.points, argument), argument.has(x)
  require line.is_in(exact.points), line.passes(x, y)

  claim span.first <= span.last and part.is_in(exact.points[span.first..span.last + 1])
  claim part.bottom == x.bottom * line.bottom and is_on(part.spots, z)
  claim argument.has(Fraction { top: z.x, bottom: part.bottom })

  all = line.magnified(x.bottom)
  last = exact.points[span.last]
  magnifying_keeps_points(line, exact.points, x.bottom)
  magnifying_keeps_member(argument, x.top, x.bottom, line.bottom)

  prove span.last == all.spots.size - 1 or z.x <= all.spots[span.last].x by {
    prove all.spots[span.last].is_in(all.bottom, last)
  }

  stays_on_part(all.spots, span.first, span.last, z)
}

// The end of the span that x is beyond, unless the curve ends there too.
pub spec fn Polyline.end_passed(self, span: Span, x: Fraction) -> Int? {
  (some(first), some(last)) = (@spots.get(span.first), @spots.get(span.last)) else return none
  if span.first > 0 and x.top * @bottom < first.x * x.bottom { return span.first }
  if span.last < @spots.size - 1 and x.top * @bottom > last.x * x.bottom { return span.last }
  none
}

// True if y is within `change` of the height of this spot, or if there's no such spot.
pub spec fn Polyline.is_near_height(self, i: Int?, y: Fraction, change: Int) -> Bool {
  spot = @spots.get(i else -1) else return change >= 0
  size(spot.y * y.bottom - y.top * @bottom) <= change * (y.bottom * @bottom)
}

proof fn passing_is_in_range(spot: Spot, bottom: Int, point: Point, argument: Range, x: Fraction) {
  require spot.is_in(bottom, point), argument.has(x)
  claim if x.top * bottom < spot.x * x.bottom {
    x.top < point.x.high.value() * x.bottom and argument.low.value() < point.x.high.value()
  }

  claim if x.top * bottom > spot.x * x.bottom {
    x.top > point.x.low.value() * x.bottom and point.x.low.value() < argument.high.value()
  }
}

proof fn heights_are_near(a: Range, b: Range, y: Fraction, z: Fraction, change: Int) {
  require a.has(y), b.has(z)
  require a.high.value() - b.low.value() <= change, b.high.value() - a.low.value() <= change
  claim size(z.top * y.bottom - y.top * z.bottom) <= change * (y.bottom * z.bottom)
}

// Puts a lookup over one bottom, on the curve of just the span's points, which is flat beyond them.
pub spec fn Polyline.spot_on_part(self, span: Span, x: Fraction, y: Fraction) -> Spot {
  end = @spots.get(@end_passed(span, x) else -1)
  Spot {
    x: x.top * @bottom,
    y: if end is some(spot) { spot.y * x.bottom } else { y.top * @bottom },
  }
}

pub proof fn spot_is_on_part(exact: Curve, span: Span, line: Polyline, x: Fraction, y: Fraction) {
  spec part = line.magnified(x.bottom).cut_to(span)

  require span.first <= span.last < exact.points.size, x.bottom > 0
  require line.is_in(exact.points), line.passes(x, y)

  claim part.is_in(exact.points[span.first..span.last + 1])
    and part.bottom == x.bottom * line.bottom
  claim is_on(part.spots, line.spot_on_part(span, x, y))

  (all, z) = (line.magnified(x.bottom), line.spot_on_part(span, x, y))
  magnifying_keeps_points(line, exact.points, x.bottom)
  if line.end_passed(span, x) is none {
    stays_on_part(all.spots, span.first, span.last, z)
  } else {
    // It's on one of the part's two flat pieces.
    prove is_on_piece(part.spots, 0, z) or is_on_piece(part.spots, part.spots.size, z)
  }
}

proof fn stays_on_part(spots: [Spot], first: Int, last: Int, z: Spot) {
  require go_right(spots), is_on(spots, z), 0 <= first < spots.size, 0 <= last < spots.size
  require first == 0 or spots[first].x <= z.x, last == spots.size - 1 or z.x <= spots[last].x
  claim first <= last and is_on(spots[first..last + 1], z)

  i = piece_of(spots, z)
  later_is_further_right(spots, i, first)
  later_is_further_right(spots, last, i - 1)
}

pub proof fn stays_on_longer(spots: [Spot], z: Spot) {
  spec last = spots.size - 1

  require last > 0, is_on(spots[..last], z), z.x <= spots[last - 1].x <= spots[last].x

  claim is_on(spots, z)
}

spec fn piece_of(spots: [Spot], z: Spot) -> Int {
  opaque

  claim 0 <= result <= spots.size
  claim if is_on(spots, z) { is_on_piece(spots, result, z) }

  for i in 0..spots.size {
    invariant every j in 0..i { not is_on_piece(spots, j, z) }
    if is_on_piece(spots, i, z) { return i }
  }

  spots.size
}

// True if `values` has all that the argument gives on the curve of just these two points.
spec fn covers_segment(values: Range, from: Point, to: Point, argument: Range) -> Bool {
  opaque

  has_blend(
    values,
    from.y,
    to.y,
    argument.low.value() - from.x.high.value(),
    to.x.high.value() - argument.low.value(),
  )
    and has_blend(
      values,
      from.y,
      to.y,
      argument.high.value() - from.x.low.value(),
      to.x.low.value() - argument.high.value(),
    )
}

// True if `values` has what lies `done` parts after `from`, and `left` parts before `to`.
spec fn has_blend(values: Range, from: Range, to: Range, done: Int, left: Int) -> Bool {
  (low, high) = (values.low.value(), values.high.value())
  weighed(from.low.value() - low, to.low.value() - low, done, left) >= 0
    and weighed(high - from.high.value(), high - to.high.value(), done, left) >= 0
}

spec fn weighed(a: Int, b: Int, done: Int, left: Int) -> Int { a * max(left, 0) + b * max(done, 0) }

proof fn weighing_keeps_order(a: Int, b: Int, c: Int, d: Int, done: Int, left: Int, factor: Int) {
  require factor > 0, weighed(a, b, done, left) >= 0, a * factor <= c, b * factor <= d
  claim weighed(c, d, done * factor, left * factor) >= 0

  (u, v) = (max(done, 0), max(left, 0))
  mul_nonnegative(a * v + b * u, factor)
  mul_nonnegative(c * v + d * u, factor)
}

// A blend that's above a limit both earlier and later in its segment is above it in between.
proof fn blend_is_between(a: Int, b: Int, early: (Int, Int), now: (Int, Int), late: (Int, Int)) {
  require early.0 <= now.0 <= late.0, late.1 <= now.1 <= early.1, early.0 + early.1 > 0
  require weighed(a, b, early.0, early.1) >= 0, weighed(a, b, late.0, late.1) >= 0
  claim weighed(a, b, now.0, now.1) >= 0
}

// The same, where `margins` and `now` are over `bottom`, and the others are in whole grains.
proof fn margin_is_kept(
  least: (Int, Int),
  margins: (Int, Int),
  early: (Int, Int),
  now: (Int, Int),
  late: (Int, Int),
  bottom: Int,
) {
  require bottom > 0, least.0 * bottom <= margins.0, least.1 * bottom <= margins.1
  require early.0 * bottom <= now.0 <= late.0 * bottom, late.1 * bottom <= now.1 <= early.1 * bottom
  require early.0 * bottom + early.1 * bottom > 0
  require weighed(least.0, least.1, early.0, early.1) >= 0
  require weighed(least.0, least.1, late.0, late.1) >= 0
  claim weighed(margins.0, margins.1, now.0, now.1) >= 0

  (a, b) = margins
  weighing_keeps_order(least.0, least.1, a, b, early.0, early.1, bottom)
  weighing_keeps_order(least.0, least.1, a, b, late.0, late.1, bottom)
  blend_is_between(
    a,
    b,
    (early.0 * bottom, early.1 * bottom),
    now,
    (late.0 * bottom, late.1 * bottom),
  )
}

spec fn is_on_pair(p: Spot, q: Spot, z: Spot) -> Bool {
  is_between(p, q, z) or (z.x <= p.x and z.y == p.y) or (z.x >= q.x and z.y == q.y)
}

proof fn height_is_a_blend(p: Spot, q: Spot, z: Spot, low: Int, high: Int) {
  require p.x < q.x, is_on_pair(p, q, z)
  require weighed(p.y - low, q.y - low, z.x - p.x, q.x - z.x) >= 0
  require weighed(high - p.y, high - q.y, z.x - p.x, q.x - z.x) >= 0
  claim low <= z.y <= high
}

proof fn segment_is_covered(
  values: Range,
  from: Point,
  to: Point,
  argument: Range,
  p: Spot,
  q: Spot,
  z: Spot,
  bottom: Int,
) {
  require covers_segment(values, from, to, argument), from.x.high.value() < to.x.low.value()
  require p.is_in(bottom, from), q.is_in(bottom, to), is_on_pair(p, q, z)
  require argument.has(Fraction { top: z.x, bottom })
  claim values.has(Fraction { top: z.y, bottom })

  early = (argument.low.value() - from.x.high.value(), to.x.high.value() - argument.low.value())
  late = (argument.high.value() - from.x.low.value(), to.x.low.value() - argument.high.value())
  now = (z.x - p.x, q.x - z.x)
  (low, high) = (values.low.value(), values.high.value())
  margin_is_kept(
    (from.y.low.value() - low, to.y.low.value() - low),
    (p.y - low * bottom, q.y - low * bottom),
    early,
    now,
    late,
    bottom,
  )
  margin_is_kept(
    (high - from.y.high.value(), high - to.y.high.value()),
    (high * bottom - p.y, high * bottom - q.y),
    early,
    now,
    late,
    bottom,
  )
  height_is_a_blend(p, q, z, low * bottom, high * bottom)
}

// True if `values` has the range of each of the segments before point `end`.
spec fn covers_segments(values: Range, points: [Point], end: Int, argument: Range) -> Bool {
  every i in 1..min(end, points.size) { covers_segment(values, points[i - 1], points[i], argument) }
}

proof fn wider_covers_segment(inner: Range, outer: Range, from: Point, to: Point, argument: Range) {
  require covers_segment(inner, from, to, argument)
  require outer.low.value() <= inner.low.value(), inner.high.value() <= outer.high.value()
  claim covers_segment(outer, from, to, argument)

  (low, high) = (argument.low.value(), argument.high.value())
  wider_has_blend(inner, outer, from.y, to.y, low - from.x.high.value(), to.x.high.value() - low)
  wider_has_blend(inner, outer, from.y, to.y, high - from.x.low.value(), to.x.low.value() - high)
}

proof fn wider_has_blend(inner: Range, outer: Range, from: Range, to: Range, done: Int, left: Int) {
  require has_blend(inner, from, to, done, left)
  require outer.low.value() <= inner.low.value(), inner.high.value() <= outer.high.value()
  claim has_blend(outer, from, to, done, left)
}

proof fn line_is_covered(values: Range, points: [Point], argument: Range, line: Polyline, z: Spot) {
  require line.is_in(points), are_in_order(points), is_on(line.spots, z)
  require argument.has(Fraction { top: z.x, bottom: line.bottom })
  require covers_segments(values, points, points.size, argument)
  require if points.size == 1 { values == points[0].y }
  claim values.has(Fraction { top: z.y, bottom: line.bottom })

  piece = piece_of(line.spots, z)
  if points.size > 1 {
    i = min(max(piece, 1), points.size - 1)
    (p, q) = (line.spots[i - 1], line.spots[i])
    segment_is_covered(values, points[i - 1], points[i], argument, p, q, z, line.bottom)
  }
}

spec data Slope { change: Int, distance: Int }

spec fn slope_of(change: Integer, distance: Integer) -> Slope {
  Slope { change: change.value(), distance: distance.value() }
}

spec fn Slope.allows(self, rise: Int, width: Int) -> Bool {
  opaque

  rise <= 0 or (width > 0 and rise * @distance <= @change * width)
}

spec fn largest_rise(p: Point, q: Point) -> Int {
  max(size(q.y.low.value() - p.y.high.value()), size(q.y.high.value() - p.y.low.value()))
}

// `runs` has, for each of the first points, the total of the run of jumps that ends there.
spec fn Slope.covers(self, points: [Point], runs: [Int]) -> Bool {
  every i in 1..min(runs.size, points.size) {
    @covers_pair(points[i - 1], points[i], runs[i - 1], runs[i])
  }
}

// A segment is a jump, or else keeps to the slope. Then it's too wide to cross, if it ends a run.
spec fn Slope.covers_pair(self, p: Point, q: Point, before: Int, after: Int) -> Bool {
  width = q.x.low.value() - p.x.high.value()
  largest_rise(p, q) <= after - before
    or (@allows(largest_rise(p, q), width) and (before == 0 or width > @distance))
}

proof fn covers_one_more(before: Slope, slope: Slope, points: [Point], runs: [Int], run: Int) {
  require before.covers(points, runs), 0 < runs.size < points.size
  require before.change <= slope.change, before.distance == slope.distance
  require slope.covers_pair(points[runs.size - 1], points[runs.size], runs[runs.size - 1], run)
  claim slope.covers(points, runs + [run])
}

proof fn change_is_limited(slope: Slope, points: [Point], runs: [Int], most: Int) {
  require are_in_order(points), slope.covers(points, runs), runs.size >= points.size
  require slope.change >= 0, most >= 0, every run in runs { 0 <= run <= most }
  claim changes_at_most(points, slope.distance, slope.change + most)

  prove every line: Polyline, z: Spot, w: Spot {
    if line.is_in(points) and line.has_move(z, w, slope.distance) {
      size(w.y - z.y) <= (slope.change + most) * line.bottom
    }
  } by {
    terrain = Terrain {
      spots: line.spots,
      runs: runs.map(run => run * line.bottom),
      slope,
      reach: slope.distance * line.bottom,
    }

    terrain_is_even(terrain, line, points, runs, most)
    (from, to) = if z.x <= w.x { (z, w) } else { (w, z) }
    move_is_allowed(terrain, most * line.bottom, from, to)
    allowed_is_at_most(slope, size(to.y - from.y) - most * line.bottom, to.x - from.x, line.bottom)
  }
}

proof fn allowed_is_at_most(slope: Slope, rise: Int, width: Int, bottom: Int) {
  require slope.allows(rise, width), width <= slope.distance * bottom, bottom > 0, slope.change >= 0
  claim rise <= slope.change * bottom
}

// A true curve, its runs of jumps and the longest move, all over one bottom.
spec data Terrain { spots: List<Spot>, runs: List<Int>, slope: Slope, reach: Int }

spec fn Terrain.run(self, i: Int) -> Int { @runs.get(i) else 0 }

spec fn Terrain.is_too_wide(self, piece: Int) -> Bool {
  not 0 < piece < @spots.size or @spots[piece].x - @spots[piece - 1].x > @reach
}

spec fn Terrain.allows(self, piece: Int, z: Spot, w: Spot) -> Bool {
  size(w.y - z.y) <= @run(piece) - @run(piece - 1)
    or (@slope.allows(size(w.y - z.y), w.x - z.x) and (@run(piece - 1) == 0 or @is_too_wide(piece)))
}

spec fn Terrain.is_even(self, most: Int) -> Bool {
  go_right(@spots)
    and @slope.change >= 0
    and @slope.distance >= 0
    and most >= 0
    and (every run in @runs { 0 <= run <= most })
    and (every i in 1..@spots.size { @allows(i, @spots[i - 1], @spots[i]) })
}

proof fn terrain_is_even(
  terrain: Terrain,
  line: Polyline,
  points: [Point],
  runs: [Int],
  most: Int,
) {
  spec (slope, bottom) = (terrain.slope, line.bottom)

  require line.is_in(points),
    are_in_order(points),
    slope.covers(points, runs),
    runs.size >= points.size
  require slope.change >= 0, slope.distance >= 0, most >= 0, every run in runs { 0 <= run <= most }
  require terrain.spots == line.spots, terrain.reach == slope.distance * bottom
  require terrain.runs == runs.map(run => run * bottom)

  claim terrain.is_even(most * bottom)

  prove every i in 1..points.size { terrain.allows(i, line.spots[i - 1], line.spots[i]) } by {
    true_pair_is_covered(
      slope,
      points[i - 1],
      points[i],
      line.spots[i - 1],
      line.spots[i],
      runs[i - 1],
      runs[i],
      bottom,
    )
  }
}

proof fn true_pair_is_covered(
  slope: Slope,
  from: Point,
  to: Point,
  p: Spot,
  q: Spot,
  before: Int,
  after: Int,
  bottom: Int,
) {
  require slope.covers_pair(from, to, before, after), slope.change >= 0, slope.distance >= 0
  require p.is_in(bottom, from), q.is_in(bottom, to)
  claim size(q.y - p.y) <= after * bottom - before * bottom
    or (slope.allows(size(q.y - p.y), q.x - p.x)
      and (before * bottom == 0 or q.x - p.x > slope.distance * bottom))

  (rise, width) = (largest_rise(from, to), to.x.low.value() - from.x.high.value())
  gentler_is_allowed(slope, rise, width, size(q.y - p.y), q.x - p.x, bottom)
}

proof fn gentler_is_allowed(
  slope: Slope,
  rise: Int,
  width: Int,
  lower: Int,
  wider: Int,
  factor: Int,
) {
  require slope.change >= 0, slope.distance >= 0, factor > 0
  require lower <= rise * factor, width * factor <= wider
  claim if slope.allows(rise, width) { slope.allows(lower, wider) }

  scaling_keeps_order(rise, 0, factor)
  scaling_keeps_order(rise * slope.distance, slope.change * width, factor)
}

proof fn move_is_allowed(terrain: Terrain, most: Int, z: Spot, w: Spot) {
  require terrain.is_even(most), is_on(terrain.spots, z), is_on(terrain.spots, w)
  require 0 <= w.x - z.x <= terrain.reach
  claim terrain.slope.allows(size(w.y - z.y) - most, w.x - z.x)

  // The pieces can be out of order if both ends of the move are at one point.
  (i, j) = (piece_of(terrain.spots, z), piece_of(terrain.spots, w))
  if i <= j {
    move_meets_one_run(terrain, most, i, z, j, w)
  } else {
    move_meets_one_run(terrain, most, j, w, i, z)
  }
}

// A move from piece i to piece j keeps to the slope, apart from the run that ends with piece j or
// just before it.
proof fn move_meets_one_run(terrain: Terrain, most: Int, i: Int, z: Spot, j: Int, w: Spot) {
  spec (spots, slope, rise) = (terrain.spots, terrain.slope, size(w.y - z.y))

  require terrain.is_even(most), is_on_piece(spots, i, z), is_on_piece(spots, j, w)
  require 0 <= i <= j <= spots.size, 0 <= w.x - z.x <= terrain.reach
  decreases j

  claim slope.allows(rise - terrain.run(j), w.x - z.x)
    or (i < j and terrain.is_too_wide(j) and slope.allows(rise - terrain.run(j - 1), w.x - z.x))

  (before, after) = (terrain.run(j - 1), terrain.run(j))
  prove before >= 0 and after >= 0
  if i == j {
    piece_allows_its_parts(terrain, most, j, z, w)
    gentler_is_allowed(slope, rise, w.x - z.x, rise - after, w.x - z.x, 1)
    return
  }

  corner = spots[j - 1]
  later_is_further_right(spots, i, j - 1)
  later_is_further_right(spots, i, j - 2)
  prove z.x <= spots[i].x <= corner.x <= w.x
  move_meets_one_run(terrain, most, i, z, j - 1, corner)
  piece_allows_its_parts(terrain, most, j, corner, w)

  first = size(corner.y - z.y) - before
  prove slope.allows(first, corner.x - z.x)
  if size(w.y - corner.y) <= after - before {
    gentler_is_allowed(slope, first, corner.x - z.x, rise - after, w.x - z.x, 1)
  } else {
    allowed_moves_add(slope, first, corner.x - z.x, size(w.y - corner.y), w.x - corner.x)
    gentler_is_allowed(slope, first + size(w.y - corner.y), w.x - z.x, rise - before, w.x - z.x, 1)
    gentler_is_allowed(slope, rise, w.x - z.x, rise - after, w.x - z.x, 1)
  }
}

proof fn allowed_moves_add(slope: Slope, rise: Int, width: Int, more: Int, further: Int) {
  require slope.allows(rise, width), slope.allows(more, further)
  require slope.change >= 0, slope.distance >= 0, width >= 0, further >= 0
  claim slope.allows(rise + more, width + further)
}

proof fn piece_allows_its_parts(terrain: Terrain, most: Int, i: Int, z: Spot, w: Spot) {
  require terrain.is_even(most), z.x <= w.x
  require is_on_piece(terrain.spots, i, z), is_on_piece(terrain.spots, i, w)
  claim terrain.allows(i, z, w)

  if 0 < i < terrain.spots.size {
    (p, q) = (terrain.spots[i - 1], terrain.spots[i])
    part_is_as_steep(terrain.slope, p, q, z, w)
  }
}

proof fn part_is_as_steep(slope: Slope, p: Spot, q: Spot, z: Spot, w: Spot) {
  spec (rise, part) = (size(q.y - p.y), size(w.y - z.y))

  require p.x < q.x, is_between(p, q, z), is_between(p, q, w), z.x <= w.x

  claim part <= rise
  claim if slope.allows(rise, q.x - p.x) { slope.allows(part, w.x - z.x) }
}

spec fn Trend.can_reach(self, height: Int, y: Range) -> Bool {
  if self == :never_falls { height <= y.high.value() } else { height >= y.low.value() }
}

spec fn Trend.start(self, y: Range) -> Int {
  if self == :never_falls { y.low.value() } else { y.high.value() }
}

// No two of the Ys' ranges rule the trend out.
spec fn Trend.may_fit(self, points: [Point]) -> Bool {
  every j in 0..points.size {
    every i in 0..=j { @can_reach(@start(points[i].y), points[j].y) }
  }
}

// No point from `first` on would take the height against a trend that the curve may have.
spec fn leaves_room(height: Int, points: [Point], first: Int) -> Bool {
  every trend: Trend {
    if trend.may_fit(points) {
      every j, point in points { j < first or trend.can_reach(height, point.y) }
    }
  }
}

spec fn Trend.orders(self, heights: [Integer]) -> Bool {
  every j in 0..heights.size {
    every i in 0..j { @allows(heights[i].value(), heights[j].value()) }
  }
}

pub spec fn are_steady(heights: [Integer], points: [Point]) -> Bool {
  opaque

  every trend: Trend {
    if trend.may_fit(points) { trend.orders(heights) }
  }
}

pub proof fn heights_keep_trend(
  exact: Curve,
  line: Polyline,
  trend: Trend,
  earlier: Int,
  later: Int,
) {
  require line.is_in(exact.points), line.keeps_to(trend), 0 <= earlier < later < exact.points.size
  claim trend.allows(exact.heights[earlier].value(), exact.heights[later].value())

  points = exact.points
  prove every j in 0..points.size {
    every i in 0..=j { trend.can_reach(trend.start(points[i].y), points[j].y) }
  }
}
